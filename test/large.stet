// Runs the package on million-bit moduli and on many thousands of conditions, and checks each
// answer by substituting it.

import big { Nat }
import congruence { Condition, Solutions, factored, linear, remainder, solve, square }
import random
import ../test_helpers/checks { check }
import ../test_helpers/numbers { factors_from }
import ../test_helpers/sets { solved }

// Solves conditions that x satisfies.
fn check_solutions(what: Str, conditions: [Condition], x: Nat) -> Solutions {
  :solutions(solutions) = solve(conditions) else panic("no solutions: {what}")
  check(solutions.has(x), what)

  var walk = solutions.walk()
  for _ in 0..4 {
    y = walk.next() else break
    check(conditions.all(condition => condition.holds(y)), what)
  }

  solutions
}

fn check_many_remainders(edit rng: random.Rng) {
  x = Nat.from_bytes(rng.bytes(20_000))
  var conditions = List<Condition>()
  for _ in 0..10_000 {
    modulus = Nat.from_u64(2 * (1 + (rng.next() >> 2)))
    conditions.push(remainder(x.div_rem(modulus)?.remainder else panic("it isn't 0"), modulus))
  }

  check(check_solutions("10,000 remainders", conditions, x).walk().first() == x, "the smallest")

  conditions.push(remainder(x.add(Nat.from_u64(1)), 2))
  check(solve(conditions) is :conflict([_, 10_000]), "a conflict with the last of many")
}

fn check_many_primes() {
  factors = factors_from(3, 10_000)
  roots = check_solutions("10,000 primes", [square(4, factored(factors))], Nat.from_u64(2))
  check(roots.count() == Nat.from_u64(1).shl(10_000), "the count for 10,000 primes")
}

fn check_long_among_short() {
  seven = factored([(7, 1)])
  (short, long) = (square(2, seven), square(2, factored([(7, 100_000)])))
  var conditions = List.filled(20_000, short) + [long]
  roots = solved(conditions).walk().list()
  check(roots.size == 2 and roots.all(x => short.holds(x) and long.holds(x)), "both long roots")

  conditions.grow_by(20_000, remainder(1, 3))
  for last in [square(1, seven), remainder(1, 7)] {
    conditions.push(last)
    check(solve(conditions) is :conflict([first, 40_001]) and first <= 20_000, "{last} conflicts")
    _ = conditions.pop()
  }
}

fn main() {
  var rng = random.new(1)
  check_many_remainders(edit rng)
  check_many_primes()
  check_long_among_short()

  x = Nat.from_bytes(rng.bytes(125_000))
  (a, modulus) = (Nat.from_bytes(rng.bytes(12_500)), Nat.from_bytes(rng.bytes(12_500)))
  _ = check_solutions("a long inverse", [linear(a, a.mul(x), modulus)], x)

  proth = factored([(Nat.from_u64(2247).shl(4000).add(Nat.from_u64(1)), 1)])
  _ = check_solutions("4,000 twos in p - 1", [square(x.mul(x), proth)], x)

  repeated = x.mul(Nat.from_u64(14).pow(30_000))
  for (prime, exponent) in [(2, 1_000_000), (7, 356_000)] {
    conditions = [square(repeated.mul(repeated), factored([(prime, Size(exponent))]))]
    _ = check_solutions("a repeated root modulo {prime}^{exponent}", conditions, repeated)
  }
}
