// Systems that are too large to search.

import big { Integer, Nat }
import congruence { Condition, Solutions, factored, remainder, solve, square }
import random
import ../test_helpers/numbers {
  awkward, awkward_positive, factors_from, int, large_primes, mersenne, nat,
}
import ../test_helpers/sets { solved }
import ./long_model { Planted, all_hold, combined_modulus, count }

fn primes() -> List<Nat> { [nat(2), nat(3), nat(5)] + large_primes()[..5] }

// Two is drawn twice as often as the others.
fn any_prime(edit rng: random.Rng) -> Nat { primes()[rng.below(9) % 8] }

// Returns a condition that x satisfies, whose modulus is likely to share factors with others.
fn planted(edit rng: random.Rng, x: Integer) -> Planted {
  var modulus = nat(1)
  for _ in 0..3 { modulus = modulus.mul(any_prime(edit rng).pow(rng.below(5))) }
  a = awkward(edit rng, 3).mul(any_prime(edit rng)).to_integer()

  // The second root is close to x at some of the primes.
  other = x.add(modulus.gcd(nat(30).pow(rng.below(4))).mul(awkward(edit rng, 2)).to_integer())
  match rng.below(3) {
    0 => Planted { a, roots: [x], modulus: modulus.mul(awkward_positive(edit rng, 2)) }
    1 => Planted { a: int(1), roots: [x, x.neg()], modulus }
    else => Planted { a, roots: [x, other], modulus }
  }
}

fn expect_same_as_model(rules: [Planted]) {
  match solve(rules.map(rule => rule.condition(primes()))) {
    :solutions(solutions) => expect_solutions(rules, solutions)
    :conflict(positions) => {
      expect positions.is_sorted() and positions.size <= 3
      named = positions.map(position => rules[position])
      expect count(named, primes()).is_zero()
      for i in 0..named.size {
        expect not count(named[..i] + named[i + 1..], primes()).is_zero()
      }
    }
  }
}

fn expect_solutions(rules: [Planted], solutions: Solutions) {
  expect solutions.modulus == combined_modulus(rules)
  expect solutions.count() == count(rules, primes())
  for root in rules.flat_map(rule => rule.roots) {
    expect solutions.has(root) == rules.all(rule => rule.holds(root))
  }

  conditions = rules.map(rule => rule.condition(primes()))
  var seen = Set<Nat>()
  for y in solutions.walk() {
    expect all_hold(rules, y) and conditions.all(each => each.holds(y)) and solutions.has(y)
    expect y.compare(solutions.modulus) < 0 and not seen.has(y)
    near = y.add(solutions.period.shr(1))
    expect solutions.has(near) == all_hold(rules, near)
    seen.add(y)
    if seen.size == 40 { return }
  }

  expect nat(seen.size) == solutions.count()
}

test "a planted solution is found, in a set that agrees with the model" (seed: Int) {
  var rng = random.new(seed)
  x = awkward(edit rng, 12).to_integer().neg()
  rules = List.filled_by(1 + rng.below(6), _ => planted(edit rng, x))
  solutions = solved(rules.map(rule => rule.condition(primes())))
  expect solutions.has(x)
  expect_solutions(rules, solutions)
}

test "a system with one condition from another solution agrees with the model" (seed: Int) {
  var rng = random.new(seed)
  x = awkward(edit rng, 12).to_integer()
  var rules = List.filled_by(8, _ => planted(edit rng, x))
  stranger = rng.below(8)
  rules[stranger] = planted(edit rng, x.add_int(1 + rng.below(100)))
  expect_same_as_model(rules)
}

test "three quadratics that share roots in pairs agree with the model" (seed: Int) {
  var rng = random.new(seed), rules = List<Planted>()
  shared_prime = any_prime(edit rng)
  roots = List.filled_by(3, _ => awkward(edit rng, 6).to_integer())
  for i, root in roots {
    rule = planted(edit rng, root)
    modulus = shared_prime.pow(1 + rng.below(4)).mul(any_prime(edit rng))
    rules.push(Planted { a: rule.a, roots: [root, roots[(i + 1) % 3]], modulus })
    if rng.chance(0.3) { rules.push(rule) }
  }

  expect_same_as_model(rules)
}

test "1 has 2^302 square roots modulo 8 times the first 300 odd primes" {
  solutions = solved([square(1, factored([(2, Size(3))] + factors_from(3, 300)))])
  expect solutions.count() == nat(1).shl(302)
  expect solutions.has(-1) and not solutions.has(1 + 2 * 1993)
}

test "0 has 2^500 square roots modulo 2^1001" {
  solutions = solved([square(0, factored([(2, 1001)]))])
  expect solutions.count() == nat(1).shl(500)
  expect solutions.walk().get(1) == nat(1).shl(501)
}

// Returns the smallest solution and the count, for comparing with what SymPy 1.14 gave.
fn summary(conditions: [Condition]) -> Text {
  solutions = solved(conditions)
  var all = solutions.walk().list()
  all.sort_with((a, b) => a.compare(b) < 0)
  "{all[0]} of {solutions.count()}"
}

test "long answers agree with SymPy" {
  p224 = factored([(mersenne(128).shl(96).add(nat(1)), 1)])
  expect summary([square(3, p224)])
    == "9015725065917565633219726434737948404728483563705112410022379292544 of 2"
  expect solve([square(11, p224)]) is :conflict([0])
  expect summary([square(-7, factored([(2, 200)]))])
    == "205248406662437411516062581044715055490910841870815789105333 of 4"
  expect summary([square(-1, factored([(5, 60)]))])
    == "109128988751247057729750087150218629186432 of 2"
  expect summary([square(272, factored([(2, 70)]))]) == "38517325864295504804 of 16"

  two_primes = factored([(mersenne(127), 1), (mersenne(61), 1)])
  expect summary([square(2, two_primes)])
    == "75932682294689699786747425638942802275220832348167259698 of 4"

  first = nat(10).pow(20).add(nat(1))
  pair = [
    remainder(first, nat(6).pow(30)),
    remainder(first.add(nat(12345).shl(30)), nat(10).pow(25)),
  ]
  expect summary(pair) == "4528878585214080000100000013255342817281 of 1"
}
