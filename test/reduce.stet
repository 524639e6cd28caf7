// Reduces sets with million-bit moduli or very many "or"s, by long moduli and short ones.

import big { Nat }
import congruence { Solutions, factored, quadratic, remainder, square }
import random
import ../test_helpers/numbers { factors_from, nat }
import ../test_helpers/sets { solved }

// None takes over a second. This leaves room for a slow or busy machine.
const time_allowed = 15s
const many = 100_000

// Checks the reduced set's count, and that it has what's left of the solution x.
fn check_reduced(what: Str, set: Solutions, x: Nat, m: Nat, count: Nat) {
  start = Clock.monotonic()
  reduced = set.reduce(m)
  elapsed = Clock.monotonic() - start
  Console.print("{what}: {elapsed.ms()} ms")
  if elapsed > time_allowed { panic("too slow: {what}") }

  left = x.div_rem(m)?.remainder else panic("it isn't 0")
  if reduced.count() != count or not reduced.has(left) { panic("wrong: {what}") }
}

fn check_many_primes() {
  set = solved([square(4, factored(factors_from(3, many)))])
  (x, coprime) = (set.modulus.add(nat(2)), set.modulus.add(nat(1)))
  check_reduced("many primes, by three of them", set, x, nat(105), nat(8))
  check_reduced("many primes, by all of them", set, x, set.modulus, nat(1).shl(many))
  check_reduced("many primes, by none of them", set, x, coprime, coprime)

  // Each prime's two roots become one, and all of those have to be joined.
  (first, second) = (set.modulus.shr(1), set.modulus.shr(1).add(set.modulus))
  cubes = factored(factors_from(3, many, exponent: 3))
  close = solved([quadratic(1, first.add(second).to_integer().neg(), first.mul(second), cubes)])
  if close.count() != set.modulus.shl(many) { panic("wrong: the roots should begin apart") }
  check_reduced("many cubes of primes, by the primes", close, second, set.modulus, nat(1))
}

fn check_long_moduli() {
  var rng = random.new(1)
  (common, rest) = (Nat.from_bytes(rng.bytes(1000)), Nat.from_bytes(rng.bytes(124_000)))
  x = Nat.from_bytes(rng.bytes(125_000))
  set = solved([remainder(x, common.mul(rest.mul(nat(3)).add(nat(1))))])
  threes = nat(3).pow(625_000)
  check_reduced("a long remainder, by a short modulus", set, x, common.mul(nat(3)), nat(3))
  check_reduced("a long remainder, by a long modulus", set, x, common.mul(threes), threes)

  digits = solved([quadratic(1, -1, 0, factored([(2, 300_000), (5, 300_000)]))])
  root = digits.walk().get(1) else panic("there are four")
  check_reduced("long roots, by three digits", digits, root, nat(1000), nat(4))
  check_reduced("long roots, by half of their digits", digits, root, nat(10).pow(150_000), nat(4))
}

fn main() {
  check_many_primes()
  check_long_moduli()
}
