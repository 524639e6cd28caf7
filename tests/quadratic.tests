import congruence { factored, linear, quadratic, remainder, solve, square }
import random
import ../test_helpers/numbers { nat }
import ../test_helpers/sets { solved }
import ./model { Rule, expect_same_as_search }

test "a square and a remainder whose moduli share a factor" {
  solutions = solved([square(9, factored([(2, 3), (5, 1)])), remainder(1, 6)])
  expect "{solutions}" == "x ≡ 1 (mod 6), x ≡ 2 or 3 (mod 5)"
  expect "{solutions.count()} in {solutions.modulus}" == "8 in 120"
  expect "{solutions.walk().list()}" == "[7, 13, 43, 37, 67, 73, 103, 97]"
}

test "neither the order of the conditions nor repeating them changes a set" {
  (a, b) = (quadratic(2, 3, 1, factored([(7, 1), (5, 1), (3, 2)])), linear(2, 2, 4))
  for set in [solved([a, b]), solved([b, a]), solved([b, a, b, a])] {
    expect "{set}" == "x ≡ 1 (mod 2), x ≡ 4 or 8 (mod 9), x ≡ 2 or 4 (mod 5), x ≡ 3 or 6 (mod 7)"
    expect "{set.count()} below {set.modulus}, period {set.period}" == "16 below 1260, period 630"
  }
}

test "a copy of a walk goes on by itself, and both stay ended" {
  var walk = solved([square(1, factored([(3, 1), (5, 1), (7, 1)]))]).walk()
  for x in [1, 71, 29] { expect walk.next() == nat(x) }

  var other = copy walk
  for x in [64, 34, 104, 41, 76] { expect walk.next() == nat(x) and other.next() == nat(x) }
  for _ in 0..2 { expect walk.next() is none and other.next() is none }
}

test "1 has four square roots modulo a power of two" {
  solutions = solved([square(1, factored([(2, 10)]))])
  expect "{solutions}" == "x ≡ 1 or 511 (mod 512)"
  expect "{solutions.count()}" == "4"
}

test "a quadratic that every integer satisfies" {
  expect "{solved([quadratic(1, 1, 0, factored([(2, 1)]))])}" == "x ≡ 0 (mod 1)"
  expect "{solved([quadratic(0, 0, 0, factored([(3, 2)]))]).count()}" == "9"
  expect "{solved([square(5, factored([(3, 0)]))]).count()}" == "1"
}

test "conflicts of one, two and three conditions" {
  seven = factored([(7, 1)])
  harmless = remainder(1, 10)
  expect solve([harmless, square(3, seven)]) is :conflict([1])
  expect solve([square(2, seven), harmless, remainder(5, 14)]) is :conflict([0, 2])

  // The roots are 1 and 2, 2 and 3, and 1 and 3.
  triple = [
    quadratic(1, -3, 2, seven),
    harmless,
    quadratic(1, -5, 6, seven),
    quadratic(1, -4, 3, seven),
  ]
  expect solve(triple) is :conflict([0, 2, 3])
}

test "the first condition that's impossible by itself is named, whatever else conflicts" {
  // The first two conflict with each other, and the last is only impossible at its second prime.
  rules = [
    Rule { a: 0, b: 1, c: 0, modulus: 3, is_linear: true },
    Rule { a: 1, b: 0, c: -1, modulus: 3 },
    Rule { a: 0, b: 2, c: -1, modulus: 4, is_linear: true },
    Rule { a: 1, b: 0, c: -2, modulus: 3 },
    Rule { a: 1, b: 0, c: -7, modulus: 15 },
  ]

  expect_same_as_search([
    rules[each(0..5)],
    rules[each(0..5)],
    rules[each(0..5)],
    rules[each(0..5)],
  ])
}

test "a quadratic prints with its constant on the right" {
  nine = factored([(3, 2)])
  expect "{square(4, nine)}" == "x² ≡ 4 (mod 9)"
  expect "{quadratic(2, -1, 5, nine)}" == "2x² - x ≡ -5 (mod 9)"
  expect "{quadratic(-1, 3, 0, nine)}" == "-x² + 3x ≡ 0 (mod 9)"
}

test "every square modulo every small number agrees with a search" {
  modulus = each(1..=72)
  for n in 0..modulus { expect_same_as_search([Rule { a: 1, b: 0, c: -n, modulus }]) }
}

// Each rule takes its roots from a few numbers, so that the rules often agree in part.
fn random_rule(edit rng: random.Rng, pool: [Int], limit: Int) -> Rule {
  modulus = limit / limit.gcd(1 + rng.below(limit))
  scale = if rng.chance(0.6) { 1 } else { rng.between(-12, 12) }
  (r, s) = (pool[rng.below(pool.size)], pool[rng.below(pool.size)])
  match rng.below(8) {
    0 | 1 => Rule { a: 0, b: scale, c: -scale * r, modulus, is_linear: true }
    2 => Rule { a: scale, b: rng.between(-9, 9), c: rng.between(-9, 9), modulus }
    3 => Rule { a: 1, b: 0, c: -r * r, modulus }
    else => Rule { a: scale, b: -scale * (r + s), c: scale * r * s, modulus }
  }
}

test "small mixed systems agree with a search" (seed: Int) {
  var rng = random.new(seed)
  for limit in [35, 72, 128, 210, 243, 300] {
    pool = List.filled_by(2 + rng.below(2), _ => rng.below(limit))
    expect_same_as_search(List.filled_by(1 + rng.below(5), _ => random_rule(edit rng, pool, limit)))
  }
}
