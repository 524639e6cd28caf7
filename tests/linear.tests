import big { Nat }
import congruence { linear, remainder, solve }
import random
import ../test_helpers/numbers { int }
import ../test_helpers/sets { solved }
import ./model { Rule, expect_same_as_search }

test "Sunzi's puzzle" {
  solutions = solved([remainder(2, 3), remainder(3, 5), remainder(2, 7)])
  expect "{solutions}" == "x ≡ 23 (mod 105)"
  expect solutions.has(128) and solutions.has(-82) and not solutions.has(24)
}

test "a coefficient that shares a factor with its modulus gives several solutions" {
  solutions = solved([linear(6, -3, 15)])
  expect "{solutions.walk().list()}" == "[2, 7, 12]"
  expect "{solutions.count()} in {solutions.modulus}" == "3 in 15"
}

test "no conditions leave every integer" {
  solutions = solved([])
  expect "{solutions.walk().list()}" == "[0]"
  expect solutions.has(-7)
}

test "a conflict names only the conditions at fault" {
  expect solve([remainder(0, 5), linear(2, 1, 4)]) is :conflict([1])
  expect solve([remainder(1, 4), remainder(0, 7), remainder(2, 6)]) is :conflict([0, 2])
}

test "a modulus has to be positive" {
  modulus = each(0, -5, Int.min_value())
  expect remainder(1, modulus) fails congruence.BadModulus.not_positive(int(modulus))
}

test "a condition prints as it was given" {
  expect "{remainder(-9, 4)}" == "x ≡ -9 (mod 4)"
  expect "{linear(-1, 2, 4)}" == "-x ≡ 2 (mod 4)"
  expect "{linear(30, 2, 4)}" == "30x ≡ 2 (mod 4)"
}

test "a set of 10^100 solutions is counted, tested and begun" {
  huge = Nat.from_u64(10).pow(100)
  solutions = solved([linear(huge, huge.to_integer().neg(), huge.mul(Nat.from_u64(7)))])
  expect solutions.count() == huge
  expect solutions.has(huge.to_integer().mul_int(7).sub_int(1)) and not solutions.has(huge)
  expect solutions.walk().get(2) == Nat.from_u64(20)
}

test "small linear systems agree with a search" (seed: Int) {
  var rng = random.new(seed), rules = List<Rule>()
  x = rng.below(360)
  for _ in 0..rng.below(6) {
    b = rng.between(-40, 40)
    c = if rng.chance(0.7) { -b * x } else { rng.between(-40, 40) }
    rules.push(Rule { a: 0, b, c, modulus: 360.gcd(1 + rng.below(360)), is_linear: true })
  }

  expect_same_as_search(rules)
}
