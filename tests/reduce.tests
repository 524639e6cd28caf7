// Reducing a set by a modulus.

import big { Nat }
import congruence {
  BadModulus, Solutions, TooManySolutions, factored, quadratic, remainder, square,
}
import random
import ../test_helpers/numbers { awkward_positive, int, large_primes, nat, power }
import ../test_helpers/sets { drawn_set, roots_of_one, solved }
import ./model { Rule }
import ./reduce_model { expect_reductions }

// x ≡ 1 (mod 6), x ≡ 2 or 3 (mod 5)
fn roots_of_nine() -> Solutions {
  solved([square(9, factored([(2, 3), (5, 1)])), remainder(1, 6)])
}

fn same_ten_digits() -> Solutions { solved([quadratic(1, -1, 0, factored([(2, 10), (5, 10)]))]) }

fn sizes(set: Solutions) -> Text { "{set.count()} below {set.modulus}, period {set.period}" }

test "the last digit of a square root, which leaves the old set as it was" {
  set = roots_of_nine()
  digits = set.reduce(10)
  expect "{digits}" == "x ≡ 1 (mod 2), x ≡ 2 or 3 (mod 5)"
  expect sizes(digits) == "2 below 10, period 10"
  expect digits.walk().map(x => "{x}").sorted() == ["3", "7"]
  expect digits.has(3)
  expect set.count() == nat(8) and not set.has(3)
}

test "the last three digits of numbers whose squares end in the same ten" {
  digits = same_ten_digits().reduce(1000)
  expect "{digits}" == "x ≡ 0 or 1 (mod 8), x ≡ 0 or 1 (mod 125)"
  expect digits.count() == nat(4)
  expect "{digits.range_walk(0, 1000).list()}" == "[0, 1, 376, 625]"
  expect digits.next(626) == int(1000) and digits.previous(-1) == int(-375)
}

test "the new modulus needn't divide the old one" {
  set = roots_of_nine()
  expect "{set.reduce(100)}" == "x ≡ 1 (mod 2), x ≡ 2 or 3 (mod 5)"
  expect sizes(set.reduce(100)) == "20 below 100, period 10"
  expect "{set.reduce(9)}" == "x ≡ 1 (mod 3)"
  expect "{set.reduce(9).walk().list()}" == "[1, 4, 7]"
}

test "reducing again doesn't bring back what was cut off" {
  set = roots_of_nine()
  expect "{set.reduce(30).range_walk(0, 30).list()}" == "[7, 13]"

  twice = set.reduce(10).reduce(30)
  expect "{twice.range_walk(0, 30).list()}" == "[3, 7, 13, 17, 23, 27]" and twice.period == nat(10)
}

test "a modulus that shares no factor with the period leaves every integer" {
  (by_seven, by_one) = (roots_of_nine().reduce(7), roots_of_nine().reduce(1))
  expect "{by_seven}" == "x ≡ 0 (mod 1)" and sizes(by_seven) == "7 below 7, period 1"
  expect "{by_one}" == "x ≡ 0 (mod 1)" and sizes(by_one) == "1 below 1, period 1"
  expect by_one.walk().list() == [nat(0)]
}

test "reducing by a modulus below 1 is refused" {
  m = each(0, -1, -10, Int.min_value())
  expect roots_of_nine().reduce(m) fails BadModulus.not_positive(int(m))
  expect roots_of_nine().reduce(int(m)) fails BadModulus.not_positive(int(m))
  expect roots_of_nine().reduce(nat(0)) fails BadModulus.not_positive(int(0))
}

test "a set that's over the limit can be reduced" {
  set = solved([roots_of_one(41)])
  expect set.reduce(105).count() == nat(8)
  expect "{set.reduce(105).range_walk(0, 105).list()}" == "[1, 29, 34, 41, 64, 71, 76, 104]"

  (count, limit) = (nat(2_199_023_255_552), nat(1_099_511_627_776))
  expect set.reduce(set.modulus).count() == count
  expect set.reduce(set.modulus).next(0) fails TooManySolutions { count, limit }
}

test "a huge set is reduced by a huge modulus" {
  digits = solved([square(0, factored([(2, 1000)]))]).reduce(power(10, 600))
  expect digits.period == nat(1).shl(500) and digits.count() == nat(5).pow(600).shl(100)
  expect digits.next(1) == power(2, 500)
}

test "the lower residue prints first, even if it came from the higher" {
  set = solved([square(16, factored([(5, 2)]))])
  expect "{set}" == "x ≡ 4 or 21 (mod 25)" and "{set.reduce(5)}" == "x ≡ 1 or 4 (mod 5)"
}

test "two residues that become equal are one solution" {
  odd = solved([square(1, factored([(2, 4)]))]).reduce(2)
  expect "{odd}" == "x ≡ 1 (mod 2)" and sizes(odd) == "1 below 2, period 2"
  expect odd.walk().list() == [nat(1)]

  set = solved([quadratic(1, -5, 4, factored([(3, 3)])), remainder(2, 5)])
  expect "{set}" == "x ≡ 2 (mod 5), x ≡ 1 or 4 (mod 9)"
  expect "{set.reduce(15)}" == "x ≡ 7 (mod 15)"
  expect "{set.reduce(15).range_walk(0, 30).list()}" == "[7, 22]"
}

test "two residues that become half of their modulus apart halve the period" {
  odd = solved([square(1, factored([(2, 4)]))]).reduce(4)
  expect "{odd}" == "x ≡ 1 (mod 2)" and sizes(odd) == "2 below 4, period 2"

  digits = same_ten_digits().reduce(10)
  expect "{digits}" == "x ≡ 0 or 1 (mod 5)" and sizes(digits) == "4 below 10, period 5"
  expect "{digits.range_walk(0, 10).list()}" == "[0, 1, 5, 6]"
}

test "a residue that's left of two joins the piece that has one" {
  set = solved([remainder(2, 3), square(1, factored([(2, 4)]))])
  expect "{set}" == "x ≡ 2 (mod 3), x ≡ 1 or 7 (mod 8)"
  expect "{set.reduce(each(6, 12))}" == "x ≡ 5 (mod 6)"
}

fn with_roots(r: Int, s: Int, modulus: Int) -> Rule {
  Rule { a: 1, b: -(r + s), c: r * s, modulus }
}

test "every pair of roots modulo a small prime power is reduced as a search would" {
  (modulus, divisors) = each((32, [2, 4, 8, 16]), (27, [3, 6, 9, 27]))
  r = each(0..modulus)
  for s in r..modulus {
    for m in divisors { expect_reductions([with_roots(r, s, modulus)], [m]) }
  }
}

test "small sets that are reduced twice agree with a search" (seed: Int) {
  var rng = random.new(seed)
  limit = [210, 288, 360, 540, 700][rng.below(5)]
  (r, s) = (rng.below(limit), rng.below(limit))
  rules = [
    with_roots(r, s, limit / limit.gcd(rng.below(limit))),
    Rule { a: 0, b: 1, c: -r, modulus: limit.gcd(rng.below(limit)), is_linear: true },
  ]

  first = limit / limit.gcd(rng.below(limit)) * (1 + rng.below(3))
  expect_reductions(rules, [first, 1 + rng.below(120)])
}

test "a long set's remainders are those that its walk leaves" (seed: Int) {
  var rng = random.new(seed)
  set = drawn_set(edit rng)
  var m = awkward_positive(edit rng, 24)
  for prime in large_primes() + [2, 3, 5, 7, 11].map(nat) { m = m.mul(prime.pow(rng.below(3))) }

  // Adding periods to a solution changes its remainder by just the multiples of this step.
  step = m.gcd(set.period)
  var left = Set<Nat>()
  for x in set.walk() {
    if x.compare(set.period) >= 0 { break }
    left.add(x.div_rem(step)?.remainder else panic("it isn't 0"))
  }

  reduced = set.reduce(m)
  steps = m.div_rem(step)?.quotient else panic("it isn't 0")
  expect reduced.modulus == m and reduced.count() == steps.mul(nat(left.size))
  expect Set.of(reduced.range_walk(0, step).map(x => x.magnitude)) == left
  expect left.all(x => reduced.has(x.add(step)))
  expect "{set.reduce(set.period.mul(m))}" == "{set}"
}
