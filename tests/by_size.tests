// Finding, counting and walking solutions by size. model.tests also asks these of every small set.

import big { Integer, Nat }
import congruence { Condition, TooManySolutions, factored, quadratic, remainder, square }
import ../arithmetic/samples { is_prime_by_trial, nat }
import ./model { solved }

fn power(base: Int, exponent: Size) -> Integer { Integer.from_int(base).pow(exponent) }

// x² ≡ 1 modulo the product of the odd primes up to this one.
fn roots_of_one(last_prime: Int) -> Condition {
  var factors = List<(Int, Size)>()
  for n in 3..=last_prime {
    if is_prime_by_trial(n) { factors.push((n, 1)) }
  }

  square(1, factored(factors))
}

test "a square and a remainder, on both sides of 0" {
  set = solved([square(9, factored([(2, 3), (5, 1)])), remainder(1, 6)])
  expect set.range_count(-23, 43) == nat(5)
  expect set.range_count(7, 7) == nat(0) and set.range_count(43, -23) == nat(0)
  expect "{set.walk().list()}" == "[7, 13, 43, 37, 67, 73, 103, 97]"
}

test "Sunzi's puzzle, far from 0" {
  set = solved([remainder(2, 3), remainder(3, 5), remainder(2, 7)])
  expect "{set.range_count(0, power(10, 30))}" == "9523809523809523809523809524"
}

test "numbers whose squares end in the same ten digits" {
  set = solved([quadratic(1, -1, 0, factored([(2, 10), (5, 10)]))])
  expect set.range_count(power(10, 9), power(10, 10)) == nat(2)
}

test "a huge count with one solution in each period isn't refused" {
  set = solved([square(0, factored([(2, 1000)]))])
  expect set.range_count(power(2, 1000).neg(), power(2, 1000)) == nat(1).shl(501)
}

test "with no conditions, every integer is a solution" {
  set = solved([])
  expect set.range_count(Int.min_value(), Int.max_value()) == Nat.from_u64(u64.max_value())
}

test "a set with 2^41 solutions in a period is refused, whatever is asked" {
  set = solved([roots_of_one(181)])
  refusal = TooManySolutions { count: nat(2_199_023_255_552), limit: nat(1_099_511_627_776) }
  n = each(-1, 0, 2)
  expect set.range_count(0, n) fails refusal
  expect set.count() == refusal.count and set.has(-1) and set.walk().first() == nat(1)
}

test "a refusal prints its numbers" {
  expect "{TooManySolutions { count: nat(8), limit: nat(4) }}"
    == "a set can't be searched by size with 8 solutions in a period, as the limit is 4"
}
