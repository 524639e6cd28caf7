// Finding, counting and walking solutions by size. by_size_model.tests checks these on small sets.

import big { Nat }
import congruence { NegativePlace, TooManySolutions, factored, quadratic, remainder, square }
import ../test_helpers/numbers { int, nat, power }
import ../test_helpers/sets { roots_of_one, solved }

test "a square and a remainder, on both sides of 0" {
  set = solved([square(9, factored([(2, 3), (5, 1)])), remainder(1, 6)])
  expect set.range_count(-23, 43) == nat(5)
  expect set.range_count(7, 7) == nat(0) and set.range_count(43, -23) == nat(0)
  expect "{set.range_walk(-23, 43).list()}" == "[-23, -17, 7, 13, 37]"
  expect set.range_walk(7, 7).list() == [] and set.range_walk(43, -23).list() == []
  expect set.next(13) == int(13) and set.next(14) == int(37)
  expect set.previous(13) == int(13) and set.previous(6) == int(-17)
  expect set.place(8, 0) == int(13) and set.place(8, 9) == int(157)
  expect set.place(8, -1) fails NegativePlace { place: int(-1) }
  expect "{set.walk().list()}" == "[7, 13, 43, 37, 67, 73, 103, 97]"
}

test "Sunzi's puzzle, far from 0" {
  set = solved([remainder(2, 3), remainder(3, 5), remainder(2, 7)])
  expect "{set.range_count(0, power(10, 30))}" == "9523809523809523809523809524"
  expect set.next(power(10, 30)) == power(10, 30).add_int(43)
  expect set.previous(-1) == int(-82)
  expect "{set.place(0, power(10, 20))}" == "10500000000000000000023"
}

test "numbers whose squares end in the same ten digits" {
  set = solved([quadratic(1, -1, 0, factored([(2, 10), (5, 10)]))])
  expect set.range_count(power(10, 9), power(10, 10)) == nat(2)
  expect "{set.range_walk(0, power(10, 10).add_int(2)).list()}"
    == "[0, 1, 1787109376, 8212890625, 10000000000, 10000000001]"
}

test "a huge count with one solution in each period isn't refused" {
  set = solved([square(0, factored([(2, 1000)]))])
  expect set.range_count(power(2, 1000).neg(), power(2, 1000)) == nat(1).shl(501)
  expect set.next(nat(1)) == power(2, 500)
  expect set.place(0, nat(1).shl(600)) == power(2, 1100)
}

test "with no conditions, every integer is a solution" {
  set = solved([])
  expect set.range_count(Int.min_value(), Int.max_value()) == Nat.from_u64(u64.max_value())
  expect set.next(-5) == int(-5) and set.previous(-5) == int(-5)
  expect "{set.range_walk(-2, 2).list()}" == "[-2, -1, 0, 1]"

  var walk = set.range_walk(0, power(10, 100))
  for x in 0..3 { expect walk.next() == int(x) }
}

test "the extreme Ints can be a residue, a modulus and bounds" {
  (lowest, highest) = (Int.min_value(), Int.max_value())
  set = solved([remainder(lowest, highest)])
  expect "{set}" == "x ≡ 9223372036854775806 (mod 9223372036854775807)"
  expect "{set.next(highest)}" == "18446744073709551613"
  expect set.range_walk(lowest, highest).list() == [int(lowest), int(-1), int(highest - 1)]
}

test "ten \"or\" pieces, with another that's just longer than a word" {
  set = solved([roots_of_one(10), remainder(-1, power(2, 64))])
  (low, high) = (set.previous(-2), set.next(0))
  expect "{low}" == "-365988475277017774188134401" and "{high}" == "1401514070495293846774087679"
  expect set.range_walk(low, high.add_int(1)).list() == [low, int(-1), high]

  last = set.place(0, 1023)
  expect "{last}" == "1849844016362930259683746775039"
  expect last.add_int(1) == set.period.to_integer()
}

test "a set with 2^41 solutions in a period is refused, whatever is asked" {
  set = solved([roots_of_one(41)])
  (count, limit) = (nat(2_199_023_255_552), nat(1_099_511_627_776))
  n = each(-1, 0, 2)
  expect set.range_count(0, n) fails TooManySolutions { count, limit }
  expect set.range_walk(0, n) fails TooManySolutions { count, limit }
  expect set.next(n) fails TooManySolutions { count, limit }
  expect set.previous(n) fails TooManySolutions { count, limit }
  expect set.place(0, n) fails TooManySolutions { count, limit }
  expect set.count() == count and set.has(-1) and set.walk().first() == nat(1)
}

test "a set over the limit is refused for an empty range, even with a long piece" {
  set = solved([roots_of_one(41), remainder(1, power(2, 100_000))])
  (count, limit) = (nat(2_199_023_255_552), nat(1_099_511_627_776))
  expect set.range_walk(0, 0) fails TooManySolutions { count, limit }
}

test "a refusal prints its numbers" {
  expect "{TooManySolutions { count: nat(8), limit: nat(4) }}"
    == "a set can't be searched by size with 8 solutions in a period, as the limit is 4"
  expect "{NegativePlace { place: int(-3) }}" == "a place can't be negative, and -3 is"
}

test "a caller can tell the two refusals apart" {
  (primes, expected) = each((3, "place -4"), (41, "count 2199023255552"))
  set = solved([roots_of_one(primes)])
  said = "{set.place(0, -4)}" catch refusal {
    match refusal {
      TooManySolutions(too_many) => "count {too_many.count}"
      NegativePlace(negative) => "place {negative.place}"
    }
  }

  expect said == expected
}

test "walks don't disturb each other, and one that has ended stays ended" {
  set = solved([roots_of_one(2)])
  var first = set.range_walk(0, 20), second = set.range_walk(3, 17)
  var pairs = List<Text>()
  for _ in 0..9 {
    pairs.push("{first.next() else int(0)} {second.next() else int(0)}")
    expect set.next(2) == int(4)
  }

  expect pairs == ["1 4", "4 11", "11 14", "14 16", "16 0", "19 0", "0 0", "0 0", "0 0"]
}
