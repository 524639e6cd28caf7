import big { Nat }
import congruence { BadModulus, factored }
import ../test_helpers/numbers { int, power }

test "a modulus is the product of its factors, in any order and with repeats" {
  expect "{factored([(2, 3), (3, 2), (5, 1)]).value}" == "360"
  expect "{factored([(5, 1), (2, 1), (7, 0), (3, 2), (2, 2)]).value}" == "360"
  expect "{factored(List<(Int, Size)>()).value}" == "1"
}

test "a factor that isn't prime is refused, even with an exponent of 0" {
  factor = each(-3, 0, 1, 9, 561, 3_215_031_751)
  expect factored([(3, 1), (factor, each(0, 1))]) fails BadModulus.not_prime(int(factor))
}

test "the first factor that isn't prime is named" {
  factors: List<(Int, Size)> = [(3, 1), (15, 0), (-7, 1)]
  expect factored(factors) fails BadModulus.not_prime(int(15))
  expect factored(factors.reversed()) fails BadModulus.not_prime(int(-7))
}

test "a long factor is checked too" {
  prime = power(2, 127).sub_int(1)
  expect factored([(prime, 2)]).value == prime.magnitude.pow(2)
  expect factored([(prime.pow(2), 1)]) fails BadModulus.not_prime(prime.pow(2))
  expect factored([(Nat.from_u64(7), 1)]).value == Nat.from_u64(7)
}

test "a refusal says which number is at fault" {
  four = int(4)
  expect "{BadModulus.not_prime(four)}" == "a modulus's factors have to be prime, and 4 isn't"
  expect "{BadModulus.not_positive(four.neg())}" == "a modulus has to be positive, and -4 isn't"
}

test "primes on either side of 100,000 are accepted, and a square of one is refused" {
  (small, below, above) = (Nat.from_u64(53), Nat.from_u64(99_991), Nat.from_u64(100_003))
  expect factored([(small, 20_000), (below, 1), (above, 2)]).value
    == small.pow(20_000).mul(below).mul(above.pow(2))
  composite = above.pow(2).to_integer()
  expect factored([(composite, 1)]) fails BadModulus.not_prime(composite)
}

test "long primes are accepted" {
  prime = power(2, each(2203, 4423, 9689)).sub_int(1)
  expect factored([(prime, 1)]).value == prime.magnitude
}
