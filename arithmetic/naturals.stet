// Small operations on long numbers that the big package leaves out.

import big { Integer, Nat, NatDivision }
import ../proofs/euler { exponents_multiply }
import ../proofs/limb_values { lowest_bit }
import ../proofs/divisibility { divides, scaled }

pub fn one() -> Nat { Nat.from_u64(1) }

pub fn is_one(n: Nat) -> Bool { n.to_u64() == 1 }

pub fn is_two(n: Nat) -> Bool { n.to_u64() == 2 }

// As a call of its own, this slowed a tree of remainders by a fifth.
pub inline fn divide(n: Nat, divisor: Nat) -> NatDivision {
  claim divisor.value() > 0
    and result.quotient.value() == n.value() / divisor.value()
    and result.remainder.value() == n.value() % divisor.value()

  // A long power of two needs no division.
  if divisor.limbs.first() == 0 and is_power_of_two(divisor) {
    bits = divisor.bit_length() - 1
    return NatDivision { quotient: n.shr(bits), remainder: n.low_bits(bits) }
  }

  n.div_rem(divisor) else panic("a modulus is never zero")
}

// Nat.count_ones would tell, but it has no claims for a proof to use.
fn is_power_of_two(n: Nat) -> Bool {
  spec top = big.power(2, big.bit_size(n.value()) - 1)

  claim if result { n.value() == top } by {
    big.division_is_unique(n.value(), top, 1, n.value() - top)
  }

  n.low_bits(n.bit_length() - 1).is_zero()
}

pub fn quotient(n: Nat, divisor: Nat) -> Nat {
  claim if divides(divisor.value(), n.value()) { n.value() == result.value() * divisor.value() }

  divide(n, divisor).quotient
}

// Whether this is what the modulus leaves of the integer n.
pub spec fn is_residue(residue: Nat, n: Int, modulus: Nat) -> Bool {
  residue.value() < modulus.value() and divides(modulus.value(), n - residue.value())
}

pub proof fn one_residue(residue: Nat, other: Nat, n: Int, modulus: Nat) {
  require is_residue(residue, n, modulus)
  claim is_residue(other, n, modulus) == (other == residue)

  other.equals_by_value(residue)
}

pub fn reduce(n: Nat, modulus: Nat) -> Nat {
  claim is_residue(result, n.value(), modulus)

  divide(n, modulus).remainder
}

// Returns the remainder in 0..modulus, whatever the sign of `n`.
pub fn reduce_signed(n: Integer, modulus: Nat) -> Nat {
  claim is_residue(result, n.value(), modulus)

  remainder = reduce(n.magnitude, modulus)
  if n.negative { negate_mod(remainder, modulus) } else { remainder }
}

// Returns a - b, where the caller knows that b is at most a.
pub fn subtract(a: Nat, b: Nat) -> Nat {
  a.checked_sub(b) else panic("the smaller number is subtracted from the larger")
}

pub fn negate_mod(a: Nat, modulus: Nat) -> Nat {
  claim if a.value() < modulus.value() { is_residue(result, -a.value(), modulus) }

  if a.is_zero() { Nat.zero() } else { subtract(modulus, a) }
}

pub fn subtract_mod(a: Nat, b: Nat, modulus: Nat) -> Nat {
  claim modulus.value() == 0 or divides(modulus.value(), a.value() - b.value() - result.value())
  claim if a.value() < modulus.value() and b.value() < modulus.value() {
    is_residue(result, a.value() - b.value(), modulus)
  }

  a.checked_sub(b) else subtract(modulus, subtract(b, a))
}

pub fn multiply_mod(a: Nat, b: Nat, modulus: Nat) -> Nat {
  claim is_residue(result, a.value() * b.value(), modulus)

  reduce(a.mul(b), modulus)
}

pub fn power_mod(base: Nat, exponent: Nat, modulus: Nat) -> Nat {
  claim is_residue(result, big.power(base.value(), exponent.value()), modulus)

  big.pow_mod(base, exponent, modulus) else panic("a modulus is never zero, and fits in memory")
}

pub fn word_remainder(n: Nat, modulus: u64) -> u64 {
  require modulus > 0

  var remainder = u64(0)
  for limb in reverse n.limbs { remainder = remainder.div_wide(limb, modulus).1 }
  remainder
}

// A number as `prime^exponent * rest`, where the prime doesn't divide the rest.
pub data Split { exponent: Size, rest: Nat }

pub spec fn Split.is_of(self, n: Int, factor: Int) -> Bool {
  n == big.power(factor, @exponent) * @rest.value() and not divides(factor, @rest.value())
}

pub fn split_twos(n: Nat) -> Split {
  claim result.is_of(n.value(), 2)

  // Nat.trailing_zeros would do this, but it has no claims for a proof to use.
  lowest = n.limbs.find_where(limb => limb != 0) else panic("zero is never split")
  bits = n.limbs[lowest].trailing_zeros()
  exponent = 64 * lowest + bits
  proof lowest_bit(n.limbs, lowest, bits)
  Split { exponent, rest: n.shr(exponent) }
}

// Takes every copy of `factor` out of n. It recurses on the factor's square, so a million copies
// take about forty divisions.
pub fn split_off(n: Nat, factor: Nat) -> Split {
  require not n.is_zero(), factor.bit_length() >= 2
  claim result.is_of(n.value(), factor.value())

  if is_two(factor) { return split_twos(n) }
  first = divide(n, factor)
  if not first.remainder.is_zero() { return Split { exponent: 0, rest: n } }

  // allow(may-not-terminate): the factor's length doubles at each level, until it's longer than n.
  pairs = split_off(first.quotient, factor.mul(factor))
  last = divide(pairs.rest, factor)
  proof count_pairs(
    n.value(),
    factor.value(),
    first.quotient.value(),
    pairs.exponent,
    pairs.rest.value(),
    last.quotient.value(),
  )
  if last.remainder.is_zero() {
    proof scaled(factor.value(), factor.value(), last.quotient.value())
    Split { exponent: 2 * pairs.exponent + 2, rest: last.quotient }
  } else {
    Split { exponent: 2 * pairs.exponent + 1, rest: pairs.rest }
  }
}

proof fn count_pairs(
  n: Int,
  factor: Int,
  after_first: Int,
  pairs: Int,
  rest: Int,
  after_last: Int,
) {
  require pairs >= 0
  require n == after_first * factor, after_first == big.power(factor * factor, pairs) * rest
  claim n == big.power(factor, 2 * pairs + 1) * rest
  claim if rest == after_last * factor { n == big.power(factor, 2 * pairs + 2) * after_last }

  exponents_multiply(factor, 2, pairs)
}
