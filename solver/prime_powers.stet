// Solves a quadratic congruence modulo a power of one prime.
//
// There can be very many roots: x² = 0 has 2^500 of them modulo 2^1000. But they always make up at
// most two classes, which have the same modulus, and that's how they're returned.

import big { Nat }
import ../arithmetic/naturals {
  is_two, multiply_mod, negate_mod, one, reduce, reduce_signed, split_off, subtract_mod,
}
import ../arithmetic/tonelli_shanks { inverse_square_root }
import ./classes { Class, solve_linear }

// The caller has checked that the prime is one.
pub type PrimePower {
  pub readonly prime: Nat,
  pub readonly exponent: Size,
  pub readonly value: Nat,
}

pub fn PrimePower.new(prime: Nat, exponent: Size) -> PrimePower {
  value = if is_two(prime) { one().shl(exponent) } else { prime.pow(exponent) }
  PrimePower { prime, exponent, value }
}

fn PrimePower.with_exponent(self, exponent: Size) -> PrimePower {
  if exponent == @exponent { self } else { PrimePower(@prime, exponent) }
}

// Returns where a x² + b x + c is a multiple of the modulus: nowhere, in one class, or in two that
// are disjoint and can't be written as one. The coefficients have to be below the modulus.
pub fn quadratic_roots(a: Nat, b: Nat, c: Nat, modulus: PrimePower) -> List<Class> {
  require modulus.exponent >= 1

  m = modulus.value
  if a.is_zero() { return [solve_linear(b, negate_mod(c, m), m) else return []] }

  // Completing the square multiplies by 4a, to give (2a x + b)² = b² - 4ac. Nothing is gained or
  // lost by that if the modulus is multiplied by 4a's factors of the prime too.
  wider = modulus.with_exponent(modulus.exponent + split_off(a.shl(2), modulus.prime).exponent)
  discriminant = b.mul(b).to_integer().sub(a.mul(c).shl(2).to_integer())
  square_roots(reduce_signed(discriminant, wider.value), wider).filter_map(y => {
    target = subtract_mod(y.residue, reduce(b, y.modulus), y.modulus)
    solve_linear(reduce(a.shl(1), y.modulus), target, y.modulus)
  })
}

// Solves y² = n, for an n that's below the modulus.
fn square_roots(n: Nat, modulus: PrimePower) -> List<Class> {
  if n.is_zero() {
    half = modulus.with_exponent(modulus.exponent.ceil_div(2))
    return [Class.multiples_of(half.value)]
  }

  // A root has half of n's factors of the prime, and the rest of it is a root of the rest of n.
  split = split_off(n, modulus.prime)
  if split.exponent % 2 == 1 { return [] }

  scale = modulus.with_exponent(split.exponent / 2).value
  roots = unit_square_roots(split.rest, modulus.with_exponent(modulus.exponent - split.exponent))
  roots.map(root => Class { residue: root.residue.mul(scale), modulus: root.modulus.mul(scale) })
}

fn unit_square_roots(unit: Nat, modulus: PrimePower) -> List<Class> {
  inverse = lifted_inverse_root(unit, modulus) else return []

  // Up to 8, every odd number is a root. That's one class, or the period wouldn't be the smallest.
  if is_two(modulus.prime) and modulus.exponent <= 3 {
    return [Class { residue: one(), modulus: modulus.prime }]
  }

  // Modulo a power of two, adding half of the modulus doesn't change a square.
  period = if is_two(modulus.prime) { modulus.value.shr(1) } else { copy modulus.value }
  root = multiply_mod(unit, inverse, period)
  [
    Class { residue: root, modulus: period },
    Class { residue: negate_mod(root, period), modulus: period },
  ]
}

// Returns a z with unit * z² = 1, or none if the unit isn't a square. This is Hensel lifting by
// Newton's step z - z (unit * z² - 1) / 2, which doubles the exponent that z is right for.
fn lifted_inverse_root(unit: Nat, modulus: PrimePower) -> Nat? {
  is_even = is_two(modulus.prime)
  if is_even and modulus.exponent <= 3 {
    return if unit == one() { one() } else { none }
  }

  if modulus.exponent == 1 { return inverse_square_root(unit, modulus.prime) }

  // Modulo a power of two, the halving costs two bits of each step.
  lower = modulus.with_exponent(modulus.exponent.ceil_div(2) + Int(is_even))

  // allow(may-not-terminate): each level about halves the exponent.
  z = try lifted_inverse_root(reduce(unit, lower.value), lower)

  m = modulus.value
  error = subtract_mod(multiply_mod(unit, z.mul(z), m), one(), m)
  half_error = if error.is_odd() { error.add(m).shr(1) } else { error.shr(1) }
  subtract_mod(z, multiply_mod(z, half_error, m), m)
}
