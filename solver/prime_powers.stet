// Solves a quadratic congruence modulo a power of one prime.
//
// There can be very many roots: x² = 0 has 2^500 of them modulo 2^1000. But they always make up at
// most two classes, which have the same modulus, and that's how they're returned.

part proofs/prime_powers

import big { Nat, power }
import ../proofs/divisibility {
  Number, cofactor, combination, divides, division, multiple, scaled, shifted, small_multiple,
  transitive,
}
import ../proofs/euler { has_no_root }
import ../proofs/primality {
  cancel_unit, divisor_of_power, is_power_of, is_truly_prime, lower_power_divides,
  prime_divides_a_factor, raised,
}
import ../arithmetic/naturals {
  Split, is_one, is_two, multiply_mod, negate_mod, one, reduce, reduce_signed, split_off,
  subtract_mod,
}
import ../arithmetic/tonelli_shanks { inverse_square_root }
import ./classes { Class, is_in, is_in_any, solve_linear, solves }

// The caller has checked that the prime is one.
pub type PrimePower {
  pub readonly prime: Nat,
  pub readonly exponent: Size,
  pub readonly value: Nat,
}
  claim @value.value() == power(@prime.value(), @exponent)

pub spec fn PrimePower.is_genuine(self) -> Bool { is_truly_prime(@prime.value()) }

spec fn PrimePower.has_unit(self, unit: Int) -> Bool {
  @is_genuine() and 0 <= unit < @value.value() and not divides(@prime.value(), unit)
}

// The roots repeat with the modulus. If there are two classes, they have the same modulus, and
// they're neither equal nor half of it apart, so they can't be written as one.
pub spec fn are_compact(roots: [Class], modulus: Int) -> Bool {
  roots.size <= 2
    and (roots.size == 0 or divides(roots[0].modulus.value(), modulus))
    and (roots.size < 2 or are_twins(roots[0], roots[1]))
}

pub spec fn are_twins(a: Class, b: Class) -> Bool {
  a.modulus.value() == b.modulus.value()
    and not divides(a.modulus.value(), 2 * (a.residue.value() - b.residue.value()))
}

spec fn are_square_roots(roots: [Class], n: Int, modulus: Int) -> Bool {
  opaque

  are_compact(roots, modulus) and every y: Number {
    is_in_any(y.value, roots) == divides(modulus, y.value * y.value - n)
  }
}

pub spec fn are_roots(roots: [Class], a: Int, b: Int, c: Int, modulus: Int) -> Bool {
  opaque

  are_compact(roots, modulus) and every x: Number {
    is_in_any(x.value, roots) == divides(modulus, a * x.value * x.value + b * x.value + c)
  }
}

pub fn PrimePower.new(prime: Nat, exponent: Size) -> PrimePower {
  value = if is_two(prime) { one().shl(exponent) } else { prime.pow(exponent) }
  PrimePower { prime, exponent, value }
}

fn PrimePower.with_exponent(self, exponent: Size) -> PrimePower {
  claim result.prime == @prime and result.exponent == exponent

  if exponent == @exponent { self } else { PrimePower(@prime, exponent) }
}

// Returns where a x² + b x + c is a multiple of the modulus: nowhere, in one class, or in two that
// are disjoint and can't be written as one. The coefficients have to be below the modulus.
pub fn quadratic_roots(a: Nat, b: Nat, c: Nat, modulus: PrimePower) -> List<Class> {
  require modulus.exponent >= 1
  proved require c.value() < modulus.value.value()
  claim if modulus.is_genuine() {
    are_roots(result, a.value(), b.value(), c.value(), modulus.value.value())
  }

  if a.is_zero() {
    target = negate_mod(c, modulus.value)
    class = solve_linear(b, target, modulus.value)
    proof linear_roots(class, b.value(), c.value(), target.value(), modulus.value.value())
    return [class else return []]
  }

  // Completing the square multiplies by 4a, to give (2a x + b)² = b² - 4ac. Nothing is gained or
  // lost by that if the modulus is multiplied by 4a's factors of the prime too.
  split = split_off(a.shl(2), modulus.prime)
  wider = modulus.with_exponent(modulus.exponent + split.exponent)
  discriminant = reduce_signed(b.mul(b).to_integer().sub(a.mul(c).shl(2).to_integer()), wider.value)
  ys = square_roots(discriminant, wider)
  roots = solve_for_x(a.shl(1), b, ys)
  proof if modulus.is_genuine() {
    complete_the_square(
      roots,
      ys,
      a.value(),
      b.value(),
      c.value(),
      discriminant.value(),
      split,
      modulus,
      wider.value.value(),
    )
  }

  roots
}

// Returns the x for which slope * x + b is in one of the classes.
fn solve_for_x(slope: Nat, b: Nat, ys: [Class]) -> List<Class> {
  claim lead_into(result, ys, slope.value(), b.value())

  var roots = List<Class>()
  for i, y in ys {
    invariant lead_into(roots, ys[..i], slope.value(), b.value())

    (short_slope, short_b) = (reduce(slope, y.modulus), reduce(b, y.modulus))
    target = subtract_mod(y.residue, short_b, y.modulus)
    found = solve_linear(short_slope, target, y.modulus)
    proof {
      leads_into_one(
        found,
        y,
        slope.value(),
        b.value(),
        short_slope.value(),
        short_b.value(),
        target.value(),
      )
    }

    if found is some(root) { roots.push(root) }
  }

  roots
}

// Solves y² = n.
fn square_roots(n: Nat, modulus: PrimePower) -> List<Class> {
  proved require n.value() < modulus.value.value()
  claim if modulus.is_genuine() { are_square_roots(result, n.value(), modulus.value.value()) }

  if n.is_zero() {
    root = Class.multiples_of(modulus.with_exponent(modulus.exponent.ceil_div(2)).value)
    proof if modulus.is_genuine() { roots_of_zero(root, modulus) }
    return [root]
  }

  // A root has half of n's factors of the prime, and the rest of it is a root of the rest of n.
  split = split_off(n, modulus.prime)
  if split.exponent % 2 == 1 {
    proof if modulus.is_genuine() { odd_power_has_no_root(n.value(), split, modulus) }
    return []
  }

  scale = modulus.with_exponent(split.exponent / 2).value
  rest = modulus.with_exponent(modulus.exponent - split.exponent)
  unit_roots = unit_square_roots(split.rest, rest)
  roots = unit_roots.map(root => Class {
    residue: root.residue.mul(scale),
    modulus: root.modulus.mul(scale),
  })

  proof if modulus.is_genuine() {
    scale_roots(roots, unit_roots, n.value(), split, modulus, rest)
  }

  roots
}

fn unit_square_roots(unit: Nat, modulus: PrimePower) -> List<Class> {
  claim if modulus.has_unit(unit.value()) {
    are_square_roots(result, unit.value(), modulus.value.value())
  }

  inverse = lifted_inverse_root(unit, modulus) else return []

  // Up to 8, every odd number is a root. That's one class, or the period wouldn't be the smallest.
  if is_two(modulus.prime) and modulus.exponent <= 3 {
    odd = Class { residue: one(), modulus: modulus.prime }
    proof if modulus.has_unit(unit.value()) {
      odd_roots(odd, unit.value(), inverse.value(), modulus)
    }

    return [odd]
  }

  // Modulo a power of two, adding half of the modulus doesn't change a square.
  period = if is_two(modulus.prime) { modulus.value.shr(1) } else { copy modulus.value }
  root = multiply_mod(unit, inverse, period)
  minus = Class { residue: negate_mod(root, period), modulus: period }
  plus = Class { residue: root, modulus: period }
  proof if modulus.has_unit(unit.value()) {
    opposite_roots(plus, minus, unit.value(), inverse.value(), modulus)
  }

  [plus, minus]
}

// Returns a z with unit * z² = 1, or none if the unit isn't a square. This is Hensel lifting.
fn lifted_inverse_root(unit: Nat, modulus: PrimePower) -> Nat? {
  claim if modulus.has_unit(unit.value()) {
    if result is some(z) {
      is_inverse_root(z.value(), unit.value(), modulus.value.value())
    } else {
      has_no_root(unit.value(), modulus.value.value())
    }
  }

  is_even = is_two(modulus.prime)
  if is_even and modulus.exponent <= 3 {
    proof if modulus.has_unit(unit.value()) { only_one_is_square(unit.value(), modulus) }
    return if is_one(unit) { one() } else { none }
  }

  if modulus.exponent == 1 { return inverse_square_root(unit, modulus.prime) }

  // Modulo a power of two, the halving costs two bits of each step.
  lower = modulus.with_exponent(modulus.exponent.ceil_div(2) + Int(is_even))
  lower_unit = reduce(unit, lower.value)
  proof if modulus.has_unit(unit.value()) {
    unit_goes_down(unit.value(), lower_unit.value(), modulus, lower)
  }

  // allow(may-not-terminate): each level about halves the exponent.
  z = try lifted_inverse_root(lower_unit, lower)
  newton_step(z, unit, modulus.value, proof_only(lower.value))
}

// Returns z - z (unit * z² - 1) / 2, which doubles the exponent that z is right for.
fn newton_step(z: Nat, unit: Nat, m: Nat, lower: ProofOnly<Nat>) -> Nat {
  claim if is_one_step_up(lower.value(), m.value())
      and is_inverse_root(z.value(), unit.value(), lower.value()) {
    is_inverse_root(result.value(), unit.value(), m.value())
  }

  product = multiply_mod(unit, z.mul(z), m)
  error = subtract_mod(product, one(), m)
  half_error = if error.is_odd() { error.add(m).shr(1) } else { error.shr(1) }
  correction = multiply_mod(z, half_error, m)
  next = subtract_mod(z, correction, m)
  proof if is_one_step_up(lower.value(), m.value())
      and is_inverse_root(z.value(), unit.value(), lower.value()) {
    exact = unit.value() * z.value() * z.value() - 1
    halve_error(exact, error.value(), half_error.value(), lower.value(), m.value())
    error_is_squared(
      next.value(),
      z.value(),
      unit.value(),
      half_error.value(),
      correction.value(),
      m.value(),
    )
  }

  next
}
