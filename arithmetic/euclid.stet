// The extended Euclidean algorithm, by Lehmer's method: a run of steps is worked out from the
// leading 64 bits alone, and then applied to the long numbers in one pass. half_gcd.stet takes
// longer runs, for very long numbers.

part half_gcd, proofs/euclid, proofs/half_gcd

import big { Nat, limbs_value }
import ../proofs/divisibility { combination, divides, multiple, transitive }
import ../proofs/limb_values {
  combine_limb, fits, is_combined_below, is_leading, is_trimmed, leading_unit,
  leading_zeros_add_nothing, no_carry_left, no_longer, one_more_limb, trimmed_size, two_limbs_lead,
}
import ../proofs/primality { gcd_is_greatest, gcd_of, same_gcd }
import ./naturals { divide, negate_mod, one, reduce, subtract }

// Above this many limbs, the half-gcd is quicker than a pass for each word.
const many_limbs = 500

// For a number `a` and a modulus, `multiplier * a` is congruent to `gcd`.
pub data Bezout { gcd: Nat, multiplier: Nat }

// The gcd divides both numbers. It's also a combination of them, so every common divisor divides
// it.
pub spec fn is_bezout(a: Int, modulus: Int, gcd: Int, multiplier: Int) -> Bool {
  divides(gcd, a) and divides(gcd, modulus) and divides(modulus, multiplier * a - gcd)
}

pub fn extended_gcd(a: Nat, modulus: Nat) -> Bezout {
  require a.compare(modulus) < 0
  claim is_bezout(a.value(), modulus.value(), result.gcd.value(), result.multiplier.value())
  claim result.multiplier.value() < modulus.value()

  if modulus.to_u64() is some(word) and a.to_u64() is some(small) {
    (gcd, multiplier) = word_extended_gcd(small, word)
    return Bezout { gcd: Nat.from_u64(gcd), multiplier: Nat.from_u64(multiplier) }
  }

  var state = Euclid { larger: modulus.limbs, smaller: a.limbs }
  proof first_stage(state.stage(), a.value(), modulus.value())
  while not state.smaller.is_empty() {
    // Each remainder is still its multiplier times `a`.
    invariant state.is_tidy() and state.stage().leads_to(a.value(), modulus.value())

    spec before = state.stage()
    proof trimmed_size(state.smaller)
    if state.smaller.size > many_limbs {
      steps = state.pair().next_steps(0)
      state.apply_long(steps)
      proof next_stage(before, steps.run(), a.value(), modulus.value())
    } else if state.leading_steps() is some(steps) {
      state.apply(steps)
      proof next_stage(before, steps.run(), a.value(), modulus.value())
    } else {
      state.divide_once()
    }
  }

  proof last_stage(state.stage(), a.value(), modulus.value())
  multiplier = Nat.from_limbs(state.larger_multiplier)
  Bezout {
    gcd: Nat.from_limbs(state.larger),
    multiplier: if state.is_odd { multiplier } else { negate_mod(multiplier, modulus) },
  }
}

// Nat.gcd would do this, but it has no claims for a proof to use.
pub fn greatest_common_divisor(n: Nat, modulus: Nat) -> Nat {
  claim result.value() == gcd_of(modulus.value(), n.value())

  residue = reduce(n, modulus)
  bezout = extended_gcd(residue, modulus)
  proof {
    bezout_is_gcd(residue.value(), modulus.value(), bezout.gcd.value(), bezout.multiplier.value())
    same_gcd(modulus.value(), n.value(), residue.value())
  }

  bezout.gcd
}

fn word_extended_gcd(a: u64, modulus: u64) -> (u64, u64) {
  proved require a < modulus
  claim is_bezout(a, modulus, result.0, result.1) and result.1 < modulus

  var larger = modulus, smaller = a, multiplier = u64(0), next = u64(1), is_odd = false
  proof first_stage(Stage { x: larger, y: smaller, u: multiplier, v: next, is_odd }, a, modulus)
  while smaller != 0 {
    invariant Stage { x: larger, y: smaller, u: multiplier, v: next, is_odd }.leads_to(a, modulus)

    spec before = Stage { x: larger, y: smaller, u: multiplier, v: next, is_odd }
    proof next_stage(before, before.division(), a, modulus)
    (multiplier, next) = (next, multiplier + larger / smaller * next)
    (larger, smaller) = (smaller, larger % smaller)
    is_odd = not is_odd
    prove Stage { x: larger, y: smaller, u: multiplier, v: next, is_odd }
      == before.after(before.division())
  }

  proof last_stage(Stage { x: larger, y: smaller, u: multiplier, v: next, is_odd }, a, modulus)
  (larger, if is_odd or multiplier == 0 { multiplier } else { modulus - multiplier })
}

// Two successive remainders, each with what `a` is multiplied by to give it. The multipliers
// alternate in sign, so only their magnitudes are kept: `larger_multiplier` is the positive one
// after an odd number of steps. The remainders have no leading zeros.
type Euclid {
  larger: List<u64>,
  smaller: List<u64>,
  larger_multiplier: List<u64> = [],
  smaller_multiplier: List<u64> = [1],
  is_odd: Bool = false,
}

// A run of steps, which takes (x, y) to (|a x - b y|, |c x - d y|).
type Steps { a: u32, b: u32, c: u32, d: u32, is_odd: Bool }

// Returns the steps that the leading bits settle, or none if they don't settle even one.
fn Euclid.leading_steps(self) -> Steps? {
  proved require @is_tidy() and @stage().is_ordered()
  claim if result is some(steps) { @stage().allows(steps.run()) }

  proof no_longer(@smaller, @larger)
  top = @larger.size - 1
  shift = @larger[top].leading_zeros()
  var x = leading_word(@larger, top, shift), y = leading_word(@smaller, top, shift)
  var a = u64(1), b = u64(0), c = u64(0), d = u64(1), is_odd = false
  spec (first_x, first_y) = (Int(x), Int(y))
  while y != 0 {
    invariant Run { a, b, c, d, is_odd }.takes(first_x, first_y, x, y)

    quotient = x / y
    remainder = x % y
    next_d = b + quotient * d

    // Jebelean's condition says that the long numbers have this quotient too. It also keeps the
    // entries below 2^32, since next_d * y is at most the first x.
    if remainder < next_d or y - remainder < next_d + d { break }
    (a, b, c, d) = (c, d, a + quotient * c, next_d)
    (x, y) = (y, remainder)
    is_odd = not is_odd
  }

  if b == 0 { return none }
  proof run_carries_over(
    Run { a, b, c, d, is_odd },
    @stage(),
    first_x,
    first_y,
    x,
    y,
    leading_unit(top, shift),
  )
  Steps { a: u32(a), b: u32(b), c: u32(c), d: u32(d), is_odd }
}

// Returns what limb `top` would be if the number were shifted left.
fn leading_word(limbs: [u64], top: Int, shift: Int) -> u64 {
  proved require 0 <= top and limbs.size <= top + 1 and 0 <= shift < 64
  claim is_leading(result, limbs_value(limbs), leading_unit(top, shift))

  high = if top < limbs.size { limbs[top] } else { 0 }
  low = if 0 < top <= limbs.size { limbs[top - 1] } else { 0 }
  proof two_limbs_lead(limbs, top, shift, high, low)
  if shift == 0 { high } else { (high << shift) + (low >> (64 - shift)) }
}

fn Euclid.apply(edit self, steps: Steps) {
  proved require @is_tidy() and @stage().is_ordered() and @stage().allows(steps.run())
  claim @is_tidy() and @stage() == (old self).stage().after(steps.run())

  Steps { a, b, c, d, is_odd } = steps
  proof {
    remainders_shrink(@stage(), steps.run())
    big.value_upper_bound(@larger)
    no_longer(@smaller, @larger)
    no_longer(@larger_multiplier, @smaller_multiplier)
    one_more_limb(@stage().u, @smaller_multiplier, a, b)
    one_more_limb(@stage().u, @smaller_multiplier, c, d)
  }

  pad(edit @smaller, @larger.size)
  spec (x, y) = (limbs_value(@larger), limbs_value(@smaller))
  prove fits(flip(is_odd, a * x - b * y), @larger.size)
    and fits(flip(is_odd, d * y - c * x), @larger.size)
  if is_odd {
    cross_subtract(edit @smaller, edit @larger, b, a, d, c)
    swap(edit @larger, edit @smaller)
  } else {
    cross_subtract(edit @larger, edit @smaller, a, b, c, d)
  }

  trim(edit @larger)
  trim(edit @smaller)

  size = @smaller_multiplier.size + 1
  pad(edit @larger_multiplier, size)
  pad(edit @smaller_multiplier, size)
  cross_add(edit @larger_multiplier, edit @smaller_multiplier, a, b, c, d)
  trim(edit @larger_multiplier)
  trim(edit @smaller_multiplier)
  @is_odd = @is_odd != is_odd
}

// Takes one step with a long division, for a quotient that the leading bits can't settle.
fn Euclid.divide_once(edit self) {
  proved require @is_tidy()
  claim @is_tidy() and @stage() == (old self).stage().after((old self).stage().division())

  division = divide(Nat.from_limbs(@larger), Nat.from_limbs(@smaller))
  product = division.quotient.mul(Nat.from_limbs(@smaller_multiplier))
  next = product.add(Nat.from_limbs(@larger_multiplier))
  @larger = replace(edit @smaller, division.remainder.limbs)
  @larger_multiplier = replace(edit @smaller_multiplier, next.limbs)
  @is_odd = not @is_odd
}

// Sets (x, y) to (a x - b y, d y - c x).
fn cross_subtract(edit x: [u64], edit y: [u64], a: u32, b: u32, c: u32, d: u32) {
  spec new_x = a * limbs_value(old x) - b * limbs_value(old y)
  spec new_y = d * limbs_value(old y) - c * limbs_value(old x)

  require x.size == y.size
  proved require fits(new_x, x.size) and fits(new_y, x.size)
  claim limbs_value(x) == new_x and limbs_value(y) == new_y

  var x_carry = 0, y_carry = 0
  for i in 0..x.size {
    // The limbs so far and the carries hold the combinations of the old limbs so far.
    invariant is_combined_below(i, x, x_carry, a, old x, -b, old y)
      and is_combined_below(i, y, y_carry, d, old y, -c, old x)

    next_x = i128(a) * x[i] - i128(b) * y[i] + x_carry
    next_y = i128(d) * y[i] - i128(c) * x[i] + y_carry
    proof combine_limb(i, x, x_carry, a, old x, -b, old y, u64.wrap(next_x), next_x >> 64)
    proof combine_limb(i, y, y_carry, d, old y, -c, old x, u64.wrap(next_y), next_y >> 64)
    (x[i], x_carry) = (u64.wrap(next_x), Int(next_x >> 64))
    (y[i], y_carry) = (u64.wrap(next_y), Int(next_y >> 64))
  }

  proof no_carry_left(x, x_carry, a, old x, -b, old y)
  proof no_carry_left(y, y_carry, d, old y, -c, old x)
}

// Sets (x, y) to (a x + b y, c x + d y).
fn cross_add(edit x: [u64], edit y: [u64], a: u32, b: u32, c: u32, d: u32) {
  spec new_x = a * limbs_value(old x) + b * limbs_value(old y)
  spec new_y = c * limbs_value(old x) + d * limbs_value(old y)

  require x.size == y.size
  proved require fits(new_x, x.size) and fits(new_y, x.size)
  claim limbs_value(x) == new_x and limbs_value(y) == new_y

  var x_carry = u64(0), y_carry = u64(0)
  for i in 0..x.size {
    next_x = i128(a) * x[i] + i128(b) * y[i] + x_carry
    next_y = i128(c) * x[i] + i128(d) * y[i] + y_carry
    proof combine_limb(i, x, x_carry, a, old x, b, old y, u64.wrap(next_x), next_x >> 64)
    proof combine_limb(i, y, y_carry, d, old y, c, old x, u64.wrap(next_y), next_y >> 64)
    (x[i], x_carry) = (u64.wrap(next_x), u64(next_x >> 64))
    (y[i], y_carry) = (u64.wrap(next_y), u64(next_y >> 64))
  }

  proof no_carry_left(x, x_carry, a, old x, b, old y)
  proof no_carry_left(y, y_carry, d, old y, c, old x)
}

fn pad(edit limbs: List<u64>, size: Int) {
  claim limbs.size == max(size, old limbs.size) and limbs_value(limbs) == limbs_value(old limbs)

  limbs.grow_to(size, 0)
  proof leading_zeros_add_nothing(limbs, old limbs.size)
}

fn trim(edit limbs: List<u64>) {
  claim is_trimmed(limbs) and limbs_value(limbs) == limbs_value(old limbs)

  while limbs.last() == 0 {
    proof leading_zeros_add_nothing(limbs, limbs.size - 1)
    _ = limbs.pop()
  }
}
