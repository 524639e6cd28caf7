// The extended Euclidean algorithm, by Lehmer's method: a run of steps is worked out from the
// leading 64 bits alone, and then applied to the long numbers in one pass.

import big { Nat }
import ./naturals { divide, multiply_mod, negate_mod, reduce }

// For a number `a` and a modulus, `multiplier * a` is congruent to `gcd`.
pub data Bezout { gcd: Nat, multiplier: Nat }

// `a` has to be below the modulus, and so is the multiplier.
pub fn extended_gcd(a: Nat, modulus: Nat) -> Bezout {
  require a.compare(modulus) < 0
  tested claim result.gcd == a.gcd(modulus)
  tested claim multiply_mod(result.multiplier, a, modulus) == reduce(result.gcd, modulus)
  tested claim result.multiplier.compare(modulus) < 0

  if modulus.to_u64() is some(word) and a.to_u64() is some(small) {
    (gcd, multiplier) = word_extended_gcd(small, word)
    return Bezout { gcd: Nat.from_u64(gcd), multiplier: Nat.from_u64(multiplier) }
  }

  var state = Euclid { larger: modulus.limbs, smaller: a.limbs }
  while not state.smaller.is_empty() {
    if state.leading_steps() is some(steps) { state.apply(steps) } else { state.divide_once() }
  }

  multiplier = Nat.from_limbs(state.larger_multiplier)
  Bezout {
    gcd: Nat.from_limbs(state.larger),
    multiplier: if state.is_odd { multiplier } else { negate_mod(multiplier, modulus) },
  }
}

fn word_extended_gcd(a: u64, modulus: u64) -> (u64, u64) {
  var larger = modulus, smaller = a, multiplier = u64(0), next = u64(1), is_odd = false
  while smaller != 0 {
    (multiplier, next) = (next, multiplier + larger / smaller * next)
    (larger, smaller) = (smaller, larger % smaller)
    is_odd = not is_odd
  }

  (larger, if is_odd or multiplier == 0 { multiplier } else { modulus - multiplier })
}

// Two successive remainders, each with what `a` is multiplied by to give it. The multipliers
// alternate in sign, so only their magnitudes are kept: `larger_multiplier` is the positive one
// after an odd number of steps. The remainders have no leading zeros.
type Euclid {
  larger: List<u64>,
  smaller: List<u64>,
  larger_multiplier: List<u64> = [],
  smaller_multiplier: List<u64> = [1],
  is_odd: Bool = false,
}

// A run of steps, which takes (x, y) to (|a x - b y|, |c x - d y|).
type Steps { a: u32, b: u32, c: u32, d: u32, is_odd: Bool }

// Returns the steps that the leading bits settle, or none if they don't settle even one.
fn Euclid.leading_steps(self) -> Steps? {
  top = @larger.size - 1
  shift = @larger[top].leading_zeros()
  var x = leading_word(@larger, top, shift), y = leading_word(@smaller, top, shift)
  var a = u64(1), b = u64(0), c = u64(0), d = u64(1), is_odd = false
  while y != 0 {
    quotient = x / y
    remainder = x % y
    next_d = b + quotient * d

    // Jebelean's condition says that the long numbers have this quotient too. It also keeps the
    // entries below 2^32, since next_d * y is at most the first x.
    if remainder < next_d or y - remainder < next_d + d { break }
    (a, b, c, d) = (c, d, a + quotient * c, next_d)
    (x, y) = (y, remainder)
    is_odd = not is_odd
  }

  if b == 0 { return none }
  Steps { a: u32(a), b: u32(b), c: u32(c), d: u32(d), is_odd }
}

// Returns what limb `top` would be if the number were shifted left.
fn leading_word(limbs: [u64], top: Int, shift: Int) -> u64 {
  high = if top < limbs.size { limbs[top] } else { 0 }
  low = if 0 < top <= limbs.size { limbs[top - 1] } else { 0 }
  if shift == 0 { high } else { (high << shift) | (low >> (64 - shift)) }
}

fn Euclid.apply(edit self, steps: Steps) {
  Steps { a, b, c, d, is_odd } = steps
  @smaller.grow_to(@larger.size, 0)
  if is_odd {
    cross_subtract(edit @smaller, edit @larger, b, a, d, c)
    swap(edit @larger, edit @smaller)
  } else {
    cross_subtract(edit @larger, edit @smaller, a, b, c, d)
  }

  trim(edit @larger)
  trim(edit @smaller)

  size = @smaller_multiplier.size + 1
  @larger_multiplier.grow_to(size, 0)
  @smaller_multiplier.grow_to(size, 0)
  cross_add(edit @larger_multiplier, edit @smaller_multiplier, a, b, c, d)
  trim(edit @larger_multiplier)
  trim(edit @smaller_multiplier)
  @is_odd = @is_odd != is_odd
}

// Takes one step with a long division, for a quotient that the leading bits can't settle.
fn Euclid.divide_once(edit self) {
  division = divide(Nat.from_limbs(@larger), Nat.from_limbs(@smaller))
  product = division.quotient.mul(Nat.from_limbs(@smaller_multiplier))
  next = product.add(Nat.from_limbs(@larger_multiplier))
  @larger = replace(edit @smaller, division.remainder.limbs)
  @larger_multiplier = replace(edit @smaller_multiplier, next.limbs)
  @is_odd = not @is_odd
}

// Sets (x, y) to (a x - b y, d y - c x). Neither may be negative.
fn cross_subtract(edit x: [u64], edit y: [u64], a: u32, b: u32, c: u32, d: u32) {
  require x.size == y.size

  var x_carry = 0, y_carry = 0
  for i in 0..x.size {
    next_x = i128(a) * x[i] - i128(b) * y[i] + x_carry
    next_y = i128(d) * y[i] - i128(c) * x[i] + y_carry
    (x[i], x_carry) = (u64.wrap(next_x), Int(next_x >> 64))
    (y[i], y_carry) = (u64.wrap(next_y), Int(next_y >> 64))
  }
}

// Sets (x, y) to (a x + b y, c x + d y). Both have to fit.
fn cross_add(edit x: [u64], edit y: [u64], a: u32, b: u32, c: u32, d: u32) {
  require x.size == y.size

  var x_carry = u64(0), y_carry = u64(0)
  for i in 0..x.size {
    next_x = i128(a) * x[i] + i128(b) * y[i] + x_carry
    next_y = i128(c) * x[i] + i128(d) * y[i] + y_carry
    (x[i], x_carry) = (u64.wrap(next_x), u64(next_x >> 64))
    (y[i], y_carry) = (u64.wrap(next_y), u64(next_y >> 64))
  }
}

fn trim(edit limbs: List<u64>) {
  while limbs.last() == 0 { _ = limbs.pop() }
}
