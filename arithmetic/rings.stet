// Arithmetic modulo an odd number, in Montgomery form, for loops that multiply many times. Code
// that's generic over Ring gets one copy that works in registers and one for long moduli, and
// neither divides or allocates as it multiplies.

import big { Nat }
import big/limbs
import ./naturals { reduce, word_remainder }

pub trait Ring {
  // Two elements are equal exactly when they stand for the same residue.
  type Element: Owned + Copy + Equal

  element(self, n: Nat) -> Self.Element
  residue(self, x: Self.Element) -> Nat
  multiply(edit self, edit x: Self.Element, y: Self.Element)
  square(edit self, edit x: Self.Element)
  subtract(self, edit x: Self.Element, y: Self.Element)
}

// `inverse` is 1 / modulus, modulo 2^64.
pub type WordRing { modulus: u64, inverse: u64 } where modulus > 0

pub fn WordRing.new(modulus: u64) -> WordRing {
  require modulus % 2 == 1

  WordRing { modulus, inverse: 0 -% limbs.montgomery_inverse(modulus) }
}

// Returns x y / 2^64. The low words of the two products are equal, so only the high ones count.
fn WordRing.product(self, x: u64, y: u64) -> u64 {
  @difference(x.mul_high(y), (x *% y *% @inverse).mul_high(@modulus))
}

fn WordRing.difference(self, x: u64, y: u64) -> u64 {
  (x -% y) +% if x < y { @modulus } else { 0 }
}

pub WordRing is Ring {
  fn element(self, n: Nat) -> u64 { word_remainder(n, @modulus).div_wide(0, @modulus).1 }
  fn residue(self, x: u64) -> Nat { Nat.from_u64(@product(x, 1)) }
  fn multiply(edit self, edit x: u64, y: u64) { x = @product(x, y) }
  fn square(edit self, edit x: u64) { x = @product(x, x) }
  fn subtract(self, edit x: u64, y: u64) { x = @difference(x, y) }
}

// Its elements have as many limbs as the modulus. `inverse` is -1 / modulus, modulo 2^64.
pub type LongRing { modulus: Nat, inverse: u64, scratch: List<u64> }

pub fn LongRing.new(modulus: Nat) -> LongRing {
  require modulus.is_odd()

  inverse = limbs.montgomery_inverse(modulus.limbs[0])
  LongRing { modulus, inverse, scratch: List.filled(2 * modulus.limbs.size, 0) }
}

pub LongRing is Ring {
  fn element(self, n: Nat) -> List<u64> {
    size = @modulus.limbs.size
    reduce(n.shl(64 * size), @modulus).low_limbs(size)
  }

  fn residue(self, x: List<u64>) -> Nat {
    var plain = List.filled(x.size, u64(0)), wide = x + plain
    limbs.montgomery_reduce(edit plain, edit wide, @modulus.limbs, @inverse)
    Nat.from_limbs(plain)
  }

  fn multiply(edit self, edit x: List<u64>, y: List<u64>) {
    limbs.montgomery_mul(edit x, y, @modulus.limbs, @inverse, edit @scratch)
  }

  fn square(edit self, edit x: List<u64>) {
    limbs.montgomery_square(edit x, @modulus.limbs, @inverse, edit @scratch)
  }

  fn subtract(self, edit x: List<u64>, y: List<u64>) {
    // A borrow out of the top limb is canceled by the carry from adding the modulus.
    if add_limbs(edit x, y, -1) != 0 { _ = add_limbs(edit x, @modulus.limbs, 1) }
  }
}

// Adds `sign * y` to x, and returns what's carried out of the top limb.
inline fn add_limbs(edit x: [u64], y: [u64], sign: i8) -> Int {
  require x.size == y.size

  var carry = 0
  for i in 0..x.size {
    sum = i128(x[i]) + i128(sign) * y[i] + carry
    (x[i], carry) = (u64.wrap(sum), Int(sum >> 64))
  }

  carry
}
