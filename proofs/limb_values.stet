// Facts about the number that a list of limbs stands for.

import big { limbs_value, place_value }
import ./divisibility { divides }

// The weight of limb i.
pub spec fn weight(i: Int) -> Int { place_value(2 * i) }

pub spec fn fits(n: Int, size: Int) -> Bool { 0 <= n < weight(size) }

pub spec fn is_trimmed(limbs: [u64]) -> Bool { limbs.size == 0 or limbs[limbs.size - 1] != 0 }

proof fn next_weight(i: Int) {
  require i >= 0
  claim weight(i + 1) == (1 << 64) * weight(i)
}

pub proof fn trimmed_size(limbs: [u64]) {
  require is_trimmed(limbs), limbs.size > 0
  claim limbs_value(limbs) >= weight(limbs.size - 1)
}

pub proof fn no_longer(small: [u64], large: [u64]) {
  require is_trimmed(small), limbs_value(small) <= limbs_value(large)
  claim small.size <= large.size
}

pub proof fn leading_zeros_add_nothing(limbs: [u64], size: Int) {
  require 0 <= size <= limbs.size, every i in size..limbs.size { limbs[i] == 0 }
  claim limbs_value(limbs) == limbs_value(limbs[..size])
}

// Each factor is below 2^32, so the sum is less than 2^33 times the larger number.
pub proof fn one_more_limb(small: Int, large: [u64], a: u32, b: u32) {
  require 0 <= small <= limbs_value(large)
  claim fits(a * small + b * limbs_value(large), large.size + 1)

  big.value_upper_bound(large)
  next_weight(large.size)
}

// The limbs below i, and the carry, hold that much of a x + b y. The others are still x's.
pub spec fn is_combined_below(
  i: Int,
  limbs: [u64],
  carry: Int,
  a: Int,
  x: [u64],
  b: Int,
  y: [u64],
) -> Bool {
  opaque

  claim if i == 0 and carry == 0 and limbs == x and x.size == y.size { result }
  claim if result {
    0 <= i and limbs.size == x.size and (i >= x.size or limbs[i] == x[i])
  }

  0 <= i <= limbs.size
    and limbs.size == x.size
    and x.size == y.size
    and every j in i..x.size { limbs[j] == x[j] }
    and limbs_value(limbs[..i]) + weight(i) * carry
      == a * limbs_value(x[..i]) + b * limbs_value(y[..i])
}

pub proof fn combine_limb(
  i: Int,
  limbs: [u64],
  carry: Int,
  a: Int,
  x: [u64],
  b: Int,
  y: [u64],
  low: u64,
  high: Int,
) {
  require is_combined_below(i, limbs, carry, a, x, b, y), i < x.size, i < y.size
  require low + (1 << 64) * high == a * x[i] + b * y[i] + carry
  claim is_combined_below(i + 1, limbs.with_item_at(i, low), high, a, x, b, y)

  next = limbs.with_item_at(i, low)
  big.prefix_value_step(next, i)
  big.prefix_value_step(x, i)
  big.prefix_value_step(y, i)
  next_weight(i)
}

pub proof fn no_carry_left(limbs: [u64], carry: Int, a: Int, x: [u64], b: Int, y: [u64]) {
  spec total = a * limbs_value(x) + b * limbs_value(y)

  require is_combined_below(limbs.size, limbs, carry, a, x, b, y), fits(total, limbs.size)

  claim limbs_value(limbs) == total

  prove limbs_value(limbs) + weight(limbs.size) * carry == total
  big.value_upper_bound(limbs)
}

// What the lowest bit of a leading word is worth, in 2^-64ths, since it may be below the point.
pub spec fn leading_unit(top: Int, shift: Int) -> Int {
  opaque

  claim result > 0

  weight(top) * big.power(2, 64 - shift)
}

// Whether these are n's leading bits, when the lowest of them is worth this many 2^-64ths.
pub spec fn is_leading(bits: Int, n: Int, unit: Int) -> Bool {
  0 <= (1 << 64) * n - bits * unit < unit
}

pub proof fn two_limbs_lead(limbs: [u64], top: Int, shift: Int, high: Int, low: Int) {
  require 0 <= top, limbs.size <= top + 1, 0 <= shift < 64
  require high == (limbs.get(top) else 0), low == (limbs.get(top - 1) else 0)
  claim is_leading(
    (high << shift) + (low >> (64 - shift)),
    limbs_value(limbs),
    leading_unit(top, shift),
  )

  rest = (1 << 64) * limbs_value(limbs) - weight(top) * (low + (1 << 64) * high)
  prove 0 <= rest < weight(top) by {
    if top < limbs.size { big.prefix_value_step(limbs, top) }
    if top > 0 {
      if top <= limbs.size {
        big.prefix_value_step(limbs, top - 1)
        big.value_upper_bound(limbs[..top - 1])
      } else {
        big.place_value_of_sum(2 * limbs.size, 2 * (top - 1 - limbs.size))
      }
    }
  }

  (up, down) = (big.power(2, shift), big.power(2, 64 - shift))
  big.power_of_two_is_shift(shift)
  big.power_of_two_is_shift(64 - shift)
  big.exponents_add(2, shift, 64 - shift)
  word = (high << shift) + (low >> (64 - shift))
  prove word == high * up + low / down
  prove low + (1 << 64) * high == word * down + low % down
  prove leading_unit(top, shift) == weight(top) * down
  prove (1 << 64) * limbs_value(limbs) - word * leading_unit(top, shift)
    == rest + weight(top) * (low % down)
}

// Shifting out the bits below the lowest one loses nothing, and leaves an odd number.
pub proof fn lowest_bit(limbs: [u64], at: Int, bits: Int) {
  spec scale = big.power(2, 64 * at + bits)

  require 0 <= at < limbs.size, every i in 0..at { limbs[i] == 0 }
  require 0 <= bits < 64, (limbs[at] >> bits) % 2 == 1, (limbs[at] >> bits) << bits == limbs[at]

  claim limbs_value(limbs) == scale * (limbs_value(limbs) / scale)
  claim not divides(2, limbs_value(limbs) / scale)

  big.value_split_at_limb(limbs, at)
  big.value_of_zeros(limbs[..at])
  big.limb_place_value(at)
  big.exponents_add(2, 64 * at, bits)
  big.exponents_add(2, bits, 63 - bits)
  big.power_of_two_is_shift(bits)
  above = limbs_value(limbs[at + 1..])
  odd = (limbs[at] >> bits) + 2 * (big.power(2, 63 - bits) * above)
  big.division_is_unique(limbs_value(limbs), scale, odd, 0)
}
