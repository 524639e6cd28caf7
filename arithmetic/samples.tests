// Numbers for the tests of every module.

import big { Nat }
import random

pub fn nat(n: Int) -> Nat { Nat.from_u64(u64(n)) }

// Returns a number of up to this many limbs. Many are empty or full, where carries go wrong.
pub fn awkward(edit rng: random.Rng, max_limbs: Int) -> Nat {
  var limbs = List<u64>()
  for _ in 0..=rng.below(max_limbs) {
    limbs.push(match rng.below(6) {
      0 => 0
      1 => u64.max_value()
      2 => rng.next() >> rng.below(64)
      else => rng.next()
    })
  }

  Nat.from_limbs(limbs)
}

pub fn awkward_positive(edit rng: random.Rng, max_limbs: Int) -> Nat {
  n = awkward(edit rng, max_limbs)
  if n.is_zero() { nat(1) } else { n }
}
