// Numbers for the tests, the scripts and the bench.

import big { Integer, Nat }
import random

pub fn nat(n: Int) -> Nat { Nat.from_u64(u64(n)) }

pub fn int(n: Int) -> Integer { Integer.from_int(n) }

pub fn power(base: Int, exponent: Size) -> Integer { int(base).pow(exponent) }

// Returns a number of up to this many limbs. Many are empty or full, where carries go wrong.
pub fn awkward(edit rng: random.Rng, max_limbs: Int) -> Nat {
  var limbs = List<u64>()
  for _ in 0..=rng.below(max_limbs) {
    limbs.push(match rng.below(6) {
      0 => 0
      1 => u64.max_value()
      2 => rng.next() >> rng.below(64)
      else => rng.next()
    })
  }

  Nat.from_limbs(limbs)
}

pub fn awkward_positive(edit rng: random.Rng, max_limbs: Int) -> Nat {
  n = awkward(edit rng, max_limbs)
  if n.is_zero() { nat(1) } else { n }
}

pub fn mersenne(bits: Size) -> Nat { nat(1).shl(bits).checked_sub(nat(1)) else panic("2^n > 0") }

// Returns k * 2^bits + 1.
pub fn proth(k: Int, bits: Size) -> Nat { nat(k).shl(bits).add(nat(1)) }

// This is the slow model of the prime test, so it shares no code with the package.
pub fn is_prime_by_trial(n: Int) -> Bool {
  for divisor in 2..=n.isqrt() {
    if n % divisor == 0 { return false }
  }

  n >= 2
}

// Returns this many primes in a row, beginning at or above `first`.
pub fn primes_from(first: Int, count: Int) -> List<Int> {
  var primes = List<Int>(), n = first
  while primes.size < count {
    if is_prime_by_trial(n) { primes.push(n) }
    n += 1
  }

  primes
}

// Returns those primes as `factored` takes them, each with the same exponent.
pub fn factors_from(first: Int, count: Int, exponent: Size = 1) -> List<(Int, Size)> {
  primes_from(first, count).map(prime => (prime, exponent))
}

// Primes on both sides of a word's limit, with few and with many twos in p - 1.
pub fn large_primes() -> List<Nat> {
  [
    nat(998_244_353),
    mersenne(61),
    Nat.from_u64(0xffff_ffff_0000_0001),
    Nat.from_u64(0xffff_ffff_ffff_ffc5),
    nat(1).shl(64).add(nat(13)),
    proth(25, 64),
    mersenne(127),
    proth(45, 200),
    mersenne(128).shl(96).add(nat(1)),
  ]
}
