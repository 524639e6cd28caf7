// The Baillie-PSW prime test. It's known to be exact below 2^64, and nobody has found a larger
// composite number that passes it.

import big { Nat }
import ../proofs/divisibility { divides }
import ./naturals { is_one, one, power_mod, split_twos, subtract, word_remainder }
import ./rings { LongRing, Ring, WordRing }
import ./trial_division { has_small_divisor }

// The product of these primes fits in a word, so one pass over a long number tries them all.
const small_primes: [u64; 15] = [2, 3, 5, 7, 11, 13, 17, 19, 23, 29, 31, 37, 41, 43, 47]
const small_product: u64 = 614_889_782_588_491_410
const first_untried_prime: u64 = 53

// Up to this length the test takes a fraction of a second, and more trial division would slow it
// noticeably for a prime.
const quick_bits = 8192

pub fn is_prime(n: Nat) -> Bool {
  remainder = word_remainder(n, small_product)
  for prime in small_primes {
    if remainder % prime == 0 { return n.to_u64() == prime }
  }

  if n.to_u64() is some(word) and word < first_untried_prime * first_untried_prime {
    return word != 1
  }

  if n.to_u64() is some(word) {
    passes_both(WordRing(word), n)
  } else if n.bit_length() > quick_bits and has_small_divisor(n) {
    false
  } else {
    passes_both(LongRing(n), n)
  }
}

fn passes_both<R: Ring>(take ring: R, n: Nat) -> Bool {
  // This takes minutes for a long number, so nobody waits for it if a small divisor would tell.
  proved require n.bit_length() <= 8192 or every d in 2..100_000 { not divides(d, n.value()) }

  passes_miller_rabin(edit ring, n) and passes_lucas(edit ring, n)
}

// The strong probable prime test to base 2.
fn passes_miller_rabin<R: Ring>(edit ring: R, n: Nat) -> Bool {
  below = subtract(n, one())
  order = split_twos(below)
  power = power_mod(Nat.from_u64(2), order.rest, n)
  if is_one(power) { return true }

  minus_one = ring.element(below)
  var x = ring.element(power)
  for _ in 0..order.exponent {
    if x == minus_one { return true }
    ring.square(edit x)
  }

  false
}

// The extra strong Lucas test, on the sequence V(0) = 2, V(1) = p, V(k + 1) = p V(k) - V(k - 1).
fn passes_lucas<R: Ring>(edit ring: R, n: Nat) -> Bool {
  parameter = Nat.from_u64(lucas_parameter(n) else return false)
  order = split_twos(n.add(one()))
  p = ring.element(parameter)
  two = ring.element(Nat.from_u64(2))

  // These are V(k) and V(k + 1), where k is the bits that have been read.
  var v = copy two, next = copy p
  for bit in reverse 0..order.rest.bit_length() {
    is_set = order.rest.has_bit(bit)
    if is_set { swap(edit v, edit next) }
    ring.multiply(edit next, v)
    ring.subtract(edit next, p)
    ring.square(edit v)
    ring.subtract(edit v, two)
    if is_set { swap(edit v, edit next) }
  }

  // The test asks whether U(k) = 0 and V(k) = ±2. Given the second, the first is V(k + 1) = ±p.
  if v == two and next == p { return true }
  minus_two = ring.element(subtract(n, Nat.from_u64(2)))
  if v == minus_two and next == ring.element(subtract(n, parameter)) { return true }

  zero = ring.element(Nat.zero())
  for _ in 1..order.exponent {
    if v == zero { return true }
    ring.square(edit v)
    ring.subtract(edit v, two)
  }

  false
}

// A perfect square has no Lucas parameter. Other numbers nearly always have one below this.
const suspect_square_at: u64 = 20

// Returns the first p for which p² - 4 has the Jacobi symbol -1, or none if the search shows that
// n is composite.
fn lucas_parameter(n: Nat) -> u64? {
  var p = u64(3)
  loop {
    symbol = jacobi(p * p - 4, n)
    if symbol == -1 { return p }
    if symbol == 0 or (p == suspect_square_at and n.sqrt().pow(2) == n) { return none }
    p += 1
  }
}

// The Jacobi symbol of a small positive number over an odd n. For a prime n, it's 1 if the number
// is a square, -1 if it isn't, and 0 if it's a multiple of n.
pub fn jacobi(small: u64, n: Nat) -> Int {
  require small > 0, n.is_odd()

  // By quadratic reciprocity, only n modulo 4 * small matters.
  var top = small, bottom = word_remainder(n, 4 * small), symbol = 1
  while top != 0 {
    twos = top.trailing_zeros()
    top >>= twos
    if twos % 2 == 1 and bottom % 8 is 3 | 5 { symbol = -symbol }
    if top % 4 == 3 and bottom % 4 == 3 { symbol = -symbol }
    (top, bottom) = (bottom % top, top)
  }

  if bottom == 1 { symbol } else { 0 }
}
