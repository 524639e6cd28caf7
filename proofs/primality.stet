// Primes, their powers, and numbers that share no factor.

import big { power }
import ./divisibility {
  cofactor, combination, divides, multiple, scaled, small_multiple, transitive,
}

// This is the definition, where `is_prime` is a test that isn't proved to match it.
pub spec fn is_truly_prime(p: Int) -> Bool {
  opaque

  claim if result { p > 1 }

  p > 1 and every d in 2..p { not divides(d, p) }
}

spec data Multipliers { u: Int, v: Int }

pub spec fn are_coprime(a: Int, b: Int) -> Bool {
  opaque

  any pair: Multipliers { pair.u * a + pair.v * b == 1 }
}

proof fn coprime_by(a: Int, b: Int, pair: Multipliers) {
  claim if pair.u * a + pair.v * b == 1 { are_coprime(a, b) }
}

pub proof fn coprime_both_ways(a: Int, b: Int) {
  require are_coprime(a, b)
  claim are_coprime(b, a)

  prove every pair: Multipliers {
    if pair.u * a + pair.v * b == 1 { are_coprime(b, a) }
  } by {
    coprime_by(b, a, Multipliers { u: pair.v, v: pair.u })
  }
}

pub proof fn cancel(d: Int, a: Int, n: Int) {
  require are_coprime(d, a)
  claim divides(d, a * n) == divides(d, n)
}

pub proof fn coprime_to_divisor(a: Int, d: Int, n: Int) {
  require are_coprime(a, n), divides(d, n)
  claim are_coprime(a, d)

  prove every pair: Multipliers {
    if pair.u * a + pair.v * n == 1 { are_coprime(a, d) }
  } by {
    big.multiply_both_sides(pair.v, n, cofactor(d, n) * d)
    coprime_by(a, d, Multipliers { u: pair.u, v: pair.v * cofactor(d, n) })
  }
}

pub proof fn coprime_to_one(a: Int) {
  claim are_coprime(a, 1)

  coprime_by(a, 1, Multipliers { u: 0, v: 1 })
}

pub proof fn coprime_to_both(a: Int, b: Int, c: Int) {
  require are_coprime(a, b), are_coprime(a, c)
  claim are_coprime(a, b * c)

  prove every first: Multipliers {
    every second: Multipliers {
      if first.u * a + first.v * b == 1 and second.u * a + second.v * c == 1 {
        are_coprime(a, b * c)
      }
    }
  } by {
    big.multiply_both_sides(first.v * b, second.u * a + second.v * c, 1)
    coprime_by(a, b * c, Multipliers { u: first.u + first.v * b * second.u, v: first.v * second.v })
  }
}

pub proof fn product_divides(a: Int, b: Int, n: Int) {
  require are_coprime(a, b), a > 0, b > 0
  claim divides(b * a, n) == (divides(a, n) and divides(b, n))
}

// Euclid's algorithm.
spec fn gcd_multipliers(a: Int, b: Int) -> Multipliers {
  require a > 0, b >= 0
  decreases b
  claim divides(result.u * a + result.v * b, a) and divides(result.u * a + result.v * b, b)

  if b == 0 { return Multipliers { u: 1, v: 0 } }
  inner = gcd_multipliers(b, a % b)
  combination(inner.u * b + inner.v * (a % b), a, a / b, b, 1, a % b)
  big.multiply_both_sides(inner.v, a % b, a - a / b * b)
  prove inner.v * a + (inner.u - a / b * inner.v) * b == inner.u * b + inner.v * (a % b)
  Multipliers { u: inner.v, v: inner.u - a / b * inner.v }
}

pub spec fn gcd_of(a: Int, b: Int) -> Int {
  opaque

  claim if a > 0 and b >= 0 { divides(result, a) and divides(result, b) }

  if a <= 0 or b < 0 { return 0 }
  pair = gcd_multipliers(a, b)
  pair.u * a + pair.v * b
}

// How many steps of m take n to a multiple of q. Some number does, if their gcd divides n.
pub spec fn steps_to_multiple(n: Int, m: Int, q: Int) -> Int {
  opaque

  require q > 0, m >= 0, divides(gcd_of(q, m), n)
  claim divides(q, n + result * m)

  pair = gcd_multipliers(q, m)
  k = cofactor(gcd_of(q, m), n)
  unfold gcd_of(q, m)
  big.multiply_both_sides(k, gcd_of(q, m), pair.u * q + pair.v * m)
  multiple(q, n + -k * pair.v * m, k * pair.u)
  -k * pair.v
}

pub proof fn gcd_is_greatest(d: Int, a: Int, b: Int) {
  require a > 0, b >= 0, divides(d, a), divides(d, b)
  claim divides(d, gcd_of(a, b))
}

pub proof fn same_gcd(q: Int, a: Int, b: Int) {
  require a >= 0, b >= 0, divides(q, a - b)
  claim gcd_of(q, a) == gcd_of(q, b)

  // Each of the two divides the other.
  (first, second) = (gcd_of(q, a), gcd_of(q, b))
  gcd_is_greatest(first, q, b)
  gcd_is_greatest(second, q, a)
  small_multiple(first, second)
  small_multiple(second, first)
}

// The Chinese remainder theorem: an integer that leaves r by m, and s by n.
pub spec fn with_remainders(r: Int, m: Int, s: Int, n: Int) -> Int {
  opaque

  require m > 0, n > 0, are_coprime(n, m)
  claim divides(m, result - r) and divides(n, result - s)

  pair = gcd_multipliers(n, m)
  gcd = pair.u * n + pair.v * m
  coprime_to_divisor(n, gcd, m)
  coprime_both_ways(n, gcd)
  cancel(gcd, n, 1)
  small_multiple(gcd, 1)
  x = r + pair.v * (s - r) * m
  big.multiply_both_sides(s - r, gcd, 1)
  multiple(m, x - r, pair.v * (s - r))
  multiple(n, x - s, pair.u * (r - s))
  x
}

pub proof fn prime_divisors(p: Int, d: Int) {
  require is_truly_prime(p)
  claim if divides(d, p) { d == 1 or d == p }
}

pub proof fn prime_divides_a_factor(p: Int, a: Int, b: Int) {
  require is_truly_prime(p)
  claim divides(p, a * b) == (divides(p, a) or divides(p, b))

  if not divides(p, a) {
    sign = if a < 0 { -1 } else { 1 }
    pair = gcd_multipliers(p, sign * a)
    prime_divisors(p, pair.u * p + pair.v * (sign * a))
  }
}

pub spec fn is_power_of(p: Int, n: Int) -> Bool {
  opaque

  decreases n
  claim if result { p > 1 and (n == 1 or (n >= p and divides(p, n))) }
  claim if p > 1 and n == 1 { result }

  p > 1
    and (n == 1 or (divides(p, n) and 0 < cofactor(p, n) < n and is_power_of(p, cofactor(p, n))))
}

pub proof fn raised(p: Int, k: Int) {
  require p > 1, k >= 0
  claim is_power_of(p, power(p, k)) and (k == 0 or power(p, k) >= p)

  if k > 0 { raised(p, k - 1) }
}

pub proof fn lower_power_divides(p: Int, j: Int, k: Int) {
  require p > 1, 0 <= j <= k
  claim divides(power(p, j), power(p, k))
}

pub proof fn powers_nest(p: Int, small: Int, large: Int) {
  require is_power_of(p, small), is_power_of(p, large), small <= large
  decreases small
  claim divides(small, large) and (small == large or divides(p * small, large))

  if small > 1 {
    (lower_small, lower_large) = (cofactor(p, small), cofactor(p, large))
    powers_nest(p, lower_small, lower_large)
    scaled(p, small, lower_large)
  }
}

pub proof fn divisor_of_power(p: Int, d: Int, n: Int) {
  require is_truly_prime(p), is_power_of(p, n), divides(d, n)
  decreases n
  claim is_power_of(p, d)

  if n > 1 {
    (lower, other) = (cofactor(p, n), cofactor(d, n))
    prime_divides_a_factor(p, other, d)
    if divides(p, d) {
      big.multiply_both_sides(other, d, cofactor(p, d) * p)
      divisor_of_power(p, cofactor(p, d), lower)
    } else {
      big.multiply_both_sides(d, other, cofactor(p, other) * p)
      divisor_of_power(p, d, lower)
    }
  }
}

pub proof fn power_is_coprime(p: Int, n: Int, a: Int) {
  require is_truly_prime(p), is_power_of(p, n), not divides(p, a)
  claim are_coprime(n, a)

  sign = if a < 0 { -1 } else { 1 }
  pair = gcd_multipliers(n, sign * a)
  gcd = pair.u * n + pair.v * (sign * a)
  combination(gcd, a, sign, sign * a, 0, 0)
  divisor_of_power(p, gcd, n)
  transitive(p, gcd, a)
  coprime_by(n, a, Multipliers { u: pair.u, v: pair.v * sign })
}

// A power of a prime ignores any factor that the prime doesn't divide.
pub proof fn cancel_unit(p: Int, modulus: Int, unit: Int, n: Int) {
  require is_truly_prime(p), is_power_of(p, modulus)
  claim if not divides(p, unit) { divides(modulus, unit * n) == divides(modulus, n) }

  if not divides(p, unit) { power_is_coprime(p, modulus, unit) }
}

pub proof fn no_other_prime(p: Int, n: Int, other: Int) {
  require is_truly_prime(p), is_power_of(p, n)
  claim if is_truly_prime(other) and other != p { not divides(other, n) }

  if is_truly_prime(other) and divides(other, n) { divisor_of_power(p, other, n) }
}
