// Euler's criterion for a square, from Fermat's little theorem, from the binomial theorem.

import big { power }
import ./divisibility { Number, combination, divides, multiple, shifted, small_multiple }
import ./primality { is_truly_prime, prime_divides_a_factor }

spec fn choose(n: Int, k: Int) -> Int {
  decreases n
  claim if k < 0 or 0 <= n < k { result == 0 }
  claim if k == 0 or 0 <= k == n { result == 1 }

  if n <= 0 { Int(k == 0) } else { choose(n - 1, k - 1) + choose(n - 1, k) }
}

proof fn choose_one_first(n: Int, k: Int) {
  require n >= 1
  claim k * choose(n, k) == n * choose(n - 1, k - 1)

  if n > 1 {
    choose_one_first(n - 1, k)
    choose_one_first(n - 1, k - 1)
  }
}

// The terms of (1 + x)^n, up to the one in x^k.
spec fn terms(x: Int, n: Int, k: Int) -> Int {
  decreases k

  if k <= 0 { 1 } else { terms(x, n, k - 1) + choose(n, k) * power(x, k) }
}

proof fn next_terms(x: Int, n: Int, k: Int) {
  require n >= 1, k >= 1
  decreases k
  claim terms(x, n, k) == terms(x, n - 1, k) + x * terms(x, n - 1, k - 1)

  if k > 1 { next_terms(x, n, k - 1) }
}

proof fn binomial_theorem(x: Int, n: Int) {
  require n >= 0
  decreases n
  claim power(1 + x, n) == terms(x, n, n)

  if n > 0 {
    binomial_theorem(x, n - 1)
    next_terms(x, n, n)
  }
}

proof fn middle_terms_vanish(x: Int, p: Int, k: Int) {
  require is_truly_prime(p), 0 <= k < p
  decreases k
  claim divides(p, terms(x, p, k) - 1)

  if k > 0 {
    middle_terms_vanish(x, p, k - 1)
    choose_one_first(p, k)
    multiple(p, k * choose(p, k), choose(p - 1, k - 1))
    prime_divides_a_factor(p, k, choose(p, k))
    small_multiple(p, k)
  }
}

proof fn fermat_step(x: Int, p: Int) {
  require is_truly_prime(p)
  claim divides(p, power(1 + x, p) - (1 + x)) == divides(p, power(x, p) - x)

  binomial_theorem(x, p)
  middle_terms_vanish(x, p, p - 1)
  shifted(p, power(1 + x, p) - (1 + x), power(x, p) - x, 1, terms(x, p, p - 1) - 1)
}

proof fn fermats_little_theorem(x: Int, p: Int) {
  require is_truly_prime(p)
  decreases max(x, -x)
  claim divides(p, power(x, p) - x)

  if x > 0 {
    fermats_little_theorem(x - 1, p)
    fermat_step(x - 1, p)
  }

  if x < 0 { fermats_little_theorem(x + 1, p) }
}

pub proof fn congruent_powers(m: Int, a: Int, b: Int, k: Int) {
  require divides(m, a - b), k >= 0
  decreases k
  claim divides(m, power(a, k) - power(b, k))

  if k > 0 { congruent_powers(m, a, b, k - 1) }
}

pub proof fn exponents_multiply(a: Int, j: Int, k: Int) {
  require j >= 0, k >= 0
  decreases k
  claim power(power(a, j), k) == power(a, j * k)

  if k > 0 {
    exponents_multiply(a, j, k - 1)
    big.exponents_add(a, j, j * (k - 1))
  }
}

pub spec fn has_no_root(n: Int, modulus: Int) -> Bool {
  every y: Number { not divides(modulus, y.value * y.value - n) }
}

pub proof fn eulers_criterion(unit: Int, p: Int, half: Int) {
  require is_truly_prime(p), p == 2 * half + 1
  require not divides(p, unit), not divides(p, power(unit, half) - 1)
  claim has_no_root(unit, p)

  prove every y: Number {
    if divides(p, y.value * y.value - unit) { false }
  } by {
    root = y.value
    fermats_little_theorem(root, p)
    combination(p, unit, root, root, -1, root * root - unit)
    prime_divides_a_factor(p, root, power(root, 2 * half) - 1)
    exponents_multiply(root, 2, half)
    congruent_powers(p, root * root, unit, half)
    shifted(
      p,
      power(root, 2 * half) - 1,
      power(unit, half) - 1,
      1,
      power(root * root, half) - power(unit, half),
    )
  }
}
