// Divisibility, in which all of the package's claims are stated, and the facts that they rest on.

// Any integer, for use in an `every`, where an Int would only cover 64 bits.
pub spec data Number { value: Int }

pub spec fn divides(d: Int, n: Int) -> Bool {
  opaque

  claim if result { d > 0 }
  claim if d == 1 or (d > 0 and (n == 0 or n == d or n == -d)) { result }

  d > 0 and n % d == 0
}

// What a divisor is multiplied by to give n.
pub spec fn cofactor(d: Int, n: Int) -> Int {
  opaque

  claim if divides(d, n) { n == result * d }

  if d > 0 { n / d } else { 0 }
}

pub proof fn multiple(d: Int, n: Int, k: Int) {
  require d > 0, n == k * d
  claim divides(d, n)
}

pub proof fn combination(d: Int, n: Int, u: Int, a: Int, v: Int, b: Int) {
  require n == u * a + v * b
  claim if divides(d, a) and divides(d, b) { divides(d, n) }
}

// Numbers that differ by a multiple of `gap` are alike to any divisor of it.
pub proof fn shifted(d: Int, a: Int, b: Int, k: Int, gap: Int) {
  require a == b + k * gap
  claim if divides(d, gap) { divides(d, a) == divides(d, b) }
}

pub proof fn transitive(a: Int, b: Int, c: Int) {
  claim if divides(a, b) and divides(b, c) { divides(a, c) }
}

pub proof fn scaled(k: Int, d: Int, n: Int) {
  require k > 0, d > 0
  claim divides(k * d, k * n) == divides(d, n)
}

pub proof fn small_multiple(d: Int, n: Int) {
  claim if divides(d, n) and -d < n < d { n == 0 }
}

// If two steps from x both stay in a pair of classes that aren't half of d apart, d divides the
// step.
pub proof fn step_within_pair(d: Int, r: Int, s: Int, x: Int, step: Int) {
  require not divides(d, 2 * (r - s))
  require divides(d, x - r) or divides(d, x - s)
  require divides(d, x + step - r) or divides(d, x + step - s)
  require divides(d, x + 2 * step - r) or divides(d, x + 2 * step - s)
  claim divides(d, step)

  first = if divides(d, x - r) { r } else { s }
  second = if divides(d, x + step - r) { r } else { s }
  third = if divides(d, x + 2 * step - r) { r } else { s }
  combination(d, step + first - second, 1, x + step - second, -1, x - first)
  combination(d, step + second - third, 1, x + 2 * step - third, -1, x + step - second)
}

pub proof fn division(n: Int, d: Int) {
  require n >= 0
  claim if d > 0 { n == n / d * d + n % d and 0 <= n % d < d }
  claim if d > 0 { divides(d, n - n % d) and divides(d, n) == (n % d == 0) }
}
