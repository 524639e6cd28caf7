// Why the roots modulo a prime power are all found, and nothing else is.

part of prime_powers

proof fn linear_roots(class: Class?, b: Int, c: Int, target: Int, m: Int) {
  require solves(class, b, target, m), divides(m, -c - target)
  claim if class is some(root) { are_roots([root], 0, b, c, m) } else { are_roots([], 0, b, c, m) }

  if class is some(root) { roots_repeat([root], 0, b, c, m) }
}

proof fn roots_repeat(roots: [Class], a: Int, b: Int, c: Int, m: Int) {
  require m > 0, roots.size <= 1 or (roots.size == 2 and are_twins(roots[0], roots[1]))
  require every x: Number {
    is_in_any(x.value, roots) == divides(m, a * x.value * x.value + b * x.value + c)
  }

  claim are_roots(roots, a, b, c, m)

  prove every root in roots { is_in_any(root.residue.value() + m, roots) } by {
    x = Number { value: root.residue.value() }
    prove is_in_any(x.value, roots) == divides(m, a * x.value * x.value + b * x.value + c)
  }
}

spec fn lead_into(roots: [Class], ys: [Class], slope: Int, b: Int) -> Bool {
  opaque

  roots.size <= ys.size
    and every x: Number {
      is_in_any(x.value, roots) == is_in_any(slope * x.value + b, ys)
    }
    and (roots.size < ys.size or every i, root in roots { leads_into(root, ys[i], slope, b) })
}

spec fn leads_into(root: Class?, y: Class, slope: Int, b: Int) -> Bool {
  opaque

  every x: Number { is_in(x.value, root) == y.has(slope * x.value + b) }
}

proof fn one_member(root: Class?, y: Class, slope: Int, b: Int, x: Number) {
  require leads_into(root, y, slope, b)
  claim is_in(x.value, root) == y.has(slope * x.value + b)
}

proof fn leads_into_one(
  root: Class?,
  y: Class,
  slope: Int,
  b: Int,
  short_slope: Int,
  short_b: Int,
  target: Int,
) {
  spec m = y.modulus.value()

  require solves(root, short_slope, target, m)
  require divides(m, slope - short_slope),
    divides(m, b - short_b),
    divides(m, y.residue.value() - short_b - target)

  claim leads_into(root, y, slope, b)

  constant = b - y.residue.value() + target
  prove every x: Number { is_in(x.value, root) == y.has(slope * x.value + b) } by {
    gap = x.value * (slope - short_slope) + constant
    combination(m, gap, x.value, slope - short_slope, 1, constant)
    shifted(m, slope * x.value + b - y.residue.value(), short_slope * x.value - target, 1, gap)
  }
}

proof fn twins_lead_into_twins(roots: [Class], ys: [Class], slope: Int, b: Int) {
  require roots.size == 2, ys.size == 2, lead_into(roots, ys, slope, b), are_twins(ys[0], ys[1])
  claim are_twins(roots[0], roots[1])

  (r, s) = (roots[0].residue.value(), roots[1].residue.value())
  (m, n) = (roots[0].modulus.value(), roots[1].modulus.value())
  prove every i in 0..2 {
    every step in [m, n, 2 * (r - s)] {
      divides(roots[i].modulus.value(), step) == divides(ys[0].modulus.value(), slope * step)
    }
  } by {
    first = roots[i].residue.value()
    one_member(roots[i], ys[i], slope, b, Number { value: first })
    one_member(roots[i], ys[i], slope, b, Number { value: first + step })
    ys[i].compare_members(slope * (first + step) + b, slope * first + b)
  }

  small_multiple(m, n)
  small_multiple(n, m)
  one_member(roots[0], ys[0], slope, b, Number { value: r })
  one_member(roots[1], ys[1], slope, b, Number { value: s })
  (y, z, modulus) = (ys[0].residue.value(), ys[1].residue.value(), ys[0].modulus.value())
  combination(modulus, slope * (r - s) - (y - z), 1, slope * r + b - y, -1, slope * s + b - z)
  shifted(modulus, slope * (2 * (r - s)), 2 * (y - z), 2, slope * (r - s) - (y - z))
}

proof fn complete_the_square(
  roots: [Class],
  ys: [Class],
  a: Int,
  b: Int,
  c: Int,
  discriminant: Int,
  split: Split,
  modulus: PrimePower,
  wider: Int,
) {
  spec (p, m) = (modulus.prime.value(), modulus.value.value())

  require modulus.is_genuine(),
    split.is_of(4 * a, p),
    wider == power(p, modulus.exponent + split.exponent)
  require divides(wider, b * b - 4 * a * c - discriminant)
  require are_square_roots(ys, discriminant, wider), lead_into(roots, ys, 2 * a, b)

  claim are_roots(roots, a, b, c, m)

  (scale, unit) = (power(p, split.exponent), split.rest.value())
  big.exponents_add(p, split.exponent, modulus.exponent)
  raised(p, modulus.exponent)
  prove every x: Number {
    is_in_any(x.value, roots) == divides(m, a * x.value * x.value + b * x.value + c)
  } by {
    (total, y) = (a * x.value * x.value + b * x.value + c, 2 * a * x.value + b)
    shifted(
      wider,
      y * y - discriminant,
      scale * (unit * total),
      1,
      b * b - 4 * a * c - discriminant,
    )
    scaled(scale, m, unit * total)
    cancel_unit(p, m, unit, total)
  }

  if roots.size == 2 { twins_lead_into_twins(roots, ys, 2 * a, b) }
  roots_repeat(roots, a, b, c, m)
}

proof fn one_square_root(roots: [Class], n: Int, modulus: Int, y: Number) {
  require are_square_roots(roots, n, modulus)
  claim is_in_any(y.value, roots) == divides(modulus, y.value * y.value - n)
}

proof fn power_divides_square(p: Int, k: Int, y: Int) {
  require is_truly_prime(p), k >= 0
  decreases k
  claim divides(power(p, k), y * y) == divides(power(p, (k + 1) / 2), y)

  prime_divides_a_factor(p, y, y)
  if k >= 2 {
    raised(p, k)
    transitive(p, power(p, k), y * y)
    if divides(p, y) {
      t = cofactor(p, y)
      power_divides_square(p, k - 2, t)
      prove y * y == p * p * (t * t) and power(p, k) == p * p * power(p, k - 2)
      scaled(p * p, power(p, k - 2), t * t)
      scaled(p, power(p, (k - 1) / 2), t)
    }
  }
}

proof fn roots_of_zero(root: Class, modulus: PrimePower) {
  spec (p, k) = (modulus.prime.value(), modulus.exponent)

  require modulus.is_genuine(),
    root.residue.value() == 0,
    root.modulus.value() == power(p, (k + 1) / 2)

  claim are_square_roots([root], 0, modulus.value.value())

  lower_power_divides(p, (k + 1) / 2, k)
  prove every y: Number {
    is_in_any(y.value, [root]) == divides(power(p, k), y.value * y.value)
  } by {
    power_divides_square(p, k, y.value)
  }
}

// A root has at least half of n's factors of the prime.
proof fn root_shares_factors(n: Int, split: Split, modulus: PrimePower, y: Int) {
  spec (p, m, e) = (modulus.prime.value(), modulus.value.value(), split.exponent)

  require modulus.is_genuine(), 0 < n < m, split.is_of(n, p)

  claim e < modulus.exponent
  claim if divides(m, y * y - n) { divides(power(p, (e + 1) / 2), y) }

  multiple(power(p, e), n, split.rest.value())
  if e >= modulus.exponent {
    lower_power_divides(p, modulus.exponent, e)
  } else {
    lower_power_divides(p, e, modulus.exponent)
    shifted(power(p, e), y * y, y * y - n, 1, n)
    power_divides_square(p, e, y)
  }
}

proof fn odd_power_has_no_root(n: Int, split: Split, modulus: PrimePower) {
  spec (p, m, e) = (modulus.prime.value(), modulus.value.value(), split.exponent)

  require modulus.is_genuine(), 0 < n < m, split.is_of(n, p), e % 2 == 1

  claim are_square_roots([], n, m)

  scaled(power(p, e), p, split.rest.value())
  prove every y: Number { not divides(m, y.value * y.value - n) } by {
    square = y.value * y.value
    root_shares_factors(n, split, modulus, y.value)
    power_divides_square(p, e + 1, y.value)
    lower_power_divides(p, e + 1, modulus.exponent)
    shifted(power(p, e + 1), square, n, 1, square - n)
  }
}

spec fn is_scaled(class: Class, small: Class, scale: Int) -> Bool {
  class.residue.value() == small.residue.value() * scale
    and class.modulus.value() == small.modulus.value() * scale
}

proof fn scaled_members(class: Class, small: Class, scale: Int, y: Int) {
  require scale > 0, is_scaled(class, small, scale)
  claim class.has(y) == (divides(scale, y) and small.has(cofactor(scale, y)))

  gap = cofactor(scale, y) - small.residue.value()
  scaled(scale, small.modulus.value(), gap)
}

proof fn scale_roots(
  roots: [Class],
  unit_roots: [Class],
  n: Int,
  split: Split,
  modulus: PrimePower,
  rest: PrimePower,
) {
  spec (p, m, unit) = (modulus.prime.value(), modulus.value.value(), split.rest.value())
  spec (scale, lower) = (power(p, split.exponent / 2), rest.value.value())

  require modulus.is_genuine(), 0 < n < m, split.is_of(n, p), split.exponent % 2 == 0
  require rest.prime == modulus.prime, rest.exponent == modulus.exponent - split.exponent
  require not rest.has_unit(unit) or are_square_roots(unit_roots, unit, lower)
  require roots.size == unit_roots.size,
    every i, root in roots { is_scaled(root, unit_roots[i], scale) }

  claim are_square_roots(roots, n, m)

  big.exponents_add(p, split.exponent / 2, split.exponent / 2)
  big.exponents_add(p, split.exponent, rest.exponent)
  prove m == scale * scale * lower and n == scale * scale * unit
  prove every y: Number {
    is_in_any(y.value, roots) == divides(m, y.value * y.value - n)
  } by {
    t = cofactor(scale, y.value)
    root_shares_factors(n, split, modulus, y.value)
    one_square_root(unit_roots, unit, lower, Number { value: t })
    scaled(scale * scale, lower, t * t - unit)
    prove every i, root in roots {
      root.has(y.value) == (divides(scale, y.value) and unit_roots[i].has(t))
    } by {
      scaled_members(root, unit_roots[i], scale, y.value)
    }
  }

  stay_compact(roots, unit_roots, scale, lower)
}

proof fn stay_compact(roots: [Class], small: [Class], scale: Int, lower: Int) {
  require scale > 0, are_compact(small, lower), roots.size == small.size
  require every i, root in roots { is_scaled(root, small[i], scale) }
  claim are_compact(roots, scale * scale * lower)

  if roots.size > 0 {
    period = small[0].modulus.value()
    if roots.size == 2 {
      scaled(scale, period, 2 * (small[0].residue.value() - small[1].residue.value()))
    }
  }
}

spec fn is_inverse_root(z: Int, unit: Int, modulus: Int) -> Bool {
  divides(modulus, unit * z * z - 1)
}

// Modulo 2, 4 or 8, an odd number's square is 1, and an even number's is even.
proof fn small_square(y: Int, unit: Int, modulus: PrimePower) {
  require modulus.has_unit(unit), modulus.prime.value() == 2, modulus.exponent <= 3
  claim modulus.value.value() is 2 | 4 | 8
  claim divides(modulus.value.value(), y * y - unit) == (unit == 1 and divides(2, y - 1))

  m = modulus.value.value()
  prove m is 2 | 4 | 8
  (k, r) = (y / 4, y % 4)
  multiple(m, 8, 8 / m)
  shifted(m, y * y - unit, r * r - unit, 2 * k * k + k * r, 8)
  shifted(2, y - 1, r - 1, 2 * k, 2)
}

proof fn only_one_is_square(unit: Int, modulus: PrimePower) {
  require modulus.has_unit(unit), modulus.prime.value() == 2, modulus.exponent <= 3
  claim unit == 1 or has_no_root(unit, modulus.value.value())

  prove every y: Number {
    unit == 1 or not divides(modulus.value.value(), y.value * y.value - unit)
  } by {
    small_square(y.value, unit, modulus)
  }
}

proof fn odd_roots(odd: Class, unit: Int, z: Int, modulus: PrimePower) {
  spec m = modulus.value.value()

  require modulus.has_unit(unit), modulus.prime.value() == 2, modulus.exponent <= 3
  require is_inverse_root(z, unit, m), odd.residue.value() == 1, odd.modulus.value() == 2

  claim are_square_roots([odd], unit, m)

  small_square(unit * z, unit, modulus)
  prove every y: Number {
    is_in_any(y.value, [odd]) == divides(m, y.value * y.value - unit)
  } by {
    small_square(y.value, unit, modulus)
  }
}

// The prime can't divide both of two factors whose difference it doesn't divide.
proof fn one_factor_has_all(p: Int, m: Int, a: Int, b: Int) {
  require is_truly_prime(p), is_power_of(p, m), not divides(p, b - a)
  claim divides(m, a * b) == (divides(m, a) or divides(m, b))

  combination(p, b - a, 1, b, -1, a)
  cancel_unit(p, m, b, a)
}

proof fn odd_prime_roots(p: Int, m: Int, root: Int, y: Int) {
  require is_truly_prime(p), p != 2, is_power_of(p, m), m > 1, not divides(p, root)
  claim divides(m, y * y - root * root) == (divides(m, y - root) or divides(m, y + root))
  claim not divides(m, 4 * root)

  prime_divides_a_factor(p, 2, root)
  prime_divides_a_factor(p, 2, 2 * root)
  one_factor_has_all(p, m, y - root, y + root)
}

// Here y - root and y + root are both even, so the same goes for their halves.
proof fn even_prime_roots(quarter: Int, root: Int, y: Int) {
  require is_truly_prime(2), is_power_of(2, quarter), divides(4, quarter), not divides(2, root)
  claim divides(4 * quarter, y * y - root * root)
    == (divides(2 * quarter, y - root) or divides(2 * quarter, y + root))
  claim not divides(2 * quarter, 4 * root)

  transitive(8, 2 * quarter, 4 * root)
  scaled(4, 2, root)
  if divides(2, y - root) {
    half = cofactor(2, y - root)
    one_factor_has_all(2, quarter, half, half + root)
    scaled(4, quarter, half * (half + root))
    scaled(2, quarter, half)
    scaled(2, quarter, half + root)
  } else {
    prime_divides_a_factor(2, y - root, y + root)
  }
}

spec fn PrimePower.root_period(self) -> Int {
  if @prime.value() == 2 { @value.value() / 2 } else { @value.value() }
}

proof fn equal_squares(modulus: PrimePower, root: Int, y: Int) {
  spec (p, m, period) = (modulus.prime.value(), modulus.value.value(), modulus.root_period())

  require modulus.is_genuine(), m > 1, p != 2 or modulus.exponent > 3, not divides(p, root)

  claim divides(m, y * y - root * root) == (divides(period, y - root) or divides(period, y + root))
  claim divides(period, m) and not divides(period, 4 * root)

  if p == 2 {
    quarter = power(2, modulus.exponent - 2)
    prove m == 4 * quarter
    even_prime_roots(quarter, root, y)
  } else {
    raised(p, modulus.exponent)
    odd_prime_roots(p, m, root, y)
  }
}

proof fn opposite_roots(plus: Class, minus: Class, unit: Int, z: Int, modulus: PrimePower) {
  spec (p, m, period) = (modulus.prime.value(), modulus.value.value(), modulus.root_period())

  require modulus.has_unit(unit), p != 2 or modulus.exponent > 3, is_inverse_root(z, unit, m)
  require plus.modulus.value() == period, minus.modulus.value() == period
  require plus.has(unit * z), minus.has(-plus.residue.value())

  claim are_square_roots([plus, minus], unit, m)

  (root, r, s) = (unit * z, plus.residue.value(), minus.residue.value())
  raised(p, modulus.exponent)
  transitive(p, m, unit * z * z - 1)
  combination(p, 1, z, root, -1, unit * z * z - 1)
  small_multiple(p, 1)
  combination(period, -root - s, -1, root - r, 1, -r - s)
  prove every y: Number {
    is_in_any(y.value, [plus, minus]) == divides(m, y.value * y.value - unit)
  } by {
    equal_squares(modulus, root, y.value)
    shifted(m, y.value * y.value - unit, y.value * y.value - root * root, unit, unit * z * z - 1)
    plus.compare_members(y.value, root)
    minus.compare_members(y.value, -root)
  }

  combination(period, 2 * root - (r - s), 1, root - r, -1, -root - s)
  shifted(period, 4 * root, 2 * (r - s), 2, 2 * root - (r - s))
}

// Whether one of Newton's steps gets from the lower modulus to m.
spec fn is_one_step_up(lower: Int, m: Int) -> Bool {
  opaque

  divides(lower, m)
    and if m % 2 == 0 {
      lower % 2 == 0 and divides(4 * m, lower * lower)
    } else {
      divides(m, lower * lower)
    }
}

proof fn unit_goes_down(unit: Int, lower_unit: Int, modulus: PrimePower, lower: PrimePower) {
  spec (p, m, low) = (modulus.prime.value(), modulus.value.value(), lower.value.value())
  spec (k, j) = (modulus.exponent, lower.exponent)

  require modulus.has_unit(unit), p != 2 or k > 3
  require lower.prime == modulus.prime, j == (k + 1) / 2 + Int(p == 2)
  require 0 <= lower_unit < low, divides(low, unit - lower_unit)

  claim lower.has_unit(lower_unit) and is_one_step_up(low, m)
  claim if has_no_root(lower_unit, low) { has_no_root(unit, m) }
  claim every z: Nat {
    is_inverse_root(z.value(), unit, low) == is_inverse_root(z.value(), lower_unit, low)
  } by {
    square = z.value() * z.value()
    shifted(low, unit * square - 1, lower_unit * square - 1, square, unit - lower_unit)
  }

  raised(p, j)
  raised(p, k)
  lower_power_divides(p, j, k)
  transitive(p, low, unit - lower_unit)
  shifted(p, unit, lower_unit, 1, unit - lower_unit)
  prove every y: Number {
    if divides(m, y.value * y.value - unit) { divides(low, y.value * y.value - lower_unit) }
  } by {
    shifted(low, y.value * y.value - lower_unit, y.value * y.value - unit, 1, unit - lower_unit)
  }

  big.exponents_add(p, j, j)
  division(m, 2)
  if p == 2 {
    lower_power_divides(2, k + 2, 2 * j)
  } else {
    if divides(2, m) { divisor_of_power(p, 2, m) }
    lower_power_divides(p, k, 2 * j)
  }
}

proof fn halve_error(exact: Int, error: Int, half: Int, lower: Int, m: Int) {
  require is_one_step_up(lower, m), divides(lower, exact), divides(m, exact - error), error >= 0
  require half == if error % 2 == 1 { (error + m) / 2 } else { error / 2 }
  claim divides(m, exact - 2 * half) and divides(m, half * half)

  transitive(lower, m, exact - error)
  shifted(lower, exact, error, 1, exact - error)
  division(lower, 2)
  shifted(m, exact - error, exact - 2 * half, error % 2, m)
  shifted(lower, 2 * half, error, error % 2, m)
  k = cofactor(lower, 2 * half)
  prove 2 * half * (2 * half) == k * lower * (k * lower)
  multiple(lower * lower, 4 * (half * half), k * k)
  if m % 2 == 0 {
    transitive(4 * m, lower * lower, 4 * (half * half))
    scaled(4, m, half * half)
  } else {
    odd_divides_half(m, 2 * (half * half))
  }
}

proof fn odd_divides_half(m: Int, n: Int) {
  require m % 2 == 1, divides(m, 2 * n)
  claim divides(m, n)
}

// If unit * z² is 1 + 2h, then for z (1 - h) it's (1 + 2h) (1 - h)², which is 1 + h² (2h - 3).
proof fn error_is_squared(next: Int, z: Int, unit: Int, h: Int, correction: Int, m: Int) {
  require divides(m, unit * z * z - 1 - 2 * h), divides(m, h * h)
  require divides(m, z * h - correction), divides(m, z - correction - next)
  claim is_inverse_root(next, unit, m)
}
