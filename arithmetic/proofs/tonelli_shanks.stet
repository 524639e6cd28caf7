// Why the error shows that a unit isn't a square.

part of tonelli_shanks

// The error is unit^q, so the sign is unit^((p - 1) / 2).
proof fn not_a_square(unit: Int, p: Int, order: Split, guess: Int, error: Int, sign: Int) {
  spec q = order.rest.value()
  spec squarings = power(2, order.exponent - 1)

  require is_truly_prime(p), 0 < unit < p, order.is_of(p - 1, 2), order.exponent >= 1
  require divides(p, power(unit, q / 2) - guess), divides(p, unit * guess * guess - error)
  require divides(p, power(error, squarings) - sign), 0 <= sign < p, sign != 1

  claim has_no_root(unit, p)

  exact = power(unit, q / 2)
  division(q, 2)
  big.exponents_add(unit, q / 2, q / 2)
  prove power(unit, q) == unit * (exact * exact)
  combination(
    p,
    power(unit, q) - error,
    unit * (exact + guess),
    exact - guess,
    1,
    unit * guess * guess - error,
  )
  congruent_powers(p, power(unit, q), error, squarings)
  exponents_multiply(unit, q, squarings)
  whole = power(unit, q * squarings)
  combination(
    p,
    whole - sign,
    1,
    whole - power(error, squarings),
    1,
    power(error, squarings) - sign,
  )
  shifted(p, whole - 1, sign - 1, 1, whole - sign)
  eulers_criterion(unit, p, q * squarings)
}
