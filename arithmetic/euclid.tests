import random
import ../test_helpers/numbers { awkward, awkward_positive, nat }
import ./naturals { reduce }

fn expect_bezout(a: Nat, modulus: Nat) {
  found = extended_gcd(a, modulus)
  expect found.gcd == a.gcd(modulus)
  expect big.mul_mod(found.multiplier, a, modulus) == found.gcd.div_rem(modulus)?.remainder
  expect found.multiplier.compare(modulus) < 0
}

test "every small pair" {
  for modulus in 1..50 {
    for a in 0..modulus { expect_bezout(nat(a), nat(modulus)) }
  }
}

test "long numbers, with and without a common factor" (seed: Int) {
  var rng = random.new(seed)
  for _ in 0..20 {
    modulus = awkward_positive(edit rng, 8)
    a = reduce(awkward(edit rng, 8), modulus)
    common = awkward_positive(edit rng, 3)
    expect_bezout(a, modulus)
    expect_bezout(a.mul(common), modulus.mul(common))
  }
}

test "Fibonacci numbers, whose quotients are all 1" {
  var a = nat(1), b = nat(2)
  for _ in 0..500 {
    expect_bezout(a, b)
    (a, b) = (b, a.add(b))
  }
}

test "numbers at the edges of a word" {
  var edges = [nat(0), nat(1), nat(2)].list()
  for bits in [
    32,
    63,
    64,
    65,
    127,
    128,
    192,
    64 * many_limbs,
    64 * many_limbs + 1,
    128 * many_limbs,
  ] {
    power = nat(1).shl(bits)
    edges.extend([naturals.subtract(power, nat(1)), power, power.add(nat(1))])
  }

  for i, modulus in edges {
    for a in edges[..i] { expect_bezout(a, modulus) }
  }
}

test "numbers that are long enough for the half-gcd" (seed: Int) {
  var rng = random.new(seed)
  modulus = awkward_positive(edit rng, 3 * many_limbs)
  a = reduce(awkward(edit rng, 3 * many_limbs), modulus)
  common = awkward_positive(edit rng, many_limbs)
  expect_bezout(negate_mod(a, modulus), modulus)
  expect_bezout(a.mul(common), modulus.mul(common))
}

test "long numbers with runs of tiny quotients between huge ones" (seed: Int) {
  var rng = random.new(seed), a = nat(1), modulus = nat(2)
  while a.limbs.size <= many_limbs {
    quotient = awkward_positive(edit rng, 1 << rng.below(9))
    (a, modulus) = (modulus, quotient.mul(modulus).add(a))
    for _ in 0..rng.below(1 << rng.below(9)) { (a, modulus) = (modulus, modulus.add(a)) }
  }

  expect_bezout(a, modulus)
}
