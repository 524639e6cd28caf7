import random
import ../test_helpers/numbers { awkward, nat }
import ./naturals { multiply_mod, subtract_mod }

fn expect_plain_arithmetic<R: Ring>(take ring: R, modulus: Nat, a: Nat, b: Nat) {
  var x = ring.element(a), expected = reduce(a, modulus)
  expect ring.residue(x) == expected

  ring.multiply(edit x, ring.element(b))
  expected = multiply_mod(expected, b, modulus)
  expect ring.residue(x) == expected

  ring.square(edit x)
  expected = multiply_mod(expected, expected, modulus)
  expect x == ring.element(expected)

  ring.subtract(edit x, ring.element(b))
  expect x == ring.element(subtract_mod(expected, reduce(b, modulus), modulus))
}

test "both rings agree with plain arithmetic" (seed: Int) {
  var rng = random.new(seed)
  for _ in 0..20 {
    modulus = awkward(edit rng, 4).shr(1).shl(1).add(nat(1))
    (a, b) = (awkward(edit rng, 5), awkward(edit rng, 5))
    expect_plain_arithmetic(LongRing(modulus), modulus, a, b)
    if modulus.to_u64() is some(word) { expect_plain_arithmetic(WordRing(word), modulus, a, b) }
  }
}
