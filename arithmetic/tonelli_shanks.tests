import random
import ../test_helpers/numbers { awkward, large_primes, nat, primes_from, proth }
import ./naturals { reduce }

// Euler's criterion says which units are squares.
fn expect_root_if_square(unit: Nat, prime: Nat) {
  found = inverse_square_root(unit, prime)
  expect (found is not none) == (big.pow_mod(unit, prime.shr(1), prime) == nat(1))
  if found is some(z) { expect reduce(unit.mul(z).mul(z), prime) == nat(1) }
}

test "every unit modulo every small odd prime" {
  for p in primes_from(3, 54) {
    for unit in 1..p { expect_root_if_square(nat(unit), nat(p)) }
  }
}

test "units and their squares modulo large primes" (seed: Int) {
  var rng = random.new(seed)
  for prime in large_primes() {
    unit = reduce(awkward(edit rng, 5), prime)
    if unit.is_zero() { continue }
    expect_root_if_square(unit, prime)
    expect_root_if_square(multiply_mod(unit, unit, prime), prime)
  }
}

test "a prime with a thousand twos in p - 1" {
  for unit in 2..8 { expect_root_if_square(nat(unit), proth(13, 1000)) }
}
