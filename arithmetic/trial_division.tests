import ./samples { is_prime_by_trial, nat }

test "the sieve gives just the primes below 100,000" {
  expected = List.filled_by(100_000, n => n).filter(n => is_prime_by_trial(n))
  expect sieve() == expected.map(n => nat(n))
}

test "the first and last of them are found, and the next prime isn't" {
  rough = nat(100_003).pow(each(1, 500, 10_000))
  expect not has_small_divisor(rough)
  expect has_small_divisor(rough.mul(nat(2))) and has_small_divisor(rough.mul(nat(99_991)))
}
