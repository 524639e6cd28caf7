import ../test_helpers/numbers { nat, primes_from }

test "the sieve gives just the primes below 100,000" {
  expected = primes_from(2, 10_000).filter(prime => prime < 100_000)
  expect sieve() == expected.map(n => nat(n))
}

test "the first and last of them are found, and the next prime isn't" {
  rough = nat(100_003).pow(each(1, 500, 10_000))
  expect not has_small_divisor(rough)
  expect has_small_divisor(rough.mul(nat(2))) and has_small_divisor(rough.mul(nat(99_991)))
}
