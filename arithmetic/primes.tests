import ../test_helpers/numbers { is_prime_by_trial, large_primes, mersenne, nat, proth }

test "the small primes multiply to their product" {
  var product = u64(1)
  for prime in small_primes { product *= prime }
  expect product == small_product
}

test "small numbers agree with trial division" {
  for n in 0..30_000 { expect is_prime(nat(n)) == is_prime_by_trial(n) }
}

test "larger numbers agree with trial division" (n: u32) {
  expect is_prime(nat(n)) == is_prime_by_trial(n)
}

test "the Lucas test passes just the published composites, OEIS A217719" {
  var passed = List<Int>()
  for n in 101..32_000 by 2 {
    var ring = WordRing(u64(n))
    if passes_lucas(edit ring, nat(n)) != is_prime_by_trial(n) { passed.push(n) }
  }

  expect passed == [989, 3239, 5777, 10877, 27971, 29681, 30739, 31631]
}

test "composites that pass to base 2 are refused" {
  // The two squares are of the Wieferich primes, and 3825123056546413051 passes to every base up
  // to 23. Every Mersenne and Fermat number passes to base 2.
  short = [8321, 42799, 1093 * 1093, 3511 * 3511, 3_215_031_751, 3_825_123_056_546_413_051]
  for n in short { expect not is_prime(nat(n)) }
  for n in [mersenne(67), mersenne(101), proth(1, 64), proth(1, 128)] { expect not is_prime(n) }
}

test "long composites that pass the Lucas test are refused" {
  p = each(8_589_935_411, 8_589_936_203, 8_589_936_863)
  n = nat(p).mul(nat(2 * p - 3))
  var ring = LongRing(n)
  expect passes_lucas(edit ring, n)
  expect not is_prime(n)
}

// Returns a product of two primes, p and 2p - gap, that passes. Such products often do.
fn first_impostor(bits: Size, gap: Int, passes: fn(Nat) -> Bool) -> Nat {
  for i in 0..1_000_000 {
    p = proth(1, bits).add(nat(2 * i))
    q = subtract(p.shl(1), nat(gap))
    if is_prime(p) and is_prime(q) and passes(p.mul(q)) { return p.mul(q) }
  }

  panic("there's one long before this")
}

test "at each length, composites that pass either half of the test are refused" {
  bits = each(8..=72)
  to_base_two = first_impostor(bits, 1, n => {
    var ring = LongRing(n)
    passes_miller_rabin(edit ring, n)
  })

  to_lucas = first_impostor(bits, 3, n => {
    var ring = LongRing(n)
    passes_lucas(edit ring, n)
  })

  expect not is_prime(to_base_two)
  expect not is_prime(to_lucas)
}

test "the Lucas test refuses composites for which V is -2 but U isn't 0" {
  n = each(154_697, 233_659, 472_453, 629_693, 1_091_093)
  var ring = WordRing(u64(n))
  expect not passes_lucas(edit ring, nat(n))
}

test "large primes are accepted, and their products refused" {
  for p in large_primes() {
    expect is_prime(p)
    expect lucas_parameter(p.mul(p)) is none
    for q in large_primes() { expect not is_prime(p.mul(q)) }
  }
}

test "the Jacobi symbol over a prime says which numbers are squares" {
  p = each(3, 5, 7, 11, 13, 17, 41, 97)
  squares = List.filled_by(p, x => x * x % p)
  for a in 1..200 {
    expect jacobi(u64(a), nat(p))
      == if a % p == 0 { 0 } else if squares.has(a % p) { 1 } else { -1 }
  }
}

test "there are as many primes near the edges of a word as SymPy finds" {
  (bits, expected) = each((64, 46), (128, 21), (256, 16))
  edge = nat(1).shl(bits).to_integer()
  around = List.filled_by(2000, i => edge.add_int(i - 1000).magnitude)
  expect around.count(n => is_prime(n)) == expected
}
