// Conditions and solution sets for the tests, the scripts and the bench.

import congruence { Condition, Solutions, factored, quadratic, remainder, solve, square }
import random
import ./numbers { awkward, factors_from, large_primes, nat }

pub fn solved(conditions: [Condition]) -> Solutions {
  :solutions(set) = solve(conditions) else panic("expected a solution")
  set
}

// x² ≡ 1 modulo the product of the first `count` odd primes, each with this exponent. Each gives
// the set an "or" piece.
pub fn roots_of_one(count: Int, exponent: Size = 1) -> Condition {
  square(1, factored(factors_from(3, count, exponent)))
}

// Returns a set with the roots r and r + gap at each of some primes. A gap that's the sum of the
// modulus over each prime power bunches the solutions together, if the primes are long.
pub fn drawn_set(edit rng: random.Rng) -> Solutions {
  primes = large_primes()[..rng.below(8)] + [nat(3), nat(5), nat(7)][..rng.below(4)]
  factors = primes.map(prime => (prime, Size(1 + rng.below(2))))
  modulus = factored(factors)
  var gap = awkward(edit rng, 12)
  if rng.chance(0.5) {
    gap = nat(0)
    for (prime, exponent) in factors {
      gap = gap.add(modulus.value.div_rem(prime.pow(exponent))?.quotient else panic("it isn't 0"))
    }
  }

  r = awkward(edit rng, 12).to_integer()
  s = r.add(gap.to_integer())
  pair = quadratic(1, r.add(s).neg(), r.mul(s), modulus)
  solved([pair, remainder(r, nat(22).pow(rng.below(3) * rng.below(20)))])
}
