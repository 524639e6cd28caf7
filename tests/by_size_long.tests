// Sets with long periods and hundreds of solutions in each, compared with sorting a plain walk.

import big { Integer, Nat }
import congruence { Solutions, factored, quadratic, remainder, square }
import random
import ../arithmetic/samples { awkward, is_prime_by_trial, large_primes, nat }
import ./model { solved }

// Returns a set with the roots r and r + gap at each of some primes. A gap that's the sum of the
// modulus over each prime power bunches the solutions together, if the primes are long.
pub fn drawn_set(edit rng: random.Rng) -> Solutions {
  primes = large_primes()[..rng.below(8)] + [nat(3), nat(5), nat(7)][..rng.below(4)]
  factors = primes.map(prime => (prime, Size(1 + rng.below(2))))
  modulus = factored(factors)
  var gap = awkward(edit rng, 12)
  if rng.chance(0.5) {
    gap = nat(0)
    for (prime, exponent) in factors {
      gap = gap.add(modulus.value.div_rem(prime.pow(exponent))?.quotient else panic("it isn't 0"))
    }
  }

  r = awkward(edit rng, 12).to_integer()
  s = r.add(gap.to_integer())
  pair = quadratic(1, r.add(s).neg(), r.mul(s), modulus)
  solved([pair, remainder(r, nat(22).pow(rng.below(3) * rng.below(20)))])
}

// Returns the solutions of three periods in a row, which may be far from 0 on either side.
fn sorted_solutions(set: Solutions, edit rng: random.Rng) -> List<Integer> {
  var one_period = List<Nat>()
  for x in set.walk() {
    if x.compare(set.period) >= 0 { break }
    one_period.push(x)
  }

  one_period.sort_with((a, b) => a.compare(b) < 0)
  first = Integer.from_sign_and_magnitude(rng.chance(0.5), awkward(edit rng, 3)).sub_int(1)
  [0, 1, 2].flat_map(i => {
    start = first.add_int(i).mul(set.period.to_integer())
    one_period.map(x => start.add(x.to_integer()))
  })
}

test "answers by size agree with a sorted walk" (seed: Int) {
  var rng = random.new(seed)
  expect_same_as_sorted(drawn_set(edit rng), edit rng)
}

// These have 9 to 11 "or" pieces, so the other piece is left out of the grid if it's long enough.
test "they agree too when the piece with no \"or\" is the longest" (seed: Int) {
  var rng = random.new(seed)
  primes = [3, 5, 7, 11, 13, 17, 19, 23, 29, 31, 37][..rng.between(9, 11)]
  ors = square(1, factored(primes.map(prime => (prime, Size(1)))))
  modulus = nat([2, 41, 82][rng.below(3)]).pow([12, 63, 64, 200][rng.below(4)])
  expect_same_as_sorted(solved([ors, remainder(awkward(edit rng, 20), modulus)]), edit rng)
}

fn expect_same_as_sorted(set: Solutions, edit rng: random.Rng) {
  sorted = sorted_solutions(set, edit rng)
  for _ in 0..3 {
    // Each bound is as near to its solution as it can be, or as far.
    i = rng.between(1, sorted.size - 2)
    j = rng.between(i, sorted.size - 2)
    low = if rng.chance(0.5) { sorted[i] } else { sorted[i - 1].add_int(1) }
    last = if rng.chance(0.5) { sorted[j] } else { sorted[j + 1].sub_int(1) }

    expect set.next(low) == sorted[i] and set.previous(last) == sorted[j]
    expect set.place(low, j - i) == sorted[j]
    expect set.range_count(low, last.add_int(1)) == nat(j + 1 - i)
    expect set.range_walk(low, last.add_int(1)).list() == sorted[i..j + 1]
  }
}

// The first of these powers of two just fits the allowance of memory, and the second doesn't.
test "both kinds of piece are long" {
  (twos, count) = each((65_000, 4_047_830), (66_000, 4_048_312))
  primes = List.filled_by(95, i => i + 3).filter(n => is_prime_by_trial(n))
  m = nat(1).shl(twos)
  set = solved([square(1, factored(primes.map(prime => (prime, Size(10))))), remainder(1, m)])
  expect set.range_count(0, m.mul(nat(10).pow(360))) == nat(count)

  period = set.period.to_integer()
  expect set.range_walk(period, period.add_int(2)).list() == [period.add_int(1)]
  expect set.place(0, 1 << 24) == period.add_int(1)
}
