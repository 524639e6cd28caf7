// How much memory a question by size may take, whatever the set.

import big { Integer, Nat }
import congruence { Condition, Solutions, factored, linear, quadratic, remainder, square }
import random
import tasks
import ../test_helpers/numbers { awkward, nat, primes_from }
import ../test_helpers/sets { solved }

const long_bits = 100_000

// Returns a condition with this many "or" pieces, whose primes are above 7.
fn draw_ors(edit rng: random.Rng, count: Int, exponent: Size) -> Condition {
  var primes = primes_from(11, 42)
  rng.shuffle(edit primes)
  square(1, factored(primes[..count].map(prime => (prime, exponent))))
}

// The ways that a set gets a long piece with no "or".
type Origin = remainder | linear | repeated_root | root_ruled_out | reduced_or

// Returns a set with 2^18 solutions in a period, whose "or" pieces are short and whose other piece
// is long.
fn Origin.draw(self, edit rng: random.Rng) -> Solutions {
  ors = draw_ors(edit rng, 18, 1)
  prime = [2, 3, 5, 7][rng.below(4)]
  exponent = Size(long_bits / nat(prime - 1).bit_length())
  modulus = factored([(prime, exponent)])
  r = Nat.from_bytes(rng.bytes(long_bits / 8)).to_integer()
  match self {
    :remainder => solved([ors, remainder(r, modulus.value)])
    :linear => solved([ors, linear(prime + 1, r.mul_int(prime + 1), modulus.value)])
    :repeated_root => {
      solved([ors, quadratic(1, r.mul_int(-2), r.mul(r), factored([(prime, 2 * exponent)]))])
    }
    :root_ruled_out => solved([ors, quadratic(1, -1, 0, modulus), remainder(1, prime)])
    :reduced_or => {
      // The two roots only differ in the digits that are cut off.
      gap = modulus.value.to_integer()
      whole = solved([ors, quadratic(1, gap.neg(), 0, factored([(prime, 2 * exponent + 2)]))])
      whole.reduce(modulus.value.mul(ors.modulus))
    }
  }
}

test "a long piece with no \"or\" costs only its digits" (origin: Origin, seed: Int) {
  var rng = random.new(seed)
  set = origin.draw(edit rng)
  bound = Integer.from_sign_and_magnitude(rng.chance(0.5), Nat.from_bytes(rng.bytes(13_000)))
  n = rng.below(1000)

  // A few thousand short numbers fit in this, and a few hundred long ones don't.
  tasks.isolated(limits: tasks.Limits { memory: 2_000_000 }, () => {
    found = set.place(bound, n)
    expect set.has(found) and set.range_count(bound, found) == nat(n)
    expect set.next(found) == found and set.previous(found) == found
    expect set.range_walk(bound, found.add_int(1)).last() == found
    expect set.range_count(bound, bound.add(set.period.to_integer())) == nat(1 << 18)
  })
}

test "a range with high ≤ low takes next to no memory" (seed: Int) {
  var rng = random.new(seed)
  ors = draw_ors(edit rng, rng.between(0, 40), Size(rng.between(1, 100)))
  set = solved([ors, remainder(1, nat(1).shl(rng.below(3) * long_bits))])
  low = Integer.from_sign_and_magnitude(rng.chance(0.5), awkward(edit rng, 5))
  high = if rng.chance(0.5) { low } else { low.sub(awkward(edit rng, 5).to_integer()) }
  tasks.isolated(limits: tasks.Limits { memory: 10_000 }, () => {
    expect set.range_count(low, high).is_zero()
    var walk = set.range_walk(low, high)
    for _ in 0..3 { expect walk.next() is none }
  })
}
