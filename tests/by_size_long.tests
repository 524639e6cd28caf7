// Sets with long periods and hundreds of solutions in each, compared with sorting a plain walk.

import big { Integer, Nat }
import congruence { Solutions, remainder }
import random
import ../test_helpers/numbers { awkward, nat }
import ../test_helpers/sets { drawn_set, roots_of_one, solved }

// Returns the solutions of three periods in a row, which may be far from 0 on either side.
fn sorted_solutions(set: Solutions, edit rng: random.Rng) -> List<Integer> {
  var one_period = List<Nat>()
  for x in set.walk() {
    if x.compare(set.period) >= 0 { break }
    one_period.push(x)
  }

  one_period.sort_with((a, b) => a.compare(b) < 0)
  first = Integer.from_sign_and_magnitude(rng.chance(0.5), awkward(edit rng, 3)).sub_int(1)
  [0, 1, 2].flat_map(i => {
    start = first.add_int(i).mul(set.period.to_integer())
    one_period.map(x => start.add(x.to_integer()))
  })
}

test "answers by size agree with a sorted walk" (seed: Int) {
  var rng = random.new(seed)
  expect_same_as_sorted(drawn_set(edit rng), edit rng)
}

// These have 9 to 11 "or" pieces, so the other piece is left out of the grid if it's long enough.
test "they agree too when the piece with no \"or\" is the longest" (seed: Int) {
  var rng = random.new(seed)
  ors = roots_of_one(rng.between(9, 11))
  modulus = nat([2, 41, 82][rng.below(3)]).pow([12, 63, 64, 200][rng.below(4)])
  expect_same_as_sorted(solved([ors, remainder(awkward(edit rng, 20), modulus)]), edit rng)
}

fn expect_same_as_sorted(set: Solutions, edit rng: random.Rng) {
  sorted = sorted_solutions(set, edit rng)
  for _ in 0..3 {
    // Each bound is as near to its solution as it can be, or as far.
    i = rng.between(1, sorted.size - 2)
    j = rng.between(i, sorted.size - 2)
    low = if rng.chance(0.5) { sorted[i] } else { sorted[i - 1].add_int(1) }
    last = if rng.chance(0.5) { sorted[j] } else { sorted[j + 1].sub_int(1) }

    expect set.next(low) == sorted[i] and set.previous(last) == sorted[j]
    expect set.place(low, j - i) == sorted[j]
    expect set.range_count(low, last.add_int(1)) == nat(j + 1 - i)
    expect set.range_walk(low, last.add_int(1)).list() == sorted[i..j + 1]
  }
}

// The first of these powers of two just fits the allowance of memory, and the second doesn't.
test "both kinds of piece are long" {
  (twos, count) = each((65_000, 4_047_830), (66_000, 4_048_312))
  m = nat(1).shl(twos)
  set = solved([roots_of_one(24, exponent: 10), remainder(1, m)])
  expect set.range_count(0, m.mul(nat(10).pow(360))) == nat(count)

  period = set.period.to_integer()
  expect set.range_walk(period, period.add_int(2)).list() == [period.add_int(1)]
  expect set.place(0, 1 << 24) == period.add_int(1)
}
