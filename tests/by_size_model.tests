// A plain version of the five calls by size, which tries every integer, and the comparison with it.

import congruence { Solutions }

// Asks about a few ranges that begin below 0 or beyond a period, at a solution or beside one.
pub fn expect_by_size(solutions: Solutions, period: Int, is_member: fn(Int) -> Bool) {
  var near = List<Int>()
  for x in -3 * period - 1..=4 * period + 1 {
    if is_member(x) { near.push(x) }
  }

  member = near[near.size / 3]
  for low in [member - 1, member, member + 1, period] {
    later = near.filter(x => x >= low)
    expect solutions.next(low).to_int() == later[0]
    expect solutions.previous(low).to_int() == near.last_where(x => x <= low)
    for n in [0, 1, later.size / 2, later.size - 1] {
      expect solutions.place(low, n).to_int() == later[n]
    }

    for high in [low - 1, low, later[0], later[0] + 1, low + period, low + 5 * period / 2] {
      expected = later.filter(x => x < high)
      expect solutions.range_count(low, high).to_u64() == u64(expected.size)
      expect solutions.range_walk(low, high).map(x => "{x}") == expected.map(x => "{x}")
    }
  }
}
