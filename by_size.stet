// Questions about a set's solutions by size. They cover all of its integers, including negative
// ones and those beyond the combined modulus.

part of congruence

// Each fork doubles the solutions in a period, and every two double what a question costs.
const max_forks = 40

// The set has `count` solutions in each of its smallest periods, and that's more than `limit`.
pub data TooManySolutions { count: Nat, limit: Nat }

TooManySolutions is Shown {
  fn text(self) -> Text {
    "a set can't be searched by size with {@count} solutions in a period, as the limit is {@limit}"
  }
}

// Returns how many solutions have low <= x < high.
pub fn Solutions.range_count(self, low: any Whole, high: any Whole) -> Nat fails TooManySolutions {
  @check_limit()
  start = low.as_integer()
  width = high.as_integer().sub(start)
  if width.sign() <= 0 { return Nat.zero() }

  periods = divide(width.magnitude, @period)
  rest = @grid_from(start).count_below(periods.remainder)
  periods.quotient.shl(@forks.size).add(Nat.from_u64(u64(rest)))
}

fn Solutions.check_limit(self) fails TooManySolutions {
  if @forks.size > max_forks {
    fail TooManySolutions { count: one().shl(@forks.size), limit: one().shl(max_forks) }
  }
}

// Returns a grid of how far each solution is from `start`, for the period that begins there.
fn Solutions.grid_from(self, start: Integer) -> Grid {
  walk = @walk()
  first = reduce_signed(walk.offset.to_integer().sub(start), @period)
  Grid(first, List.filled_by(@forks.size, i => walk.first_crossing(i)), @period)
}
