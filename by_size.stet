// Questions about a set's solutions by size. They cover all of its integers, including negative
// ones and those beyond the combined modulus.

part of congruence

// Each fork doubles the solutions in a period, and every two double what a question costs.
const max_forks = 40

// The set has `count` solutions in each of its smallest periods, and that's more than `limit`.
pub data TooManySolutions { count: Nat, limit: Nat }

TooManySolutions is Shown {
  fn text(self) -> Text {
    "a set can't be searched by size with {@count} solutions in a period, as the limit is {@limit}"
  }
}

pub data NegativePlace { place: Integer }

NegativePlace is Shown {
  fn text(self) -> Text { "a place can't be negative, and {@place} is" }
}

// Returns the smallest solution that's at or above the bound.
pub fn Solutions.next(self, bound: any Whole) -> Integer fails TooManySolutions {
  @check_limit()
  @find(bound.as_integer(), Nat.zero())
}

// Returns the largest solution that's at or below the bound.
pub fn Solutions.previous(self, bound: any Whole) -> Integer fails TooManySolutions {
  @check_limit()

  // It's the last one in the period that ends at the bound.
  start = bound.as_integer().add_int(1).sub(@period.to_integer())
  @find(start, subtract(@count_per_period(), one()))
}

// Returns the solution at or above the bound that has n solutions before it, counting from the
// bound. Place 0 is `next`.
pub fn Solutions.place(self, bound: any Whole, n: any Whole) -> Integer
    fails TooManySolutions | NegativePlace {
  @check_limit()
  place = n.as_integer()
  if place.negative { fail NegativePlace { place } }
  @find(bound.as_integer(), place.magnitude)
}

// Returns how many solutions have low <= x < high.
pub fn Solutions.range_count(self, low: any Whole, high: any Whole) -> Nat fails TooManySolutions {
  @check_limit()
  start = low.as_integer()
  width = high.as_integer().sub(start)
  if width.sign() <= 0 { return Nat.zero() }

  periods = divide(width.magnitude, @period)
  rest = @grid_from(start).count_below(periods.remainder)
  periods.quotient.shl(@forks.size).add(Nat.from_u64(u64(rest)))
}

fn Solutions.check_limit(self) fails TooManySolutions {
  if @forks.size > max_forks {
    fail TooManySolutions { count: @count_per_period(), limit: one().shl(max_forks) }
  }
}

fn Solutions.count_per_period(self) -> Nat { one().shl(@forks.size) }

fn Solutions.find(self, start: Integer, place: Nat) -> Integer {
  periods = divide(place, @count_per_period())
  rest = periods.remainder.to_integer().to_int() else panic("the set is within the limit")
  distance = periods.quotient.mul(@period).add(@grid_from(start).cell_at(rest))
  start.add(distance.to_integer())
}

// Returns a grid of how far each solution is from `start`, for the period that begins there.
fn Solutions.grid_from(self, start: Integer) -> Grid {
  walk = @walk()
  first = reduce_signed(walk.offset.to_integer().sub(start), @period)
  Grid(first, List.filled_by(@forks.size, i => walk.first_crossing(i)), @period)
}
