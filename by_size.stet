// Questions about a set's solutions by size. They cover all of its integers, including negative
// ones and those beyond the combined modulus.

part of congruence

// Each fork doubles the solutions in a period, and every two double what a question costs.
const max_forks = 40

// The set has `count` solutions in each of its smallest periods, and that's more than `limit`.
pub data TooManySolutions { count: Nat, limit: Nat }

TooManySolutions is Shown {
  fn text(self) -> Text {
    "a set can't be searched by size with {@count} solutions in a period, as the limit is {@limit}"
  }
}

pub data NegativePlace { place: Integer }

NegativePlace is Shown {
  fn text(self) -> Text { "a place can't be negative, and {@place} is" }
}

// Returns the smallest solution that's at or above the bound.
pub fn Solutions.next(self, bound: any Whole) -> Integer fails TooManySolutions {
  @check_limit()
  @find(bound.as_integer(), Nat.zero())
}

// Returns the largest solution that's at or below the bound.
pub fn Solutions.previous(self, bound: any Whole) -> Integer fails TooManySolutions {
  @check_limit()

  // It's the last one in the period that ends at the bound.
  start = bound.as_integer().add_int(1).sub(@period.to_integer())
  @find(start, subtract(@count_per_period(), one()))
}

// Returns the solution at or above the bound that has n solutions before it, counting from the
// bound. Place 0 is `next`.
pub fn Solutions.place(self, bound: any Whole, n: any Whole) -> Integer
    fails TooManySolutions | NegativePlace {
  @check_limit()
  place = n.as_integer()
  if place.negative { fail NegativePlace { place } }
  @find(bound.as_integer(), place.magnitude)
}

// Returns how many solutions have low <= x < high.
pub fn Solutions.range_count(self, low: any Whole, high: any Whole) -> Nat fails TooManySolutions {
  @check_limit()
  start = low.as_integer()
  width = high.as_integer().sub(start)
  if width.sign() <= 0 { return Nat.zero() }

  periods = divide(width.magnitude, @period)
  rest = @grid_from(start).count_below(periods.remainder)
  periods.quotient.shl(@forks.size).add(Nat.from_u64(u64(rest)))
}

// Goes through the solutions that have low <= x < high, in ascending order.
pub fn Solutions.range_walk(self, low: any Whole, high: any Whole) -> RangeWalk
    fails TooManySolutions {
  @check_limit()
  start = low.as_integer()
  RangeWalk { cells: Cells(@grid_from(start)), start, high: high.as_integer() }
}

// An iterator that works out each solution in a range as it's asked for.
pub type RangeWalk {
  // How far the solutions that are left in the current period are from its start.
  cells: Cells,
  start: Integer,
  high: Integer,
}

pub RangeWalk is Iterator {
  fn next(edit self) -> Integer? {
    cell = @cells.pop() else @enter_next_period()
    solution = @start.add(cell.to_integer())
    if solution.compare(@high) < 0 { solution } else { none }
  }
}

// Returns the first cell of that period.
fn RangeWalk.enter_next_period(edit self) -> Nat {
  @start = @start.add(@cells.grid.period.to_integer())
  @cells.restart()
  @cells.pop() else panic("every period has a solution")
}

fn Solutions.check_limit(self) fails TooManySolutions {
  if @forks.size > max_forks {
    fail TooManySolutions { count: @count_per_period(), limit: one().shl(max_forks) }
  }
}

fn Solutions.count_per_period(self) -> Nat { one().shl(@forks.size) }

fn Solutions.find(self, start: Integer, place: Nat) -> Integer {
  periods = divide(place, @count_per_period())
  rest = periods.remainder.to_integer().to_int() else panic("the set is within the limit")
  distance = periods.quotient.mul(@period).add(@grid_from(start).cell_at(rest))
  start.add(distance.to_integer())
}

// Returns a grid of how far each solution is from `start`, for the period that begins there.
fn Solutions.grid_from(self, start: Integer) -> Grid {
  walk = @walk()
  first = reduce_signed(walk.offset.to_integer().sub(start), @period)
  Grid(first, List.filled_by(@forks.size, i => walk.first_crossing(i)), @period)
}
