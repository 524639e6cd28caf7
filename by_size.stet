// Questions about a set's solutions by size. They cover all of its integers, including negative
// ones and those beyond the combined modulus.

part of congruence

// Each fork doubles the solutions in a period, and every two double what a question costs.
const max_forks = 40

// The set has `count` solutions in each of its smallest periods, and that's more than `limit`.
pub data TooManySolutions { count: Nat, limit: Nat }

TooManySolutions is Shown {
  fn text(self) -> Text {
    "a set can't be searched by size with {@count} solutions in a period, as the limit is {@limit}"
  }
}

pub data NegativePlace { place: Integer }

NegativePlace is Shown {
  fn text(self) -> Text { "a place can't be negative, and {@place} is" }
}

// Whether one of the set's smallest periods has more than 2^40 solutions.
pub spec fn Solutions.is_over_limit(self) -> Bool { @count_below(@period.value()) > 1 << 40 }

pub spec fn TooManySolutions.is_about(self, set: Solutions) -> Bool {
  @count.value() == set.count_below(set.period.value()) and @limit.value() == 1 << 40
}

// How many solutions there are in low..high, found by trying each.
pub spec fn Solutions.count_in(self, low: Int, high: Int) -> Int {
  decreases high - low
  claim result >= 0

  if high <= low { 0 } else { @count_in(low, high - 1) + Int(@contains(high - 1)) }
}

pub spec fn Solutions.has_none_in(self, low: Int, high: Int) -> Bool {
  every x: Number { not (low <= x.value < high and @contains(x.value)) }
}

// Returns the smallest solution that's at or above the bound.
pub fn Solutions.next(self, bound: any Whole) -> Integer fails TooManySolutions {
  spec from = bound.as_integer().value()

  claim if @is_sound() { fails == @is_over_limit() }
  claim if @is_sound() and fails TooManySolutions(refusal) { refusal.is_about(self) }
  claim if @is_sound() and succeeds {
    @contains(result.value()) and result.value() >= from and @has_none_in(from, result.value())
  }

  @check_limit()
  found = @find(bound.as_integer(), Nat.zero())
  proof if @is_sound() { @none_counted(from, found.value()) }
  found
}

// Returns the largest solution that's at or below the bound.
pub fn Solutions.previous(self, bound: any Whole) -> Integer fails TooManySolutions {
  spec to = bound.as_integer().value()

  claim if @is_sound() { fails == @is_over_limit() }
  claim if @is_sound() and fails TooManySolutions(refusal) { refusal.is_about(self) }
  claim if @is_sound() and succeeds {
    @contains(result.value()) and result.value() <= to and @has_none_in(result.value() + 1, to + 1)
  }

  @check_limit()

  // It's the last one in the period that ends at the bound.
  start = bound.as_integer().add_int(1).sub(@period.to_integer())
  found = @find(start, subtract(@count_per_period(), one()))
  proof if @is_sound() { @ends_period(start.value(), found.value()) }
  found
}

// Returns the solution at or above the bound that has n solutions before it, counting from the
// bound. Place 0 is `next`.
pub fn Solutions.place(self, bound: any Whole, n: any Whole) -> Integer
    fails TooManySolutions | NegativePlace {
  spec from = bound.as_integer().value()
  spec wanted = n.as_integer().value()

  claim if @is_sound() { fails == (@is_over_limit() or wanted < 0) }
  claim if @is_sound() and fails TooManySolutions(refusal) {
    @is_over_limit() and refusal.is_about(self)
  }

  claim if @is_sound() and fails NegativePlace(refusal) {
    not @is_over_limit() and refusal.place.value() == wanted
  }

  claim if @is_sound() and succeeds { @is_at_place(result.value(), from, wanted) }

  @check_limit()
  place = n.as_integer()

  // Without this step, the proof takes a long search.
  proof sign_tells(place)
  if place.sign() < 0 { fail NegativePlace { place } }
  @find(bound.as_integer(), place.magnitude)
}

pub spec fn Solutions.is_at_place(self, x: Int, bound: Int, n: Int) -> Bool {
  @contains(x) and x >= bound and @count_in(bound, x) == n
}

// Returns how many solutions have low <= x < high.
pub fn Solutions.range_count(self, low: any Whole, high: any Whole) -> Nat fails TooManySolutions {
  claim if @is_sound() { fails == @is_over_limit() }
  claim if @is_sound() and fails TooManySolutions(refusal) { refusal.is_about(self) }
  claim if @is_sound() and succeeds {
    result.value() == @count_in(low.as_integer().value(), high.as_integer().value())
  }

  @check_limit()
  start = low.as_integer()
  width = high.as_integer().sub(start)
  if width.sign() <= 0 { return Nat.zero() }

  periods = divide(width.magnitude, @period)
  spec (whole, extra) = (periods.quotient.value(), periods.remainder.value())
  spacing = @spacing_from(start)
  grid = @grid_from(start, spacing)
  rest = grid.count_below(spacing.position_of(periods.remainder))
  proof if @is_sound() {
    @grid_counts(grid, spacing, start.value(), Number { value: extra })
    @whole_periods(start.value(), extra, whole)
  }

  periods.quotient.shl(@description.forks.size).add(Nat.from_u64(u64(rest)))
}

// Goes through the solutions that have low <= x < high, in ascending order.
pub fn Solutions.range_walk(self, low: any Whole, high: any Whole) -> RangeWalk
    fails TooManySolutions {
  spec from = low.as_integer().value()
  spec to = high.as_integer().value()

  claim if @is_sound() { fails == @is_over_limit() }
  claim if @is_sound() and fails TooManySolutions(refusal) { refusal.is_about(self) }
  claim if @is_sound() and succeeds {
    result.is_sound() and every x: Number {
      result.has_ahead(x.value) == (@contains(x.value) and from <= x.value < to)
    }
  }

  @check_limit()
  (start, end) = (low.as_integer(), high.as_integer())
  ascent = if start.compare(end) < 0 { @ascend_from(start) } else { none }
  RangeWalk { ascent, high: end }
}

// An iterator that works out each solution in a range as it's asked for. A range with high <= low
// has no ascent, since even beginning one can take gigabytes.
pub type RangeWalk { ascent: Ascent?, high: Integer }

// Whether the walk has yet to give x.
pub spec fn RangeWalk.has_ahead(self, x: Int) -> Bool {
  @ascent is some(ascent) and ascent.has_ahead(x) and x < @high.value()
}

// What `next` relies on, and keeps true.
pub spec fn RangeWalk.is_sound(self) -> Bool {
  ascent = @ascent else return true
  ascent.is_sound()
}

pub RangeWalk is Iterator {
  fn next(edit self) -> Integer? {
    // It gives the smallest of the solutions that were ahead, and leaves just the others there.
    claim if (old self).is_sound() and result is some(given) {
      (old self).has_ahead(given.value()) and every x: Number {
        @has_ahead(x.value) == ((old self).has_ahead(x.value) and x.value != given.value())
          and (x.value > given.value() or not @has_ahead(x.value))
      }
    }

    // It only ends when there are none.
    claim if (old self).is_sound() and result is none {
      every x: Number {
        not (old self).has_ahead(x.value) and not @has_ahead(x.value)
      }
    }

    claim if (old self).is_sound() { @is_sound() }

    edit ascent = @ascent else return none
    solution = ascent.pop()
    if solution.compare(@high) < 0 { solution } else { none }
  }
}

fn Solutions.check_limit(self) fails TooManySolutions {
  claim if @is_sound() { fails == @is_over_limit() }
  claim if @is_sound() and fails TooManySolutions(refusal) { refusal.is_about(self) }

  proof if @is_sound() { @forks_decide_limit() }
  if @description.forks.size > max_forks {
    fail TooManySolutions { count: @count_per_period(), limit: one().shl(max_forks) }
  }
}

fn Solutions.count_per_period(self) -> Nat { one().shl(@description.forks.size) }

fn Solutions.find(self, start: Integer, place: Nat) -> Integer {
  claim if @is_sound() { @is_at_place(result.value(), start.value(), place.value()) }

  periods = divide(place, @count_per_period())
  rest = Int(periods.remainder.to_u64() else panic("the set is within the limit"))
  spacing = @spacing_from(start)
  grid = @grid_from(start, spacing)
  cell = grid.cell_at(rest)
  proof if @is_sound() {
    @grid_places(grid, spacing, start.value(), Number { value: cell.value() }, rest)
    @whole_periods(start.value(), spacing.member_at(cell.value()), periods.quotient.value())
  }

  start.add(periods.quotient.mul(@period).add(spacing.distance_at(cell)).to_integer())
}

// Returns a spacing that has the distance of each solution from `start`. Every solution is in the
// fixed class, so a grid's millions of numbers needn't each carry the fixed modulus's digits.
fn Solutions.spacing_from(self, start: Integer) -> Spacing {
  claim @is_spacing(result, start.value())

  if @can_carry_fixed() { return :every_integer }

  fixed = @description.fixed
  residue = reduce_signed(fixed.residue.to_integer().sub(start), fixed.modulus)
  :members_of(Class { residue, modulus: fixed.modulus })
}

// A fixed modulus of up to this length adds at most one word to each of a grid's numbers.
const word_bits = 64

// A grid with up to this many rows has fewer than a hundred numbers.
const few_rows = 16

// If the forks' moduli together are longer than this, multiplying a position back is slow.
const long_forks_bits = 1024

// How much the fixed modulus may add to all of a grid's rows, to avoid that. A walk's cursors take
// as much again, and the columns twice as much, or four times with an odd number of forks. So it
// comes to about 135 MB for an even number of forks, and 200 MB for an odd one.
const row_allowance_bits = 1 << 28

// Whether a grid can afford the fixed modulus's digits. Leaving them out costs a walk a
// multiplication at each step.
fn Solutions.can_carry_fixed(self) -> Bool {
  rows = Grid.row_count(@description.forks.size)
  bits = @description.fixed.modulus.bit_length()
  if bits <= word_bits or rows <= few_rows { return true }

  @fork_moduli.product.bit_length() > long_forks_bits and rows * bits <= row_allowance_bits
}

// Returns a grid of how far each solution is from `start`, for the period that begins there.
fn Solutions.grid_from(self, start: Integer, spacing: Spacing) -> Grid {
  proved require @is_spacing(spacing, start.value())
  claim if @is_sound() { @fills(result, spacing, start.value()) }

  solution = @low_solution()
  spec offset = solution.value()
  first = reduce_signed(solution.to_integer().sub(start), @period)
  spec distance = first.value()
  crossings = @description.forks.map(fork => first_crossing(fork, @period))
  steps = crossings.map(crossing => spacing.position_of(crossing))
  grid = Grid(spacing.position_of(first), steps, spacing.position_of(@period))
  proof if @is_sound() {
    @crossings_fill(grid, spacing, start.value(), offset, distance, crossings, steps)
  }

  grid
}
