// Questions about a set's solutions by size. They cover all of its integers, including negative
// ones and those beyond the combined modulus.

part of congruence

// Each fork doubles the solutions in a period, and every two double what a question costs.
const max_forks = 40

// The set has `count` solutions in each of its smallest periods, and that's more than `limit`.
pub data TooManySolutions { count: Nat, limit: Nat }

TooManySolutions is Shown {
  fn text(self) -> Text {
    "a set can't be searched by size with {@count} solutions in a period, as the limit is {@limit}"
  }
}

pub data NegativePlace { place: Integer }

NegativePlace is Shown {
  fn text(self) -> Text { "a place can't be negative, and {@place} is" }
}

// Whether one of the set's smallest periods has more than 2^40 solutions.
pub spec fn Solutions.is_over_limit(self) -> Bool { @count_below(@period.value()) > 1 << 40 }

pub spec fn TooManySolutions.is_about(self, set: Solutions) -> Bool {
  @count.value() == set.count_below(set.period.value()) and @limit.value() == 1 << 40
}

// How many solutions there are in low..high, found by trying each.
pub spec fn Solutions.count_in(self, low: Int, high: Int) -> Int {
  decreases high - low
  claim result >= 0

  if high <= low { 0 } else { @count_in(low, high - 1) + Int(@contains(high - 1)) }
}

pub spec fn Solutions.has_none_in(self, low: Int, high: Int) -> Bool {
  every x: Number { not (low <= x.value < high and @contains(x.value)) }
}

// Returns the smallest solution that's at or above the bound.
pub fn Solutions.next(self, bound: any Whole) -> Integer fails TooManySolutions {
  spec from = bound.as_integer().value()

  claim if @is_sound() { fails == @is_over_limit() }
  claim if @is_sound() and fails TooManySolutions(refusal) { refusal.is_about(self) }
  claim if @is_sound() and succeeds {
    @contains(result.value()) and result.value() >= from and @has_none_in(from, result.value())
  }

  @check_limit()
  found = @find(bound.as_integer(), Nat.zero())
  proof if @is_sound() { @none_counted(from, found.value()) }
  found
}

// Returns the largest solution that's at or below the bound.
pub fn Solutions.previous(self, bound: any Whole) -> Integer fails TooManySolutions {
  spec to = bound.as_integer().value()

  claim if @is_sound() { fails == @is_over_limit() }
  claim if @is_sound() and fails TooManySolutions(refusal) { refusal.is_about(self) }
  claim if @is_sound() and succeeds {
    @contains(result.value()) and result.value() <= to and @has_none_in(result.value() + 1, to + 1)
  }

  @check_limit()

  // It's the last one in the period that ends at the bound.
  start = bound.as_integer().add_int(1).sub(@period.to_integer())
  found = @find(start, subtract(@count_per_period(), one()))
  proof if @is_sound() { @ends_period(start.value(), found.value()) }
  found
}

// Returns the solution at or above the bound that has n solutions before it, counting from the
// bound. Place 0 is `next`.
pub fn Solutions.place(self, bound: any Whole, n: any Whole) -> Integer
    fails TooManySolutions | NegativePlace {
  spec from = bound.as_integer().value()
  spec wanted = n.as_integer().value()

  claim if @is_sound() { fails == (@is_over_limit() or wanted < 0) }
  claim if @is_sound() and fails TooManySolutions(refusal) {
    @is_over_limit() and refusal.is_about(self)
  }

  claim if @is_sound() and fails NegativePlace(refusal) {
    not @is_over_limit() and refusal.place.value() == wanted
  }

  claim if @is_sound() and succeeds { @is_at_place(result.value(), from, wanted) }

  @check_limit()
  place = n.as_integer()

  // Without this step, the proof takes a long search.
  proof sign_tells(place)
  if place.sign() < 0 { fail NegativePlace { place } }
  @find(bound.as_integer(), place.magnitude)
}

pub spec fn Solutions.is_at_place(self, x: Int, bound: Int, n: Int) -> Bool {
  @contains(x) and x >= bound and @count_in(bound, x) == n
}

// Returns how many solutions have low <= x < high.
pub fn Solutions.range_count(self, low: any Whole, high: any Whole) -> Nat fails TooManySolutions {
  claim if @is_sound() { fails == @is_over_limit() }
  claim if @is_sound() and fails TooManySolutions(refusal) { refusal.is_about(self) }
  claim if @is_sound() and succeeds {
    result.value() == @count_in(low.as_integer().value(), high.as_integer().value())
  }

  @check_limit()
  start = low.as_integer()
  width = high.as_integer().sub(start)
  if width.sign() <= 0 { return Nat.zero() }

  periods = divide(width.magnitude, @period)
  spec (whole, extra) = (periods.quotient.value(), periods.remainder.value())
  spacing = @spacing_from(start)
  grid = @grid_from(start, spacing)
  rest = grid.count_below(spacing.position_of(periods.remainder))
  proof if @is_sound() {
    @grid_counts(grid, spacing, start.value(), Number { value: extra })
    @whole_periods(start.value(), extra, whole)
  }

  periods.quotient.shl(@description.forks.size).add(Nat.from_u64(u64(rest)))
}

// Goes through the solutions that have low <= x < high, in ascending order.
pub fn Solutions.range_walk(self, low: any Whole, high: any Whole) -> RangeWalk
    fails TooManySolutions {
  spec from = low.as_integer().value()
  spec to = high.as_integer().value()

  claim if @is_sound() { fails == @is_over_limit() }
  claim if @is_sound() and fails TooManySolutions(refusal) { refusal.is_about(self) }
  claim if @is_sound() and succeeds {
    result.is_sound() and every x: Number {
      result.has_ahead(x.value) == (@contains(x.value) and from <= x.value < to)
    }
  }

  @check_limit()
  (start, end) = (low.as_integer(), high.as_integer())
  if end.compare(start) <= 0 { return RangeWalk.empty(proof_only(self)) }

  spacing = @spacing_from(start)
  cells = Cells(@grid_from(start, spacing))
  walk = RangeWalk { set: proof_only(self), period: @period, spacing, cells, start, high: end }

  // With all of its first period's cells left, it has the whole range ahead.
  proof if @is_sound() { walk.begins() }
  walk
}

// An iterator that works out each solution in a range as it's asked for.
pub type RangeWalk {
  set: ProofOnly<Solutions>,
  period: Nat,
  spacing: Spacing,
  // How far the solutions that are left in the current period are from its start, each as its
  // position in the spacing.
  cells: Cells,
  start: Integer,
  high: Integer,
}

// A walk from 0 to 0 gives none of its cells, so the smallest grid will do.
fn RangeWalk.empty(set: ProofOnly<Solutions>) -> RangeWalk {
  RangeWalk {
    set,
    period: one(),
    spacing: :every_integer,
    cells: Cells(Grid(Nat.zero(), [], one())),
    start: Integer.from_int(0),
    high: Integer.from_int(0),
  }
}

// Whether the walk has yet to give x.
pub spec fn RangeWalk.has_ahead(self, x: Int) -> Bool {
  @set.contains(x)
    and @start.value() <= x < @high.value()
    and (x >= @start.value() + @period.value()
      or @cells.left_at(@spacing.members_below(x - @start.value())) > 0)
}

// What `next` relies on, and keeps true.
pub spec fn RangeWalk.is_sound(self) -> Bool { @start.value() >= @high.value() or @follows_set() }

// Whether the cells that are left are those of solutions in the current period.
spec fn RangeWalk.follows_set(self) -> Bool {
  @set.is_sound()
    and @period == @set.period
    and @set.fills(@cells.grid, @spacing, @start.value())
    and every x: Number {
      if 0 <= x.value < @cells.grid.period.value() {
        @cells.left_at(x.value) <= @cells.grid.cells_at(x.value)
      }
    }
}

pub RangeWalk is Iterator {
  fn next(edit self) -> Integer? {
    // It gives the smallest of the solutions that were ahead, and leaves just the others there.
    claim if (old self).is_sound() and result is some(given) {
      (old self).has_ahead(given.value()) and every x: Number {
        @has_ahead(x.value) == ((old self).has_ahead(x.value) and x.value != given.value())
          and (x.value > given.value() or not @has_ahead(x.value))
      }
    }

    // It only ends when there are none.
    claim if (old self).is_sound() and result is none {
      every x: Number {
        not (old self).has_ahead(x.value) and not @has_ahead(x.value)
      }
    }

    claim if (old self).is_sound() { @is_sound() }

    if @cells.is_empty() { @enter_next_period() }

    spec before = self
    cell = @cells.pop()
    proof if (old self).follows_set() { @has_passed(before, Number { value: cell.value() }) }
    solution = @start.add(@spacing.distance_at(cell).to_integer())
    if solution.compare(@high) < 0 { solution } else { none }
  }
}

fn RangeWalk.enter_next_period(edit self) {
  proved require every x: Number { @cells.left_at(x.value) == 0 }
  claim @start.value() >= (old @start).value() and @high == old @high
  claim if (old self).follows_set() {
    @follows_set() and every x: Number { @has_ahead(x.value) == (old self).has_ahead(x.value) }
  }

  proof if @follows_set() {
    @has_ended_period()
    @set.fills_next(@cells.grid, @spacing, @start.value())
  }

  @start = @start.add(@period.to_integer())
  @cells.restart()

  // It's now like a new walk that begins here.
  proof if (old self).follows_set() { @begins() }
}

fn Solutions.check_limit(self) fails TooManySolutions {
  claim if @is_sound() { fails == @is_over_limit() }
  claim if @is_sound() and fails TooManySolutions(refusal) { refusal.is_about(self) }

  proof if @is_sound() { @forks_decide_limit() }
  if @description.forks.size > max_forks {
    fail TooManySolutions { count: @count_per_period(), limit: one().shl(max_forks) }
  }
}

fn Solutions.count_per_period(self) -> Nat { one().shl(@description.forks.size) }

fn Solutions.find(self, start: Integer, place: Nat) -> Integer {
  claim if @is_sound() { @is_at_place(result.value(), start.value(), place.value()) }

  periods = divide(place, @count_per_period())
  rest = Int(periods.remainder.to_u64() else panic("the set is within the limit"))
  spacing = @spacing_from(start)
  grid = @grid_from(start, spacing)
  cell = grid.cell_at(rest)
  proof if @is_sound() {
    @grid_places(grid, spacing, start.value(), Number { value: cell.value() }, rest)
    @whole_periods(start.value(), spacing.member_at(cell.value()), periods.quotient.value())
  }

  start.add(periods.quotient.mul(@period).add(spacing.distance_at(cell)).to_integer())
}

// Returns a spacing that has the distance of each solution from `start`. Every solution is in the
// fixed class, so a grid's millions of numbers needn't each carry the fixed modulus's digits.
fn Solutions.spacing_from(self, start: Integer) -> Spacing {
  claim @is_spacing(result, start.value())

  if @can_carry_fixed() { return :every_integer }

  fixed = @description.fixed
  residue = reduce_signed(fixed.residue.to_integer().sub(start), fixed.modulus)
  :members_of(Class { residue, modulus: fixed.modulus })
}

// A fixed modulus of up to this length adds at most one word to each of a grid's numbers.
const word_bits = 64

// A grid with up to this many rows has fewer than a hundred numbers.
const few_rows = 16

// If the forks' moduli together are longer than this, multiplying a position back is slow.
const long_forks_bits = 1024

// How much the fixed modulus may add to all of a grid's rows, to avoid that. A walk's cursors take
// as much again, and the columns twice as much, or four times with an odd number of forks. So it
// comes to about 135 MB for an even number of forks, and 200 MB for an odd one.
const row_allowance_bits = 1 << 28

// Whether a grid can afford the fixed modulus's digits. Leaving them out costs a walk a
// multiplication at each step.
fn Solutions.can_carry_fixed(self) -> Bool {
  rows = Grid.row_count(@description.forks.size)
  bits = @description.fixed.modulus.bit_length()
  if bits <= word_bits or rows <= few_rows { return true }

  @fork_moduli.product.bit_length() > long_forks_bits and rows * bits <= row_allowance_bits
}

// Returns a grid of how far each solution is from `start`, for the period that begins there.
fn Solutions.grid_from(self, start: Integer, spacing: Spacing) -> Grid {
  proved require @is_spacing(spacing, start.value())
  claim if @is_sound() { @fills(result, spacing, start.value()) }

  walk = @walk()
  first = reduce_signed(walk.offset.to_integer().sub(start), @period)
  spec distance = first.value()
  crossings = List.filled_by(@description.forks.size, i => walk.first_crossing(i))
  steps = crossings.map(crossing => spacing.position_of(crossing))
  grid = Grid(spacing.position_of(first), steps, spacing.position_of(@period))
  proof if @is_sound() {
    @crossings_fill(grid, spacing, start.value(), walk.offset.value(), distance, crossings, steps)
  }

  grid
}
