// Why a set's grid has just its solutions, and why one period tells about all of them.

part of congruence

proof fn sign_tells(n: Integer) {
  claim (n.sign() < 0) == (n.value() < 0)

  // A negative number isn't 0.
  prove n.magnitude.is_zero() == (n.value() == 0)
}

proof fn Solutions.counts_add(self, low: Int, middle: Int, high: Int) {
  require low <= middle <= high
  decreases high - middle
  claim @count_in(low, high) == @count_in(low, middle) + @count_in(middle, high)

  if middle < high { @counts_add(low, middle, high - 1) }
}

pub proof fn Solutions.counts_member(self, low: Int, x: Int, high: Int) {
  require low <= x < high, @contains(x)
  claim @count_in(low, high) > @count_in(low, x)

  // Split the range just after x.
  @counts_add(low, x + 1, high)
}

proof fn Solutions.period_slides(self, start: Int) {
  spec period = @period.value()

  require @is_sound()

  claim @count_in(start + 1, start + 1 + period) == @count_in(start, start + period)

  // The integer that comes in at the top is a solution just when the one that drops out is.
  @description.repeats(start + period, start)
}

// A period has as many solutions wherever it begins.
proof fn Solutions.each_period(self, start: Int) {
  require @is_sound()
  decreases start.abs()
  claim @count_in(start, start + @period.value()) == big.power(2, @description.forks.size)

  if start == 0 {
    forks_double(
      @description.fixed.residue.value(),
      @description.fixed.modulus.value(),
      @description.forks,
      1,
      @period.value(),
    )
    @is_tallied(@period.value())
  } else if start > 0 {
    @each_period(start - 1)
    @period_slides(start - 1)
  } else {
    @each_period(start + 1)
    @period_slides(start)
  }
}

proof fn Solutions.whole_periods(self, start: Int, rest: Int, periods: Int) {
  spec end = start + rest + periods * @period.value()

  require @is_sound(), rest >= 0, periods >= 0
  decreases periods

  claim @count_in(start, end)
    == @count_in(start, start + rest) + periods * big.power(2, @description.forks.size)
  claim @contains(end) == @contains(start + rest)

  if periods > 0 {
    @whole_periods(start, rest, periods - 1)
    @each_period(end - @period.value())
    @counts_add(start, end - @period.value(), end)
    @description.repeats(end, end - @period.value())
  }
}

proof fn powers_of_two_ascend(small: Int, large: Int) {
  require 0 <= small <= large
  decreases large
  claim big.power(2, small) <= big.power(2, large)

  if small < large { powers_of_two_ascend(small, large - 1) }
}

proof fn Solutions.forks_decide_limit(self) {
  require @is_sound()
  claim @count_below(@period.value()) == big.power(2, @description.forks.size)
  claim @is_over_limit() == (@description.forks.size > 40) and big.power(2, 40) == 1 << 40

  @each_period(0)
  prove big.power(2, 40) == 1 << 40 by { unfold big.power(2, 40) 41 }
  if @description.forks.size > 40 { powers_of_two_ascend(41, @description.forks.size) }
}

// Adding a fork's crossing takes its high side to its low one, and changes nothing else.
proof fn Solutions.crossing_splits(self, index: Int, crossing: Int, first: Int, x: Int) {
  require @is_sound(), @is_low_from(0, first), @is_crossing(index, crossing, first)
  claim Int(@is_low_from(index + 1, x))
    == Int(@is_low_from(index, x)) + Int(@is_low_from(index, x + crossing))

  fork = @description.forks[index]
  (q, low, high) = (fork.modulus.value(), fork.low.value(), fork.high.value())
  prove divides(q, first - crossing - high) and divides(q, first - low)
  combination(q, crossing + high - low, 1, first - low, -1, first - crossing - high)
  shifted(q, x + crossing - low, x - high, 1, crossing + high - low)
  sides_differ(fork, x)
  @description.fixed.compare_members(x + crossing, x)
  prove every i, other in @description.forks {
    i == index
      or (other.has(x + crossing) == other.has(x)
        and is_low(other, x + crossing) == is_low(other, x))
  } by {
    same_side(other, x + crossing, x)
  }
}

// Each solution is the first one minus just one subset of the crossings.
proof fn Solutions.one_way_each(self, first: Int, crossings: [Nat], x: Int) {
  require @is_sound(), @is_low_from(0, first)
  require every i, crossing in crossings { @is_crossing(i, crossing.value(), first) }
  decreases crossings.size
  claim ways(x - first, crossings, @period.value()) == Int(@is_low_from(crossings.size, x))

  if crossings.last() is some(crossing) {
    others = crossings[..crossings.size - 1]
    @one_way_each(first, others, x)
    @one_way_each(first, others, x + crossing.value())
    @crossing_splits(others.size, crossing.value(), first, x)
  } else {
    if divides(@period.value(), x - first) { @description.repeats(x, first) }
    if @contains(x) { @sides_decide(x, first) }
  }
}

// Whether the spacing has the distance from `start` to each member of the fixed class.
spec fn Solutions.is_spacing(self, spacing: Spacing, start: Int) -> Bool {
  divides(spacing.stride(), @description.fixed.modulus.value())
    and spacing.has(@description.fixed.residue.value() - start)
}

proof fn Solutions.is_spaced(self, spacing: Spacing, start: Int, x: Int) {
  require @is_spacing(spacing, start)
  claim if @contains(start + x) { spacing.has(x) }
  claim divides(spacing.stride(), @period.value())
}

// Whether the grid has one cell for each solution in the period that begins at `start`, which is
// the position of its distance in the spacing.
spec fn Solutions.fills(self, grid: Grid, spacing: Spacing, start: Int) -> Bool {
  @is_spacing(spacing, start)
    and grid.period.value() == spacing.members_below(@period.value())
    and every x: Number {
      if 0 <= x.value < grid.period.value() {
        grid.cells_at(x.value) == Int(@contains(start + spacing.member_at(x.value)))
      }
    }
}

proof fn Solutions.crossings_fill(
  self,
  grid: Grid,
  spacing: Spacing,
  start: Int,
  offset: Int,
  first: Int,
  crossings: [Nat],
  steps: [Nat],
) {
  spec (period, stride) = (@period.value(), spacing.stride())
  spec origin = spacing.members_below(first)

  require @is_sound(), @is_low_from(0, offset), divides(period, offset - start - first)
  require @is_spacing(spacing, start), grid.period.value() == spacing.members_below(period)
  require crossings.size == @description.forks.size, steps.size == @description.forks.size
  require every i, crossing in crossings {
    is_first_crossing(crossing.value(), @description.forks[i], period)
  }

  require every i, step in steps { step.value() == spacing.members_below(crossings[i].value()) }
  require every x: Number {
    if 0 <= x.value < grid.period.value() {
      grid.cells_at(x.value) == ways(x.value - origin, steps, grid.period.value())
    }
  }

  claim @fills(grid, spacing, start)

  prove every i, crossing in crossings { @is_crossing(i, crossing.value(), offset) } by {
    @crosses_from_low(i, crossing.value(), offset)
  }

  // The first solution is in the spacing, and the period and the crossings are whole strides.
  @description.repeats(offset, start + first)
  @is_spaced(spacing, start, first)
  spacing.counts_each_member(first)
  spacing.counts_strides(period)
  prove every i, step in steps { crossings[i].value() == stride * step.value() } by {
    transitive(stride, @description.fixed.modulus.value(), crossings[i].value())
  }

  prove every x: Number {
    if 0 <= x.value < grid.period.value() {
      grid.cells_at(x.value) == Int(@contains(start + spacing.member_at(x.value)))
    }
  } by {
    distance = spacing.member_at(x.value)
    ways_scale(stride, x.value - origin, steps, grid.period.value(), crossings)
    ways_repeat(distance - first, start + distance - offset, crossings, period)
    @one_way_each(offset, crossings, start + distance)
  }
}

proof fn Solutions.grid_counts(self, grid: Grid, spacing: Spacing, start: Int, end: Number) {
  require @fills(grid, spacing, start), 0 <= end.value <= @period.value()
  decreases end.value
  claim grid.cells_below(spacing.members_below(end.value)) - grid.cells_below(0)
    == @count_in(start, start + end.value)

  if end.value > 0 {
    last = Number { value: end.value - 1 }
    cell = Number { value: spacing.members_below(last.value) }
    @grid_counts(grid, spacing, start, last)
    @is_spaced(spacing, start, last.value)
    spacing.counts_each_member(last.value)
    spacing.keeps_order(cell.value, @period.value())
    grid.counts_each_cell(cell.value)
  }
}

proof fn Solutions.grid_places(
  self,
  grid: Grid,
  spacing: Spacing,
  start: Int,
  cell: Number,
  n: Int,
) {
  spec distance = spacing.member_at(cell.value)

  require @is_sound(),
    @fills(grid, spacing, start),
    cell.value >= 0,
    n < big.power(2, @description.forks.size)
  require grid.cells_at(cell.value) > 0, grid.cells_below(cell.value) - grid.cells_below(0) == n

  claim @contains(start + distance) and @count_in(start, start + distance) == n

  @each_period(start)
  @grid_counts(grid, spacing, start, Number { value: @period.value() })
  if cell.value >= grid.period.value() { grid.counts_ascend(grid.period.value(), cell.value) }
  @grid_counts(grid, spacing, start, Number { value: distance })
}

proof fn Solutions.none_counted(self, low: Int, high: Int) {
  require @count_in(low, high) == 0
  claim @has_none_in(low, high)
}

proof fn Solutions.ends_period(self, start: Int, last: Int) {
  spec end = start + @period.value()

  require @is_sound(), start <= last, @contains(last)
  require @count_in(start, last) == big.power(2, @description.forks.size) - 1

  claim last < end and @has_none_in(last + 1, end)

  @each_period(start)
  @counts_add(start, last + 1, end)
  @none_counted(last + 1, end)
}

proof fn Solutions.fills_next(self, grid: Grid, spacing: Spacing, start: Int) {
  spec next = start + @period.value()

  require @is_sound(), @fills(grid, spacing, start)

  claim @fills(grid, spacing, next)

  prove every x: Number {
    @contains(next + spacing.member_at(x.value)) == @contains(start + spacing.member_at(x.value))
  } by {
    @description.repeats(next + spacing.member_at(x.value), start + spacing.member_at(x.value))
  }
}

pub proof fn Solutions.gap_adds_none(self, low: Int, from: Int, to: Int) {
  require low <= from <= to, @has_none_in(from, to)
  decreases to - from
  claim @count_in(low, to) == @count_in(low, from)

  if from < to {
    last = Number { value: to - 1 }
    @gap_adds_none(low, from, last.value)
  }
}
