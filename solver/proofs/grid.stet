// Why a grid's cells are the differences that it's made from, and why a cut counts them.

part of grid

pub proof fn ways_repeat(x: Int, y: Int, steps: [Nat], period: Int) {
  require divides(period, x - y)
  decreases steps.size
  claim ways(x, steps, period) == ways(y, steps, period)

  if steps.last() is some(step) {
    ways_repeat(x, y, steps[..steps.size - 1], period)
    ways_repeat(x + step.value(), y + step.value(), steps[..steps.size - 1], period)
  }
}

pub proof fn ways_scale(k: Int, x: Int, steps: [Nat], period: Int, longer: [Nat]) {
  require k > 0, period > 0, longer.size == steps.size
  require every i, step in steps { longer[i].value() == k * step.value() }
  decreases steps.size
  claim ways(k * x, longer, k * period) == ways(x, steps, period)

  if steps.last() is some(step) {
    last = steps.size - 1
    ways_scale(k, x, steps[..last], period, longer[..last])
    ways_scale(k, x + step.value(), steps[..last], period, longer[..last])
  }
}

spec fn are_negated(negated: [Nat], steps: [Nat], period: Nat) -> Bool {
  negated.size == steps.size
    and every i, step in steps { is_residue(negated[i], -step.value(), period) }
}

proof fn ways_mirror(x: Int, negated: [Nat], steps: [Nat], period: Nat) {
  require are_negated(negated, steps, period)
  decreases steps.size
  claim ways(-x, negated, period.value()) == ways(x, steps, period.value())

  if steps.last() is some(step) {
    last = steps.size - 1
    ways_mirror(x, negated[..last], steps[..last], period)
    ways_mirror(x + step.value(), negated[..last], steps[..last], period)
    ways_repeat(-x - step.value(), -x + negated[last].value(), negated[..last], period.value())
  }
}

spec fn ways_in_rows(rows: [Nat], x: Int, steps: [Nat], period: Int) -> Int {
  rows.sum(row => ways(row.value() + x, steps, period))
}

proof fn rows_split(rows: [Nat], x: Int, steps: [Nat], period: Int) {
  decreases rows.size
  claim ways_in_rows(rows, x, steps, period) == match steps.last() {
    some(step) => ways_in_rows(rows, x, steps[..steps.size - 1], period)
      + ways_in_rows(rows, x + step.value(), steps[..steps.size - 1], period)
    none => matches(rows, -x, period)
  }

  if rows.last() is some(row) { rows_split(rows[..rows.size - 1], x, steps, period) }
}

// A subset of the steps is a subset of the first half, which is a row, and one of the second.
proof fn halves_combine(rows: [Nat], x: Int, negated: [Nat], steps: [Nat], period: Nat) {
  spec half = negated.size

  require half <= steps.size, are_negated(negated, steps[..half], period)
  require are_differences(rows, 0, negated, period.value())
  decreases steps.size

  claim ways_in_rows(rows, x, steps[half..], period.value()) == ways(x, steps, period.value())

  rows_split(rows, x, steps[half..], period.value())
  if half < steps.size {
    others = steps[..steps.size - 1]
    halves_combine(rows, x, negated, others, period)
    halves_combine(rows, x + steps[others.size].value(), negated, others, period)
  } else {
    ways_mirror(x, negated, steps, period)
  }
}

spec fn are_raised(raised: [Nat], numbers: [Nat], period: Nat) -> Bool {
  raised.size == numbers.size
    and every i, n in numbers { raised[i].value() == n.value() + period.value() }
}

// Two periods hold each match of y once.
proof fn matches_are_copies(numbers: [Nat], raised: [Nat], y: Int, period: Nat) {
  require are_below(numbers, period),
    are_raised(raised, numbers, period),
    0 <= y < 2 * period.value()
  decreases numbers.size
  claim copies(numbers, y) + copies(raised, y) == matches(numbers, y, period.value())

  if numbers.last() is some(n) {
    last = numbers.size - 1
    matches_are_copies(numbers[..last], raised[..last], y, period)
    small_multiple(period.value(), y - n.value() - period.value())
  }
}

proof fn Grid.has_cells_of(self, first: Int, steps: [Nat], negated: [Nat], lower: [Nat], x: Int) {
  spec (half, period) = (negated.size, @period.value())

  require half <= steps.size, are_negated(negated, steps[..half], @period)
  require are_differences(@rows, 0, negated, period), are_below(@rows, @period)
  require are_differences(lower, first, steps[half..], period), are_below(lower, @period)
  require lower.is_prefix_of(@columns), are_raised(@columns[lower.size..], lower, @period)
  require 0 <= x < period

  claim @cells_at(x) == ways(x - first, steps, period)

  prove every row in @rows {
    copies(@columns, row.value() + x) == ways(row.value() + (x - first), steps[half..], period)
  } by {
    y = Number { value: row.value() + x }
    matches_are_copies(lower, @columns[lower.size..], y.value, @period)
  }

  halves_combine(@rows, x - first, negated, steps, @period)
}

// Whether the first `count` numbers are those below y.
spec fn splits_at(numbers: [Nat], count: Int, y: Int) -> Bool {
  0 <= count <= numbers.size and every i, n in numbers { (n.value() < y) == (i < count) }
}

proof fn split_is_rank(numbers: [Nat], count: Int, y: Int) {
  require splits_at(numbers, count, y)
  decreases numbers.size
  claim rank(numbers, y) == count

  if numbers.size > 0 {
    split_is_rank(numbers[..numbers.size - 1], min(count, numbers.size - 1), y)
  }
}

pub proof fn Grid.counts_each_cell(self, x: Int) {
  claim @cells_below(x + 1) == @cells_below(x) + @cells_at(x)
}

pub proof fn Grid.counts_ascend(self, x: Int, y: Int) {
  require x <= y
  decreases y - x
  claim @cells_below(x) <= @cells_below(y)

  if x < y { @counts_ascend(x, y - 1) }
}
