// Puts the 2^k solutions of one period in order, while holding only about 2^(k/2) numbers.
//
// Each solution is a first one minus some of k steps. Half of the steps make the rows of a grid and
// half make its columns, so that a solution is a column minus a row. Both are sorted, so one pass
// over them tells where every row reaches a given size.

part cells, proofs/grid, proofs/cells

import big { Nat }
import random
import ../arithmetic/naturals { is_residue, negate_mod, subtract }
import ../proofs/divisibility { Number, combination, divides, shifted, small_multiple }
import ./subset_sums { are_below, are_differences, are_sorted, matches, subtract_subsets, ways }

// A cell is a column minus a row, and those in 0..period are the solutions, each once. The rows are
// below the period. The columns run through two periods, so that no row has to wrap around.
pub type Grid { pub readonly period: Nat, rows: List<Nat>, columns: List<Nat> }
  claim are_sorted(@rows) and are_sorted(@columns)

// How many cells are equal to x.
pub spec fn Grid.cells_at(self, x: Int) -> Int {
  @rows.sum(row => copies(@columns, row.value() + x))
}

// How many cells are below x, including the negative ones.
pub spec fn Grid.cells_below(self, x: Int) -> Int {
  @rows.sum(row => rank(@columns, row.value() + x))
}

spec fn copies(numbers: [Nat], y: Int) -> Int { numbers.count(n => n.value() == y) }

spec fn rank(numbers: [Nat], y: Int) -> Int { numbers.count(n => n.value() < y) }

// How many of the steps make the rows. The rest make the columns.
fn steps_for_rows(step_count: Size) -> Size { step_count / 2 }

// How many rows a grid with this many steps has.
pub fn Grid.row_count(step_count: Size) -> Int { 1 << steps_for_rows(step_count) }

pub fn Grid.new(first: Nat, steps: [Nat], period: Nat) -> Grid {
  require first.compare(period) < 0, every step in steps { step.compare(period) < 0 }
  claim result.period == period
  claim every x: Number {
    if 0 <= x.value < period.value() {
      result.cells_at(x.value) == ways(x.value - first.value(), steps, period.value())
    }
  }

  half = steps_for_rows(steps.size)
  negated = steps[..half].map(step => negate_mod(step, period))
  rows = subtract_subsets(Nat.zero(), negated, period)
  var columns = subtract_subsets(first, steps[half..], period)
  spec lower = columns
  columns.append(columns.map(column => column.add(period)))
  grid = Grid { period, rows, columns }
  prove every x: Number {
    if 0 <= x.value < period.value() {
      grid.cells_at(x.value) == ways(x.value - first.value(), steps, period.value())
    }
  } by {
    grid.has_cells_of(first.value(), steps, negated, lower, x.value)
  }

  grid
}

// Returns how many cells are in 0..end.
pub fn Grid.count_below(self, end: Nat) -> Int {
  claim result == @cells_below(end.value()) - @cells_below(0)

  @cut(end).sum() - @cut(Nat.zero()).sum()
}

// Returns how many of each row's cells are below the bound, including the negative ones.
fn Grid.cut(self, bound: Nat) -> List<Int> {
  claim result.size == @rows.size and result.sum() == @cells_below(bound.value())
  claim every i, row in @rows { splits_at(@columns, result[i], row.value() + bound.value()) }

  var counts = List<Int>(), column = 0
  for i, row in @rows {
    invariant counts.size == i and column == if i == 0 { 0 } else { counts[i - 1] }
    invariant every j in 0..i {
      splits_at(@columns, counts[j], @rows[j].value() + bound.value())
    }

    // The rows ascend, so each one's cut is at or after the last one's.
    end = row.add(bound)
    while column < @columns.size and @columns[column].compare(end) < 0 { column += 1 }

    proof split_is_rank(@columns, column, end.value())
    counts.push(column)
  }

  counts
}

// Returns the cell that has n cells before it, counting from 0. It has to be below the period.
pub fn Grid.cell_at(self, n: Int) -> Nat {
  claim @cells_at(result.value()) > 0 and @cells_below(result.value()) - @cells_below(0) == n

  // This is quickselect. Halving the range of values would take a pass for each bit of the period
  // if the cells are bunched together. The seed only affects the time.
  var rng = random.new(1), low = @cut(Nat.zero()), high = @cut(@period)
  wanted = low.sum() + n
  loop {
    guess = @guess(low, high, wanted - low.sum(), edit rng)
    cut = @cut(guess)
    below = cut.sum()
    if below == wanted { return guess }
    if below < wanted { low = cut } else { high = cut }
  }
}

// Of the cells between two cuts, returns one that has about n before it, by sorting a sample. It's
// exact if the sample has them all. It's never the smallest unless n is 0, so it always rules some
// cells out.
fn Grid.guess(self, low: [Int], high: [Int], n: Int, edit rng: random.Rng) -> Nat {
  claim @cells_at(result.value()) > 0

  cells = high.sum() - low.sum()

  // At this size, sorting the sample costs a little less than a cut.
  size = min(cells, 16 + @rows.size / 32)
  var sample = List<Nat>(), row = 0, passed = 0
  for i in 0..size {
    invariant every cell in sample { @cells_at(cell.value()) > 0 }

    // Take one at random from each stretch, since even steps could keep landing in one column.
    at = rng.between(i * cells / size, (i + 1) * cells / size - 1)
    while at >= passed + high[row] - low[row] {
      passed += high[row] - low[row]
      row += 1
    }

    sample.push(@cell(row, low[row] + at - passed))
  }

  sample.sort_with((a, b) => a.compare(b) < 0)
  sample[min((n * size).ceil_div(cells), size - 1)]
}

fn Grid.cell(self, row: Int, column: Int) -> Nat {
  claim @cells_at(result.value()) > 0

  subtract(@columns[column], @rows[row])
}
