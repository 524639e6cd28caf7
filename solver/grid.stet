// Puts the 2^k solutions of one period in order, while holding only about 2^(k/2) numbers.
//
// Each solution is a first one minus some of k steps. Half of the steps make the rows of a grid and
// half make its columns, so that a solution is a column minus a row. Both are sorted, so one pass
// over them tells where every row reaches a given size.

part cells

import big { Nat }
import random
import ../arithmetic/naturals { negate_mod, subtract }
import ./subset_sums { subtract_subsets }

// A cell is a column minus a row, and those in 0..period are the solutions, each once. The rows are
// below the period. The columns run through two periods, so that no row has to wrap around.
pub type Grid { pub readonly period: Nat, rows: List<Nat>, columns: List<Nat> }

// `first` and the steps are below the period.
pub fn Grid.new(first: Nat, steps: [Nat], period: Nat) -> Grid {
  half = steps.size / 2
  negated = steps[..half].map(step => negate_mod(step, period))
  rows = subtract_subsets(Nat.zero(), negated, period)
  var columns = subtract_subsets(first, steps[half..], period)
  columns.append(columns.map(column => column.add(period)))
  Grid { period, rows, columns }
}

// Returns how many cells are in 0..end.
pub fn Grid.count_below(self, end: Nat) -> Int { @cut(end).sum() - @cut(Nat.zero()).sum() }

// Returns how many of each row's cells are below the bound, including the negative ones.
fn Grid.cut(self, bound: Nat) -> List<Int> {
  var counts = List<Int>(), column = 0
  for row in @rows {
    end = row.add(bound)
    while column < @columns.size and @columns[column].compare(end) < 0 { column += 1 }
    counts.push(column)
  }

  counts
}

// Returns the cell that has n cells before it, counting from 0. It has to be below the period.
pub fn Grid.cell_at(self, n: Int) -> Nat {
  // This is quickselect. Halving the range of values would take a pass for each bit of the period
  // if the cells are bunched together. The seed only affects the time.
  var rng = random.new(1), low = @cut(Nat.zero()), high = @cut(@period)
  rank = low.sum() + n
  loop {
    guess = @guess(low, high, rank - low.sum(), edit rng)
    cut = @cut(guess)
    below = cut.sum()
    if below == rank { return guess }
    if below < rank { low = cut } else { high = cut }
  }
}

// Of the cells between two cuts, returns one that has about n before it, by sorting a sample. It's
// exact if the sample has them all. It's never the smallest unless n is 0, so it always rules some
// cells out.
fn Grid.guess(self, low: [Int], high: [Int], n: Int, edit rng: random.Rng) -> Nat {
  cells = high.sum() - low.sum()

  // At this size, sorting the sample costs a little less than a cut.
  size = min(cells, 16 + @rows.size / 32)
  var sample = List<Nat>(), row = 0, passed = 0
  for i in 0..size {
    // Take one at random from each stretch, since even steps could keep landing in one column.
    at = rng.between(i * cells / size, (i + 1) * cells / size - 1)
    while at >= passed + high[row] - low[row] {
      passed += high[row] - low[row]
      row += 1
    }

    sample.push(subtract(@columns[low[row] + at - passed], @rows[row]))
  }

  sample.sort_with((a, b) => a.compare(b) < 0)
  sample[min((n * size).ceil_div(cells), size - 1)]
}
