// Puts the 2^k solutions of one period in order, while holding only about 2^(k/2) numbers.
//
// Each solution is a first one minus some of k steps. Half of the steps make the rows of a grid and
// half make its columns, so that a solution is a column minus a row. Both are sorted, so one pass
// over them tells where every row reaches a given size.

import big { Nat }
import ../arithmetic/naturals { negate_mod }
import ./subset_sums { subtract_subsets }

// A cell is a column minus a row, and those in 0..period are the solutions, each once. The rows are
// below the period. The columns run through two periods, so that no row has to wrap around.
pub type Grid { pub readonly period: Nat, rows: List<Nat>, columns: List<Nat> }

// `first` and the steps are below the period.
pub fn Grid.new(first: Nat, steps: [Nat], period: Nat) -> Grid {
  half = steps.size / 2
  negated = steps[..half].map(step => negate_mod(step, period))
  rows = subtract_subsets(Nat.zero(), negated, period)
  var columns = subtract_subsets(first, steps[half..], period)
  columns.append(columns.map(column => column.add(period)))
  Grid { period, rows, columns }
}

// Returns how many cells are in 0..end.
pub fn Grid.count_below(self, end: Nat) -> Int { @cut(end).sum() - @cut(Nat.zero()).sum() }

// Returns how many of each row's cells are below the bound, including the negative ones.
fn Grid.cut(self, bound: Nat) -> List<Int> {
  var counts = List<Int>(), column = 0
  for row in @rows {
    end = row.add(bound)
    while column < @columns.size and @columns[column].compare(end) < 0 { column += 1 }
    counts.push(column)
  }

  counts
}
