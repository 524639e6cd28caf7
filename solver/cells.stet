// Goes through a grid's cells in ascending order, by merging its rows.

part of grid

// The cells in 0..period that are yet to be given. The heap has the first of each row's.
pub type Cells { pub readonly grid: Grid, heap: Heap<Cursor> }

type Cursor { cell: Nat, row: Int, column: Int }

fn is_lower(a: Cursor, b: Cursor) -> Bool { a.cell.compare(b.cell) < 0 }

pub fn Cells.new(take grid: Grid) -> Cells {
  heap = grid.first_cursors()
  Cells { grid, heap }
}

pub fn Cells.restart(edit self) { @heap = @grid.first_cursors() }

// Removes and returns the smallest cell that's left.
pub fn Cells.pop(edit self) -> Nat? {
  lowest = try @heap.pop(is_lower)
  if @grid.cursor_at(lowest.row, lowest.column + 1) is some(next) { @heap.push(next, is_lower) }
  lowest.cell
}

fn Grid.first_cursors(self) -> Heap<Cursor> {
  var cursors = List<Cursor>()
  for row, column in @cut(Nat.zero()) {
    if @cursor_at(row, column) is some(cursor) { cursors.push(cursor) }
  }

  Heap.of(cursors, is_lower)
}

// Returns none if the row has no more cells below the period.
fn Grid.cursor_at(self, row: Int, column: Int) -> Cursor? {
  cell = subtract(try @columns.get(column), @rows[row])
  if cell.compare(@period) < 0 { Cursor { cell, row, column } } else { none }
}
