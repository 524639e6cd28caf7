// Goes through a grid's cells in ascending order, by merging its rows.

part of grid

// The cells in 0..period that are yet to be given. The heap has the first of each row's.
pub type Cells { pub readonly grid: Grid, heap: Heap<Cursor> }
  claim @grid.has_heap(@heap.items())

// How many of the cells that are left are equal to x.
pub spec fn Cells.left_at(self, x: Int) -> Int {
  claim result >= 0

  @grid.cells_from(@heap.items(), x)
}

pub spec fn Cells.is_full(self) -> Bool {
  every x: Number {
    if 0 <= x.value < @grid.period.value() { @left_at(x.value) == @grid.cells_at(x.value) }
  }
}

// Whether these are what's left when the smallest of the earlier ones, `cell`, is taken out.
pub spec fn Cells.follow(self, earlier: Cells, cell: Int) -> Bool {
  @grid == earlier.grid
    and 0 <= cell < @grid.period.value()
    and every x: Number { x.value >= cell or earlier.left_at(x.value) == 0 }
    and every x: Number {
      x.value >= @grid.period.value()
        or earlier.left_at(x.value) == @left_at(x.value) + Int(x.value == cell)
    }
}

type Cursor { cell: Nat, row: Int, column: Int }

fn is_lower(a: Cursor, b: Cursor) -> Bool { a.cell.compare(b.cell) < 0 }

pub fn Cells.new(take grid: Grid) -> Cells {
  claim result.grid == grid and result.is_full()

  heap = grid.first_cursors()
  Cells { grid, heap }
}

pub fn Cells.restart(edit self) {
  claim @grid == old @grid and @is_full()

  @heap = @grid.first_cursors()
}

pub fn Cells.is_empty(self) -> Bool {
  claim if result {
    every x: Number { @left_at(x.value) == 0 }
  }

  @heap.is_empty()
}

// Removes and returns the smallest cell that's left. There has to be one.
pub fn Cells.pop(edit self) -> Nat {
  claim @follow(old self, result.value())

  spec before = @heap.items()
  lowest = @heap.pop(is_lower) else panic("there's a cell left")
  spec others = @heap.items()
  proof @grid.lowest_leaves(before, others, lowest)
  if @grid.cursor_at(lowest.row, lowest.column + 1) is some(next) {
    spec pushed = next
    @heap.push(next, is_lower)
    proof @grid.one_more_cursor(@heap.items(), others, pushed)
  }

  lowest.cell
}

fn Grid.first_cursors(self) -> Heap<Cursor> {
  claim @has_heap(result.items())
  claim every x: Number {
    if 0 <= x.value < @period.value() { @cells_from(result.items(), x.value) == @cells_at(x.value) }
  }

  var cursors = List<Cursor>()
  for row, column in @cut(Nat.zero()) {
    invariant every cursor in cursors { @has_cursor(cursor) }
    invariant every x: Number {
      if 0 <= x.value < @period.value() {
        @cells_from(cursors, x.value)
          == @rows[..row].sum(each => copies(@columns, each.value() + x.value))
      }
    }

    proof @row_begins(row, column)
    if @cursor_at(row, column) is some(cursor) { cursors.push(cursor) }
  }

  Heap.of(cursors, is_lower)
}

// Returns none if the row has no more cells below the period.
fn Grid.cursor_at(self, row: Int, column: Int) -> Cursor? {
  proved require column >= 0
  claim if result is some(cursor) {
    @has_cursor(cursor) and cursor.row == row and cursor.column == column
  }

  claim if result is none {
    every x: Number {
      x.value >= @period.value() or @rest_of_row(row, column, x.value) == 0
    }
  }

  cell = subtract(try @columns.get(column), @rows[row])
  if cell.compare(@period) < 0 { Cursor { cell, row, column } } else { none }
}
