// Why a heap with a cursor for each row gives the cells in order.

part of grid

spec fn Grid.has_cursor(self, cursor: Cursor) -> Bool {
  0 <= cursor.row < @rows.size
    and 0 <= cursor.column < @columns.size
    and cursor.cell.value() == @columns[cursor.column].value() - @rows[cursor.row].value()
    and cursor.cell.value() < @period.value()
}

spec fn Grid.has_heap(self, cursors: [Cursor]) -> Bool {
  is_heap(cursors, is_lower) and every cursor in cursors { @has_cursor(cursor) }
}

// How many of a row's cells are equal to x, from this column on.
spec fn Grid.rest_of_row(self, row: Int, column: Int, x: Int) -> Int {
  claim result >= 0

  if not (0 <= row < @rows.size and 0 <= column < @columns.size) { return 0 }
  copies(@columns[column..], @rows[row].value() + x)
}

spec fn Grid.cells_from(self, cursors: [Cursor], x: Int) -> Int {
  claim result >= 0

  cursors.sum(cursor => @rest_of_row(cursor.row, cursor.column, x))
}

proof fn Grid.row_begins(self, row: Int, column: Int) {
  require 0 <= row < @rows.size, splits_at(@columns, column, @rows[row].value())
  claim every x: Number {
    x.value < 0
      or @rest_of_row(row, column, x.value) == copies(@columns, @rows[row].value() + x.value)
  }
}

proof fn Grid.row_steps(self, cursor: Cursor, x: Int) {
  spec (row, column) = (cursor.row, cursor.column)

  require @has_cursor(cursor)

  claim @rest_of_row(row, column, x)
    == @rest_of_row(row, column + 1, x) + Int(x == cursor.cell.value())
  claim x >= cursor.cell.value() or @rest_of_row(row, column, x) == 0
}

proof fn Grid.one_more_cursor(self, cursors: [Cursor], others: [Cursor], added: Cursor) {
  require is_permutation(cursors, others + [added])
  claim every x: Number {
    @cells_from(cursors, x.value)
      == @cells_from(others, x.value) + @rest_of_row(added.row, added.column, x.value)
  }
}

proof fn Grid.lowest_leaves(self, cursors: [Cursor], others: [Cursor], lowest: Cursor) {
  require is_permutation(others + [lowest], cursors), @has_cursor(lowest)
  require every cursor in cursors { @has_cursor(cursor) and not is_lower(cursor, lowest) }
  claim every x: Number {
    @cells_from(cursors, x.value)
      == @cells_from(others, x.value)
        + @rest_of_row(lowest.row, lowest.column + 1, x.value)
        + Int(x.value == lowest.cell.value())
  } by {
    @row_steps(lowest, x.value)
  }

  claim every x: Number {
    x.value >= lowest.cell.value() or @cells_from(cursors, x.value) == 0
  }
}
