// Why an ascent gives each solution in turn.

part of congruence

// An ascent at the start of a period has every solution from there on ahead.
proof fn Ascent.begins(self) {
  require @set.is_sound(), @period == @set.period, @cells.is_full()
  require @set.fills(@cells.grid, @spacing, @start.value())
  claim @is_sound()
  claim every x: Number {
    @has_ahead(x.value) == (@set.contains(x.value) and @start.value() <= x.value)
  } by {
    cell = Number { value: @spacing.members_below(x.value - @start.value()) }
    @has_cell(x.value, cell.value)
  }
}

// A solution's cell tells which solution it is, and whether it's in the current period.
proof fn Ascent.has_cell(self, x: Int, cell: Int) {
  require @set.is_spacing(@spacing, @start.value())
  require cell == @spacing.members_below(x - @start.value())
  claim if @set.contains(x) {
    x == @start.value() + @spacing.member_at(cell)
      and (cell < @spacing.members_below(@period.value())) == (x < @start.value() + @period.value())
  }

  @set.is_spaced(@spacing, @start.value(), x - @start.value())
  @spacing.keeps_order(cell, @period.value())
}

proof fn Ascent.has_ended_period(self) {
  spec next = @start.value() + @period.value()

  require every x: Number { @cells.left_at(x.value) == 0 }

  claim every x: Number {
    @has_ahead(x.value) == (@set.contains(x.value) and next <= x.value)
  } by {
    cell = Number { value: @spacing.members_below(x.value - @start.value()) }
    prove @cells.left_at(cell.value) == 0
  }
}

proof fn Ascent.has_passed(self, before: Ascent, cell: Number) {
  spec solution = @start.value() + @spacing.member_at(cell.value)

  require before.is_sound(), self == Ascent { ..before, cells: @cells }
  require @cells.follow(before.cells, cell.value)

  claim @is_sound() and before.has_ahead(solution)
  claim every x: Number {
    before.has_ahead(x.value) == (@has_ahead(x.value) or x.value == solution)
      and (x.value > solution or not @has_ahead(x.value))
  } by {
    other = Number { value: @spacing.members_below(x.value - @start.value()) }
    @has_cell(x.value, other.value)
  }
}
