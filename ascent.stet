// Goes through a set's solutions in ascending order, without end. A range walk cuts that short.

part of congruence

type Ascent {
  set: ProofOnly<Solutions>,
  period: Nat,
  // Where the current period begins.
  start: Integer,
  spacing: Spacing,
  // How far the solutions that are left in the current period are from its start, each as its
  // position in the spacing.
  cells: Cells,
}

// Whether the ascent has yet to give x.
spec fn Ascent.has_ahead(self, x: Int) -> Bool {
  @set.contains(x)
    and x >= @start.value()
    and (x >= @start.value() + @period.value()
      or @cells.left_at(@spacing.members_below(x - @start.value())) > 0)
}

// Whether the cells that are left are those of solutions in the current period.
spec fn Ascent.is_sound(self) -> Bool {
  @set.is_sound()
    and @period == @set.period
    and @set.fills(@cells.grid, @spacing, @start.value())
    and every x: Number {
      if 0 <= x.value < @cells.grid.period.value() {
        @cells.left_at(x.value) <= @cells.grid.cells_at(x.value)
      }
    }
}

fn Solutions.ascend_from(self, take start: Integer) -> Ascent {
  claim if @is_sound() {
    result.is_sound() and every x: Number {
      result.has_ahead(x.value) == (@contains(x.value) and x.value >= start.value())
    }
  }

  spacing = @spacing_from(start)
  cells = Cells(@grid_from(start, spacing))
  ascent = Ascent { set: proof_only(self), period: @period, start, spacing, cells }

  // With all of its first period's cells left, it has every solution from there on ahead.
  proof if @is_sound() { ascent.begins() }
  ascent
}

// Gives the smallest of the solutions that were ahead, and leaves just the others there. As a call,
// this slowed a walk by 2%.
inline fn Ascent.pop(edit self) -> Integer {
  claim if (old self).is_sound() { @is_sound() and @follows(old self, result.value()) }

  if @cells.is_empty() { @enter_next_period() }

  spec before = self
  cell = @cells.pop()
  proof if (old self).is_sound() { @has_passed(before, Number { value: cell.value() }) }
  @start.add(@spacing.distance_at(cell).to_integer())
}

spec fn Ascent.follows(self, earlier: Ascent, given: Int) -> Bool {
  earlier.has_ahead(given) and every x: Number {
    earlier.has_ahead(x.value) == (@has_ahead(x.value) or x.value == given)
      and (x.value > given or not @has_ahead(x.value))
  }
}

fn Ascent.enter_next_period(edit self) {
  proved require every x: Number { @cells.left_at(x.value) == 0 }
  claim if (old self).is_sound() {
    @is_sound() and every x: Number { @has_ahead(x.value) == (old self).has_ahead(x.value) }
  }

  proof if @is_sound() {
    @has_ended_period()
    @set.fills_next(@cells.grid, @spacing, @start.value())
  }

  @start = @start.add(@period.to_integer())
  @cells.restart()

  // It's now like a new ascent that begins here.
  proof if (old self).is_sound() { @begins() }
}
