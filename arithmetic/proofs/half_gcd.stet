// Why two runs of steps make one, and why any number of leading bits can settle a run.

part of euclid

spec fn LongSteps.run(self) -> Run {
  Run { a: @a.value(), b: @b.value(), c: @c.value(), d: @d.value(), is_odd: @is_odd }
}

spec fn Pair.stage(self) -> Stage {
  Stage { x: @x.value(), y: @y.value(), u: 0, v: 1, is_odd: false }
}

// Whether the run leads from this pair to one that meets Jebelean's condition.
spec fn Pair.is_settled(self, run: Run) -> Bool {
  run.takes(@x.value(), @y.value(), @stage().after(run).x, @stage().after(run).y)
}

spec fn Run.then(self, more: Run) -> Run {
  Run {
    a: more.a * @a + more.b * @c,
    b: more.a * @b + more.b * @d,
    c: more.c * @a + more.d * @c,
    d: more.c * @b + more.d * @d,
    is_odd: @is_odd != more.is_odd,
  }
}

proof fn rows_ascend(run: Run, stage: Stage) {
  require 0 < stage.y < stage.x, stage.allows(run)
  claim run.a <= run.b and run.c <= run.d and run.b > 0
}

proof fn runs_join(run: Run, more: Run, first_x: Int, first_y: Int, stage: Stage) {
  spec (both, next) = (run.then(more), stage.after(more))

  require run.takes(first_x, first_y, stage.x, stage.y), 0 < stage.y < stage.x, stage.allows(more)
  require next.y >= both.d, next.x - next.y >= both.b + both.d

  claim both.takes(first_x, first_y, next.x, next.y)

  rows_ascend(more, stage)

  // Determinants multiply, so the joined run's is ±1 too.
  prove both.a * both.d - both.b * both.c
    == (run.a * run.d - run.b * run.c) * (more.a * more.d - more.b * more.c)
  prove both.can_be_undone()
  prove next.x == flip(both.is_odd, both.a * first_x - both.b * first_y)
  prove next.y == flip(both.is_odd, both.d * first_y - both.c * first_x)
  prove 0 <= both.a <= both.b and both.a <= both.c
}

proof fn leading_pair_decides(run: Run, pair: Pair, leading: Pair, shift: Size) {
  spec scale = big.power(2, shift)

  require leading.is_settled(run), run.b != 0
  require leading.x.value() == pair.x.value() / scale, leading.y.value() == pair.y.value() / scale

  claim pair.stage().allows(run)

  (first, last) = (leading.stage(), leading.stage().after(run))
  run_carries_over(run, pair.stage(), first.x, first.y, last.x, last.y, (1 << 64) * scale)
}
