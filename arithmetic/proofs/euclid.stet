// Why the extended gcd is right: what each step keeps true, and why a run of steps that was worked
// out from the leading bits suits the long numbers too.

part of euclid

// The remainders x and y, and the magnitudes u and v of their multipliers.
spec data Stage { x: Int, y: Int, u: Int, v: Int, is_odd: Bool }

// Like Steps, but with entries of any size.
spec data Run { a: Int, b: Int, c: Int, d: Int, is_odd: Bool }

spec fn Euclid.stage(self) -> Stage {
  Stage {
    x: limbs_value(@larger),
    y: limbs_value(@smaller),
    u: limbs_value(@larger_multiplier),
    v: limbs_value(@smaller_multiplier),
    is_odd: @is_odd,
  }
}

spec fn Euclid.is_tidy(self) -> Bool {
  is_trimmed(@larger)
    and is_trimmed(@smaller)
    and is_trimmed(@larger_multiplier)
    and is_trimmed(@smaller_multiplier)
}

spec fn Steps.run(self) -> Run { Run { a: @a, b: @b, c: @c, d: @d, is_odd: @is_odd } }

spec fn flip(is_odd: Bool, n: Int) -> Int {
  if is_odd { -n } else { n }
}

spec fn Stage.is_ordered(self) -> Bool { 0 <= @y < @x and 0 <= @u <= @v }

// What's true at each stage on the way to the gcd of a and m.
spec fn Stage.leads_to(self, a: Int, m: Int) -> Bool {
  opaque

  claim if result { @is_ordered() }

  @is_ordered()
    and (@u == 0 or m > 1)
    and @v * @x + @u * @y == m
    and divides(m, flip(@is_odd, -@u * a) - @x)
    and divides(m, flip(@is_odd, @v * a) - @y)
}

spec fn Stage.after(self, run: Run) -> Stage {
  Stage {
    x: flip(run.is_odd, run.a * @x - run.b * @y),
    y: flip(run.is_odd, run.d * @y - run.c * @x),
    u: run.a * @u + run.b * @v,
    v: run.c * @u + run.d * @v,
    is_odd: @is_odd != run.is_odd,
  }
}

spec fn Run.can_be_undone(self) -> Bool { @a * @d - @b * @c == flip(@is_odd, 1) }

spec fn Stage.allows(self, run: Run) -> Bool {
  0 <= run.a <= run.c
    and 0 <= run.b <= run.d
    and run.d > 0
    and run.can_be_undone()
    and 0 <= @after(run).y < @after(run).x
}

// The run of a single division.
spec fn Stage.division(self) -> Run {
  claim if 0 < @y < @x { @allows(result) }

  Run { a: 0, b: 1, c: 1, d: if @y > 0 { @x / @y } else { 0 }, is_odd: true }
}

proof fn first_stage(stage: Stage, a: Int, m: Int) {
  require 0 <= a < m, stage == Stage { x: m, y: a, u: 0, v: 1, is_odd: false }
  claim stage.leads_to(a, m)
}

proof fn next_stage(stage: Stage, run: Run, a: Int, m: Int) {
  require stage.leads_to(a, m), stage.y > 0, stage.allows(run)
  claim stage.after(run).leads_to(a, m)

  next = stage.after(run)
  x_gap = flip(stage.is_odd, -stage.u * a) - stage.x
  y_gap = flip(stage.is_odd, stage.v * a) - stage.y
  combination(
    m,
    flip(next.is_odd, -next.u * a) - next.x,
    flip(run.is_odd, run.a),
    x_gap,
    flip(run.is_odd, -run.b),
    y_gap,
  )
  combination(
    m,
    flip(next.is_odd, next.v * a) - next.y,
    flip(run.is_odd, -run.c),
    x_gap,
    flip(run.is_odd, run.d),
    y_gap,
  )
  big.multiply_both_sides(
    stage.v * stage.x + stage.u * stage.y,
    run.a * run.d - run.b * run.c,
    flip(run.is_odd, 1),
  )
  prove next.v * next.x + next.u * next.y == m
}

proof fn last_stage(stage: Stage, a: Int, m: Int) {
  require stage.leads_to(a, m), stage.y == 0
  claim stage.u < m
  claim is_bezout(a, m, stage.x, if stage.is_odd or stage.u == 0 { stage.u } else { m - stage.u })

  Stage { x, u, v, is_odd, .. } = stage
  unfold stage.leads_to(a, m)
  multiple(x, m, v)
  combination(m, v * a, flip(is_odd, 1), flip(is_odd, v * a), 0, 0)
  if u == m {
    combination(m, x, -1, flip(is_odd, -u * a) - x, flip(is_odd, -a), m)
  }
}

proof fn remainders_shrink(stage: Stage, run: Run) {
  require stage.allows(run)
  claim stage.after(run).x <= stage.x

  big.multiply_both_sides(stage.x, run.a * run.d - run.b * run.c, flip(run.is_odd, 1))
}

// The run takes the leading bits to x and y. If it isn't empty, they meet Jebelean's condition.
spec fn Run.takes(self, first_x: Int, first_y: Int, x: Int, y: Int) -> Bool {
  opaque

  x == flip(@is_odd, @a * first_x - @b * first_y)
    and y == flip(@is_odd, @d * first_y - @c * first_x)
    and @can_be_undone()
    and 0 <= y <= x
    and 0 <= @b <= @d
    and 0 <= @c <= @d
    and @d > 0
    and if @b == 0 {
      @a == 1 and @c == 0
    } else {
      0 <= @a <= @b and @a <= @c and y >= @d and x - y >= @b + @d
    }
}

// The bits below the leading ones are too small to make a remainder negative, or to swap the two.
proof fn run_carries_over(
  run: Run,
  stage: Stage,
  first_x: Int,
  first_y: Int,
  x: Int,
  y: Int,
  unit: Int,
) {
  require run.takes(first_x, first_y, x, y), run.b != 0
  require is_leading(first_x, stage.x, unit), is_leading(first_y, stage.y, unit)
  claim stage.allows(run)

  Run { a, b, c, d, is_odd } = run
  next = stage.after(run)
  (low_x, low_y) = ((1 << 64) * stage.x - first_x * unit, (1 << 64) * stage.y - first_y * unit)
  if is_odd {
    outweighs(next.y, y, unit, c, low_x, d, low_y)
    outweighs(next.x - next.y, x - y, unit, b + d, low_y, a + c, low_x)
  } else {
    outweighs(next.y, y, unit, d, low_y, c, low_x)
    outweighs(next.x - next.y, x - y, unit, a + c, low_x, b + d, low_y)
  }
}

proof fn outweighs(n: Int, lead: Int, unit: Int, j: Int, gain: Int, k: Int, loss: Int) {
  require (1 << 64) * n == lead * unit + j * gain - k * loss
  require j >= 0, gain >= 0, 0 <= k <= lead, lead > 0, 0 <= loss < unit
  claim n > 0
}

proof fn bezout_is_gcd(a: Int, modulus: Int, gcd: Int, multiplier: Int) {
  require a >= 0, is_bezout(a, modulus, gcd, multiplier)
  claim gcd == gcd_of(modulus, a)

  greatest = gcd_of(modulus, a)
  gcd_is_greatest(gcd, modulus, a)
  transitive(greatest, modulus, multiplier * a - gcd)
  combination(greatest, gcd, multiplier, a, -1, multiplier * a - gcd)
}
