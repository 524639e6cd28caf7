// Lehmer's idea, applied recursively, which is known as the half-gcd. The leading half of two
// numbers settles a quarter of their steps, and those are applied by a few long multiplications. A
// pass over the numbers for each word would take time in proportion to the square of their length.

part of euclid

// Up to this many leading bits, taking them a word at a time is quicker than recursing.
const few_bits = 1024

// Two successive remainders, or their leading bits.
type Pair { x: Nat, y: Nat }

// Like Steps, but for a run of any length.
type LongSteps { a: Nat, b: Nat, c: Nat, d: Nat, is_odd: Bool }

fn Euclid.pair(self) -> Pair {
  Pair { x: Nat.from_limbs(@larger), y: Nat.from_limbs(@smaller) }
}

fn Euclid.apply_long(edit self, steps: LongSteps) {
  proved require @stage().allows(steps.run())
  claim @is_tidy() and @stage() == (old self).stage().after(steps.run())

  next = @pair().after(steps)
  (u, v) = steps.combine(Nat.from_limbs(@larger_multiplier), Nat.from_limbs(@smaller_multiplier))
  (@larger, @smaller) = (next.x.limbs, next.y.limbs)
  (@larger_multiplier, @smaller_multiplier) = (u.limbs, v.limbs)
  @is_odd = @is_odd != steps.is_odd
}

// Returns the steps that are settled by the bits from `shift` up, and always at least one. They
// shorten the pair by about half as many bits as that.
fn Pair.next_steps(self, shift: Size) -> LongSteps {
  proved require 0 < @y.value() < @x.value()
  claim @stage().allows(result.run())

  if @x.bit_length() - shift > few_bits {
    leading = Pair { x: @x.shr(shift), y: @y.shr(shift) }

    // allow(may-not-terminate): each level looks at half as many bits.
    if leading.settled_steps() is some(steps) {
      proof leading_pair_decides(steps.run(), self, leading, shift)
      return steps
    }
  }

  if Euclid { larger: @x.limbs, smaller: @y.limbs }.leading_steps() is some(steps) {
    return steps.widen()
  }

  LongSteps { a: Nat.zero(), b: one(), c: one(), d: divide(@x, @y).quotient, is_odd: true }
}

// Returns the steps that suit any two numbers with these leading bits, or none if no step does.
fn Pair.settled_steps(self) -> LongSteps? {
  claim if result is some(steps) { steps.run().b != 0 and @is_settled(steps.run()) }

  if @y.compare(@x) >= 0 { return none }

  half = @x.bit_length() / 2
  var pair = self
  var steps = LongSteps { a: one(), b: Nat.zero(), c: Nat.zero(), d: one(), is_odd: false }
  while not pair.y.is_zero() {
    invariant pair.y.value() < pair.x.value()
      and steps.run().takes(@x.value(), @y.value(), pair.x.value(), pair.y.value())

    // The unseen bits are multiplied by up to d, which blurs that many of the pair's low bits.
    blurred = steps.d.bit_length() + 2
    more = pair.next_steps(max(blurred, pair.x.bit_length() - half))
    (next, longer) = (pair.after(more), steps.then(more))
    if not next.settles(longer) { break }
    proof runs_join(steps.run(), more.run(), @x.value(), @y.value(), pair.stage())
    (pair, steps) = (next, longer)
  }

  if steps.b.is_zero() { none } else { steps }
}

// This is Jebelean's condition on the pair that the steps lead to, with a bit to spare. That bit
// makes the level above meet it too, so a long run is never worked out and then thrown away.
fn Pair.settles(self, steps: LongSteps) -> Bool {
  @y.compare(steps.d.shl(1)) >= 0 and @x.compare(@y.add(steps.b.add(steps.d).shl(1))) >= 0
}

fn Pair.after(self, steps: LongSteps) -> Pair {
  spec next = @stage().after(steps.run())

  proved require @stage().allows(steps.run())
  claim result.x.value() == next.x and result.y.value() == next.y

  Pair {
    x: distance(steps.a.mul(@x), steps.b.mul(@y)),
    y: distance(steps.c.mul(@x), steps.d.mul(@y)),
  }
}

fn distance(a: Nat, b: Nat) -> Nat { a.checked_sub(b) else subtract(b, a) }

// Returns what the steps make of two successive multipliers.
fn LongSteps.combine(self, u: Nat, v: Nat) -> (Nat, Nat) {
  (@a.mul(u).add(@b.mul(v)), @c.mul(u).add(@d.mul(v)))
}

fn LongSteps.then(self, more: LongSteps) -> LongSteps {
  claim result.run() == @run().then(more.run())

  (a, c) = more.combine(@a, @c)
  (b, d) = more.combine(@b, @d)
  LongSteps { a, b, c, d, is_odd: @is_odd != more.is_odd }
}

fn Steps.widen(self) -> LongSteps {
  LongSteps {
    a: Nat.from_u64(@a),
    b: Nat.from_u64(@b),
    c: Nat.from_u64(@c),
    d: Nat.from_u64(@d),
    is_odd: @is_odd,
  }
}
