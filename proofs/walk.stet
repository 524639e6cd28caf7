// Why a walk gives each solution once.

part of congruence

spec fn is_low(fork: Fork, x: Int) -> Bool { divides(fork.modulus.value(), x - fork.low.value()) }

// Whether x is a solution that's on the low side of each fork from this one on.
spec fn Solutions.is_low_from(self, index: Int, x: Int) -> Bool {
  @contains(x) and every i, fork in @description.forks { i < index or is_low(fork, x) }
}

spec fn agree_from(forks: [Fork], first: Int, x: Int, y: Int) -> Bool {
  every i, fork in forks { i < first or is_low(fork, x) == is_low(fork, y) }
}

spec fn differ_only_at(forks: [Fork], index: Int, x: Int, y: Int) -> Bool {
  every i, fork in forks { (is_low(fork, x) != is_low(fork, y)) == (i == index) }
}

// Whether the Gray code has yet to pass x's sides of the forks from i on. That's so if they're the
// offset's own, or if the count has a 0 bit for the last fork where the two differ.
spec fn is_pending(forks: [Fork], i: Int, x: Int, offset: Int, count: Int) -> Bool {
  require i >= 0
  decreases forks.size - i
  claim if count == 0 or agree_from(forks, i, x, offset) { result }

  if i >= forks.size { return true }
  if not agree_from(forks, i + 1, x, offset) {
    return is_pending(forks, i + 1, x, offset, count / 2)
  }

  count % 2 == 0 or is_low(forks[i], x) == is_low(forks[i], offset)
}

spec fn ends_in_zeros(n: Int, zeros: Int) -> Bool {
  decreases zeros

  if zeros <= 0 { n % 2 == 1 } else { n % 2 == 0 and ends_in_zeros(n / 2, zeros - 1) }
}

proof fn odd_times_power(odd: Int, zeros: Int) {
  require odd % 2 == 1, zeros >= 0
  claim ends_in_zeros(odd * big.power(2, zeros), zeros)

  if zeros > 0 { odd_times_power(odd, zeros - 1) }
}

proof fn lowest_one(n: Int, zeros: Int) {
  require 0 < n <= Int.max_value(),
    0 <= zeros < 64,
    (n >> zeros) % 2 == 1,
    (n >> zeros) << zeros == n
  claim ends_in_zeros(n, zeros)

  odd_times_power(n >> zeros, zeros)
}

proof fn only_sides_count(forks: [Fork], i: Int, x: Int, offset: Int, next: Int, count: Int) {
  require i >= 0, agree_from(forks, i, next, offset)
  decreases forks.size - i
  claim is_pending(forks, i, x, next, count) == is_pending(forks, i, x, offset, count)

  if i < forks.size { only_sides_count(forks, i + 1, x, offset, next, count) }
}

proof fn gray_step(forks: [Fork], i: Int, x: Int, offset: Int, next: Int, count: Int, index: Int) {
  require 0 <= i <= index < forks.size, count >= 0, ends_in_zeros(count + 1, index - i)
  require differ_only_at(forks, index, next, offset)
  decreases index - i
  claim is_pending(forks, i, x, next, count + 1)
    == (is_pending(forks, i, x, offset, count) and not agree_from(forks, i, x, offset))

  if i == index {
    only_sides_count(forks, i + 1, x, offset, next, count / 2)
  } else {
    gray_step(forks, i + 1, x, offset, next, count / 2, index)
  }
}

proof fn gray_end(forks: [Fork], i: Int, x: Int, offset: Int, count: Int, index: Int) {
  require 0 <= i <= forks.size <= index, count >= 0, ends_in_zeros(count + 1, index - i)
  decreases forks.size - i
  claim is_pending(forks, i, x, offset, count + 1)
  claim is_pending(forks, i, x, offset, count) == agree_from(forks, i, x, offset)

  if i < forks.size { gray_end(forks, i + 1, x, offset, count / 2, index) }
}

proof fn same_side(fork: Fork, x: Int, y: Int) {
  spec q = fork.modulus.value()

  claim if divides(q, x - y) {
    fork.has(x) == fork.has(y) and is_low(fork, x) == is_low(fork, y)
  }

  claim if fork.has(x) and fork.has(y) and is_low(fork, x) == is_low(fork, y) { divides(q, x - y) }
}

// Within a period, a solution is known by its sides.
proof fn Solutions.sides_decide(self, x: Int, y: Int) {
  require @is_sound(), @contains(x), @contains(y)
  claim agree_from(@description.forks, 0, x, y) == divides(@period.value(), x - y)

  if divides(@period.value(), x - y) { @description.repeats(x, y) }
  prove every fork in @description.forks {
    (is_low(fork, x) == is_low(fork, y)) == divides(fork.modulus.value(), x - y)
  } by {
    same_side(fork, x, y)
  }

  if agree_from(@description.forks, 0, x, y) { @description.period_divides(x - y) }
}

proof fn Walk.has_stepped(self, before: Walk, index: Int) {
  spec (start, offset, period) =
    (before.start.value(), before.offset.value(), before.period.value())

  require before.is_sound(), @set == before.set, @visited == before.visited + 1
  require index >= 0, ends_in_zeros(@visited, index)
  require if index < before.forks.size {
    @is_sound()
      and @start == before.start
      and differ_only_at(@forks, index, @offset.value(), offset)
  } else {
    @start.value() == start + period and self == Walk { ..before, start: @start, visited: @visited }
  }

  require start < before.modulus.value()

  claim @is_sound() and before.has_ahead(start + offset)
  claim every x: Number {
    @has_ahead(x.value) == (before.has_ahead(x.value) and x.value != start + offset)
  } by {
    if @set.contains(x.value) {
      @set.sides_decide(x.value, offset)
      shifted(period, x.value - offset, x.value - start - offset, 1, start)
      small_multiple(period, x.value - start - offset)
      if index < @forks.size {
        gray_step(@forks, 0, x.value, offset, @offset.value(), before.visited, index)
      } else {
        gray_end(@forks, 0, x.value, offset, before.visited, index)
      }
    }
  }

  @set.description.repeats(start + offset, offset)
  shifted(period, start + period, start, 1, period)
  shifted(period, @modulus.value(), @modulus.value() - start, 1, start)
  small_multiple(period, @modulus.value() - start)
}

// Whether subtracting this from the offset crosses that fork, and changes nothing else.
spec fn Solutions.is_crossing(self, index: Int, crossing: Int, offset: Int) -> Bool {
  opaque

  0 <= index < @description.forks.size
    and crossing < @period.value()
    and @is_blind_to(crossing, index)
    and @description.forks[index].has(offset - crossing)
    and is_low(@description.forks[index], offset - crossing)
      != is_low(@description.forks[index], offset)
}

// Whether the step is a multiple of every modulus but that fork's.
spec fn Solutions.is_blind_to(self, step: Int, index: Int) -> Bool {
  divides(@description.fixed.modulus.value(), step)
    and every i, fork in @description.forks { i == index or divides(fork.modulus.value(), step) }
}

proof fn Solutions.is_blind_to_opposite(self, step: Int, opposite: Int, index: Int) {
  require @is_blind_to(step, index), divides(@period.value(), -step - opposite)
  claim @is_blind_to(opposite, index)

  @description.repeats(-step, opposite)
}

proof fn Solutions.crosses(self, index: Int, crossing: Int, back: Int, offset: Int, next: Int) {
  require @contains(offset), @is_crossing(index, crossing, offset), back < @period.value()
  require divides(@period.value(), offset - crossing - next),
    divides(@period.value(), -crossing - back)
  claim @contains(next) and differ_only_at(@description.forks, index, next, offset)
  claim @is_crossing(index, back, next) and @is_blind_to(next - offset, index)

  @is_blind_to_opposite(crossing, back, index)
  @is_blind_to_opposite(crossing, next - offset, index)
  @description.repeats(offset - crossing, next)
  @description.repeats(next - back, offset)
  same_side(@description.forks[index], offset - crossing, next)
  same_side(@description.forks[index], next - back, offset)
  @description.fixed.compare_members(next, offset)
  prove every i, fork in @description.forks {
    fork.has(next) and (is_low(fork, next) != is_low(fork, offset)) == (i == index)
  } by {
    same_side(fork, next, offset)
  }
}

proof fn Solutions.still_crosses(self, i: Int, crossing: Int, offset: Int, next: Int, index: Int) {
  require @is_crossing(i, crossing, offset), @is_blind_to(next - offset, index), i != index
  claim @is_crossing(i, crossing, next)

  same_side(@description.forks[i], next - crossing, offset - crossing)
}

proof fn Walk.has_crossed(self, before: Walk, index: Int) {
  spec (offset, next) = (before.offset.value(), @offset.value())

  require before.is_sound(),
    0 <= index < before.crossings.size,
    @crossings.size == before.crossings.size
  require self == Walk { ..before, offset: @offset, crossings: @crossings }
  require every i, crossing in @crossings { i == index or crossing == before.crossings[i] }
  require before.crossings[index].value() >= @period.value()
    or (is_residue(@offset, offset - before.crossings[index].value(), @period)
      and is_residue(@crossings[index], -before.crossings[index].value(), @period))

  claim @is_sound() and differ_only_at(@forks, index, next, offset)

  @set.crosses(index, before.crossings[index].value(), @crossings[index].value(), offset, next)
  prove every i, crossing in @crossings { @set.is_crossing(i, crossing.value(), next) } by {
    if i != index {
      @set.still_crosses(i, before.crossings[i].value(), offset, next, index)
    }
  }
}

// Whether n is in every piece, and below the period if that's a multiple of their moduli.
spec fn is_joint(n: Nat, pieces: [Class], period: Nat) -> Bool {
  is_in_all(n.value(), pieces)
    and (n.value() < period.value()
      or period.value() == 0
      or any piece in pieces { not divides(piece.modulus.value(), period.value()) })
}

proof fn residue_is_joint(common: Class, pieces: [Class], period: Nat) {
  require every x: Number { is_in_all(x.value, pieces) == common.has(x.value) }
  claim is_joint(common.residue, pieces, period)

  common_period(common, pieces)
}

// Whether the step is the gap between the fork's sides, and a multiple of the rest of the period.
spec fn is_first_crossing(step: Int, fork: Fork, period: Int) -> Bool {
  opaque

  q = fork.modulus.value()
  if q == 0 or period <= 0 or not divides(q, period) { return true }

  step < period
    and divides(period / q, step)
    and divides(q, fork.low.value() - fork.high.value() - step)
}

proof fn joint_is_crossing(crossing: Nat, fork: Fork, period: Nat, pieces: [Class], gap: Int) {
  require pieces.size == 2, is_joint(crossing, pieces, period)

  spec (q, rest) = (fork.modulus.value(), pieces[0].modulus.value())

  require pieces[0].residue.value() == 0,
    not divides(q, period.value()) or period.value() == rest * q
  require pieces[1].modulus == fork.modulus,
    pieces[1].has(gap),
    divides(q, fork.low.value() - fork.high.value() - gap)

  claim is_first_crossing(crossing.value(), fork, period.value())
}

proof fn Solutions.crosses_from_low(self, index: Int, step: Int, offset: Int) {
  spec (fixed, forks) = (@description.fixed, @description.forks)

  require @is_sound(), 0 <= index < forks.size
  require is_low(forks[index], offset), is_first_crossing(step, forks[index], @period.value())

  claim @is_crossing(index, step, offset)

  fork = forks[index]
  (q, low, high) = (fork.modulus.value(), fork.low.value(), fork.high.value())
  rest = @period.value() / q
  @description.repeats(@period.value(), 0)
  prove @period.value() > 0 and divides(q, @period.value())

  coprime_both_ways(q, fixed.modulus.value())
  cancel(fixed.modulus.value(), q, rest)
  transitive(fixed.modulus.value(), rest, step)
  prove every i, other in forks { i == index or divides(other.modulus.value(), step) } by {
    cancel(other.modulus.value(), q, rest)
  }

  combination(q, offset - step - high, 1, offset - low, 1, low - high - step)
  sides_differ(fork, offset - step)
}

proof fn Solutions.low_sides_meet(self, solution: Nat, pieces: [Class]) {
  spec (fixed, forks) = (@description.fixed, @description.forks)

  require @is_sound(), is_joint(solution, pieces, @period)
  require pieces.size == forks.size + 1, pieces[0] == fixed
  require every i, fork in forks {
    pieces[i + 1].modulus == fork.modulus and pieces[i + 1].has(fork.low.value())
  }

  claim @is_low_from(0, solution.value()) and solution.value() < @period.value()

  @description.repeats(@period.value(), 0)
  multiple(fixed.modulus.value(), @period.value(), @fork_moduli.product.value())
  prove every i, fork in forks { is_low(fork, solution.value()) } by {
    pieces[i + 1].compare_members(solution.value(), fork.low.value())
  }
}

proof fn periods_ascend(start: Int, given: Int, period: Int) {
  require divides(period, start), 0 <= start <= given < start + period
  claim every x: Number { x.value < start or x.value / period >= given / period }
}

proof fn Condition.steps_alike(self, x: Int, y: Int, z: Int) {
  require @is_linear(), @is_met_by(x), @is_met_by(y), @is_met_by(z)
  claim @is_met_by(z + x - y)
}

// Linear conditions have one solution in each period. A walk's periods ascend, so these do too.
// `walk_linear` in proved.stet states that law.
pub proof fn Solutions.linear_ones_ascend(self, conditions: [Condition], given: Nat, later: Nat) {
  require @is_sound(), every x: Number { @contains(x.value) == meets_all(x.value, conditions) }
  require every condition in conditions { condition.is_linear() }
  require @contains(given.value()), @contains(later.value())
  require later.value() / @period.value() >= given.value() / @period.value()
  claim later.value() >= given.value()

  step = given.value() - later.value()
  prove every x: Number {
    if @contains(x.value) { @contains(x.value + step) }
  } by {
    next = Number { value: x.value + step }
    prove every condition in conditions { condition.is_met_by(next.value) } by {
      condition.steps_alike(given.value(), later.value(), x.value)
    }

    prove @contains(next.value) == meets_all(next.value, conditions)
  }

  @period_is_smallest(step)
  small_multiple(@period.value(), step)
}
