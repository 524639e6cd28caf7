// Why a set repeats by its period and by nothing smaller, and why each fork doubles its count.

part of congruence

// The solutions repeat by the multiples of the period, and by no other step.
pub proof fn Solutions.period_is_smallest(self, step: Int) {
  spec repeats = every x: Number {
    if @contains(x.value) { @contains(x.value + step) }
  }

  require @is_sound()

  claim divides(@period.value(), step) == repeats

  if divides(@period.value(), step) {
    prove every x: Number {
      if @contains(x.value) { @contains(x.value + step) }
    } by {
      @description.repeats(x.value + step, x.value)
    }
  }

  if repeats {
    first = @description.member()
    second = Number { value: first.value + step }
    @description.fixed.compare_members(second.value, first.value)
    prove every fork in @description.forks { divides(fork.modulus.value(), step) } by {
      step_within_pair(fork.modulus.value(), fork.low.value(), fork.high.value(), first.value, step)
    }

    @description.period_divides(step)
  }
}

proof fn parts_repeat(parts: System, description: Description) {
  spec period = description.period()

  require parts.is_sound(), parts.is_described_by(description)

  claim parts.has_period(period) and period > 0

  first = description.member()
  second = Number { value: first.value + period }
  third = Number { value: first.value + 2 * period }
  description.repeats(second.value, first.value)
  description.repeats(third.value, second.value)
  parts.repeats(first.value, period)
}

proof fn reduction_carries_over(reduced: Solutions, set: Solutions) {
  spec m = reduced.modulus.value()

  require reduced.description.is_reduction_of(set.description, m)

  claim reduced.is_sound()
  claim every x: Number { reduced.contains(x.value) == set.leaves(x.value, m) }

  reduced.description.period_divides(m)
}

spec fn Solutions.has_modulus_of(self, parts: System) -> Bool {
  every n: Number {
    divides(@modulus.value(), n.value)
      == (divides(@period.value(), n.value) and parts.has_multiple(n.value))
  }
}

spec fn is_member(x: Int, r: Int, m: Int, forks: [Fork]) -> Bool {
  divides(m, x - r) and every fork in forks { fork.has(x) }
}

// How many of 0..n leave r by m, and are on a side of each fork.
spec fn tally(r: Int, m: Int, forks: [Fork], n: Int) -> Int {
  decreases n

  if n <= 0 {
    0
  } else {
    tally(r, m, forks, n - 1) + Int(is_member(n - 1, r, m, forks))
  }
}

proof fn one_in_each_period(r: Int, m: Int, least: Int, periods: Int, extra: Int) {
  require 0 <= least < m, divides(m, r - least), periods >= 0, 0 <= extra <= m
  decreases (periods, extra)
  claim tally(r, m, [], periods * m + extra) == periods + Int(extra > least)

  if extra > 0 { one_in_each_period(r, m, least, periods, extra - 1) }

  if extra == 0 and periods > 0 { one_in_each_period(r, m, least, periods - 1, m) }
}

spec fn side_of(r: Int, m: Int, side: Nat, fork: Fork) -> Int {
  require m > 0, fork.is_sound(), are_coprime(fork.modulus.value(), m)

  with_remainders(r, m, side.value(), fork.modulus.value())
}

proof fn on_side(r: Int, m: Int, side: Nat, fork: Fork, x: Int) {
  spec q = fork.modulus.value()

  require m > 0, fork.is_sound(), are_coprime(q, m)

  claim divides(m * q, x - side_of(r, m, side, fork))
    == (divides(m, x - r) and divides(q, x - side.value()))

  both = side_of(r, m, side, fork)
  product_divides(q, m, x - both)
  shifted(m, x - r, x - both, 1, both - r)
  shifted(q, x - side.value(), x - both, 1, both - side.value())
}

proof fn sides_differ(fork: Fork, x: Int) {
  spec (q, low, high) = (fork.modulus.value(), fork.low.value(), fork.high.value())

  require fork.is_sound()

  claim not (divides(q, x - low) and divides(q, x - high))
}

proof fn tally_splits(r: Int, m: Int, others: [Fork], fork: Fork, n: Int) {
  spec both = m * fork.modulus.value()

  require m > 0, fork.is_sound(), are_coprime(fork.modulus.value(), m)
  decreases n

  claim tally(r, m, others + [fork], n)
    == tally(side_of(r, m, fork.low, fork), both, others, n)
      + tally(side_of(r, m, fork.high, fork), both, others, n)

  if n > 0 {
    tally_splits(r, m, others, fork, n - 1)
    on_side(r, m, fork.low, fork, n - 1)
    on_side(r, m, fork.high, fork, n - 1)
    sides_differ(fork, n - 1)
  }
}

proof fn forks_double(r: Int, m: Int, forks: [Fork], periods: Int, n: Int) {
  require m > 0, are_free(forks, m), periods >= 0, n == periods * (m * product_of(moduli_of(forks)))
  decreases forks.size
  claim tally(r, m, forks, n) == periods * big.power(2, forks.size)

  if forks.last() is some(fork) {
    (others, q) = (forks[..forks.size - 1], fork.modulus.value())
    prove forks == others + [fork] and moduli_of(others) == moduli_of(forks)[..others.size]
    prove every other in others { are_coprime(other.modulus.value(), m * q) } by {
      coprime_both_ways(q, other.modulus.value())
      coprime_to_both(other.modulus.value(), m, q)
    }

    tally_splits(r, m, others, fork, n)
    forks_double(side_of(r, m, fork.low, fork), m * q, others, periods, n)
    forks_double(side_of(r, m, fork.high, fork), m * q, others, periods, n)
  } else {
    one_in_each_period(r, m, r.floor_mod(m), periods, 0)
  }
}

proof fn Solutions.is_tallied(self, n: Int) {
  decreases n
  claim @count_below(n) == tally(
    @description.fixed.residue.value(),
    @description.fixed.modulus.value(),
    @description.forks,
    n,
  )

  if n > 0 { @is_tallied(n - 1) }
}
