// Why cutting each piece down leaves just the remainders that the solutions do.

part of descriptions

// Whether x leaves the same remainder by the divisor as one of the sides.
spec fn Fork.has_by(self, divisor: Int, x: Int) -> Bool {
  divides(divisor, x - @low.value()) or divides(divisor, x - @high.value())
}

spec fn Cut.has(self, x: Int) -> Bool {
  match self {
    :one_class(class) => class.has(x)
    :two_sides(fork) => fork.has(x)
  }
}

spec fn Cut.modulus(self) -> Int {
  match self {
    :one_class(class) => class.modulus.value()
    :two_sides(fork) => fork.modulus.value()
  }
}

spec fn Cut.is_left_of(self, fork: Fork, divisor: Int) -> Bool {
  opaque

  divides(@modulus(), divisor)
    and (if self is :two_sides(kept) { kept.is_sound() } else { true })
    and every x: Number { @has(x.value) == fork.has_by(divisor, x.value) }
}

proof fn same_sides(cut: Fork, first: Class, second: Class, fork: Fork) {
  spec d = cut.modulus.value()

  require cut.joins(first, second), second.modulus.value() == d
  require first.has(fork.low.value()), second.has(fork.high.value())

  claim every x: Number { cut.has(x.value) == fork.has_by(d, x.value) } by {
    first.compare_members(x.value, fork.low.value())
    second.compare_members(x.value, fork.high.value())
  }
}

proof fn gap_decides(cut: Fork, gap: Nat, fork: Fork) {
  spec (low, high, d) = (cut.low.value(), cut.high.value(), cut.modulus.value())

  require high < d, gap.value() == high - low
  require every x: Number { cut.has(x.value) == fork.has_by(d, x.value) }

  claim if gap.value() == 0 {
    Cut.one_class(Class { residue: cut.low, modulus: cut.modulus }).is_left_of(fork, d)
  }

  claim if 2 * gap.value() == d {
    Cut.one_class(Class { residue: cut.low, modulus: gap }).is_left_of(fork, d)
  } by {
    prove every x: Number { cut.has(x.value) == divides(gap.value(), x.value - low) } by {
      halves_make_whole(gap.value(), x.value - low)
    }
  }

  claim if gap.value() != 0 and 2 * gap.value() != d { Cut.two_sides(cut).is_left_of(fork, d) } by {
    shifted(d, d - 2 * gap.value(), 2 * (low - high), 1, d)
    small_multiple(d, d - 2 * gap.value())
  }
}

proof fn halves_make_whole(d: Int, n: Int) {
  require d > 0
  claim divides(d, n) == (divides(2 * d, n) or divides(2 * d, n - d))
}

spec fn Description.first_forks(self, count: Int) -> Description {
  require 0 <= count <= @forks.size

  Description { ..self, forks: @forks[..count] }
}

proof fn last_is_coprime(whole: Description) {
  spec last = whole.forks.size - 1

  require last >= 0, whole.is_sound()

  spec (others, q) = (whole.first_forks(last), whole.forks[last].modulus.value())

  claim are_coprime(q, others.period())
  claim divides(others.period(), whole.period()) and divides(q, whole.period())

  moduli = moduli_of(others.forks)
  prove moduli == moduli_of(whole.forks)[..last]
  coprime_to_product(q, moduli)
  coprime_to_both(q, whole.fixed.modulus.value(), product_of(moduli))
}

// Whether each piece has x, once its modulus is cut to its gcd with m.
spec fn suits_cuts(x: Int, whole: Description, m: Int) -> Bool {
  divides(gcd_of(whole.fixed.modulus.value(), m), x - whole.fixed.residue.value())
    and every fork in whole.forks { fork.has_by(gcd_of(fork.modulus.value(), m), x) }
}

spec fn all_have(settled: [Class], kept: [Fork], x: Int) -> Bool {
  is_in_all(x, settled) and every fork in kept { fork.has(x) }
}

spec fn all_divide(settled: [Class], kept: [Fork], n: Int) -> Bool {
  every class in settled { divides(class.modulus.value(), n) }
    and every fork in kept { divides(fork.modulus.value(), n) }
}

spec fn are_free_of(kept: [Fork], settled: [Class]) -> Bool {
  are_free(kept, 1) and every fork in kept {
    every class in settled { are_coprime(fork.modulus.value(), class.modulus.value()) }
  }
}

// Whether the settled classes and the kept forks are what's left of these pieces by m.
spec fn are_cut_from(settled: [Class], kept: [Fork], whole: Description, m: Int) -> Bool {
  opaque

  are_free_of(kept, settled)
    and all_divide(settled, kept, m)
    and all_divide(settled, kept, whole.period())
    and every x: Number {
      all_have(settled, kept, x.value) == suits_cuts(x.value, whole, m)
    }
}

proof fn cut_fixed(first: Class, whole: Description, m: Int) {
  spec fixed = whole.fixed

  require m > 0, whole.forks.size == 0, first.has(fixed.residue.value())
  require first.modulus.value() == gcd_of(fixed.modulus.value(), m)

  claim are_cut_from([first], [], whole, m)

  prove every x: Number {
    all_have([first], [], x.value) == suits_cuts(x.value, whole, m)
  } by {
    first.compare_members(x.value, fixed.residue.value())
  }
}

// The new piece's modulus divides the last fork's, so it's coprime to all of the others.
proof fn cut_another(settled: [Class], kept: [Fork], cut: Cut, whole: Description, m: Int) {
  spec size = whole.forks.size

  require m > 0, size > 0, whole.is_sound()

  spec (others, last) = (whole.first_forks(size - 1), whole.forks[size - 1])
  spec q = last.modulus.value()

  require are_cut_from(settled, kept, others, m), cut.is_left_of(last, gcd_of(q, m))

  claim if cut is :one_class(class) { are_cut_from(settled + [class], kept, whole, m) }
  claim if cut is :two_sides(fork) { are_cut_from(settled, kept + [fork], whole, m) }

  (before, period, d) = (others.period(), whole.period(), cut.modulus())

  // Without these steps, the proof takes a long search.
  unfold are_cut_from(settled, kept, others, m)
  unfold cut.is_left_of(last, gcd_of(q, m))
  last_is_coprime(whole)
  transitive(d, gcd_of(q, m), m)
  transitive(d, gcd_of(q, m), q)
  transitive(d, q, period)
  coprime_to_one(d)
  stay_apart(settled, kept, before, period, d, q)
  prove every x: Number {
    suits_cuts(x.value, whole, m) == (all_have(settled, kept, x.value) and cut.has(x.value))
  } by {
    prove all_have(settled, kept, x.value) == suits_cuts(x.value, others, m)
    prove cut.has(x.value) == last.has_by(gcd_of(q, m), x.value)
  }
}

proof fn stay_apart(settled: [Class], kept: [Fork], before: Int, period: Int, d: Int, q: Int) {
  require all_divide(settled, kept, before), divides(before, period)
  require are_coprime(q, before), divides(d, q)
  claim all_divide(settled, kept, period)
  claim every class in settled { are_coprime(d, class.modulus.value()) }
  claim every fork in kept {
    are_coprime(d, fork.modulus.value()) and are_coprime(fork.modulus.value(), d)
  }

  coprime_both_ways(q, before)
  coprime_to_divisor(before, d, q)
}

// Each piece can be reached from x by steps of m. Their moduli are coprime, so by the Chinese
// remainder theorem one number of steps reaches them all, and this is it.
spec fn steps_to_member(x: Int, whole: Description, m: Int) -> Int {
  opaque

  require m > 0, whole.is_sound(), suits_cuts(x, whole, m)
  decreases whole.forks.size
  claim whole.has(x + result * m)

  Description { fixed, forks } = whole
  last =
    forks.last() else return steps_to_multiple(x - fixed.residue.value(), m, fixed.modulus.value())
  (others, q) = (whole.first_forks(forks.size - 1), last.modulus.value())
  side = if divides(gcd_of(q, m), x - last.low.value()) {
    last.low.value()
  } else {
    last.high.value()
  }

  (earlier, own) = (steps_to_member(x, others, m), steps_to_multiple(x - side, m, q))
  last_is_coprime(whole)
  steps = with_remainders(earlier, others.period(), own, q)
  shifted(q, x + steps * m - side, x - side + own * m, m, steps - own)
  combination(others.period(), steps * m - earlier * m, m, steps - earlier, 0, 0)
  others.repeats(x + steps * m, x + earlier * m)
  steps
}

// Steps of m don't change what's left by the gcd.
proof fn keeps_residue(x: Int, y: Int, residue: Nat, q: Nat, m: Int) {
  spec (r, gcd) = (residue.value(), gcd_of(q.value(), m))

  require divides(m, x - y)

  claim if divides(q.value(), y - r) { divides(gcd, x - r) }

  // The gcd divides both y - r and x - y, and so their sum.
  transitive(gcd, q.value(), y - r)
  transitive(gcd, m, x - y)
  shifted(gcd, x - r, y - r, 1, x - y)
}

proof fn cuts_decide(whole: Description, x: Int, m: Int) {
  spec (fixed, forks) = (whole.fixed, whole.forks)

  require m > 0, whole.is_sound()

  claim whole.leaves(x, m) == suits_cuts(x, whole, m)

  if suits_cuts(x, whole, m) {
    steps = steps_to_member(x, whole, m)
    member = Number { value: x + steps * m }
    multiple(m, x - member.value, -steps)
  }

  prove every y: Number {
    if whole.has(y.value) and divides(m, x - y.value) { suits_cuts(x, whole, m) }
  } by {
    keeps_residue(x, y.value, fixed.residue, fixed.modulus, m)
    prove every fork in forks { fork.has_by(gcd_of(fork.modulus.value(), m), x) } by {
      keeps_residue(x, y.value, fork.low, fork.modulus, m)
      keeps_residue(x, y.value, fork.high, fork.modulus, m)
    }
  }
}

proof fn all_are_cut(reduced: Description, settled: [Class], whole: Description, m: Int) {
  require m > 0, whole.is_sound()
  require are_cut_from(settled, reduced.forks, whole, m)
  require every x: Number { is_in_all(x.value, settled) == reduced.fixed.has(x.value) }
  claim reduced.is_reduction_of(whole, m)

  common_period(reduced.fixed, settled)
  prove every fork in reduced.forks {
    are_coprime(fork.modulus.value(), reduced.fixed.modulus.value())
  } by {
    coprime_to_intersection(fork.modulus.value(), reduced.fixed, settled)
  }

  prove every x: Number { reduced.has(x.value) == whole.leaves(x.value, m) } by {
    cuts_decide(whole, x.value, m)
  }
}
