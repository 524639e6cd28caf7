// Why cutting each piece down leaves just the remainders that the solutions do.

part of system

// Whether x leaves the same remainder by the divisor as one of the sides.
spec fn Fork.has_by(self, divisor: Int, x: Int) -> Bool {
  divides(divisor, x - @low.value()) or divides(divisor, x - @high.value())
}

spec fn Cut.has(self, x: Int) -> Bool {
  match self {
    :one_class(class) => class.has(x)
    :two_sides(fork) => fork.has(x)
  }
}

spec fn Cut.modulus(self) -> Int {
  match self {
    :one_class(class) => class.modulus.value()
    :two_sides(fork) => fork.modulus.value()
  }
}

spec fn Cut.is_left_of(self, fork: Fork, divisor: Int) -> Bool {
  opaque

  divides(@modulus(), divisor)
    and (if self is :two_sides(kept) { kept.is_sound() } else { true })
    and every x: Number { @has(x.value) == fork.has_by(divisor, x.value) }
}

proof fn same_sides(cut: Fork, first: Class, second: Class, fork: Fork) {
  spec d = cut.modulus.value()

  require cut.joins(first, second), second.modulus.value() == d
  require first.has(fork.low.value()), second.has(fork.high.value())

  claim every x: Number { cut.has(x.value) == fork.has_by(d, x.value) } by {
    first.compare_members(x.value, fork.low.value())
    second.compare_members(x.value, fork.high.value())
  }
}

proof fn gap_decides(cut: Fork, gap: Nat, fork: Fork) {
  spec (low, high, d) = (cut.low.value(), cut.high.value(), cut.modulus.value())

  require high < d, gap.value() == high - low
  require every x: Number { cut.has(x.value) == fork.has_by(d, x.value) }

  claim if gap.value() == 0 {
    Cut.one_class(Class { residue: cut.low, modulus: cut.modulus }).is_left_of(fork, d)
  }

  claim if 2 * gap.value() == d {
    Cut.one_class(Class { residue: cut.low, modulus: gap }).is_left_of(fork, d)
  } by {
    multiple(gap.value(), d, 2)
    prove every x: Number { cut.has(x.value) == divides(gap.value(), x.value - low) } by {
      halves_make_whole(gap.value(), x.value - low)
    }
  }

  claim if gap.value() != 0 and 2 * gap.value() != d { Cut.two_sides(cut).is_left_of(fork, d) } by {
    shifted(d, d - 2 * gap.value(), 2 * (low - high), 1, d)
    small_multiple(d, d - 2 * gap.value())
  }
}

proof fn halves_make_whole(d: Int, n: Int) {
  require d > 0
  claim divides(d, n) == (divides(2 * d, n) or divides(2 * d, n - d))

  multiple(d, 2 * d, 2)
  transitive(d, 2 * d, n)
  transitive(d, 2 * d, n - d)
  shifted(d, n, n - d, 1, d)
  if divides(d, n) {
    k = cofactor(d, n)
    if k.floor_mod(2) == 0 {
      multiple(2 * d, n, k.floor_div(2))
    } else {
      multiple(2 * d, n - d, k.floor_div(2))
    }
  }
}
