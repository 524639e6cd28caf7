// The package's laws, stated by its public calls alone.

import big { Integer, Nat }
import ./congruence {
  BadModulus, Condition, Factored, NegativePlace, Solutions, TooManySolutions, Whole, factored,
  linear, meets_all, quadratic, remainder, solve, square,
}
import ./proofs/divisibility { Number, divides }
import ./proofs/primality { is_truly_prime }

// Each kind of number is read as the integer that it is.
pub proof fn numbers_keep_their_values(small: Int, signed: Integer, natural: Nat) {
  claim small.as_integer().value() == small
  claim signed.as_integer().value() == signed.value()
  claim natural.as_integer().value() == natural.value()
}

// A condition means what its name says.
pub proof fn remainder_is_exact(residue: Integer, modulus: Integer, x: Integer) {
  require modulus.value() > 0
  claim remainder(residue, modulus).holds(x)
    == ((x.value() - residue.value()) % modulus.value() == 0)
}

pub proof fn linear_is_exact(a: Integer, b: Integer, modulus: Integer, x: Integer) {
  require modulus.value() > 0
  claim linear(a, b, modulus).holds(x)
    == ((a.value() * x.value() - b.value()) % modulus.value() == 0)
}

pub proof fn square_is_exact(residue: Integer, modulus: Factored, x: Integer) {
  claim square(residue, modulus).holds(x)
    == ((x.value() * x.value() - residue.value()) % modulus.value.value() == 0)
}

pub proof fn quadratic_is_exact(a: Integer, b: Integer, c: Integer, modulus: Factored, x: Integer) {
  spec total = a.value() * x.value() * x.value() + b.value() * x.value() + c.value()

  claim quadratic(a, b, c, modulus).holds(x) == (total % modulus.value.value() == 0)
}

// Solving and then testing a number gives the same answer as substituting it in every condition. So
// nobody is given a false solution, or told that there's none when there is one.
pub fn is_solution(conditions: [Condition], x: Integer) -> Bool {
  proved require every condition in conditions { condition.has_true_primes() }
  claim result == every condition in conditions { condition.is_met_by(x.value()) }

  solve(conditions) is :solutions(set) and set.has(x)
}

// The proviso of that law is met by conditions that a caller makes, if the factors really are
// prime.
pub fn one_of_each_kind(
  a: Integer,
  b: Integer,
  c: Integer,
  modulus: Integer,
  factors: [(Integer, Size)],
) -> List<Condition> fails BadModulus {
  proved require every (factor, _) in factors { is_truly_prime(factor.value()) }
  claim if succeeds {
    every condition in result { condition.has_true_primes() }
  }

  product = factored(factors)
  [remainder(a, modulus), linear(a, b, modulus), square(a, product), quadratic(a, b, c, product)]
}

// A whole walk lists the solutions below the modulus, with none missing and none repeated.
pub fn walk_to_the_end(set: Solutions) -> List<Nat> {
  proved require set.is_sound()
  claim every x: Number {
    is_listed(x.value, result) == (set.contains(x.value) and 0 <= x.value < set.modulus.value())
  }

  claim every j in 0..result.size { not is_listed(result[j].value(), result[..j]) }

  var walk = set.walk(), found = List<Nat>()
  loop {
    invariant every x: Number {
      (is_listed(x.value, found) or walk.has_ahead(x.value))
        == (set.contains(x.value) and 0 <= x.value < set.modulus.value())
    }

    invariant every x: Number { not (is_listed(x.value, found) and walk.has_ahead(x.value)) }

    next = walk.next() else return found
    found.push(next)
  }
}

pub spec fn is_listed(x: Int, list: [Nat]) -> Bool {
  any n in list { n.value() == x }
}

// If all of the conditions are linear, even the plain walk strictly ascends.
pub fn walk_linear(conditions: [Condition]) -> List<Nat> {
  proved require every condition in conditions { condition.is_linear() }
  claim every i in 1..result.size { result[i - 1].value() < result[i].value() }

  :solutions(set) = solve(conditions) else return []
  var walk = set.walk(), found = List<Nat>()
  loop {
    spec period = set.period.value()

    invariant walk.is_sound()
    invariant every x: Number {
      if walk.has_ahead(x.value) { set.contains(x.value) }
    }

    // The last one that was given isn't ahead, and nor is any in an earlier period.
    invariant if found.last() is some(last) {
      set.contains(last.value()) and every x: Number {
        if walk.has_ahead(x.value) {
          x.value != last.value() and x.value / period >= last.value() / period
        }
      }
    }

    next = walk.next() else return found
    proof if found.last() is some(last) { set.linear_ones_ascend(conditions, last, next) }
    found.push(next)
  }
}

// A whole range walk lists just the solutions in the range, strictly ascending, and has as many as
// `range_count` is proved to count.
pub fn walk_a_range(set: Solutions, low: Integer, high: Integer) -> List<Integer>
    fails TooManySolutions {
  proved require set.is_sound()
  claim fails == set.is_over_limit()
  claim if succeeds {
    every x: Number {
      is_among(x.value, result) == (set.contains(x.value) and low.value() <= x.value < high.value())
    }
  }

  claim if succeeds {
    every i in 1..result.size { result[i - 1].value() < result[i].value() }
  }

  claim if succeeds { result.size == set.count_in(low.value(), high.value()) }

  var walk = set.range_walk(low, high), found = List<Integer>()
  loop {
    // The walk has given the solutions below `from`, and has the others ahead.
    spec from = if found.size == 0 { low.value() } else { found[found.size - 1].value() + 1 }

    invariant low.value() <= from <= max(low.value(), high.value())
      and found.size == set.count_in(low.value(), from)
    invariant every x: Number {
      is_among(x.value, found) == (set.contains(x.value) and low.value() <= x.value < from)
    }

    invariant every x: Number {
      walk.has_ahead(x.value) == (set.contains(x.value) and from <= x.value < high.value())
    }

    next = walk.next() else {
      proof if from <= high.value() { set.gap_adds_none(low.value(), from, high.value()) }
      return found
    }

    proof set.gap_adds_none(low.value(), from, next.value())
    found.push(next)
  }
}

pub spec fn is_among(x: Int, list: [Integer]) -> Bool {
  any n in list { n.value() == x }
}

// No solution is skipped: each has a place, which is the count of the range up to it.
pub fn find_by_count(set: Solutions, bound: Integer, x: Integer) -> Integer
    fails TooManySolutions | NegativePlace {
  proved require set.is_sound() and set.contains(x.value()) and bound.value() <= x.value()
  claim if not set.is_over_limit() { succeeds and result.value() == x.value() }

  found = set.place(bound, set.range_count(bound, x).to_integer())
  proof if found.value() < x.value() { set.counts_member(bound.value(), found.value(), x.value()) }
  proof if found.value() > x.value() { set.counts_member(bound.value(), x.value(), found.value()) }
  found
}

// Previous and Next are the solutions on either side of a bound, with none in between.
pub fn neighbors(set: Solutions, bound: Integer) -> (Integer, Integer) fails TooManySolutions {
  proved require set.is_sound()
  claim if succeeds {
    set.contains(result.0.value()) and set.contains(result.1.value())
  }

  claim if succeeds { result.0.value() <= bound.value() <= result.1.value() }
  claim if succeeds { set.has_none_in(result.0.value() + 1, result.1.value()) }

  (set.previous(bound), set.next(bound))
}

// Solving, reducing and testing tells whether an integer that satisfies every condition can leave
// the same remainder as r. So no ending is ruled out wrongly, and none is made up.
pub fn can_leave(conditions: [Condition], r: Integer, m: Integer) -> Bool fails BadModulus {
  proved require m.value() >= 1 and every condition in conditions { condition.has_true_primes() }
  claim succeeds
    and result == any x: Number {
      meets_all(x.value, conditions) and divides(m.value(), r.value() - x.value)
    }

  solve(conditions) is :solutions(set) and set.reduce(m).has(r)
}

// Walking a reduced set lists the remainders of the old set's solutions, each once.
pub fn list_remainders(set: Solutions, m: Integer) -> List<Nat> fails BadModulus {
  proved require set.is_sound() and m.value() >= 1
  claim succeeds and every r: Number {
    is_listed(r.value, result) == (0 <= r.value < m.value() and set.leaves(r.value, m.value()))
  }

  claim succeeds and every j in 0..result.size { not is_listed(result[j].value(), result[..j]) }

  walk_to_the_end(set.reduce(m))
}
