// Solves systems of linear and quadratic congruences over integers of any size.
//
//     modulus = congruence.factored([(2, 3), (5, 1)])
//     match congruence.solve([congruence.square(9, modulus), congruence.remainder(1, 6)]) {
//       :solutions(solutions) => for x in solutions.walk() { Console.print("{x}") }
//       :conflict(positions) => Console.print("conditions {positions} can't all hold")
//     }
//
// How long a call takes depends on its numbers, so don't use this for secrets, and limit the size
// of any number or exponent that comes from outside.

pub module

part conditions
part solutions
part by_size
part ascent
part proofs/solve
part proofs/count
part proofs/walk
part proofs/by_size
part proofs/ascent

import big { Integer, Nat }
import ./arithmetic/naturals {
  divide, is_residue, negate_mod, one, one_residue, quotient, reduce_signed, subtract, subtract_mod,
}
import ./arithmetic/primes { is_prime }
import ./arithmetic/product_tree {
  ProductTree, are_all_coprime, are_residues, divides_product, each_divides, product_of, remainders,
}
import ./proofs/divisibility {
  Number, combination, divides, multiple, shifted, small_multiple, step_within_pair, transitive,
}
import ./proofs/primality {
  are_coprime, cancel, coprime_both_ways, coprime_to_both, divisor_of_power, is_power_of,
  is_truly_prime, no_other_prime, power_is_coprime, product_divides, raised, with_remainders,
}
import ./solver/classes {
  Class, common_member, common_period, intersect, is_in, is_in_all, is_in_any, solve_linear, solves,
}
import ./solver/descriptions { Description, Fork, are_free, moduli_of }
import ./solver/grid { Cells, Grid, ways_repeat, ways_scale }
import ./solver/prime_powers { PrimePower, are_roots, quadratic_roots }
import ./solver/spacing { Spacing }
import ./solver/subset_sums { ways }
import ./solver/system { Conflict, LinearPart, PrimePart, System, ascend }

// A conflict lists up to three positions in the conditions, in ascending order. No integer
// satisfies all that it names, but leave out any one of them and some integer satisfies the rest.
pub type Answer = solutions(Solutions) | conflict(List<Int>)

// Finds the integers that satisfy every condition. With no conditions, that's all of them.
pub fn solve(conditions: [Condition]) -> Answer {
  spec has_true_primes = every condition in conditions { condition.has_true_primes() }

  // The set has every integer that satisfies all of the conditions, and no other.
  claim if has_true_primes and result is :solutions(set) {
    set.is_sound() and every x: Number { set.contains(x.value) == meets_all(x.value, conditions) }
  }

  // Its modulus is the least common multiple of theirs.
  claim if has_true_primes and result is :solutions(set) {
    every n: Number {
      divides(set.modulus.value(), n.value) == is_common_multiple(n.value, conditions)
    }
  }

  // No integer satisfies all of the conditions that a conflict names.
  claim if has_true_primes and result is :conflict(positions) { is_conflict(positions, conditions) }

  // Leave out any one of them, and some integer satisfies the rest.
  claim if has_true_primes and result is :conflict(positions) {
    has_none_spare(positions, conditions)
  }

  // If a condition is impossible by itself, then it or an earlier one is named, alone.
  claim every i, condition in conditions {
    if has_true_primes and not condition.is_possible() {
      result is :conflict([first]) and first <= i
    }
  }

  parts = solve_each(conditions) catch conflict { return :conflict(conflict.positions) }

  description = parts.solve() catch conflict {
    proof if has_true_primes { conflict_carries_over(parts, conditions, conflict.positions) }
    return :conflict(conflict.positions)
  }

  spec found = description
  set = solutions_of(parts, description)
  proof if has_true_primes {
    solutions_carry_over(parts, conditions, found)
    modulus_carries_over(parts, conditions, set)
  }

  :solutions(set)
}

pub spec fn is_common_multiple(n: Int, conditions: [Condition]) -> Bool {
  every condition in conditions { divides(condition.modulus.value(), n) }
}

pub spec fn meets_all(x: Int, conditions: [Condition]) -> Bool {
  every condition in conditions { condition.is_met_by(x) }
}

// Whether some integer satisfies the conditions at all of these positions.
pub spec fn can_all_hold(positions: [Int], conditions: [Condition]) -> Bool {
  any x: Number {
    every i, condition in conditions { not positions.has(i) or condition.is_met_by(x.value) }
  }
}

pub spec fn is_conflict(positions: [Int], conditions: [Condition]) -> Bool {
  positions.size <= 3
    and ascend(positions)
    and every i in positions { 0 <= i < conditions.size }
    and not can_all_hold(positions, conditions)
}

pub spec fn has_none_spare(positions: [Int], conditions: [Condition]) -> Bool {
  every dropped in 0..positions.size { can_all_hold(positions.without(dropped), conditions) }
}

pub spec fn Condition.is_possible(self) -> Bool {
  any x: Number { @is_met_by(x.value) }
}

// Solves each condition by itself, and a quadratic at each of its primes.
fn solve_each(conditions: [Condition]) -> System fails Conflict {
  spec has_true_primes = every condition in conditions { condition.has_true_primes() }

  claim if has_true_primes and succeeds { stand_for(result, conditions) }
  claim if has_true_primes and fails Conflict { positions } { is_conflict(positions, conditions) }
  claim if has_true_primes and succeeds { are_possible(conditions) }
  claim if has_true_primes and fails Conflict { positions } {
    positions is [first] and 0 <= first < conditions.size and are_possible(conditions[..first])
  }

  var parts = System {}
  for position, condition in conditions {
    // The parts so far mean just what the conditions so far do.
    invariant not has_true_primes or stand_for(parts, conditions[..position])
    invariant not has_true_primes or are_possible(conditions[..position])

    spec before = parts
    match condition.equation {
      :linear(equation) => {
        parts.linear.push(equation.solve(position, condition.modulus))
        proof if has_true_primes {
          add_linear(parts, before, conditions[..position + 1], parts.linear[before.linear.size])
        }
      }
      :quadratic(equation, powers) => {
        parts.quadratic.append(equation.solve(position, powers))
        proof if has_true_primes {
          add_quadratic(
            parts,
            before,
            conditions[..position + 1],
            parts.quadratic[before.quadratic.size..],
            equation,
            powers,
          )
        }
      }
    }
  }

  parts
}

fn Linear.solve(self, position: Int, modulus: Nat) -> LinearPart fails Conflict {
  claim every x: Number {
    divides(modulus.value(), @at(x.value)) == (succeeds and result.class.has(x.value))
  }

  claim if succeeds { result.position == position and result.modulus == modulus }
  claim if fails Conflict { positions } { positions == [position] }

  (a, b) = (reduce_signed(@a, modulus), reduce_signed(@b, modulus))
  class = solve_linear(a, b, modulus)
  proof reduced_linear(class, self, a.value(), b.value(), modulus.value())
  LinearPart { position, modulus, class: class else fail Conflict { positions: [position] } }
}

fn Quadratic.solve(self, position: Int, powers: [PrimePower]) -> List<PrimePart> fails Conflict {
  spec has_true_primes = every power in powers { power.is_genuine() }

  claim if has_true_primes and succeeds { @has_parts(result, position, powers) }
  claim if has_true_primes and fails { @is_impossible(powers) }
  claim if fails Conflict { positions } { positions == [position] }

  moduli = powers.map(power => power.value)
  (a, b, c) = (residues_of(@a, moduli), residues_of(@b, moduli), residues_of(@c, moduli))

  var parts = List<PrimePart>()
  for i, power in powers {
    invariant not has_true_primes or @has_parts(parts, position, powers[..i])

    roots = quadratic_roots(a[i], b[i], c[i], power)
    proof if has_true_primes {
      reduced_quadratic(roots, self, a[i].value(), b[i].value(), c[i].value(), powers, i)
    }

    if roots.is_empty() { fail Conflict { positions: [position] } }
    parts.push(PrimePart { position, prime: power.prime, modulus: power.value, roots })
  }

  parts
}

fn residues_of(n: Integer, moduli: [Nat]) -> List<Nat> {
  claim are_residues(result, n.value(), moduli)

  found = remainders(n.magnitude, moduli)
  if not n.negative { return found }

  negated = List.filled_by(moduli.size, i => negate_mod(found[i], moduli[i]))
  prove every i, residue in negated { is_residue(residue, n.value(), moduli[i]) } by {
    (left, right) = (found[i].value(), residue.value())
    combination(
      moduli[i].value(),
      n.value() - right,
      -1,
      n.magnitude.value() - left,
      1,
      -left - right,
    )
  }

  negated
}
