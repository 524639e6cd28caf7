// Solves systems of linear and quadratic congruences over integers of any size.
//
//     modulus = congruence.factored([(2, 3), (5, 1)])
//     match congruence.solve([congruence.square(9, modulus), congruence.remainder(1, 6)]) {
//       :solutions(solutions) => for x in solutions.walk() { Console.print("{x}") }
//       :conflict(positions) => Console.print("conditions {positions} can't all hold")
//     }
//
// How long a call takes depends on its numbers, so don't use this for secrets, and limit the size
// of any number or exponent that comes from outside.

pub module

part conditions, solutions

import big { Integer, Nat }
import ./arithmetic/naturals { negate_mod, quotient, reduce, reduce_signed, subtract_mod }
import ./arithmetic/primes { is_prime }
import ./arithmetic/product_tree { ProductTree, remainders }
import ./solver/classes { Class, intersect, solve_linear }
import ./solver/prime_powers { PrimePower, quadratic_roots }
import ./solver/system { Conflict, Fork, LinearPart, PrimePart, System }

// A conflict lists up to three positions in the conditions, in ascending order. No integer
// satisfies all that it names, but leave out any one of them and some integer satisfies the rest.
pub type Answer = solutions(Solutions) | conflict(List<Int>)

// Finds the integers that satisfy every condition. With no conditions, that's all of them.
pub fn solve(conditions: [Condition]) -> Answer {
  :solutions(solutions_of(solve_each(conditions))) catch conflict { :conflict(conflict.positions) }
}

// Solves each condition by itself, and a quadratic at each of its primes.
fn solve_each(conditions: [Condition]) -> System fails Conflict {
  var parts = System {}
  for position, condition in conditions {
    match condition.equation {
      :linear(equation) => parts.linear.push(equation.solve(position, condition.modulus))
      :quadratic(equation, powers) => parts.quadratic.append(equation.solve(position, powers))
    }
  }

  parts
}

fn Linear.solve(self, position: Int, modulus: Nat) -> LinearPart fails Conflict {
  class = solve_linear(reduce_signed(@a, modulus), reduce_signed(@b, modulus), modulus)
    else fail Conflict { positions: [position] }
  LinearPart { position, modulus, class }
}

fn Quadratic.solve(self, position: Int, powers: [PrimePower]) -> List<PrimePart> fails Conflict {
  a = residues_of(@a, powers)
  b = residues_of(@b, powers)
  c = residues_of(@c, powers)

  var parts = List<PrimePart>()
  for i, power in powers {
    roots = quadratic_roots(a[i], b[i], c[i], power)
    if roots.is_empty() { fail Conflict { positions: [position] } }
    parts.push(PrimePart { position, prime: power.prime, modulus: power.value, roots })
  }

  parts
}

// Returns the number's residue modulo each power.
fn residues_of(n: Integer, powers: [PrimePower]) -> List<Nat> {
  found = remainders(n.magnitude, powers.map(power => power.value))
  if not n.negative { return found }
  List.filled_by(powers.size, i => negate_mod(found[i], powers[i].value))
}
