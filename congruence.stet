// Solves systems of linear and quadratic congruences over integers of any size.
//
//     modulus = congruence.factored([(2, 3), (5, 1)])
//     match congruence.solve([congruence.square(9, modulus), congruence.remainder(1, 6)]) {
//       :solutions(solutions) => for x in solutions.walk() { Console.print("{x}") }
//       :conflict(positions) => Console.print("conditions {positions} can't all hold")
//     }
//
// How long a call takes depends on its numbers, so don't use this for secrets, and limit the size
// of any number or exponent that comes from outside.

pub module

part conditions, solutions

import big { Integer, Nat }
import ./arithmetic/naturals { negate_mod, quotient, reduce, reduce_signed, subtract_mod }
import ./arithmetic/primes { is_prime }
import ./arithmetic/product_tree { ProductTree }
import ./solver/classes { Class, intersect, solve_linear }
import ./solver/prime_powers { PrimePower, Quadratic, quadratic_roots }
import ./solver/system { Conflict, Fork, LinearPart, PrimePart, System }

// A conflict lists up to three positions in the conditions, in ascending order. No integer
// satisfies all that it names, but leave out any one of them and some integer satisfies the rest.
pub type Answer = solutions(Solutions) | conflict(List<Int>)

// Finds the integers that satisfy every condition. With no conditions, that's all of them.
pub fn solve(conditions: [Condition]) -> Answer {
  :solutions(solutions_of(solve_each(conditions))) catch conflict { :conflict(conflict.positions) }
}

// Solves each condition by itself, and a quadratic at each of its primes.
fn solve_each(conditions: [Condition]) -> System fails Conflict {
  var parts = System {}
  for position, condition in conditions {
    match condition.equation {
      :linear(Linear { a, b }) => {
        modulus = condition.modulus
        class = solve_linear(reduce_signed(a, modulus), reduce_signed(b, modulus), modulus)
          else fail Conflict { positions: [position] }
        parts.linear.push(LinearPart { position, modulus, class })
      }
      :quadratic(polynomial, powers) => for power in powers {
        roots = quadratic_roots(polynomial, power)
        if roots.is_empty() { fail Conflict { positions: [position] } }
        parts.quadratic.push(PrimePart {
          position,
          prime: power.prime,
          modulus: power.value,
          roots,
        })
      }
    }
  }

  parts
}
