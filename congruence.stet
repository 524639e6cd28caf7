// Solves systems of linear and quadratic congruences over integers of any size.

pub module

part conditions, solutions

import big { Integer, Nat }
import ./arithmetic/naturals { quotient, reduce, reduce_signed }
import ./arithmetic/primes { is_prime }
import ./arithmetic/product_tree { ProductTree }
import ./solver/classes { Class, solve_linear }
import ./solver/prime_powers { PrimePower }
import ./solver/system { LinearPart, System }

// A conflict lists positions in the conditions, in ascending order. No integer satisfies all of
// the conditions that it names, but leave out any one of them and some integer satisfies the rest.
pub type Answer = solutions(Solutions) | conflict(List<Int>)

// Finds the integers that satisfy every condition. With no conditions, that's all of them.
pub fn solve(conditions: [Condition]) -> Answer {
  var parts = System {}
  for position, condition in conditions {
    class = condition.solve_alone() else return :conflict([position])
    parts.linear.push(LinearPart { position, modulus: condition.modulus, class })
  }

  description = parts.solve() catch conflict { return :conflict(conflict.positions) }
  period = description.fixed.modulus
  :solutions(Solutions {
    modulus: parts.combined_modulus(period),
    period,
    fixed: description.fixed,
  })
}
