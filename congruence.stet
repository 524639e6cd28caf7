// Solves systems of linear and quadratic congruences over integers of any size.

pub module

part conditions, solutions

import big { Integer, Nat }
import ./arithmetic/naturals { quotient, reduce, reduce_signed }
import ./arithmetic/primes { is_prime }
import ./arithmetic/product_tree { ProductTree }
import ./solver/classes { Class, least_common_multiple, solve_linear }
import ./solver/prime_powers { PrimePower }
import ./solver/system { Requirement }

// A conflict lists positions in the conditions, in ascending order. No integer satisfies all of
// the conditions that it names, but leave out any one of them and some integer satisfies the rest.
pub type Answer = solutions(Solutions) | conflict(List<Int>)

// Finds the integers that satisfy every condition. With no conditions, that's all of them.
pub fn solve(conditions: [Condition]) -> Answer {
  var requirements = List<Requirement>()
  for position, condition in conditions {
    class = condition.solve_alone() else return :conflict([position])
    requirements.push(Requirement { position, class })
  }

  fixed = system.combine(requirements) catch conflict { return :conflict(conflict.positions) }
  modulus = combined_modulus(conditions, requirements, fixed.modulus)
  :solutions(Solutions { modulus, period: fixed.modulus, fixed })
}

// Returns the least common multiple of the conditions' moduli. Most of them are the moduli of
// their own solutions, so they already divide the period.
fn combined_modulus(conditions: [Condition], requirements: [Requirement], period: Nat) -> Nat {
  var moduli = [period].list()
  for requirement in requirements {
    modulus = conditions[requirement.position].modulus
    if modulus != requirement.class.modulus { moduli.push(modulus) }
  }

  least_common_multiple(moduli)
}
