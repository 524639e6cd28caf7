// The compact form of a solution set. README.md calls the fixed class the piece with no "or", and
// each fork an "or" piece.

part reduction, proofs/descriptions, proofs/reduction

import big { Nat }
import ../arithmetic/euclid { greatest_common_divisor }
import ../arithmetic/naturals { subtract }
import ../arithmetic/product_tree {
  coprime_to_product, divides_product, each_divides, product_of, remainders,
}
import ../proofs/divisibility {
  Number, combination, divides, multiple, shifted, small_multiple, transitive,
}
import ../proofs/primality {
  are_coprime, coprime_both_ways, coprime_to_both, coprime_to_divisor, coprime_to_one, gcd_of,
  product_divides, same_gcd, steps_to_multiple, with_remainders,
}
import ./classes {
  Class, common_member, common_period, coprime_to_intersection, intersect, is_in_all,
}

// A free choice between two residues, modulo a power of a prime.
pub data Fork { low: Nat, high: Nat, modulus: Nat }

// The integers that are in the fixed class and on either side of each fork. All of the moduli are
// coprime, and the forks are in order of their primes.
pub data Description { fixed: Class, forks: List<Fork> }

pub spec fn Fork.has(self, x: Int) -> Bool {
  divides(@modulus.value(), x - @low.value()) or divides(@modulus.value(), x - @high.value())
}

// Whether the two sides differ, and can't be written as one class.
pub spec fn Fork.is_sound(self) -> Bool {
  @low.value() < @high.value() < @modulus.value()
    and not divides(@modulus.value(), 2 * (@low.value() - @high.value()))
}

pub spec fn Fork.joins(self, first: Class, second: Class) -> Bool {
  @modulus == first.modulus
    and @low.value() == min(first.residue.value(), second.residue.value())
    and @high.value() == max(first.residue.value(), second.residue.value())
}

// Makes a fork of two classes that have the same modulus.
pub fn Fork.between(first: Class, second: Class) -> Fork {
  claim result.joins(first, second)

  var low = first.residue, high = second.residue
  if low.compare(high) > 0 { swap(edit low, edit high) }
  Fork { low, high, modulus: first.modulus }
}

pub spec fn Description.has(self, x: Int) -> Bool {
  @fixed.has(x) and every fork in @forks { fork.has(x) }
}

// Whether each fork's side can be chosen without regard to the others, or to a class of this
// modulus.
pub spec fn are_free(forks: [Fork], modulus: Int) -> Bool {
  every i, fork in forks {
    fork.is_sound()
      and are_coprime(fork.modulus.value(), modulus)
      and every j in 0..i { are_coprime(fork.modulus.value(), forks[j].modulus.value()) }
  }
}

pub spec fn Description.is_sound(self) -> Bool { are_free(@forks, @fixed.modulus.value()) }

pub spec fn moduli_of(forks: [Fork]) -> [Nat] { forks.map(fork => fork.modulus) }

pub spec fn Description.period(self) -> Int {
  @fixed.modulus.value() * product_of(moduli_of(@forks))
}
