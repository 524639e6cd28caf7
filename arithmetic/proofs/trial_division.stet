// Why trying just the primes tells about every divisor.

part of trial_division

proof fn zeros_tell(found: [Nat], n: Int, primes: [Nat]) {
  require are_residues(found, n, primes), every prime in primes { 2 <= prime.value() < bound }
  require every d in 2..bound { has_divisor_in(d, primes) }
  claim (any remainder in found { remainder.value() == 0 }) == any d in 2..bound { divides(d, n) }

  prove every i, prime in primes { (found[i].value() == 0) == divides(prime.value(), n) }
}
