// Tries every prime below 100,000 on a long number, in far less time than a pass for each takes.

part proofs/trial_division

import big { Nat }
import ../proofs/divisibility { divides }
import ../proofs/primality { is_truly_prime }
import ./product_tree { are_residues, remainders }

const bound = 100_000

pub fn has_small_divisor(n: Nat) -> Bool {
  claim result == any d in 2..bound { divides(d, n.value()) }

  // No prime is taken for a composite, unless it's small itself.
  claim if result and n.value() >= bound { not is_truly_prime(n.value()) }

  primes = sieve()
  found = remainders(n, primes)
  proof zeros_tell(found, n.value(), primes)
  found.any(remainder => remainder.is_zero())
}

spec fn has_divisor_in(n: Int, primes: [Nat]) -> Bool {
  any prime in primes { divides(prime.value(), n) }
}

// The sieve of Eratosthenes. It takes under a millisecond, and as a constant its primes would add
// half a megabyte to each program.
fn sieve() -> List<Nat> {
  claim every prime in result { 2 <= prime.value() < bound }
  claim every n in 2..bound { has_divisor_in(n, result) }

  var primes = List<Nat>(), is_struck = List.filled(bound, false)
  for n in 2..bound {
    invariant every i in 2..bound { (i >= n and not is_struck[i]) or has_divisor_in(i, primes) }

    if is_struck[n] { continue }
    primes.push(Nat.from_u64(u64(n)))
    var multiple = n
    while multiple < bound {
      invariant divides(n, multiple)

      is_struck[multiple] = true
      multiple += n
    }
  }

  primes
}
