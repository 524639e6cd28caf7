// Square roots modulo an odd prime, by the Tonelli-Shanks method.
//
// Write p - 1 = q 2^s with q odd. For a unit u, the guess u^((q - 1) / 2) is the inverse of a
// square root apart from the error u^q, whose order divides 2^s. The method cancels that error with
// powers of a generator of order 2^s. The textbook finds them a bit at a time, with up to s² / 2
// squarings. Here they're found by halves, with about s log s.

part proofs/tonelli_shanks

import big { Nat, power }
import ../proofs/divisibility { combination, divides, division, shifted }
import ../proofs/euler { congruent_powers, eulers_criterion, exponents_multiply, has_no_root }
import ../proofs/primality { is_truly_prime }
import ./naturals { Split, is_one, multiply_mod, one, power_mod, split_twos, subtract }
import ./primes { jacobi }
import ./rings { LongRing, Ring, WordRing }

// Returns a z with unit * z² = 1, or none if the unit isn't a square. The root itself is unit * z.
// The inverse is returned because it can be lifted to powers of the prime without dividing.
pub fn inverse_square_root(unit: Nat, prime: Nat) -> Nat? {
  require prime.is_odd(), not unit.is_zero(), unit.compare(prime) < 0
  claim if result is some(z) {
    divides(prime.value(), unit.value() * z.value() * z.value() - 1)
  }

  claim if result is none and is_truly_prime(prime.value()) {
    has_no_root(unit.value(), prime.value())
  }

  if is_one(unit) { return one() }

  order = split_twos(subtract(prime, one()))
  guess = power_mod(unit, order.rest.shr(1), prime)
  error = error_of(guess, unit, prime)
  if is_one(error) { return guess }

  proposal = if order.exponent == 1 {
    none
  } else if prime.to_u64() is some(word) {
    cancel_error(WordRing(word), guess, error, order, prime)
  } else {
    cancel_error(LongRing(prime), guess, error, order, prime)
  }

  // That search isn't proved, so its answer is checked, which costs far less than finding it.
  if proposal is some(z) {
    if not is_one(error_of(z, unit, prime)) { panic("modulo a prime, the error always cancels") }
  } else {
    sign = power_mod(error, one().shl(order.exponent - 1), prime)
    if is_one(sign) {
      panic("modulo a prime, a unit that passes Euler's criterion has a root")
    }

    proof if is_truly_prime(prime.value()) {
      not_a_square(unit.value(), prime.value(), order, guess.value(), error.value(), sign.value())
    }
  }

  proposal
}

fn error_of(z: Nat, unit: Nat, prime: Nat) -> Nat {
  claim divides(prime.value(), unit.value() * z.value() * z.value() - result.value())

  multiply_mod(multiply_mod(z, z, prime), unit, prime)
}

// Returns the guess with its error canceled, or none if that can't be done.
fn cancel_error<R: Ring>(take ring: R, guess: Nat, error: Nat, order: Split, prime: Nat) -> Nat? {
  // Item i is the generator to the power 2^i, and so the last is 1.
  var powers = [ring.element(power_mod(first_non_square(prime), order.rest, prime))].list()
  for i in 0..order.exponent {
    var next = powers[i]
    ring.square(edit next)
    powers.push(next)
  }

  var bits = List.filled(order.exponent, false)
  find_canceling_power(edit ring, ring.element(error), powers, edit bits)

  // The guess is squared in the error, so it needs half of that power.
  if bits[0] { return none }
  var root = ring.element(guess)
  multiply_by_power(edit ring, edit root, powers, bits[1..])
  ring.residue(root)
}

fn first_non_square(prime: Nat) -> Nat {
  var candidate = u64(2)
  while jacobi(candidate, prime) != -1 { candidate += 1 }
  Nat.from_u64(candidate)
}

// The error's order divides 2^n, where n is the number of bits, and they all start as false. This
// sets them, lowest first, to the power of the generator of order 2^n that is the error's inverse.
fn find_canceling_power<R: Ring>(
  edit ring: R,
  take error: R.Element,
  powers: [R.Element],
  edit bits: [Bool],
) {
  last = powers.size - 1
  if error == powers[last] { return }
  if bits.size == 1 {
    bits[0] = true
    return
  }

  // Each squaring shifts a high bit out of the power, until only the low half is left.
  half = bits.size / 2
  var low_error = copy error
  for _ in half..bits.size { ring.square(edit low_error) }

  // allow(may-not-terminate): each level halves the bits, and there's always at least one.
  find_canceling_power(edit ring, low_error, powers, edit bits[..half])

  var high_error = take error
  multiply_by_power(edit ring, edit high_error, powers[last - bits.size..], bits[..half])
  find_canceling_power(edit ring, high_error, powers, edit bits[half..])
}

// Multiplies x by powers[0] raised to the number that has these bits.
fn multiply_by_power<R: Ring>(edit ring: R, edit x: R.Element, powers: [R.Element], bits: [Bool]) {
  for i, is_set in bits {
    if is_set { ring.multiply(edit x, powers[i]) }
  }
}
