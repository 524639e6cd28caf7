// Square roots modulo an odd prime, by the Tonelli-Shanks method.
//
// Write p - 1 = q 2^s with q odd. For a unit u, the guess u^((q - 1) / 2) is the inverse of a
// square root apart from the error u^q, whose order divides 2^s. The method cancels that error with
// powers of a generator of order 2^s. The textbook finds them a bit at a time, with up to s² / 2
// squarings. Here they're found by halves, with about s log s.

import big { Nat }
import ./naturals { is_one, multiply_mod, one, power_mod, split_twos, subtract }
import ./primes { jacobi }
import ./rings { LongRing, Ring, WordRing }

// Returns a z with unit * z² = 1, or none if the unit isn't a square. The root itself is unit * z.
// The inverse is returned because it can be lifted to powers of the prime without dividing.
pub fn inverse_square_root(unit: Nat, prime: Nat) -> Nat? {
  require prime.is_odd(), not unit.is_zero(), unit.compare(prime) < 0

  if is_one(unit) { return one() }

  if prime.to_u64() is some(word) {
    inverse_root_in(WordRing(word), unit, prime)
  } else {
    inverse_root_in(LongRing(prime), unit, prime)
  }
}

fn inverse_root_in<R: Ring>(take ring: R, unit: Nat, prime: Nat) -> Nat? {
  order = split_twos(subtract(prime, one()))
  guess = power_mod(unit, order.rest.shr(1), prime)
  error = multiply_mod(multiply_mod(guess, guess, prime), unit, prime)
  if is_one(error) { return guess }
  if order.exponent == 1 { return none }

  // Item i is the generator to the power 2^i, and so the last is 1.
  var powers = [ring.element(power_mod(first_non_square(prime), order.rest, prime))].list()
  for i in 0..order.exponent {
    var next = powers[i]
    ring.square(edit next)
    powers.push(next)
  }

  var bits = List.filled(order.exponent, false)
  find_canceling_power(edit ring, ring.element(error), powers, edit bits)

  // The guess is squared in the error, so it needs half of that power.
  if bits[0] { return none }
  var root = ring.element(guess)
  multiply_by_power(edit ring, edit root, powers, bits[1..])
  ring.residue(root)
}

fn first_non_square(prime: Nat) -> Nat {
  var candidate = u64(2)
  while jacobi(candidate, prime) != -1 { candidate += 1 }
  Nat.from_u64(candidate)
}

// The error's order divides 2^n, where n is the number of bits, and they all start as false. This
// sets them, lowest first, to the power of the generator of order 2^n that is the error's inverse.
fn find_canceling_power<R: Ring>(
  edit ring: R,
  take error: R.Element,
  powers: [R.Element],
  edit bits: [Bool],
) {
  last = powers.size - 1
  if error == powers[last] { return }
  if bits.size == 1 {
    bits[0] = true
    return
  }

  // Each squaring shifts a high bit out of the power, until only the low half is left.
  half = bits.size / 2
  var low_error = copy error
  for _ in half..bits.size { ring.square(edit low_error) }

  // allow(may-not-terminate): each level halves the bits, and there's always at least one.
  find_canceling_power(edit ring, low_error, powers, edit bits[..half])

  var high_error = take error
  multiply_by_power(edit ring, edit high_error, powers[last - bits.size..], bits[..half])
  find_canceling_power(edit ring, high_error, powers, edit bits[half..])
}

// Multiplies x by powers[0] raised to the number that has these bits.
fn multiply_by_power<R: Ring>(edit ring: R, edit x: R.Element, powers: [R.Element], bits: [Bool]) {
  for i, is_set in bits {
    if is_set { ring.multiply(edit x, powers[i]) }
  }
}
