// Small operations on long numbers that the big package leaves out.

import big { Integer, Nat, NatDivision }

pub fn one() -> Nat { Nat.from_u64(1) }

pub fn is_one(n: Nat) -> Bool { n.to_u64() == 1 }

pub fn divide(n: Nat, divisor: Nat) -> NatDivision {
  n.div_rem(divisor) else panic("a modulus is never zero")
}

pub fn quotient(n: Nat, divisor: Nat) -> Nat { divide(n, divisor).quotient }

pub fn reduce(n: Nat, modulus: Nat) -> Nat { divide(n, modulus).remainder }

// Returns the remainder in 0..modulus, whatever the sign of `n`.
pub fn reduce_signed(n: Integer, modulus: Nat) -> Nat {
  remainder = reduce(n.magnitude, modulus)
  if n.negative { negate_mod(remainder, modulus) } else { remainder }
}

// Returns a - b, where the caller knows that b is at most a.
pub fn subtract(a: Nat, b: Nat) -> Nat {
  a.checked_sub(b) else panic("the smaller number is subtracted from the larger")
}

// Returns -a, for an `a` that's below the modulus.
pub fn negate_mod(a: Nat, modulus: Nat) -> Nat {
  if a.is_zero() { Nat.zero() } else { subtract(modulus, a) }
}

// Returns a - b, for numbers that are below the modulus.
pub fn subtract_mod(a: Nat, b: Nat, modulus: Nat) -> Nat {
  a.checked_sub(b) else subtract(modulus, subtract(b, a))
}

pub fn multiply_mod(a: Nat, b: Nat, modulus: Nat) -> Nat { reduce(a.mul(b), modulus) }
