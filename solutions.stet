// Solution sets, which can be counted, tested and walked without being listed.

part of congruence

// The integers that satisfy some conditions. There's always at least one.
pub type Solutions {
  // The combined modulus: the least common multiple of the conditions' moduli.
  pub readonly modulus: Nat,
  // The smallest step by which the solutions repeat. It divides the combined modulus.
  pub readonly period: Nat,
  fixed: Class,
}

// Returns how many solutions there are in 0..modulus.
pub fn Solutions.count(self) -> Nat { quotient(@modulus, @period) }

// Whether x is a solution. It may be negative, or beyond the combined modulus.
pub fn Solutions.has(self, x: any Whole) -> Bool {
  reduce_signed(x.as_integer(), @fixed.modulus) == @fixed.residue
}

// Goes through the solutions in 0..modulus, in ascending order.
pub fn Solutions.walk(self) -> Walk {
  Walk { modulus: @modulus, period: @period, current: @fixed.residue }
}

Solutions is Shown {
  fn text(self) -> Text { "x ≡ {@fixed.residue} (mod {@fixed.modulus})" }
}

// An iterator that works out each solution as it's asked for.
pub type Walk { modulus: Nat, period: Nat, current: Nat }

pub Walk is Iterator {
  fn next(edit self) -> Nat? {
    if @current.compare(@modulus) >= 0 { return none }

    following = @current.add(@period)
    replace(edit @current, following)
  }
}
