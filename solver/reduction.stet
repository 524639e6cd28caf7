// Cuts a description down to what it says about remainders by m.
//
// Adding multiples of m to an integer keeps its residue by the gcd of m and a piece's modulus, and
// can change the rest at will. The pieces' moduli are coprime, so each can be cut by itself.

part of system

// What's left of a fork modulo a divisor of its modulus.
type Cut = one_class(Class) | two_sides(Fork)

// Describes the integers that leave the same remainder by m as one of these does.
pub fn Description.reduce(self, m: Nat) -> Description {
  residues = remainders(m, @forks.map(fork => fork.modulus))
  first = Class.around(@fixed.residue, greatest_common_divisor(m, @fixed.modulus))
  var settled = [first].list(), forks = List<Fork>()
  for i, fork in @forks {
    match fork.cut_to(greatest_common_divisor(residues[i], fork.modulus)) {
      :one_class(class) => settled.push(class)
      :two_sides(kept) => forks.push(kept)
    }
  }

  fixed = intersect(settled) catch _ { panic("classes with coprime moduli always meet") }
  Description { fixed, forks }
}

// Sides that become equal, or half of the divisor apart, are one class. As a fork, they'd count a
// solution twice, or hide a smaller period.
fn Fork.cut_to(self, divisor: Nat) -> Cut {
  cut = Fork.between(Class.around(@low, divisor), Class.around(@high, divisor))
  gap = subtract(cut.high, cut.low)
  if gap.is_zero() { return :one_class(Class.around(cut.low, divisor)) }
  if gap.shl(1) == divisor { return :one_class(Class.around(cut.low, gap)) }
  :two_sides(cut)
}
