// Cuts a description down to what it says about remainders by m.
//
// Adding multiples of m to an integer keeps its residue by the gcd of m and a piece's modulus, and
// can change the rest at will. The pieces' moduli are coprime, so each can be cut by itself.

part of system

// What's left of a fork modulo a divisor of its modulus.
type Cut = one_class(Class) | two_sides(Fork)

// Describes the integers that leave the same remainder by m as one of these does.
pub fn Description.reduce(self, m: Nat) -> Description {
  residues = remainders(m, @forks.map(fork => fork.modulus))
  first = Class.around(@fixed.residue, greatest_common_divisor(m, @fixed.modulus))
  var settled = [first].list(), forks = List<Fork>()
  for i, fork in @forks {
    match fork.cut_to(greatest_common_divisor(residues[i], fork.modulus)) {
      :one_class(class) => settled.push(class)
      :two_sides(kept) => forks.push(kept)
    }
  }

  fixed = intersect(settled) catch _ { panic("classes with coprime moduli always meet") }
  Description { fixed, forks }
}

// Sides that become equal, or half of the divisor apart, are one class. As a fork, they'd count a
// solution twice, or hide a smaller period.
fn Fork.cut_to(self, divisor: Nat) -> Cut {
  claim result.is_left_of(self, divisor.value())

  (first, second) = (Class.around(@low, divisor), Class.around(@high, divisor))
  cut = Fork.between(first, second)
  gap = subtract(cut.high, cut.low)
  proof same_sides(cut, first, second, self)
  proof gap_decides(cut, gap, self)
  if gap.is_zero() {
    :one_class(Class { residue: cut.low, modulus: divisor })
  } else if gap.shl(1).compare(divisor) == 0 {
    :one_class(Class { residue: cut.low, modulus: gap })
  } else {
    :two_sides(cut)
  }
}
