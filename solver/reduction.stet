// Cuts a description down to what it says about remainders by m.
//
// Adding multiples of m to an integer keeps its residue by the gcd of m and a piece's modulus, and
// can change the rest at will. The pieces' moduli are coprime, so each can be cut by itself.

part of descriptions

// What's left of a fork modulo a divisor of its modulus.
type Cut = one_class(Class) | two_sides(Fork)

// Whether one of the integers leaves the same remainder by m as x does.
pub spec fn Description.leaves(self, x: Int, m: Int) -> Bool {
  any y: Number { @has(y.value) and divides(m, x - y.value) }
}

pub spec fn Description.is_reduction_of(self, whole: Description, m: Int) -> Bool {
  opaque

  @is_sound()
    and divides(@fixed.modulus.value(), m)
    and every fork in @forks { divides(fork.modulus.value(), m) }
    and every x: Number { @has(x.value) == whole.leaves(x.value, m) }
}

// Describes the integers that leave the same remainder by m as one of these does.
pub fn Description.reduce(self, m: Nat) -> Description {
  proved require m.value() > 0
  claim if @is_sound() { result.is_reduction_of(self, m.value()) }

  residues = remainders(m, @forks.map(fork => fork.modulus))
  first = Class.around(@fixed.residue, greatest_common_divisor(m, @fixed.modulus))
  var settled = [first].list(), forks = List<Fork>()
  proof cut_fixed(settled[0], @first_forks(0), m.value())
  for i, fork in @forks {
    invariant not @is_sound() or are_cut_from(settled, forks, @first_forks(i), m.value())

    cut = fork.cut_to(greatest_common_divisor(residues[i], fork.modulus))
    proof if @is_sound() {
      same_gcd(fork.modulus.value(), m.value(), residues[i].value())
      cut_another(settled, forks, cut, @first_forks(i + 1), m.value())
    }

    match cut {
      :one_class(class) => settled.push(class)
      :two_sides(kept) => forks.push(kept)
    }
  }

  fixed = intersect(settled) catch _ { panic("classes with coprime moduli always meet") }
  proof if @is_sound() {
    all_are_cut(Description { fixed, forks }, settled, self, m.value())
  }

  Description { fixed, forks }
}

// Sides that become equal, or half of the divisor apart, are one class. As a fork, they'd count a
// solution twice, or hide a smaller period.
fn Fork.cut_to(self, divisor: Nat) -> Cut {
  claim result.is_left_of(self, divisor.value())

  (first, second) = (Class.around(@low, divisor), Class.around(@high, divisor))
  cut = Fork.between(first, second)
  gap = subtract(cut.high, cut.low)
  proof same_sides(cut, first, second, self)
  proof gap_decides(cut, gap, self)
  if gap.is_zero() {
    :one_class(Class { residue: cut.low, modulus: divisor })
  } else if gap.shl(1).compare(divisor) == 0 {
    :one_class(Class { residue: cut.low, modulus: gap })
  } else {
    :two_sides(cut)
  }
}
