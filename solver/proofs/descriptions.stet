// Why a description has a member, and why it repeats by its period.

part of descriptions

// A description is never empty.
pub spec fn Description.member(self) -> Number {
  opaque

  require @is_sound()
  claim @has(result.value)

  classes = [@fixed] + @forks.map(fork => Class { residue: fork.low, modulus: fork.modulus })
  prove classes[0] == @fixed
  prove every i, fork in @forks {
    classes[i + 1].residue == fork.low and classes[i + 1].modulus == fork.modulus
  }

  common_member(classes)
}

pub proof fn Description.repeats(self, x: Int, y: Int) {
  require divides(@period(), x - y)
  claim @fixed.has(x) == @fixed.has(y) and every fork in @forks {
    fork.has(x) == fork.has(y) and divides(fork.modulus.value(), x - y)
  }

  prove every i, fork in @forks {
    fork.has(x) == fork.has(y) and divides(fork.modulus.value(), x - y)
  } by {
    divides_product(moduli_of(@forks), i)
    shifted(fork.modulus.value(), x - fork.low.value(), y - fork.low.value(), 1, x - y)
    shifted(fork.modulus.value(), x - fork.high.value(), y - fork.high.value(), 1, x - y)
  }
}

pub proof fn Description.period_divides(self, n: Int) {
  require @is_sound(),
    divides(@fixed.modulus.value(), n),
    every fork in @forks { divides(fork.modulus.value(), n) }
  claim divides(@period(), n)

  each_divides(moduli_of(@forks), n)
  prove every fork in @forks { are_coprime(@fixed.modulus.value(), fork.modulus.value()) } by {
    coprime_both_ways(fork.modulus.value(), @fixed.modulus.value())
  }

  coprime_to_product(@fixed.modulus.value(), moduli_of(@forks))
  product_divides(@fixed.modulus.value(), product_of(moduli_of(@forks)), n)
}
