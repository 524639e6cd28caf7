// Works out the least common multiple of a system's moduli.

part of system

// Whether n is a multiple of every condition's modulus.
pub spec fn System.has_multiple(self, n: Int) -> Bool {
  every each in @linear { divides(each.modulus.value(), n) }
    and every each in @quadratic { divides(each.modulus.value(), n) }
}

// Whether n is a multiple of every class's modulus.
pub spec fn System.has_period(self, n: Int) -> Bool {
  every each in @linear { divides(each.class.modulus.value(), n) }
    and every each in @quadratic { divides(each.period(), n) }
}

// Returns the least common multiple of the conditions' moduli, given the solutions' period. Most
// parts have the same modulus as their classes, so it already divides the period.
pub fn System.combined_modulus(self, period: Nat) -> Nat {
  claim if @has_period(period.value()) { divides(period.value(), result.value()) }

  claim if @has_period(period.value()) {
    every n: Number {
      divides(result.value(), n.value)
        == (divides(period.value(), n.value) and @has_multiple(n.value))
    }
  }

  spec repeats = @has_period(period.value())
  var moduli = [period].list()
  for i, each in @linear {
    invariant not repeats or have_multiples_of(moduli, period, @first_parts(i, 0))

    proof if repeats {
      next_modulus(moduli, period, @first_parts(i, 0), @first_parts(i + 1, 0), each.modulus)
    }

    if each.modulus != each.class.modulus { moduli.push(each.modulus) }
  }

  spec all = @linear.size
  for i, each in @quadratic {
    invariant not repeats or have_multiples_of(moduli, period, @first_parts(all, i))

    if each.modulus != each.roots[0].modulus { moduli.push(each.modulus) }
  }

  least_common_multiple(moduli)
}
