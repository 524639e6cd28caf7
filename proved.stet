// A condition means what its name says. The tests rely on that when they use `holds` to judge the
// solver's answers.

import big { Integer }
import ./congruence { Factored, linear, quadratic, remainder, square }

pub proof fn remainder_is_exact(residue: Integer, modulus: Integer, x: Integer) {
  require modulus.value() > 0
  claim remainder(residue, modulus).holds(x)
    == ((x.value() - residue.value()) % modulus.value() == 0)
}

pub proof fn linear_is_exact(a: Integer, b: Integer, modulus: Integer, x: Integer) {
  require modulus.value() > 0
  claim linear(a, b, modulus).holds(x)
    == ((a.value() * x.value() - b.value()) % modulus.value() == 0)
}

pub proof fn square_is_exact(residue: Integer, modulus: Factored, x: Integer) {
  claim square(residue, modulus).holds(x)
    == ((x.value() * x.value() - residue.value()) % modulus.value.value() == 0)
}

pub proof fn quadratic_is_exact(a: Integer, b: Integer, c: Integer, modulus: Factored, x: Integer) {
  spec total = a.value() * x.value() * x.value() + b.value() * x.value() + c.value()

  claim quadratic(a, b, c, modulus).holds(x) == (total % modulus.value.value() == 0)
}
