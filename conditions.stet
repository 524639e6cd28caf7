// The conditions that a caller can set.

part of congruence

// Wherever the package takes a number, it takes an Int, a big.Integer or a big.Nat.
pub trait Whole { as_integer(self) -> Integer uses nothing }

pub Int is Whole {
  fn as_integer(self) -> Integer { Integer.from_int(self) }
}

pub Integer is Whole {
  fn as_integer(self) -> Integer { self }
}

pub Nat is Whole {
  fn as_integer(self) -> Integer { @to_integer() }
}

// Why a modulus was refused, with the number that's at fault.
pub type BadModulus = not_positive(Integer) | not_prime(Integer)

BadModulus is Shown {
  fn text(self) -> Text {
    match self {
      :not_positive(modulus) => "a modulus has to be positive, and {modulus} isn't"
      :not_prime(factor) => "a modulus's factors have to be prime, and {factor} isn't"
    }
  }
}

fn positive_modulus(take modulus: Integer) -> Nat fails BadModulus {
  claim fails == (modulus.value() < 1)
  claim if succeeds { result.value() == modulus.value() }
  claim if fails BadModulus(refusal) { refusal == :not_positive(modulus) }

  if modulus.sign() <= 0 { fail :not_positive(modulus) }
  modulus.magnitude
}

// A modulus with its prime factors. Checking them can take longer than finding a square root does,
// so make one of these for all the conditions that share it.
pub type Factored { pub readonly value: Nat, powers: List<PrimePower> } where not value.is_zero()
  claim is_factoring(@powers, @value)

// Whether the factors, which passed the prime test, really are prime.
pub spec fn Factored.has_true_primes(self) -> Bool {
  every power in @powers { power.is_genuine() }
}

// Makes a modulus from pairs of a prime and its exponent, so 360 is [(2, 3), (3, 2), (5, 1)]. They
// can be in any order, and a prime can be repeated.
pub fn factored<Prime: Whole>(factors: [(Prime, Size)]) -> Factored fails BadModulus {
  spec given = factors.map(((factor, exponent)) => (factor.as_integer().magnitude, exponent))
  spec are_prime = every (factor, _) in factors { is_truly_prime(factor.as_integer().value()) }

  claim succeeds == every (factor, _) in factors { passes_as_prime(factor.as_integer()) }
  claim if succeeds { result.value.value() == product_of_powers(given) }
  claim if succeeds and are_prime { result.has_true_primes() }

  var exponents = Map<Nat, Size>()
  for i, (factor, exponent) in factors {
    invariant every known, _ in exponents {
      is_prime(known) and (not are_prime or is_truly_prime(known.value()))
    }

    invariant product_of_powers(pairs_of(exponents.entry_list())) == product_of_powers(given[..i])

    signed = factor.as_integer()
    prime = signed.magnitude
    if signed.negative or not (exponents.has(prime) or is_prime(prime)) { fail :not_prime(signed) }

    spec before = pairs_of(exponents.entry_list())
    exponents.get_or_insert(prime, 0) += exponent
    proof raise_one(
      pairs_of(exponents.entry_list()),
      before,
      before.find_where(pair => pair.0 == prime) else before.size,
      prime,
      exponent,
    )
  }

  spec all = exponents.entry_list()
  exponents.retain((_, exponent) => exponent > 0)
  powers = exponents.map((prime, exponent) => PrimePower(prime, exponent))
  proof drop_zero_exponents(powers, exponents.entry_list(), all)
  Factored { value: ProductTree(powers.map(power => power.value)).product, powers }
}

spec fn passes_as_prime(n: Integer) -> Bool { not n.negative and is_prime(n.magnitude) }

// One congruence in the unknown x. Its coefficients may be negative, or larger than its modulus.
pub type Condition { equation: Equation, pub readonly modulus: Nat } where not modulus.is_zero()
  claim if @equation is :quadratic(_, powers) { is_factoring(powers, @modulus) }

pub spec fn Condition.is_met_by(self, x: Int) -> Bool {
  divides(@modulus.value(), @equation.exact_difference(x))
}

// Whether it's met by just the x for which a x² + b x + c is a multiple of its modulus.
pub spec fn Condition.means(self, a: Int, b: Int, c: Int) -> Bool {
  every x: Number {
    @is_met_by(x.value) == divides(@modulus.value(), a * x.value * x.value + b * x.value + c)
  }
}

// A linear condition has no primes, so this is true of it.
pub spec fn Condition.has_true_primes(self) -> Bool {
  :quadratic(_, powers) = @equation else return true
  every power in powers { power.is_genuine() }
}

pub spec fn Condition.is_linear(self) -> Bool { @equation is :linear(_) }

type Equation = linear(Linear) | quadratic(Quadratic, List<PrimePower>)

// a x = b
type Linear { a: Integer, b: Integer }

// a x² + b x + c = 0
type Quadratic { a: Integer, b: Integer, c: Integer }

// The condition x ≡ residue (mod modulus).
pub fn remainder(residue: any Whole, modulus: any Whole) -> Condition fails BadModulus {
  claim fails == (modulus.as_integer().value() <= 0)
  claim if succeeds {
    result.modulus.value() == modulus.as_integer().value() and result.has_true_primes()
  }

  claim if succeeds {
    result.is_linear() and result.means(0, 1, -residue.as_integer().value())
  }

  linear(1, residue, modulus)
}

// The condition a x ≡ b (mod modulus).
pub fn linear(a: any Whole, b: any Whole, modulus: any Whole) -> Condition fails BadModulus {
  claim fails == (modulus.as_integer().value() <= 0)
  claim if succeeds {
    result.modulus.value() == modulus.as_integer().value() and result.has_true_primes()
  }

  claim if succeeds {
    result.means(0, a.as_integer().value(), -b.as_integer().value())
  }

  checked = positive_modulus(modulus.as_integer())
  equation = Linear { a: a.as_integer(), b: b.as_integer() }
  Condition { equation: :linear(equation), modulus: checked }
}

// The condition x² ≡ residue (mod modulus).
pub fn square(residue: any Whole, modulus: Factored) -> Condition {
  claim result.modulus == modulus.value and result.has_true_primes() == modulus.has_true_primes()
  claim result.means(1, 0, -residue.as_integer().value())

  quadratic(1, 0, residue.as_integer().neg(), modulus)
}

// The condition a x² + b x + c ≡ 0 (mod modulus). Any coefficient may share factors with the
// modulus, or be 0.
pub fn quadratic(a: any Whole, b: any Whole, c: any Whole, modulus: Factored) -> Condition {
  claim result.modulus == modulus.value and result.has_true_primes() == modulus.has_true_primes()
  claim result.means(a.as_integer().value(), b.as_integer().value(), c.as_integer().value())

  polynomial = Quadratic { a: a.as_integer(), b: b.as_integer(), c: c.as_integer() }
  Condition { equation: :quadratic(polynomial, modulus.powers), modulus: modulus.value }
}

// Whether x satisfies the condition, found by substituting it.
pub fn Condition.holds(self, x: any Whole) -> Bool {
  claim result == (@equation.exact_difference(x.as_integer().value()) % @modulus.value() == 0)
  claim result == @is_met_by(x.as_integer().value())

  division = @equation.difference_at(x.as_integer()).magnitude.div_rem(@modulus)
    else panic("a modulus is never zero")
  division.remainder.is_zero()
}

// Returns the left side minus the right.
fn Equation.difference_at(self, x: Integer) -> Integer {
  claim result.value() == @exact_difference(x.value())

  match self {
    :linear(Linear { a, b }) => a.mul(x).sub(b)
    :quadratic(Quadratic { a, b, c }, _) => a.mul(x).add(b).mul(x).add(c)
  }
}

spec fn Equation.exact_difference(self, x: Int) -> Int {
  match self {
    :linear(Linear { a, b }) => a.value() * x - b.value()
    :quadratic(Quadratic { a, b, c }, _) => a.value() * x * x + b.value() * x + c.value()
  }
}

Condition is Shown {
  fn text(self) -> Text {
    match @equation {
      :linear(Linear { a, b }) => "{term(a, "x")} ≡ {b} (mod {@modulus})"
      :quadratic(Quadratic { a, b, c }, _) => {
        sign = if b.negative { "-" } else { "+" }
        middle = if b.is_zero() { "" } else { " {sign} {term(b.abs(), "x")}" }
        "{term(a, "x²")}{middle} ≡ {c.neg()} (mod {@modulus})"
      }
    }
  }
}

fn term(coefficient: Integer, power: Str) -> Text {
  match coefficient.to_int() {
    some(1) => "{power}"
    some(-1) => "-{power}"
    else => "{coefficient}{power}"
  }
}
