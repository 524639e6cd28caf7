// Systems that are too large to search.

import big { Integer, Nat }
import congruence { Condition, factored, linear, quadratic, remainder, solve, square }
import random
import ../arithmetic/samples {
  awkward, awkward_positive, is_prime_by_trial, large_primes, mersenne, nat,
}
import ./model { solved }

// Returns a condition that x satisfies, whose modulus is likely to share factors with others.
fn planted(edit rng: random.Rng, x: Integer) -> Condition {
  primes = [nat(2), nat(2), nat(3), nat(5)] + large_primes()[..5]
  modulus = factored(List.filled_by(3, _ => (primes[rng.below(primes.size)], Size(rng.below(5)))))
  a = awkward(edit rng, 3).mul(primes[rng.below(primes.size)]).to_integer()

  // The second root is close to x at some of the primes.
  other = x.add(modulus.value.gcd(nat(30).pow(rng.below(4))).mul(awkward(edit rng, 2)).to_integer())
  match rng.below(3) {
    0 => linear(a, a.mul(x), modulus.value.mul(awkward_positive(edit rng, 2)))
    1 => square(x.mul(x), modulus)
    else => quadratic(a, a.mul(x.add(other)).neg(), a.mul(x).mul(other), modulus)
  }
}

test "a planted solution is found, and what's walked satisfies every condition" (seed: Int) {
  var rng = random.new(seed)
  x = awkward(edit rng, 12).to_integer().neg()
  conditions = List.filled_by(1 + rng.below(6), _ => planted(edit rng, x))
  solutions = solved(conditions)
  expect solutions.has(x)

  var multiple = nat(1)
  for condition in conditions {
    product = multiple.mul(condition.modulus)
    multiple =
      product.div_rem(multiple.gcd(condition.modulus))?.quotient else panic("it's positive")
  }

  expect solutions.modulus == multiple

  var seen = Set<Nat>()
  for y in solutions.walk() {
    expect conditions.all(condition => condition.holds(y)) and solutions.has(y)
    expect y.compare(multiple) < 0 and not seen.has(y)
    near = y.add(solutions.period.shr(1))
    expect solutions.has(near) == conditions.all(condition => condition.holds(near))
    seen.add(y)
    if seen.size == 40 { return }
  }

  expect nat(seen.size) == solutions.count()
}

test "one condition from another solution is in any conflict, and each one named is needed" (
  seed: Int,
) {
  var rng = random.new(seed)
  x = awkward(edit rng, 12).to_integer()
  var conditions = List.filled_by(8, _ => planted(edit rng, x))
  stranger = rng.below(8)
  conditions[stranger] = planted(edit rng, x.add_int(1 + rng.below(100)))

  match solve(conditions) {
    :solutions(solutions) => {
      expect solutions.walk().first() is some(y) and conditions.all(each => each.holds(y))
    }
    :conflict(positions) => {
      named = positions.map(position => conditions[position])
      expect positions.has(stranger) and solve(named) is :conflict(_)
      for i in 0..named.size {
        rest = named[..i] + named[i + 1..]
        expect solved(rest).walk().first() is some(y) and rest.all(each => each.holds(y))
      }
    }
  }
}

test "1 has 2^302 square roots modulo 8 times the first 300 odd primes" {
  var factors: List<(Int, Size)> = [(2, 3)]
  for n in 3..=1993 {
    if is_prime_by_trial(n) { factors.push((n, 1)) }
  }

  solutions = solved([square(1, factored(factors))])
  expect solutions.count() == nat(1).shl(302)
  expect solutions.has(-1) and not solutions.has(1 + 2 * 1993)
}

test "0 has 2^500 square roots modulo 2^1001" {
  solutions = solved([square(0, factored([(2, 1001)]))])
  expect solutions.count() == nat(1).shl(500)
  expect solutions.walk().get(1) == nat(1).shl(501)
}

// Returns the smallest solution and the count, for comparing with what SymPy 1.14 gave.
fn summary(conditions: [Condition]) -> Text {
  solutions = solved(conditions)
  var all = solutions.walk().list()
  all.sort_with((a, b) => a.compare(b) < 0)
  "{all[0]} of {solutions.count()}"
}

test "long answers agree with SymPy" {
  p224 = factored([(mersenne(128).shl(96).add(nat(1)), 1)])
  expect summary([square(3, p224)])
    == "9015725065917565633219726434737948404728483563705112410022379292544 of 2"
  expect solve([square(11, p224)]) is :conflict([0])
  expect summary([square(-7, factored([(2, 200)]))])
    == "205248406662437411516062581044715055490910841870815789105333 of 4"
  expect summary([square(-1, factored([(5, 60)]))])
    == "109128988751247057729750087150218629186432 of 2"
  expect summary([square(272, factored([(2, 70)]))]) == "38517325864295504804 of 16"

  two_primes = factored([(mersenne(127), 1), (mersenne(61), 1)])
  expect summary([square(2, two_primes)])
    == "75932682294689699786747425638942802275220832348167259698 of 4"

  first = nat(10).pow(20).add(nat(1))
  pair = [
    remainder(first, nat(6).pow(30)),
    remainder(first.add(nat(12345).shl(30)), nat(10).pow(25)),
  ]
  expect summary(pair) == "4528878585214080000100000013255342817281 of 1"
}
