import random
import ../test_helpers/numbers { awkward, awkward_positive, nat }
import ../test_helpers/residue_classes { class_of }

test "every small linear congruence agrees with a search" {
  for m in 1..=18 {
    for a in 0..m {
      for b in 0..m {
        found = List.filled_by(m, x => x).filter(x => a * x % m == b)
        expected = found.first().map(x => class_of(x, m / found.size))
        expect solve_linear(nat(a), nat(b), nat(m)) == expected
      }
    }
  }
}

test "every pair of small classes agrees with a search" {
  m = each(1..=12)
  n = each(1..=12)
  for a in 0..m {
    for b in 0..n {
      found = List.filled_by(m * n, x => x).filter(x => x % m == a and x % n == b)
      pair = [class_of(a, m), class_of(b, n)]
      expect pair[0].first_apart(pair) == if found.is_empty() { 1 } else { none }
      if found.is_empty() {
        expect intersect(pair) fails Disjoint { position: 1 }
      } else {
        expect intersect(pair) == class_of(found[0], m * n / found.size)
      }
    }
  }
}

expect intersect([]) == class_of(0, 1)

test "a long number is recovered from its remainders by moduli that share factors" (seed: Int) {
  var rng = random.new(seed), classes = List<Class>(), multiple = nat(1)
  x = awkward(edit rng, 60)
  for _ in 0..rng.below(40) {
    modulus = awkward_positive(edit rng, 2).mul(nat(1 + rng.below(100)))
    classes.push(Class { residue: reduce(x, modulus), modulus })
    multiple = quotient(multiple.mul(modulus), multiple.gcd(modulus))
  }

  expect intersect(classes) == Class { residue: reduce(x, multiple), modulus: multiple }
  expect least_common_multiple(classes.map(class => class.modulus)) == multiple
}

test "the first class that doesn't fit is named, wherever it is in a batch" {
  wrong = each(1..40)
  var classes = List.filled_by(40, i => class_of(0, 2 * (1000 + i)))
  classes[wrong].residue = nat(1)
  classes.push(class_of(1, 2))
  expect intersect(classes) fails Disjoint(found) and found.position == wrong
}
