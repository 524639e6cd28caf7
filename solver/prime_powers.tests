import random
import ../test_helpers/numbers { awkward_positive, large_primes, nat }

// Lists the members of the classes below m. One that's in two classes is listed twice.
fn members(roots: [Class], m: Int) -> List<Int> {
  var found = List<Int>()
  for root in roots {
    var x = root.residue
    while x.to_u64() is some(small) and small < m {
      found.push(Int(small))
      x = x.add(root.modulus)
    }
  }

  found.sorted()
}

test "every square root modulo a small prime power agrees with a search" {
  (p, largest) = each((2, 9), (3, 6), (5, 4), (7, 3), (17, 2))
  for k in 1..=largest {
    m = p.pow(k)
    var expected = List.filled(m, List<Int>())
    for y in 0..m { expected[y * y % m].push(y) }
    for n in 0..m {
      expect members(square_roots(nat(n), PrimePower(nat(p), k)), m) == expected[n]
    }
  }
}

test "a long root is found again from its square, however often the prime divides it" (seed: Int) {
  var rng = random.new(seed)
  for prime in [nat(2), nat(3), nat(5)] + large_primes() {
    exponent = 1 + rng.below(900 / prime.bit_length())
    modulus = PrimePower(prime, exponent)
    y = awkward_positive(edit rng, 15).mul(prime.pow(rng.below(exponent) / 2))
    n = multiply_mod(y, y, modulus.value)

    roots = square_roots(n, modulus)
    expect roots.count(root => reduce(y, root.modulus) == root.residue) == 1
    for root in roots {
      other = root.residue.add(root.modulus.mul(awkward_positive(edit rng, 2)))
      expect multiply_mod(other, other, modulus.value) == n
    }
  }
}

fn expect_roots_as_searched(a: Int, b: Int, c: Int, p: Int, k: Size) {
  m = p.pow(k)
  modulus = PrimePower(nat(p), k)
  roots = quadratic_roots(nat(a.floor_mod(m)), nat(b.floor_mod(m)), nat(c.floor_mod(m)), modulus)
  expect members(roots, m)
    == List.filled_by(m, x => x).filter(x => (a * x * x + b * x + c) % m == 0)
  expect roots.size <= 2 and roots.all(root => root.modulus == roots[0].modulus)
}

test "every quadratic modulo a tiny prime power agrees with a search" {
  (p, k) =
    each((2, 1), (2, 2), (2, 3), (2, 4), (2, 5), (3, 1), (3, 2), (3, 3), (5, 1), (5, 2), (7, 1))
  m = p.pow(k)
  for a in 0..m {
    for b in 0..m {
      for c in 0..m { expect_roots_as_searched(a, b, c, p, k) }
    }
  }
}

test "quadratics whose coefficients and roots share the prime agree with a search" (seed: Int) {
  var rng = random.new(seed)
  for (p, k) in [(2, 10), (3, 6), (5, 4)] {
    [a, b, c] = List.filled_by(3, _ => rng.between(-30, 30) * p.pow(rng.below(k)))
      else panic("three were made")
    x = rng.between(-99, 99)
    expect_roots_as_searched(a, b, c, p, k)

    // This is a (X - x) (X - x - b), whose roots are close when the prime divides b.
    expect_roots_as_searched(a, -a * (2 * x + b), a * x * (x + b), p, k)
  }
}
