import random
import ../arithmetic/samples { awkward_positive, large_primes, nat }

// Lists the members of the classes below m. One that's in two classes is listed twice.
fn members(roots: [Class], m: Int) -> List<Int> {
  var found = List<Int>()
  for root in roots {
    var x = root.residue
    while x.to_u64() is some(small) and small < m {
      found.push(Int(small))
      x = x.add(root.modulus)
    }
  }

  found.sorted()
}

test "every square root modulo a small prime power agrees with a search" {
  (p, largest) = each((2, 9), (3, 6), (5, 4), (7, 3), (17, 2))
  for k in 1..=largest {
    m = p.pow(k)
    var expected = List.filled(m, List<Int>())
    for y in 0..m { expected[y * y % m].push(y) }
    for n in 0..m {
      expect members(square_roots(nat(n), PrimePower(nat(p), k)), m) == expected[n]
    }
  }
}

test "a long root is found again from its square, however often the prime divides it" (seed: Int) {
  var rng = random.new(seed)
  for prime in [nat(2), nat(3), nat(5)] + large_primes() {
    exponent = 1 + rng.below(900 / prime.bit_length())
    modulus = PrimePower(prime, exponent)
    y = awkward_positive(edit rng, 15).mul(prime.pow(rng.below(exponent) / 2))
    n = multiply_mod(y, y, modulus.value)

    roots = square_roots(n, modulus)
    expect roots.count(root => reduce(y, root.modulus) == root.residue) == 1
    for root in roots {
      other = root.residue.add(root.modulus.mul(awkward_positive(edit rng, 2)))
      expect multiply_mod(other, other, modulus.value) == n
    }
  }
}
