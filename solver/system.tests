import ../test_helpers/numbers { nat }
import ../test_helpers/residue_classes { class_of }

fn linear_part(position: Int, residue: Int, modulus: Int) -> LinearPart {
  LinearPart { position, modulus: nat(modulus), class: class_of(residue, modulus) }
}

fn prime_part(position: Int, prime: Int, residues: [Int], modulus: Int) -> PrimePart {
  roots = residues.map(residue => class_of(residue, modulus))
  PrimePart { position, prime: nat(prime), modulus: nat(modulus), roots }
}

test "a linear condition settles one prime, and is implied by the fork at another" {
  system = System {
    linear: [linear_part(0, 1, 3 * 5 * 7)],
    quadratic: [prime_part(1, 5, [1, 24], 25), prime_part(1, 3, [7, 4], 9)],
  }

  forks = [Fork { low: nat(4), high: nat(7), modulus: nat(9) }].list()
  expect system.solve() == Description { fixed: class_of(1, 25 * 7), forks }
}

test "three conditions can conflict though no two of them do" {
  quadratic =
    [prime_part(0, 5, [1, 2], 5), prime_part(1, 5, [2, 3], 5), prime_part(2, 5, [1, 3], 5)].list()
  expect System { quadratic }.solve() fails Conflict { positions: [0, 1, 2] }
}

test "a pair is named if it conflicts at a later prime than its triple" {
  quadratic = [
    prime_part(0, 5, [1, 2], 5),
    prime_part(1, 5, [2, 3], 5),
    prime_part(2, 5, [1, 3], 5),
    prime_part(0, 7, [1], 7),
    prime_part(2, 7, [2], 7),
  ].list()

  expect System { quadratic }.solve() fails Conflict { positions: [0, 2] }
}
