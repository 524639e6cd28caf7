// Why a remainder by a product can stand in for the number itself.

part of product_tree

proof fn product_splits(moduli: [Nat], at: Int) {
  require 0 <= at <= moduli.size
  claim product_of(moduli) == product_of(moduli[..at]) * product_of(moduli[at..])

  if at < moduli.size { product_splits(moduli[..moduli.size - 1], at) }
}

pub proof fn divides_product(moduli: [Nat], i: Int) {
  require 0 <= i < moduli.size, product_of(moduli) > 0
  claim divides(moduli[i].value(), product_of(moduli))

  product_splits(moduli, i + 1)
}

proof fn residues_of_remainder(residues: [Nat], n: Int, remainder: Int, moduli: [Nat]) {
  require are_residues(residues, remainder, moduli), divides(product_of(moduli), n - remainder)
  claim are_residues(residues, n, moduli)

  prove every i in 0..moduli.size { is_residue(residues[i], n, moduli[i]) } by {
    divides_product(moduli, i)
    shifted(
      moduli[i].value(),
      n - residues[i].value(),
      remainder - residues[i].value(),
      1,
      n - remainder,
    )
  }
}

pub proof fn coprime_to_product(n: Int, moduli: [Nat]) {
  require every modulus in moduli { are_coprime(n, modulus.value()) }
  claim are_coprime(n, product_of(moduli))

  coprime_to_one(n)
  if moduli.last() is some(last) {
    coprime_to_product(n, moduli[..moduli.size - 1])
    coprime_to_both(n, product_of(moduli[..moduli.size - 1]), last.value())
  }
}

pub spec fn are_all_coprime(moduli: [Nat]) -> Bool {
  every i, modulus in moduli {
    modulus.value() > 0 and every j in 0..i { are_coprime(modulus.value(), moduli[j].value()) }
  }
}

pub proof fn each_divides(moduli: [Nat], n: Int) {
  require are_all_coprime(moduli)
  claim divides(product_of(moduli), n) == every modulus in moduli { divides(modulus.value(), n) }

  if moduli.last() is some(last) {
    others = moduli[..moduli.size - 1]
    each_divides(others, n)
    coprime_to_product(last.value(), others)
    product_divides(last.value(), product_of(others), n)
  }
}
