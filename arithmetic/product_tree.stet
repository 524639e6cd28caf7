// The products of a list of moduli, of its halves, of their halves and so on. Reducing a long
// number down the tree is much faster than dividing all of it by each modulus.

part proofs/product_tree

import big { Nat }
import ../proofs/divisibility { divides, shifted }
import ../proofs/primality { are_coprime, coprime_to_both, coprime_to_one, product_divides }
import ./naturals { is_residue, one, reduce }

pub type ProductTree { pub readonly product: Nat, pub readonly halves: Box<Halves>? }

// The left half has the first `size / 2` moduli.
pub data Halves { left: ProductTree, right: ProductTree }

pub spec fn product_of(moduli: [Nat]) -> Int {
  claim result >= 0
  claim if every modulus in moduli { modulus.value() > 0 } { result > 0 }

  last = moduli.last() else return 1
  product_of(moduli[..moduli.size - 1]) * last.value()
}

// Whether this is the tree of these moduli.
pub spec fn ProductTree.is_over(self, moduli: [Nat]) -> Bool {
  decreases moduli.size
  claim if result { @product.value() == product_of(moduli) }

  @product.value() == product_of(moduli) and match @halves {
    some(halves) => moduli.size >= 2
      and halves.left.is_over(moduli[..moduli.size / 2])
      and halves.right.is_over(moduli[moduli.size / 2..])
    none => moduli.size <= 1
  }
}

pub spec fn are_residues(residues: [Nat], n: Int, moduli: [Nat]) -> Bool {
  residues.size == moduli.size
    and every i in 0..moduli.size { is_residue(residues[i], n, moduli[i]) }
}

pub fn ProductTree.new(moduli: [Nat]) -> ProductTree {
  claim result.is_over(moduli)

  if moduli.size <= 1 {
    return ProductTree { product: moduli.first() else one(), halves: none }
  }

  proof product_splits(moduli, moduli.size / 2)

  // allow(may-not-terminate): each level halves the list.
  left = ProductTree(moduli[..moduli.size / 2])
  right = ProductTree(moduli[moduli.size / 2..])
  ProductTree { product: left.product.mul(right.product), halves: Box.of(Halves { left, right }) }
}

// Returns n's remainder by each modulus, in order. A tree of no moduli has the one modulus 1.
pub fn ProductTree.remainders(self, n: Nat, moduli: ProofOnly<List<Nat>>) -> List<Nat> {
  proved require @is_over(moduli)
  claim moduli.size == 0 or are_residues(result, n.value(), moduli)

  var found = List<Nat>()
  @push_remainders(n, edit found, moduli)
  found
}

fn ProductTree.push_remainders(self, n: Nat, edit found: List<Nat>, moduli: ProofOnly<List<Nat>>) {
  proved require @is_over(moduli)
  claim (old found).is_prefix_of(found)
  claim moduli.size == 0 or are_residues(found[old found.size..], n.value(), moduli)

  remainder = reduce(n, @product)
  if @halves is some(halves) {
    spec middle = moduli.size / 2
    halves.left.push_remainders(remainder, edit found, proof_only(moduli[..middle]))
    halves.right.push_remainders(remainder, edit found, proof_only(moduli[middle..]))
    proof {
      residues_of_remainder(found[old found.size..], n.value(), remainder.value(), moduli)
    }
  } else {
    found.push(remainder)
  }
}

// Up to this many bits, dividing a number by each modulus is quicker than building trees.
const short_bits = 1024

// Returns n's remainder by each modulus, in order, without a pass over all of a long n for each.
pub fn remainders(n: Nat, moduli: [Nat]) -> List<Nat> {
  claim are_residues(result, n.value(), moduli)

  if n.bit_length() <= short_bits { return moduli.map(modulus => reduce(n, modulus)) }

  var found = List<Nat>(), start = 0
  while start < moduli.size {
    end = batch_end(moduli, start, n.bit_length(), modulus => modulus.bit_length())
    ProductTree(moduli[start..end]).push_remainders(n, edit found, proof_only(moduli[start..end]))
    start = end
  }

  found
}

// Returns the end of the shortest batch from `start` whose items have this many bits in all.
pub fn batch_end<T>(items: [T], start: Int, wanted_bits: Int, bits_of: fn(T) -> Int) -> Int {
  claim if start < items.size and wanted_bits > 0 { start < result <= items.size }

  var end = start, bits = 0
  while end < items.size and bits < wanted_bits {
    bits += bits_of(items[end])
    end += 1
  }

  end
}
