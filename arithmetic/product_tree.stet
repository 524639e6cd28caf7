// The products of a list of moduli, of its halves, of their halves and so on. Reducing a long
// number down the tree is much faster than dividing all of it by each modulus.

import big { Nat }
import ./naturals { one, reduce }

pub type ProductTree { pub readonly product: Nat, pub readonly halves: Box<Halves>? }

// The left half has the first `size / 2` moduli.
pub data Halves { left: ProductTree, right: ProductTree }

pub fn ProductTree.new(moduli: [Nat]) -> ProductTree {
  if moduli.size <= 1 {
    return ProductTree { product: moduli.first() else one(), halves: none }
  }

  // allow(may-not-terminate): each level halves the list.
  left = ProductTree(moduli[..moduli.size / 2])
  right = ProductTree(moduli[moduli.size / 2..])
  ProductTree { product: left.product.mul(right.product), halves: Box.of(Halves { left, right }) }
}

// Returns n's remainder by each modulus, in order. A tree of no moduli has the one modulus 1.
pub fn ProductTree.remainders(self, n: Nat) -> List<Nat> {
  var found = List<Nat>()
  @push_remainders(n, edit found)
  found
}

fn ProductTree.push_remainders(self, n: Nat, edit found: List<Nat>) {
  remainder = reduce(n, @product)
  if @halves is some(halves) {
    halves.left.push_remainders(remainder, edit found)
    halves.right.push_remainders(remainder, edit found)
  } else {
    found.push(remainder)
  }
}

// Up to this many limbs, dividing a number by each modulus is quicker than building trees.
const short_limbs = 16

// Returns n's remainder by each modulus, in order, without a pass over all of a long n for each.
pub fn remainders(n: Nat, moduli: [Nat]) -> List<Nat> {
  if n.limbs.size <= short_limbs { return moduli.map(modulus => reduce(n, modulus)) }

  var found = List<Nat>(), start = 0
  while start < moduli.size {
    end = batch_end(moduli, start, n.bit_length(), modulus => modulus.bit_length())
    ProductTree(moduli[start..end]).push_remainders(n, edit found)
    start = end
  }

  found
}

// Returns the end of the shortest batch from `start` whose items have this many bits in all.
pub fn batch_end<T>(items: [T], start: Int, wanted_bits: Int, bits_of: fn(T) -> Int) -> Int {
  var end = start, bits = 0
  while end < items.size and bits < wanted_bits {
    bits += bits_of(items[end])
    end += 1
  }

  end
}
