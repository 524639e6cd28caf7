// The products of a list of moduli, of its halves, of their halves and so on. Reducing a long
// number down the tree is much faster than dividing all of it by each modulus.

import big { Nat }
import ./naturals { one, reduce }

pub type ProductTree { pub readonly product: Nat, pub readonly halves: Box<Halves>? }

// The left half has the first `size / 2` moduli.
pub data Halves { left: ProductTree, right: ProductTree }

pub fn ProductTree.new(moduli: [Nat]) -> ProductTree {
  if moduli.size <= 1 {
    return ProductTree { product: moduli.first() else one(), halves: none }
  }

  // allow(may-not-terminate): each level halves the list.
  left = ProductTree(moduli[..moduli.size / 2])
  right = ProductTree(moduli[moduli.size / 2..])
  ProductTree { product: left.product.mul(right.product), halves: Box.of(Halves { left, right }) }
}

// Returns n's remainder by each modulus, in order. A tree of no moduli has the one modulus 1.
pub fn ProductTree.remainders(self, n: Nat) -> List<Nat> {
  var found = List<Nat>()
  @push_remainders(n, edit found)
  found
}

fn ProductTree.push_remainders(self, n: Nat, edit found: List<Nat>) {
  remainder = reduce(n, @product)
  if @halves is some(halves) {
    halves.left.push_remainders(remainder, edit found)
    halves.right.push_remainders(remainder, edit found)
  } else {
    found.push(remainder)
  }
}
