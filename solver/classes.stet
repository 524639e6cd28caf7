// Residue classes: solving a linear congruence, and the Chinese remainder theorem for moduli that
// may share factors.

import big { Nat }
import ../arithmetic/euclid { extended_gcd }
import ../arithmetic/naturals { divide, is_one, multiply_mod, one, quotient, reduce, subtract_mod }
import ../arithmetic/product_tree { ProductTree, batch_end, remainders }

// The integers that leave this residue.
pub data Class { residue: Nat, modulus: Nat } where residue.compare(modulus) < 0

// The class at this position has nothing in common with the intersection of those before it.
pub data Disjoint { position: Int }

// Returns the class that n is in.
pub fn Class.around(n: Nat, modulus: Nat) -> Class {
  Class { residue: reduce(n, modulus), modulus }
}

pub fn Class.multiples_of(modulus: Nat) -> Class { Class { residue: Nat.zero(), modulus } }

// Returns the position of the first of the others that has no integer in common with this class.
pub fn Class.first_apart(self, others: [Class]) -> Int? {
  moduli = others.map(other => other.modulus)
  origins = remainders(@residue, moduli)
  strides = remainders(@modulus, moduli)
  for i, other in others {
    if other.steps_from(origins[i], strides[i]) is none { return i }
  }

  none
}

// Returns the t for which `origin + t * stride` is in the class. Both are below its modulus.
fn Class.steps_from(self, origin: Nat, stride: Nat) -> Class? {
  solve_linear(stride, subtract_mod(@residue, origin, @modulus), @modulus)
}

// Solves a x = b, for an `a` and a `b` that are below the modulus.
pub fn solve_linear(a: Nat, b: Nat, modulus: Nat) -> Class? {
  if is_one(a) { return Class { residue: b, modulus } }

  bezout = extended_gcd(a, modulus)
  scaled = divide(b, bezout.gcd)
  if not scaled.remainder.is_zero() { return none }

  period = quotient(modulus, bezout.gcd)
  Class { residue: multiply_mod(bezout.multiplier, scaled.quotient, period), modulus: period }
}

// Returns the integers that are in every class.
pub fn intersect(classes: [Class]) -> Class fails Disjoint {
  tested claim if succeeds {
    classes.all(class => reduce(result.residue, class.modulus) == class.residue)
  }

  // Each batch is about as long as the modulus so far. One tree over all the classes would have a
  // product far longer than the answer if the moduli repeat.
  var merged = Class.multiples_of(one()), start = 0
  while start < classes.size {
    end = batch_end(
      classes,
      start,
      merged.modulus.bit_length(),
      class => class.modulus.bit_length(),
    )
    batch = classes[start..end]
    tree = ProductTree(batch.map(class => class.modulus))
    merged = merged.narrow(steps_into(batch, start, tree, merged.residue, merged.modulus))
    start = end
  }

  merged
}

// Returns the members `residue + t * modulus` whose t is in `steps`.
fn Class.narrow(self, steps: Class) -> Class {
  Class { residue: @residue.add(@modulus.mul(steps.residue)), modulus: @modulus.mul(steps.modulus) }
}

// Returns the t for which `origin + t * stride` is in every class of the batch. That only depends
// on the two numbers modulo the batch's product, so they shrink on the way down the tree, and the
// only inverses are modulo a single class's modulus. The batch's first class is at `position`.
fn steps_into(
  batch: [Class],
  position: Int,
  tree: ProductTree,
  long_origin: Nat,
  long_stride: Nat,
) -> Class fails Disjoint {
  origin = reduce(long_origin, tree.product)
  stride = reduce(long_stride, tree.product)
  halves = tree.halves else {
    return batch[0].steps_from(origin, stride) else fail Disjoint { position }
  }

  middle = batch.size / 2
  left = steps_into(batch[..middle], position, halves.left, origin, stride)
  next_origin = origin.add(stride.mul(left.residue))
  next_stride = stride.mul(left.modulus)
  right = steps_into(batch[middle..], position + middle, halves.right, next_origin, next_stride)
  left.narrow(right)
}

pub fn least_common_multiple(moduli: [Nat]) -> Nat {
  multiples = moduli.map(modulus => Class.multiples_of(modulus))
  (intersect(multiples) catch _ { panic("0 is a multiple of every modulus") }).modulus
}
