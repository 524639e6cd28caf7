// Residue classes: solving a linear congruence, and the Chinese remainder theorem for moduli that
// may share factors.

part proofs/classes

import big { Nat }
import ../arithmetic/euclid { extended_gcd, is_bezout }
import ../arithmetic/naturals {
  divide, is_one, multiply_mod, one, one_residue, quotient, reduce, subtract_mod,
}
import ../arithmetic/product_tree {
  ProductTree, are_all_coprime, batch_end, coprime_to_product, divides_product, product_of,
  remainders,
}
import ../proofs/divisibility {
  Number, cofactor, combination, divides, multiple, scaled, transitive,
}
import ../proofs/primality { are_coprime, coprime_to_divisor, with_remainders }

// The integers that leave this residue.
pub data Class { residue: Nat, modulus: Nat } where residue.compare(modulus) < 0

pub spec fn Class.has(self, x: Int) -> Bool { divides(@modulus.value(), x - @residue.value()) }

pub spec fn is_in(x: Int, class: Class?) -> Bool { class is some(found) and found.has(x) }

pub spec fn is_in_all(x: Int, classes: [Class]) -> Bool {
  every class in classes { class.has(x) }
}

pub spec fn is_in_any(x: Int, classes: [Class]) -> Bool {
  any class in classes { class.has(x) }
}

// The class at this position has nothing in common with the intersection of those before it.
pub data Disjoint { position: Int }

// Returns the class that n is in.
pub fn Class.around(n: Nat, modulus: Nat) -> Class {
  claim result.has(n.value()) and result.modulus == modulus

  Class { residue: reduce(n, modulus), modulus }
}

pub fn Class.contains(self, n: Nat) -> Bool {
  claim result == @has(n.value())

  residue = reduce(n, @modulus)
  proof one_residue(residue, @residue, n.value(), @modulus)
  residue == @residue
}

pub fn Class.multiples_of(modulus: Nat) -> Class { Class { residue: Nat.zero(), modulus } }

// Returns the position of the first of the others that has no integer in common with this class.
pub fn Class.first_apart(self, others: [Class]) -> Int? {
  claim if result is some(i) {
    0 <= i < others.size and every x: Number { not (@has(x.value) and others[i].has(x.value)) }
  }

  moduli = others.map(other => other.modulus)
  origins = remainders(@residue, moduli)
  strides = remainders(@modulus, moduli)
  for i, other in others {
    if other.steps_from(origins[i], strides[i]) is none {
      proof never_reached(self, other, origins[i].value(), strides[i].value())
      return i
    }
  }

  none
}

// Returns the t for which `origin + t * stride` is in the class.
fn Class.steps_from(self, origin: Nat, stride: Nat) -> Class? {
  proved require origin.value() < @modulus.value()
  claim are_steps(result, [self], origin.value(), stride.value())

  gap = subtract_mod(@residue, origin, @modulus)
  steps = solve_linear(stride, gap, @modulus)
  proof steps_close_gap(steps, self, origin.value(), stride.value(), gap.value())
  steps
}

// Solves a x = b, for an `a` and a `b` that are below the modulus.
pub fn solve_linear(a: Nat, b: Nat, modulus: Nat) -> Class? {
  claim solves(result, a.value(), b.value(), modulus.value())

  if is_one(a) { return Class { residue: b, modulus } }

  bezout = extended_gcd(a, modulus)
  spec (gcd, multiplier) = (bezout.gcd.value(), bezout.multiplier.value())
  target = divide(b, bezout.gcd)
  if not target.remainder.is_zero() {
    proof no_solution(a.value(), b.value(), modulus.value(), gcd)
    return none
  }

  period = quotient(modulus, bezout.gcd)
  class = Class {
    residue: multiply_mod(bezout.multiplier, target.quotient, period),
    modulus: period,
  }

  proof one_class(
    class,
    a.value(),
    b.value(),
    modulus.value(),
    gcd,
    multiplier,
    target.quotient.value(),
  )
  class
}

// Whether the class has just the integers for which a x = b.
pub spec fn solves(class: Class?, a: Int, b: Int, modulus: Int) -> Bool {
  every x: Number { is_in(x.value, class) == divides(modulus, a * x.value - b) }
}

// Returns the integers that are in every class.
pub fn intersect(classes: [Class]) -> Class fails Disjoint {
  claim every x: Number {
    is_in_all(x.value, classes) == (succeeds and result.has(x.value))
  }

  // Each batch is about as long as the modulus so far. One tree over all the classes would have a
  // product far longer than the answer if the moduli repeat.
  var merged = Class.multiples_of(one()), start = 0
  while start < classes.size {
    // So far, `merged` has just the integers that are in all of the earlier classes.
    invariant 0 <= start <= classes.size and are_steps(merged, classes[..start], 0, 1)

    end = batch_end(
      classes,
      start,
      merged.modulus.bit_length(),
      class => class.modulus.bit_length(),
    )
    batch = classes[start..end]
    tree = ProductTree(batch.map(class => class.modulus))
    proof {
      steps_compose(
        merged,
        classes[..end],
        start,
        0,
        1,
        merged.residue.value(),
        merged.modulus.value(),
      )
    }

    merged = merged.narrow(steps_into(batch, start, tree, merged.residue, merged.modulus))
    start = end
  }

  merged
}

// Returns the members `residue + t * modulus` whose t is in `steps`.
fn Class.narrow(self, steps: Class) -> Class {
  claim is_narrowed(result, self, steps)

  Class { residue: @residue.add(@modulus.mul(steps.residue)), modulus: @modulus.mul(steps.modulus) }
}

// Returns the t for which `origin + t * stride` is in every class of the batch. That only depends
// on the two numbers modulo the batch's product, so they shrink on the way down the tree, and the
// only inverses are modulo a single class's modulus. The batch's first class is at `position`.
fn steps_into(
  batch: [Class],
  position: Int,
  tree: ProductTree,
  long_origin: Nat,
  long_stride: Nat,
) -> Class fails Disjoint {
  proved require batch.size > 0 and tree.is_over(batch.map(class => class.modulus))
  claim are_steps(
    if succeeds { result } else { none },
    batch,
    long_origin.value(),
    long_stride.value(),
  )

  origin = reduce(long_origin, tree.product)
  stride = reduce(long_stride, tree.product)
  proof same_steps(batch, origin.value(), stride.value(), long_origin.value(), long_stride.value())
  halves = tree.halves else {
    prove batch == [batch[0]] and tree.product.value() == batch[0].modulus.value()
    return batch[0].steps_from(origin, stride) else fail Disjoint { position }
  }

  middle = batch.size / 2
  proof no_steps(batch, middle, origin.value(), stride.value())
  left = steps_into(batch[..middle], position, halves.left, origin, stride)
  next_origin = origin.add(stride.mul(left.residue))
  next_stride = stride.mul(left.modulus)
  proof steps_compose(
    left,
    batch,
    middle,
    origin.value(),
    stride.value(),
    next_origin.value(),
    next_stride.value(),
  )
  right = steps_into(batch[middle..], position + middle, halves.right, next_origin, next_stride)
  left.narrow(right)
}

pub fn least_common_multiple(moduli: [Nat]) -> Nat {
  claim result.value() > 0
  claim every n: Number {
    divides(result.value(), n.value)
      == every modulus in moduli { divides(modulus.value(), n.value) }
  }

  multiples = moduli.map(modulus => Class.multiples_of(modulus))
  common = intersect(multiples) catch _ { panic("0 is a multiple of every modulus") }
  proof common_period(common, multiples)
  common.modulus
}
