// Combines conditions that have each been solved alone, or finds the ones that conflict.
//
// A linear condition leaves one class. A quadratic leaves one or two for each prime of its modulus.
// Two classes modulo powers of one prime are either nested or disjoint, so of all the quadratics
// with that prime, the one with the largest modulus has the only candidates, and each of the
// others just keeps them or rules them out. That's why a conflict needs at most three conditions:
// one to offer two candidates, and one to rule out each.

import big { Nat }
import ../arithmetic/naturals { quotient, reduce }
import ../arithmetic/product_tree { ProductTree, remainders }
import ./classes { Class, intersect, least_common_multiple }

// The linear condition at this position has this modulus, and needs x to be in this class.
pub data LinearPart { position: Int, modulus: Nat, class: Class }

// The quadratic at this position has this power of the prime in its modulus, and needs x to be in
// one of these classes. They have the same modulus.
pub data PrimePart { position: Int, prime: Nat, modulus: Nat, roots: List<Class> }
  where 1 <= roots.size <= 2

// Each condition has solutions by itself. The linear parts are in order of position.
pub data System { linear: List<LinearPart> = [], quadratic: List<PrimePart> = [] }

// A free choice between two residues, modulo a power of a prime.
pub data Fork { low: Nat, high: Nat, modulus: Nat }

// The integers that are in the fixed class and on either side of each fork. All of the moduli are
// coprime, and the forks are in order of their primes.
pub data Description { fixed: Class, forks: List<Fork> }

// The positions of conditions that can't all hold, in ascending order.
pub data Conflict { positions: List<Int> }

// If this fails, no smaller part of its conflict is a conflict.
pub fn System.solve(self) -> Description fails Conflict {
  @combine() catch conflict {
    // Three conditions that conflict at one prime may include two that conflict at another.
    if conflict.positions is [a, b, c] {
      for pair in [[a, b], [a, c], [b, c]] { _ = @only(pair).combine() }
    }

    fail conflict
  }
}

fn System.only(self, positions: [Int]) -> System {
  System {
    linear: @linear.filter(each => positions.has(each.position)),
    quadratic: @quadratic.filter(each => positions.has(each.position)),
  }
}

fn System.combine(self) -> Description fails Conflict {
  merged = @merge_linear()
  groups = @group_by_prime()
  powers = groups.map(group => group[0].roots[0].modulus)
  residues = remainders(merged.residue, powers)
  moduli = remainders(merged.modulus, powers)

  var settled = List<Class>(), forks = List<Fork>(), implied = List<Nat>()
  for i, group in groups {
    // This is all that the linear conditions say about the candidates.
    common = moduli[i].gcd(group[0].roots[0].modulus)
    allowed = reduce(residues[i], common)
    survivors = group[0].roots.filter(
      root => reduce(root.residue, common) == allowed and objector(group, root) is none
    )
    match survivors {
      [] => fail @blame(group)
      [root] => settled.push(root)
      [first, second, ..] => {
        forks.push(Fork.between(first, second))
        implied.push(common)
      }
    }
  }

  // A fork whose two sides both survived already says all that `merged` does about its prime.
  modulus = quotient(merged.modulus, ProductTree(implied).product)
  settled.push(Class.around(merged.residue, modulus))
  fixed = intersect(settled) catch _ { panic("each root was checked against the linear class") }
  Description { fixed, forks }
}

fn System.merge_linear(self) -> Class fails Conflict {
  intersect(@linear.map(each => each.class)) catch disjoint {
    later = @linear[disjoint.position]
    fail Conflict { positions: [@linear_objector(later.class), later.position] }
  }
}

// Returns a group for each prime, in ascending order. Its first part has the candidates.
fn System.group_by_prime(self) -> List<List<read PrimePart>> {
  var parts = List<read PrimePart>()
  for each in @quadratic { parts.push(each) }
  parts.sort_with((a, b) => match a.prime.compare(b.prime) {
    0 => a.roots[0].modulus.compare(b.roots[0].modulus) > 0
    else => a.prime.compare(b.prime) < 0
  })

  var groups = List<List<read PrimePart>>()
  for i, each in parts {
    if i == 0 or each.prime != parts[i - 1].prime { groups.push([]) }
    groups[groups.size - 1].push(each)
  }

  groups
}

// Returns the position of a quadratic that rules out one of its group's candidates.
fn objector(group: [read PrimePart], candidate: Class) -> Int? {
  residues = remainders(candidate.residue, group[1..].map(each => each.roots[0].modulus))
  for i, each in group[1..] {
    if not each.roots.any(root => root.residue == residues[i]) { return each.position }
  }

  none
}

// Returns the position of the first linear condition that rules out a class, given that they rule
// it out together. There is one, because classes that meet in pairs all meet.
fn System.linear_objector(self, class: Class) -> Int {
  index = class.first_apart(@linear.map(each => each.class))
    else panic("classes with nothing in common include a pair with nothing in common")
  @linear[index].position
}

// Names the condition that offered a group's candidates, and those that ruled them all out.
fn System.blame(self, group: [read PrimePart]) -> Conflict {
  var positions = [group[0].position].list()
  for root in group[0].roots {
    positions.push_unique(objector(group, root) else @linear_objector(root))
  }

  Conflict { positions: positions.sorted() }
}

fn Fork.between(first: Class, second: Class) -> Fork {
  var low = first.residue, high = second.residue
  if low.compare(high) > 0 { swap(edit low, edit high) }
  Fork { low, high, modulus: first.modulus }
}

// Returns the least common multiple of the conditions' moduli, given the solutions' period. Most
// parts have the same modulus as their classes, so it already divides the period.
pub fn System.combined_modulus(self, period: Nat) -> Nat {
  var moduli = [period].list()
  for each in @linear {
    if each.modulus != each.class.modulus { moduli.push(each.modulus) }
  }

  for each in @quadratic {
    if each.modulus != each.roots[0].modulus { moduli.push(each.modulus) }
  }

  least_common_multiple(moduli)
}
