// Combines conditions that have each been solved alone into one description.
//
// A linear condition leaves one class. A quadratic leaves one or two for each prime of its modulus.
// Two classes modulo powers of one prime are either nested or disjoint, so of all the quadratics
// with that prime, the one with the largest modulus has the only candidates, and each of the
// others just keeps them or rules them out.

part conflicts
part combined_modulus
part proofs/groups
part proofs/choices
part proofs/conflicts
part proofs/combined_modulus

import big { Nat }
import ../arithmetic/naturals { Split, is_residue, one_residue, quotient, split_off }
import ../arithmetic/product_tree { ProductTree, product_of, remainders }
import ../proofs/divisibility {
  Number, cofactor, combination, divides, multiple, scaled, shifted, step_within_pair, transitive,
}
import ../proofs/primality {
  are_coprime, cancel_unit, coprime_both_ways, coprime_to_divisor, divisor_of_power, is_power_of,
  is_truly_prime, no_other_prime, power_is_coprime, powers_nest, product_divides, raised,
}
import ./classes {
  Class, coprime_to_intersection, intersect, is_in_all, is_in_any, least_common_multiple,
}
import ./descriptions { Description, Fork, are_free }
import ./prime_powers { are_twins }

// The linear condition at this position has this modulus, and needs x to be in this class.
pub data LinearPart { position: Int, modulus: Nat, class: Class }

// The quadratic at this position has this power of the prime in its modulus, and needs x to be in
// one of these classes. They have the same modulus.
pub data PrimePart { position: Int, prime: Nat, modulus: Nat, roots: List<Class> }
  where 1 <= roots.size <= 2 and roots[roots.size - 1].modulus == roots[0].modulus

// Each condition has solutions by itself. The linear parts are in order of position.
pub data System { linear: List<LinearPart> = [], quadratic: List<PrimePart> = [] }

// Whether the prime is one, and the roots are as `quadratic_roots` then leaves them.
pub spec fn PrimePart.is_sound(self) -> Bool {
  is_truly_prime(@prime.value())
    and is_power_of(@prime.value(), @period())
    and (@roots.size == 1 or are_twins(@roots[0], @roots[1]))
}

pub spec fn PrimePart.period(self) -> Int { @roots[0].modulus.value() }

pub spec fn System.is_sound(self) -> Bool {
  every each in @quadratic { each.is_sound() }
}

pub spec fn System.allows(self, x: Int) -> Bool {
  every each in @linear { each.class.has(x) }
    and every each in @quadratic { is_in_any(x, each.roots) }
}

pub spec fn System.is_described_by(self, description: Description) -> Bool {
  opaque

  description.is_sound() and every x: Number { description.has(x.value) == @allows(x.value) }
}

// If this fails, no smaller part of its conflict is a conflict.
pub fn System.solve(self) -> Description fails Conflict {
  claim if @is_sound() and succeeds { @is_described_by(result) }
  claim if @is_sound() and fails Conflict { positions } { @is_conflict(positions) }
  claim if @is_sound() and fails Conflict { positions } and positions is [a, b, c] {
    @can_meet([a, b]) and @can_meet([a, c]) and @can_meet([b, c])
  }

  @combine() catch conflict {
    // Three conditions that conflict at one prime may include two that conflict at another.
    if conflict.positions is [a, b, c] {
      @try_pair(a, b)
      @try_pair(a, c)
      @try_pair(b, c)
    }

    fail conflict
  }
}

fn System.combine(self) -> Description fails Conflict {
  claim if @is_sound() and succeeds { @is_described_by(result) }
  claim if @is_sound() and fails Conflict { positions } { @is_conflict(positions) }

  merged = @merge_linear()
  groups = @group_by_prime()
  powers = groups.map(group => group[0].roots[0].modulus)
  residues = remainders(merged.residue, powers)
  moduli = remainders(merged.modulus, powers)

  var choices = Choices {}
  proof no_choices_yet(choices, merged)
  for i, group in groups {
    invariant not @is_sound() or choices.cover(groups[..i], merged)

    // This is all that the linear conditions say about the candidates.
    common = group[0].share_of(moduli[i])
    allowed = Class.around(residues[i], common)
    roots = survivors(group, allowed)
    proof if @is_sound() {
      one_group(groups, self, i)
      share_says_all(allowed, merged, group[0], residues[i].value(), moduli[i].value())
    }

    if roots.is_empty() { fail @blame(group) }

    spec before = choices
    choices.add(roots, common)
    proof if @is_sound() {
      cover_another(choices, before, groups[..i + 1], merged, roots, allowed)
    }
  }

  spec all = choices
  description = choices.describe(merged)
  proof if @is_sound() { all_are_covered(description, all, groups, merged, self) }
  description
}

// Returns the gcd of the roots' modulus and a number that's below it.
fn PrimePart.share_of(self, n: Nat) -> Nat {
  claim if @is_sound() and n.value() < @period() { @is_share_of(result.value(), n.value()) }

  if n.is_zero() { return @roots[0].modulus }

  split = split_off(n, @prime)
  proof if @is_sound() and n.value() < @period() { split_gives_share(self, split, n.value()) }
  @prime.pow(split.exponent)
}

// What's left at each prime. A fork whose two sides both survived already says all that the linear
// conditions do about its prime, and `implied` has that prime's share of their modulus.
type Choices { settled: List<Class> = [], forks: List<Fork> = [], implied: List<Nat> = [] }

fn Choices.add(edit self, roots: [Class], share: Nat) {
  claim @follows(old self, roots, share)

  if roots is [first, second] {
    @forks.push(Fork.between(first, second))
    @implied.push(share)
  } else {
    @settled.push(roots[0])
  }
}

fn Choices.describe(take self, merged: Class) -> Description {
  claim sums_up(result, self, merged)

  spec all = self
  rest = Class.around(merged.residue, quotient(merged.modulus, ProductTree(@implied).product))
  @settled.push(rest)
  fixed = intersect(@settled) catch _ { panic("each root was checked against the linear class") }
  proof sum_up(Description { fixed, forks: @forks }, all, merged, @settled[all.settled.size])
  Description { fixed, forks: @forks }
}

fn System.merge_linear(self) -> Class fails Conflict {
  claim if succeeds { @merges_to(result) }
  claim if fails Conflict { positions } { @is_conflict(positions) }

  intersect(@linear.map(each => each.class)) catch disjoint {
    later = @linear[disjoint.position]
    earlier = @linear_objector(later.class)
    fail Conflict.between(earlier, earlier, later.position)
  }
}

// Returns a group for each prime, in ascending order. Its first part has the candidates.
fn System.group_by_prime(self) -> List<List<read PrimePart>> {
  claim are_groups(result, @quadratic)

  parts = @sorted_parts()
  var groups = List<List<read PrimePart>>()
  for i, each in parts {
    invariant are_groups(groups, parts[..i])
    invariant i == 0 or (groups.size > 0 and leads(groups[groups.size - 1], parts[i - 1]))

    spec before = groups
    if i == 0 or each.prime.compare(parts[i - 1].prime) != 0 {
      groups.push([each])
      proof start_group(groups, before, parts[..i + 1])
    } else {
      groups[groups.size - 1].push(each)
      proof join_group(groups, before, parts[..i + 1])
    }
  }

  proof in_any_order(groups, parts, @quadratic)
  groups
}

fn System.sorted_parts(self) -> List<read PrimePart> {
  claim have_same_parts(result, @quadratic)
  claim every i in 1..result.size { not goes_before(result[i], result[i - 1]) }

  var parts = List<read PrimePart>()
  for each in @quadratic { parts.push(each) }
  prove parts == @quadratic
  parts.sort_with((a, b) => match a.prime.compare(b.prime) {
    0 => a.roots[0].modulus.compare(b.roots[0].modulus) > 0
    else => a.prime.compare(b.prime) < 0
  })

  parts
}

// Returns the group's candidates that are in the allowed class, and that none of it rules out.
fn survivors(group: [read PrimePart], allowed: Class) -> List<Class> {
  claim if is_sound_group(group) and divides(allowed.modulus.value(), group[0].period()) {
    are_survivors(result, group, allowed)
  }

  var kept = List<Class>()
  for i, root in group[0].roots {
    invariant not is_sound_group(group)
      or kept == group[0].roots[..i].filter(each => survives(each.residue.value(), group, allowed))

    if allowed.contains(root.residue) and objector(group, root) is none { kept.push(root) }
  }

  proof if is_sound_group(group) and divides(allowed.modulus.value(), group[0].period()) {
    residues_decide(kept, group, allowed)
  }

  kept
}

// Returns the position of a quadratic that rules out one of its group's candidates.
fn objector(group: [read PrimePart], candidate: Class) -> Int? {
  spec x = candidate.residue.value()

  claim if result is some(position) {
    any each in group { each.position == position and not is_in_any(x, each.roots) }
  }

  claim if result is none {
    every i in 1..group.size { is_in_any(x, group[i].roots) }
  }

  residues = remainders(candidate.residue, group[1..].map(each => each.roots[0].modulus))
  for i in 1..group.size {
    each = group[i]
    proof root_by_residue(each, residues[i - 1], x)
    if not each.roots.any(root => root.residue == residues[i - 1]) { return each.position }
  }

  none
}
