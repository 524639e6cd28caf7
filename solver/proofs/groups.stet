// Why a group has all of a prime's parts, and why a candidate's residue can stand for all of it.

part of system

spec fn goes_before(a: PrimePart, b: PrimePart) -> Bool {
  a.prime.value() < b.prime.value()
    or (a.prime.value() == b.prime.value() and a.period() > b.period())
}

spec fn have_same_parts(a: [PrimePart], b: [PrimePart]) -> Bool {
  every each in a { b.has(each) } and every each in b { a.has(each) }
}

// Whether the group's first part has the same prime as this one, and at least as high a power.
spec fn leads(group: [PrimePart], each: PrimePart) -> Bool {
  group.size > 0
    and each.prime.value() == group[0].prime.value()
    and each.period() <= group[0].period()
}

spec fn prime_of(group: [PrimePart]) -> Int {
  if group.size > 0 { group[0].prime.value() } else { 0 }
}

spec fn last_prime(groups: [[PrimePart]]) -> Int {
  if groups.size > 0 { prime_of(groups[groups.size - 1]) } else { -1 }
}

spec fn are_groups(groups: [[PrimePart]], parts: [PrimePart]) -> Bool {
  opaque

  claim if parts.size == 0 { result == (groups.size == 0) }

  every group in groups { group.size > 0 and parts.has(group[0]) }
    and every group in groups {
      every each in group { parts.has(each) and leads(group, each) }
    }
    and every each in parts {
      any group in groups { group.has(each) }
    }
    and every i in 1..groups.size { prime_of(groups[i - 1]) < prime_of(groups[i]) }
}

proof fn start_group(groups: [[PrimePart]], before: [[PrimePart]], parts: [PrimePart]) {
  spec last = parts.size - 1

  require last >= 0, are_groups(before, parts[..last]), groups == before + [[parts[last]]]
  require last_prime(before) < parts[last].prime.value()

  claim are_groups(groups, parts)

  prove groups[before.size].has(parts[last])
  prove every each in parts[..last] {
    any group in groups { group.has(each) }
  }
}

proof fn join_group(groups: [[PrimePart]], before: [[PrimePart]], parts: [PrimePart]) {
  spec (last, at) = (parts.size - 1, before.size - 1)

  require last >= 0, at >= 0, are_groups(before, parts[..last]), leads(before[at], parts[last])
  require groups == before.with_item_at(at, before[at] + [parts[last]])

  claim are_groups(groups, parts)

  unfold are_groups(before, parts[..last])
  prove every i, group in before {
    groups[i][0] == group[0] and every each in group { groups[i].has(each) }
  }

  prove groups[at].has(parts[last])
  prove every each in parts[..last] {
    any group in groups { group.has(each) }
  }
}

proof fn in_any_order(groups: [[PrimePart]], sorted: [PrimePart], parts: [PrimePart]) {
  require are_groups(groups, sorted), have_same_parts(sorted, parts)
  claim are_groups(groups, parts)
}

spec fn is_sound_group(group: [PrimePart]) -> Bool {
  group.size > 0 and every each in group { each.is_sound() and leads(group, each) }
}

spec fn System.has_group(self, group: [PrimePart]) -> Bool {
  is_sound_group(group) and every each in group { @quadratic.has(each) }
}

proof fn one_group(groups: [[PrimePart]], system: System, i: Int) {
  require system.is_sound(), are_groups(groups, system.quadratic), 0 <= i < groups.size
  claim system.has_group(groups[i]) and last_prime(groups[..i]) < prime_of(groups[i])
}

spec fn all_allow(group: [PrimePart], x: Int) -> Bool {
  every each in group { is_in_any(x, each.roots) }
}

spec fn survives(x: Int, group: [PrimePart], allowed: Class) -> Bool {
  allowed.has(x) and all_allow(group, x)
}

proof fn root_by_residue(each: PrimePart, residue: Nat, x: Int) {
  require is_residue(residue, x, each.roots[0].modulus)
  claim every root in each.roots { root.has(x) == (root.residue == residue) } by {
    one_residue(residue, root.residue, x, root.modulus)
  }
}

// A class whose modulus divides the candidate's has all of the candidate, or none of it.
proof fn all_or_none(class: Class, candidate: Class, x: Int) {
  require divides(class.modulus.value(), candidate.modulus.value()), candidate.has(x)
  claim class.has(x) == class.has(candidate.residue.value())
}

proof fn judged_by_residue(group: [PrimePart], candidate: Class, x: Int) {
  require is_sound_group(group), candidate.modulus.value() == group[0].period(), candidate.has(x)
  claim every each in group {
    is_in_any(x, each.roots) == is_in_any(candidate.residue.value(), each.roots)
  } by {
    powers_nest(prime_of(group), each.period(), group[0].period())
    all_or_none(each.roots[0], candidate, x)
  }
}

spec fn are_survivors(roots: [Class], group: [PrimePart], allowed: Class) -> Bool {
  opaque

  group.size > 0
    and every root in roots { root.modulus.value() == group[0].period() }
    and (roots.size <= 1 or (roots.size == 2 and are_twins(roots[0], roots[1])))
    and every x: Number {
      is_in_any(x.value, roots) == survives(x.value, group, allowed)
    }
}

proof fn one_survivor(roots: [Class], group: [PrimePart], allowed: Class, x: Number) {
  require are_survivors(roots, group, allowed)
  claim is_in_any(x.value, roots) == survives(x.value, group, allowed)
}

proof fn residues_decide(kept: [Class], group: [PrimePart], allowed: Class) {
  require is_sound_group(group), divides(allowed.modulus.value(), group[0].period())
  require kept == group[0].roots.filter(each => survives(each.residue.value(), group, allowed))
  claim are_survivors(kept, group, allowed)

  prove every x: Number {
    is_in_any(x.value, kept) == survives(x.value, group, allowed)
  } by {
    prove every root in group[0].roots {
      if root.has(x.value) { kept.has(root) == survives(x.value, group, allowed) }
    } by {
      judged_by_residue(group, root, x.value)
      all_or_none(allowed, root, x.value)
      prove survives(x.value, group, allowed) == survives(root.residue.value(), group, allowed)
    }
  }
}
