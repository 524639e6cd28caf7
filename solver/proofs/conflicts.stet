// Why a conflict is real, and why a pair that combines is not one.

part of system

// Whether the condition at this position allows nothing in the class.
spec fn System.rules_out(self, position: Int, class: Class) -> Bool {
  opaque

  @has_position(position)
    and every x: Number { not (class.has(x.value) and @allows_at(position, x.value)) }
}

proof fn objects_to_all(system: System, group: [PrimePart], position: Int, candidate: Class) {
  require system.has_group(group), candidate.modulus.value() == group[0].period()
  require any each in group {
    each.position == position and not is_in_any(candidate.residue.value(), each.roots)
  }

  claim system.rules_out(position, candidate)

  prove every x: Number {
    if candidate.has(x.value) { not system.allows_at(position, x.value) }
  } by {
    judged_by_residue(group, candidate, x.value)
  }
}

spec fn are_just(positions: [Int], a: Int, b: Int, c: Int) -> Bool {
  positions.size <= 3
    and ascend(positions)
    and positions.has(a)
    and positions.has(b)
    and positions.has(c)
    and every position in positions { position == a or position == b or position == c }
}

proof fn no_candidate_is_left(
  system: System,
  positions: [Int],
  offer: PrimePart,
  first: Int,
  second: Int,
) {
  require system.quadratic.has(offer), are_just(positions, offer.position, first, second)
  require system.rules_out(first, offer.roots[0]),
    system.rules_out(second, offer.roots[offer.roots.size - 1])
  claim system.is_conflict(positions)
}

spec fn System.is_pair_of(self, whole: System, a: Int, b: Int) -> Bool {
  every each in @linear {
    whole.linear.has(each) and (each.position == a or each.position == b)
  }
    and every each in @quadratic {
      whole.quadratic.has(each) and (each.position == a or each.position == b)
    }
    and every each in whole.linear {
      @linear.has(each) or (each.position != a and each.position != b)
    }
    and every each in whole.quadratic {
      @quadratic.has(each) or (each.position != a and each.position != b)
    }
}

proof fn pair_conflicts(pair: System, whole: System, a: Int, b: Int, positions: [Int]) {
  require pair.is_pair_of(whole, a, b), pair.is_conflict(positions)
  claim whole.is_conflict(positions) and positions.size <= 2
}

proof fn pair_meets(pair: System, whole: System, a: Int, b: Int, description: Description) {
  require pair.is_pair_of(whole, a, b), pair.is_described_by(description)
  claim whole.can_meet([a, b])

  x = description.member()
  prove pair.allows(x.value)
  prove whole.allows_at(a, x.value) and whole.allows_at(b, x.value)
}
