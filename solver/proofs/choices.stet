// Why the choices at each prime add up to the system's solutions.

part of system

// Whether this is as much of the prime as n and the part's period both have.
spec fn PrimePart.is_share_of(self, share: Int, n: Int) -> Bool {
  divides(share, n)
    and divides(share, @period())
    and (share == @period() or not divides(@prime.value() * share, n))
}

proof fn split_gives_share(offer: PrimePart, split: Split, n: Int) {
  spec p = offer.prime.value()
  spec share = big.power(p, split.exponent)

  require offer.is_sound(), 0 < n < offer.period(), split.is_of(n, p)

  claim offer.is_share_of(share, n)

  raised(p, split.exponent)
  powers_nest(p, share, offer.period())
  scaled(share, p, split.rest.value())
}

// Whether `allowed` is all that the merged class says modulo the part's period.
spec fn is_share(allowed: Class, merged: Class, offer: PrimePart) -> Bool {
  allowed.has(merged.residue.value())
    and offer.is_share_of(allowed.modulus.value(), merged.modulus.value())
}

proof fn share_says_all(
  allowed: Class,
  merged: Class,
  offer: PrimePart,
  residue: Int,
  modulus: Int,
) {
  spec (p, period, share) = (offer.prime.value(), offer.period(), allowed.modulus.value())
  spec long = merged.modulus.value()

  require offer.is_sound(), offer.is_share_of(share, modulus), allowed.has(residue)
  require divides(period, merged.residue.value() - residue), divides(period, long - modulus)

  claim is_share(allowed, merged, offer)

  transitive(share, period, merged.residue.value() - residue)
  allowed.compare_members(merged.residue.value(), residue)
  shifted(share, long, modulus, 1, long - modulus)
  divisor_of_power(p, share, period)
  powers_nest(p, share, period)
  transitive(p * share, period, long - modulus)
  shifted(p * share, long, modulus, 1, long - modulus)
}

spec fn Choices.follows(self, before: Choices, roots: [Class], share: Nat) -> Bool {
  opaque

  if roots.size == 2 {
    @settled == before.settled
      and @implied == before.implied + [share]
      and @forks.size > 0
      and @forks[..@forks.size - 1] == before.forks
      and @forks[@forks.size - 1].joins(roots[0], roots[1])
  } else {
    roots.size > 0
      and @settled == before.settled + [roots[0]]
      and @implied == before.implied
      and @forks == before.forks
  }
}

// The part of the merged modulus that no fork implies.
spec fn Choices.rest(self, merged: Class) -> Int {
  cofactor(product_of(@implied), merged.modulus.value())
}

spec fn Choices.allow(self, merged: Class, x: Int) -> Bool {
  opaque

  divides(@rest(merged), x - merged.residue.value())
    and is_in_all(x, @settled)
    and every fork in @forks { fork.has(x) }
}

spec fn Choices.lack(self, p: Int) -> Bool {
  opaque

  not divides(p, product_of(@implied))
    and every class in @settled { not divides(p, class.modulus.value()) }
    and every fork in @forks { not divides(p, fork.modulus.value()) }
}

spec fn Choices.are_apart(self, merged: Class) -> Bool {
  opaque

  are_free(@forks, @rest(merged)) and every fork in @forks {
    every class in @settled { are_coprime(fork.modulus.value(), class.modulus.value()) }
  }
}

spec fn suits(x: Int, groups: [[PrimePart]], merged: Class) -> Bool {
  opaque

  merged.has(x) and every group in groups { all_allow(group, x) }
}

// Whether the choices say just what these groups and the merged class do, and use no later prime.
spec fn Choices.cover(self, groups: [[PrimePart]], merged: Class) -> Bool {
  opaque

  claim if result {
    divides(product_of(@implied), merged.modulus.value()) and @are_apart(merged)
  }

  divides(product_of(@implied), merged.modulus.value())
    and @are_apart(merged)
    and every x: Number { @allow(merged, x.value) == suits(x.value, groups, merged) }
    and every p: Number {
      if is_truly_prime(p.value) and p.value > last_prime(groups) { @lack(p.value) }
    }
}

proof fn cover_one(choices: Choices, groups: [[PrimePart]], merged: Class, n: Number) {
  require choices.cover(groups, merged)
  claim choices.allow(merged, n.value) == suits(n.value, groups, merged)
  claim if is_truly_prime(n.value) and n.value > last_prime(groups) { choices.lack(n.value) }
}

proof fn no_choices_yet(choices: Choices, merged: Class) {
  require choices.settled.size == 0, choices.forks.size == 0, choices.implied.size == 0
  claim choices.cover([], merged)
}

// One root's modulus is a power of a new prime, so it's coprime to every fork's.
proof fn settle(choices: Choices, before: Choices, merged: Class, root: Class, p: Int) {
  require choices.settled == before.settled + [root],
    choices.implied == before.implied,
    choices.forks == before.forks
  require is_truly_prime(p),
    is_power_of(p, root.modulus.value()),
    before.lack(p),
    before.are_apart(merged)
  claim choices.are_apart(merged)
  claim every x: Number {
    choices.allow(merged, x.value) == (before.allow(merged, x.value) and root.has(x.value))
  }

  claim every n: Number {
    if is_truly_prime(n.value) and n.value > p and before.lack(n.value) { choices.lack(n.value) }
  } by {
    no_other_prime(p, root.modulus.value(), n.value)
  }

  prove every fork in before.forks { are_coprime(fork.modulus.value(), root.modulus.value()) } by {
    power_is_coprime(p, root.modulus.value(), fork.modulus.value())
    coprime_both_ways(root.modulus.value(), fork.modulus.value())
  }
}

// A fork takes its prime's whole share out of the merged modulus.
proof fn take_share(choices: Choices, before: Choices, merged: Class, share: Int, p: Int) {
  spec (whole, taken) = (merged.modulus.value(), product_of(before.implied))

  require product_of(choices.implied) == taken * share, divides(taken, whole), not divides(p, taken)
  require is_truly_prime(p),
    is_power_of(p, share),
    divides(share, whole),
    not divides(p * share, whole)

  claim divides(product_of(choices.implied), whole)
  claim before.rest(merged) == choices.rest(merged) * share
  claim choices.rest(merged) > 0 and not divides(p, choices.rest(merged))

  cancel_unit(p, share, taken, before.rest(merged))
  rest = cofactor(share, before.rest(merged))
  multiple(taken * share, whole, rest)
  prove choices.rest(merged) == rest
  scaled(share, p, taken * rest)
}

proof fn branch(choices: Choices, before: Choices, merged: Class, fork: Fork, share: Nat, p: Int) {
  spec (whole, period) = (merged.modulus.value(), fork.modulus.value())

  require choices.settled == before.settled,
    choices.implied == before.implied + [share],
    choices.forks == before.forks + [fork]
  require is_truly_prime(p), is_power_of(p, period), is_power_of(p, share.value()), fork.is_sound()
  require divides(share.value(), whole), not divides(p * share.value(), whole)
  require before.lack(p), before.are_apart(merged), divides(product_of(before.implied), whole)

  claim choices.are_apart(merged) and divides(product_of(choices.implied), whole)
  claim every x: Number {
    (choices.allow(merged, x.value) and divides(share.value(), x.value - merged.residue.value()))
      == (before.allow(merged, x.value) and fork.has(x.value))
  } by {
    product_divides(share.value(), choices.rest(merged), x.value - merged.residue.value())
  }

  claim every n: Number {
    if is_truly_prime(n.value) and n.value > p and before.lack(n.value) { choices.lack(n.value) }
  } by {
    no_other_prime(p, period, n.value)
    primality.prime_divides_a_factor(n.value, product_of(before.implied), share.value())
  }

  take_share(choices, before, merged, share.value(), p)
  rest = choices.rest(merged)
  power_is_coprime(p, period, rest)
  prove every other in before.forks {
    are_coprime(period, other.modulus.value()) and are_coprime(other.modulus.value(), rest)
  } by {
    coprime_to_divisor(other.modulus.value(), rest, before.rest(merged))
  }

  prove every class in before.settled { are_coprime(period, class.modulus.value()) }
}

// Two roots are only both allowed if the merged class has less of their prime than they do.
proof fn both_survive(fork: Fork, roots: [Class], group: [PrimePart], allowed: Class) {
  require are_survivors(roots, group, allowed), roots.size == 2, fork.joins(roots[0], roots[1])
  claim fork.is_sound() and allowed.modulus.value() != fork.modulus.value()
  claim every x: Number { fork.has(x.value) == is_in_any(x.value, roots) }

  (r, s, period) = (roots[0].residue.value(), roots[1].residue.value(), fork.modulus.value())
  one_survivor(roots, group, allowed, Number { value: r })
  one_survivor(roots, group, allowed, Number { value: s })
  allowed.compare_members(r, s)
  combination(period, 2 * (r - s), 2, r - s, 0, 0)
  combination(period, 2 * (r - s), -1, 2 * (s - r), 0, 0)
}

proof fn cover_another(
  choices: Choices,
  before: Choices,
  groups: [[PrimePart]],
  merged: Class,
  roots: [Class],
  allowed: Class,
) {
  spec last = groups.size - 1

  require last >= 0,
    before.cover(groups[..last], merged),
    choices.follows(before, roots, allowed.modulus)
  require is_sound_group(groups[last]), last_prime(groups[..last]) < prime_of(groups[last])
  require are_survivors(roots, groups[last], allowed), is_share(allowed, merged, groups[last][0])

  claim choices.cover(groups, merged)

  (group, p) = (groups[last], prime_of(groups[last]))
  cover_one(before, groups[..last], merged, Number { value: p })
  prove 1 <= roots.size <= 2 and roots[0].modulus.value() == group[0].period()
  if roots.size == 2 {
    fork = choices.forks[choices.forks.size - 1]
    both_survive(fork, roots, group, allowed)
    divisor_of_power(p, allowed.modulus.value(), group[0].period())
    branch(choices, before, merged, fork, allowed.modulus, p)
  } else {
    settle(choices, before, merged, roots[0], p)
  }

  prove every x: Number {
    choices.allow(merged, x.value) == suits(x.value, groups, merged)
  } by {
    allowed.compare_members(x.value, merged.residue.value())
    if merged.has(x.value) { all_or_none(allowed, merged, x.value) }
    prove suits(x.value, groups, merged)
      == (suits(x.value, groups[..last], merged) and all_allow(group, x.value))
  }
}

spec fn sums_up(description: Description, choices: Choices, merged: Class) -> Bool {
  opaque

  not (divides(product_of(choices.implied), merged.modulus.value()) and choices.are_apart(merged))
    or (are_free(description.forks, description.fixed.modulus.value())
      and every x: Number { description.has(x.value) == choices.allow(merged, x.value) })
}

proof fn sum_up(description: Description, choices: Choices, merged: Class, rest: Class) {
  spec classes = choices.settled + [rest]
  spec (taken, whole) = (product_of(choices.implied), merged.modulus.value())

  require description.forks == choices.forks, rest.has(merged.residue.value())
  require not divides(taken, whole) or whole == rest.modulus.value() * taken
  require every x: Number {
    is_in_all(x.value, classes) == description.fixed.has(x.value)
  }

  claim sums_up(description, choices, merged)

  if divides(taken, whole) and choices.are_apart(merged) {
    prove rest.modulus.value() == choices.rest(merged)
    prove every fork in choices.forks {
      are_coprime(fork.modulus.value(), description.fixed.modulus.value())
    } by {
      coprime_to_intersection(fork.modulus.value(), description.fixed, classes)
    }

    prove every x: Number { description.has(x.value) == choices.allow(merged, x.value) } by {
      prove is_in_all(x.value, classes)
        == (is_in_all(x.value, choices.settled) and rest.has(x.value))
    }
  }
}

spec fn System.merges_to(self, merged: Class) -> Bool {
  opaque

  every x: Number {
    merged.has(x.value) == every each in @linear { each.class.has(x.value) }
  }
}

proof fn all_are_covered(
  description: Description,
  choices: Choices,
  groups: [[PrimePart]],
  merged: Class,
  system: System,
) {
  require sums_up(description, choices, merged), choices.cover(groups, merged)
  require are_groups(groups, system.quadratic), system.merges_to(merged)
  claim system.is_described_by(description)

  prove every x: Number { description.has(x.value) == system.allows(x.value) } by {
    prove all_allow(system.quadratic, x.value)
      == every group in groups { all_allow(group, x.value) }
  }
}
