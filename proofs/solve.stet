// Why a system's parts mean just what its conditions do.

part of congruence

spec fn values_of(powers: [PrimePower]) -> [Nat] { powers.map(power => power.value) }

spec fn is_factoring(powers: [PrimePower], modulus: Nat) -> Bool {
  product_of(values_of(powers)) == modulus.value() and every i, power in powers {
    every j in 0..i { power.prime != powers[j].prime }
  }
}

spec fn product_of_powers(pairs: [(Nat, Size)]) -> Int {
  (prime, exponent) = pairs.last() else return 1
  product_of_powers(pairs[..pairs.size - 1]) * big.power(prime.value(), exponent)
}

spec fn pairs_of(entries: [MapEntry<Nat, Size>]) -> [(Nat, Size)] {
  entries.map(entry => (entry.key, entry.value))
}

proof fn raise_one(
  pairs: [(Nat, Size)],
  before: [(Nat, Size)],
  at: Int,
  prime: Nat,
  exponent: Size,
) {
  require 0 <= at <= before.size, pairs.size == max(before.size, at + 1)
  require every i, pair in before { i == at or pairs[i] == pair }
  require pairs[at].0 == prime, at == before.size or before[at].0 == prime
  require pairs[at].1 == exponent + if at < before.size { before[at].1 } else { 0 }
  decreases pairs.size
  claim product_of_powers(pairs) == product_of_powers(before) * big.power(prime.value(), exponent)

  last = pairs.size - 1
  if at < last {
    raise_one(pairs[..last], before[..last], at, prime, exponent)
  } else {
    if at < before.size { big.exponents_add(prime.value(), before[at].1, exponent) }
  }
}

proof fn drop_zero_exponents(
  powers: [PrimePower],
  kept: [MapEntry<Nat, Size>],
  all: [MapEntry<Nat, Size>],
) {
  require kept == all.filter(entry => entry.value > 0), powers.size == kept.size
  require every i, power in powers {
    power.prime == kept[i].key and power.exponent == kept[i].value
  }

  decreases all.size
  claim product_of(values_of(powers)) == product_of_powers(pairs_of(all))

  if all.last() is some(last) {
    others = all[..all.size - 1]
    size = powers.size - Int(last.value > 0)
    drop_zero_exponents(powers[..size], kept[..size], others)
    prove values_of(powers[..size]) == values_of(powers)[..size]
    prove pairs_of(others) == pairs_of(all)[..others.size]
  }
}

spec fn Linear.at(self, x: Int) -> Int { @a.value() * x - @b.value() }

spec fn Quadratic.at(self, x: Int) -> Int { @a.value() * x * x + @b.value() * x + @c.value() }

proof fn reduced_linear(class: Class?, equation: Linear, a: Int, b: Int, m: Int) {
  require solves(class, a, b, m),
    divides(m, equation.a.value() - a),
    divides(m, equation.b.value() - b)
  claim every x: Number { is_in(x.value, class) == divides(m, equation.at(x.value)) } by {
    reduced = a * x.value - b
    gap = equation.at(x.value) - reduced
    combination(m, gap, x.value, equation.a.value() - a, -1, equation.b.value() - b)
    shifted(m, equation.at(x.value), reduced, 1, gap)
  }
}

spec fn Quadratic.has_roots(self, roots: [Class], power: PrimePower) -> Bool {
  are_roots(roots, @a.value(), @b.value(), @c.value(), power.value.value())
}

spec fn Quadratic.has_parts(self, parts: [PrimePart], position: Int, powers: [PrimePower]) -> Bool {
  parts.size == powers.size and every i, each in parts {
    each.position == position
      and each.prime == powers[i].prime
      and each.modulus == powers[i].value
      and @has_roots(each.roots, powers[i])
  }
}

spec fn Quadratic.is_impossible(self, powers: [PrimePower]) -> Bool {
  every x: Number { not divides(product_of(values_of(powers)), @at(x.value)) }
}

proof fn reduced_quadratic(
  roots: [Class],
  equation: Quadratic,
  a: Int,
  b: Int,
  c: Int,
  powers: [PrimePower],
  i: Int,
) {
  require 0 <= i < powers.size

  spec m = powers[i].value.value()
  spec (a_gap, b_gap, c_gap) =
    (equation.a.value() - a, equation.b.value() - b, equation.c.value() - c)

  require are_roots(roots, a, b, c, m), divides(m, a_gap), divides(m, b_gap), divides(m, c_gap)

  claim equation.has_roots(roots, powers[i])
  claim if roots.size == 0 { equation.is_impossible(powers) }

  prove every x: Number {
    is_in_any(x.value, roots) == divides(m, equation.at(x.value))
  } by {
    reduced = a * x.value * x.value + b * x.value + c
    gap = equation.at(x.value) - reduced
    prove is_in_any(x.value, roots) == divides(m, reduced)
    combination(m, gap, x.value, a_gap * x.value + b_gap, 1, c_gap)
    shifted(m, equation.at(x.value), reduced, 1, gap)
  }

  whole = product_of(values_of(powers))
  prove every x: Number {
    if divides(whole, equation.at(x.value)) { is_in_any(x.value, roots) }
  } by {
    divides_product(values_of(powers), i)
    transitive(m, whole, equation.at(x.value))
  }
}

proof fn other_primes_are_coprime(p: Int, m: Int, q: Int, n: Int) {
  require is_truly_prime(p), is_power_of(p, m), is_truly_prime(q), is_power_of(q, n), p != q
  claim are_coprime(m, n)

  no_other_prime(q, n, p)
  power_is_coprime(p, m, n)
}

// Divisors of different primes' powers are coprime.
proof fn factors_are_coprime(divisors: [Nat], powers: [PrimePower], modulus: Nat) {
  require is_factoring(powers, modulus), every power in powers { power.is_genuine() }
  require divisors.size == powers.size,
    every i, d in divisors { divides(d.value(), powers[i].value.value()) }
  claim are_all_coprime(divisors)

  prove every i, power in powers { is_power_of(power.prime.value(), divisors[i].value()) } by {
    raised(power.prime.value(), power.exponent)
    divisor_of_power(power.prime.value(), divisors[i].value(), power.value.value())
  }

  prove every i, d in divisors {
    every j in 0..i { are_coprime(d.value(), divisors[j].value()) }
  } by {
    powers[i].prime.equals_by_value(powers[j].prime)
    other_primes_are_coprime(
      powers[i].prime.value(),
      d.value(),
      powers[j].prime.value(),
      divisors[j].value(),
    )
  }
}

spec fn stand_for(parts: System, conditions: [Condition]) -> Bool {
  opaque

  claim if result { parts.is_sound() }

  parts.is_sound()
    and every n: Number {
      parts.has_multiple(n.value) == is_common_multiple(n.value, conditions)
    }
    and every each in parts.linear { 0 <= each.position < conditions.size }
    and every each in parts.quadratic { 0 <= each.position < conditions.size }
    and every x: Number {
      every i, condition in conditions {
        parts.allows_at(i, x.value) == condition.is_met_by(x.value)
      }
    }
}

proof fn one_condition(parts: System, conditions: [Condition], i: Int, x: Number) {
  require stand_for(parts, conditions), 0 <= i <= conditions.size
  claim parts.allows_at(i, x.value) == (i == conditions.size or conditions[i].is_met_by(x.value))
}

spec fn are_possible(conditions: [Condition]) -> Bool {
  every condition in conditions { condition.is_possible() }
}

proof fn Condition.is_possible_by(self, x: Number) {
  require @is_met_by(x.value)
  claim @is_possible()
}

proof fn add_linear(parts: System, before: System, conditions: [Condition], added: LinearPart) {
  spec last = conditions.size - 1

  require last >= 0, stand_for(before, conditions[..last])
  require parts.linear == before.linear + [added], parts.quadratic == before.quadratic
  require added.position == last, added.modulus == conditions[last].modulus
  require every x: Number {
    added.class.has(x.value) == conditions[last].is_met_by(x.value)
  }

  claim stand_for(parts, conditions) and conditions[last].is_possible()

  conditions[last].is_possible_by(Number { value: added.class.residue.value() })
  prove every x: Number {
    every i, condition in conditions { parts.allows_at(i, x.value) == condition.is_met_by(x.value) }
  } by {
    one_condition(before, conditions[..last], i, x)
    prove parts.allows_at(i, x.value)
      == (before.allows_at(i, x.value) and (i != last or added.class.has(x.value)))
  }

  prove every n: Number {
    parts.has_multiple(n.value) == is_common_multiple(n.value, conditions)
  } by {
    prove before.has_multiple(n.value) == is_common_multiple(n.value, conditions[..last])
    prove parts.has_multiple(n.value)
      == (before.has_multiple(n.value) and divides(conditions[last].modulus.value(), n.value))
  }

  unfold stand_for(before, conditions[..last])
}

proof fn parts_of_quadratic(
  added: [PrimePart],
  position: Int,
  equation: Quadratic,
  powers: [PrimePower],
  modulus: Nat,
) {
  require equation.has_parts(added, position, powers)
  require is_factoring(powers, modulus), every power in powers { power.is_genuine() }
  claim every i, each in added {
    each.is_sound() and divides(each.period(), powers[i].value.value())
  } by {
    raised(each.prime.value(), powers[i].exponent)
    divisor_of_power(each.prime.value(), each.period(), powers[i].value.value())
  }

  claim every x: Number {
    divides(modulus.value(), equation.at(x.value))
      == every each in added { is_in_any(x.value, each.roots) }
  } by {
    each_divides(values_of(powers), equation.at(x.value))
  }

  factors_are_coprime(values_of(powers), powers, modulus)
}

proof fn add_quadratic(
  parts: System,
  before: System,
  conditions: [Condition],
  added: [PrimePart],
  equation: Quadratic,
  powers: [PrimePower],
) {
  spec last = conditions.size - 1

  require last >= 0, stand_for(before, conditions[..last]), conditions[last].has_true_primes()
  require conditions[last].equation is :quadratic(given, factors)
    and given == equation
    and factors == powers
  require parts.linear == before.linear, parts.quadratic == before.quadratic + added
  require equation.has_parts(added, last, powers)

  claim stand_for(parts, conditions) and conditions[last].is_possible()

  parts_of_quadratic(added, last, equation, powers, conditions[last].modulus)
  firsts = added.map(each => each.roots[0])
  factors_are_coprime(firsts.map(root => root.modulus), powers, conditions[last].modulus)
  member = common_member(firsts)

  conditions[last].is_possible_by(member)
  prove every x: Number {
    every i, condition in conditions { parts.allows_at(i, x.value) == condition.is_met_by(x.value) }
  }

  prove every n: Number {
    parts.has_multiple(n.value) == is_common_multiple(n.value, conditions)
  } by {
    prove before.has_multiple(n.value) == is_common_multiple(n.value, conditions[..last])
    factors_are_coprime(values_of(powers), powers, conditions[last].modulus)
    each_divides(values_of(powers), n.value)
    prove every i, each in added { each.modulus == values_of(powers)[i] }
  }
}

proof fn each_position(parts: System, size: Int, x: Int) {
  require every each in parts.linear { 0 <= each.position < size }
  require every each in parts.quadratic { 0 <= each.position < size }
  claim parts.allows(x) == every i in 0..size { parts.allows_at(i, x) }

  prove every each in parts.linear {
    if parts.allows_at(each.position, x) { each.class.has(x) }
  }

  prove every each in parts.quadratic {
    if parts.allows_at(each.position, x) { is_in_any(x, each.roots) }
  }
}

proof fn solutions_carry_over(parts: System, conditions: [Condition], description: Description) {
  require stand_for(parts, conditions), parts.is_described_by(description)
  claim description.is_sound()
  claim every x: Number { description.has(x.value) == meets_all(x.value, conditions) } by {
    each_position(parts, conditions.size, x.value)
  }
}

proof fn same_meetings(parts: System, conditions: [Condition], positions: [Int]) {
  require stand_for(parts, conditions), every i in positions { 0 <= i < conditions.size }
  claim parts.can_meet(positions) == can_all_hold(positions, conditions)
}

proof fn conflict_carries_over(parts: System, conditions: [Condition], positions: [Int]) {
  require stand_for(parts, conditions), are_possible(conditions), parts.is_conflict(positions)
  require if positions is [a, b, c] {
    parts.can_meet([a, b]) and parts.can_meet([a, c]) and parts.can_meet([b, c])
  }

  claim is_conflict(positions, conditions) and has_none_spare(positions, conditions)

  same_meetings(parts, conditions, positions)
  prove every dropped in 0..positions.size {
    can_all_hold(positions.without(dropped), conditions)
  } by {
    rest = positions.without(dropped)
    if rest is [only] { prove conditions[only].is_possible() }
  }
}

proof fn Condition.repeats(self, x: Int, step: Int) {
  require divides(@modulus.value(), step)
  claim @is_met_by(x + step) == @is_met_by(x)
}

// A multiple of every modulus is a step by which the solutions repeat, so the period divides it.
proof fn modulus_carries_over(parts: System, conditions: [Condition], set: Solutions) {
  require stand_for(parts, conditions), set.is_sound(), set.has_modulus_of(parts)
  require every x: Number { set.contains(x.value) == meets_all(x.value, conditions) }
  claim every n: Number {
    divides(set.modulus.value(), n.value) == is_common_multiple(n.value, conditions)
  } by {
    if is_common_multiple(n.value, conditions) {
      prove every x: Number {
        if set.contains(x.value) { set.contains(x.value + n.value) }
      } by {
        next = Number { value: x.value + n.value }
        prove every condition in conditions { condition.is_met_by(next.value) } by {
          condition.repeats(x.value, n.value)
        }

        prove set.contains(next.value) == meets_all(next.value, conditions)
      }

      set.period_is_smallest(n.value)
    }
  }
}
