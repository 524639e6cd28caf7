// Why the combined modulus can leave out the moduli that the period already covers.

part of system

spec fn System.first_parts(self, linear: Int, quadratic: Int) -> System {
  require 0 <= linear <= @linear.size, 0 <= quadratic <= @quadratic.size

  System { linear: @linear[..linear], quadratic: @quadratic[..quadratic] }
}

spec fn have_multiples_of(moduli: [Nat], period: Nat, system: System) -> Bool {
  opaque

  every n: Number {
    (every modulus in moduli { divides(modulus.value(), n.value) })
      == (divides(period.value(), n.value) and system.has_multiple(n.value))
  }
}

proof fn next_modulus(moduli: [Nat], period: Nat, before: System, system: System, added: Nat) {
  require have_multiples_of(moduli, period, before)
  require every n: Number {
    system.has_multiple(n.value)
      == (before.has_multiple(n.value) and divides(added.value(), n.value))
  }

  claim have_multiples_of(moduli + [added], period, system)
  claim if divides(added.value(), period.value()) { have_multiples_of(moduli, period, system) }
}

// A step that leads from a solution to two more is a period of every part.
pub proof fn System.repeats(self, x: Int, step: Int) {
  require @is_sound(), @allows(x), @allows(x + step), @allows(x + 2 * step)
  claim @has_period(step)

  prove every each in @quadratic { divides(each.period(), step) } by {
    each.roots[0].compare_members(x + step, x)
    if each.roots is [first, second] {
      step_within_pair(each.period(), first.residue.value(), second.residue.value(), x, step)
    }
  }
}
