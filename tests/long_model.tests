// Counts the solutions of a long system without solving it, by knowing each condition's roots. It
// shares no code with the package, so a count of 0 shows that a conflict is real.

import big { Integer, Nat }
import congruence { Condition }
import ../test_helpers/numbers { int, nat }

// Says that a (x - r), or a (x - r) (x - s), is a multiple of the modulus. A quadratic's modulus
// only has the primes that are given to the functions below, but a linear one may have others.
pub data Planted { a: Integer, roots: List<Integer>, modulus: Nat } where 1 <= roots.size <= 2

pub fn Planted.condition(self, primes: [Nat]) -> Condition {
  [r, s] = @roots else return congruence.linear(@a, @a.mul(@roots[0]), @modulus)
  modulus = congruence.factored(primes.map(prime => (prime, exponent_in(@modulus, prime))))
  if @a.to_int() == 1 and r == s.neg() { return congruence.square(r.mul(r), modulus) }
  congruence.quadratic(@a, @a.mul(r.add(s)).neg(), @a.mul(r).mul(s), modulus)
}

pub fn Planted.holds(self, x: Integer) -> Bool {
  var product = @a
  for root in @roots { product = product.mul(x.sub(root)) }
  residue(product, @modulus).is_zero()
}

pub fn combined_modulus(rules: [Planted]) -> Nat { lcm(rules.map(rule => rule.modulus)) }

// By the Chinese remainder theorem, the counts modulo coprime numbers multiply.
pub fn count(rules: [Planted], primes: [Nat]) -> Nat {
  var total = nat(1), unfactored = copy rules
  for prime in primes {
    var local = copy rules
    for i, rule in rules {
      local[i].modulus = prime.pow(exponent_in(rule.modulus, prime))
      unfactored[i].modulus = quotient(unfactored[i].modulus, local[i].modulus)
    }

    total = total.mul(count_by_digits(local, prime, nat(0), nat(1)))
  }

  total.mul(count_linear(unfactored.filter(rule => rule.roots.size == 1)))
}

// Counts the solutions that leave `low` by `place`, when every modulus is a power of the prime. How
// often that divides x - r only depends on how many low digits they share. So all the numbers whose
// next digit parts from every root are alike, and one stands for them.
fn count_by_digits(rules: [Planted], prime: Nat, low: Nat, place: Nat) -> Nat {
  modulus = combined_modulus(rules)
  if place == modulus { return nat(Int(all_hold(rules, low))) }

  next_place = place.mul(prime)
  roots = rules.flat_map(rule => rule.roots).filter(root => residue(root, place) == low)
  taken = Set.of(roots.map(root => residue(root, next_place)))

  var total = nat(0), other = copy low
  for next_low in taken {
    total = total.add(count_by_digits(rules, prime, next_low, next_place))
  }

  while taken.has(other) { other = other.add(place) }
  if not all_hold(rules, other) { return total }

  free_digits = prime.checked_sub(nat(taken.size)) else panic("each root has a digit")
  total.add(free_digits.mul(quotient(modulus, next_place)))
}

// Classes have a common member if every two of them do.
fn count_linear(rules: [Planted]) -> Nat {
  steps = rules.map(rule => quotient(rule.modulus, rule.modulus.gcd(rule.a.magnitude)))
  for i, rule in rules {
    for j in 0..i {
      gap = rule.roots[0].sub(rules[j].roots[0])
      if not residue(gap, steps[i].gcd(steps[j])).is_zero() { return nat(0) }
    }
  }

  quotient(combined_modulus(rules), lcm(steps))
}

pub fn all_hold(rules: [Planted], x: Nat) -> Bool { rules.all(rule => rule.holds(x.to_integer())) }

fn exponent_in(n: Nat, prime: Nat) -> Size {
  var exponent = 0
  while residue(n.to_integer(), prime.pow(exponent + 1)).is_zero() { exponent += 1 }
  exponent
}

fn lcm(moduli: [Nat]) -> Nat {
  var multiple = nat(1)
  for modulus in moduli {
    multiple = multiple.mul(quotient(modulus, modulus.gcd(multiple)))
  }

  multiple
}

fn quotient(n: Nat, divisor: Nat) -> Nat { n.div_rem(divisor)?.quotient else panic("it isn't 0") }

fn residue(n: Integer, modulus: Nat) -> Nat {
  (n.div_rem_floor(modulus.to_integer()) else panic("it isn't 0")).remainder.magnitude
}

test "the count agrees with a search, where one is possible" (drawn: [(i8, i8, i8?, u8); 3]) {
  rules = drawn.map(((a, r, s, m)) => Planted {
    a: int(a),
    roots: (if s is some(second) { [r, second].list() } else { [r].list() }).map(root => int(root)),
    modulus: nat(if s is none { 360 / 360.gcd(m) } else { 72 / 72.gcd(m) }),
  })

  modulus = Int(combined_modulus(rules).to_u64() else panic("it divides 360"))
  searched = List.filled_by(modulus, x => nat(x)).count(x => all_hold(rules, x))
  expect count(rules, [nat(2), nat(3)]) == nat(searched)
}
