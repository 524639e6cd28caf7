// A plain version of `solve`, which tries every integer, and the comparison with it.

import congruence { Condition, Solutions }
import ./by_size_model { expect_by_size }

// Says that a x² + b x + c is a multiple of the modulus. In a linear rule, a is 0.
pub data Rule { a: Int, b: Int, c: Int, modulus: Int, is_linear: Bool = false }

fn Rule.holds(self, x: Int) -> Bool { (@a * x * x + @b * x + @c) % @modulus == 0 }

pub fn Rule.condition(self) -> Condition {
  if @is_linear { return congruence.linear(@b, -@c, @modulus) }

  var factors = List<(Int, Size)>(), rest = @modulus
  for divisor in 2..=@modulus {
    while rest % divisor == 0 {
      factors.push((divisor, 1))
      rest /= divisor
    }
  }

  congruence.quadratic(@a, @b, @c, congruence.factored(factors))
}

pub fn combined_modulus(rules: [Rule]) -> Int {
  var multiple = 1
  for rule in rules { multiple *= rule.modulus / multiple.gcd(rule.modulus) }
  multiple
}

fn all_hold(rules: [Rule], x: Int) -> Bool { rules.all(rule => rule.holds(x)) }

pub fn members_below(modulus: Int, is_member: fn(Int) -> Bool) -> List<Int> {
  var found = List<Int>()
  for x in 0..modulus {
    if is_member(x) { found.push(x) }
  }

  found
}

pub fn search(rules: [Rule]) -> List<Int> {
  members_below(combined_modulus(rules), x => all_hold(rules, x))
}

pub fn expect_same_as_search(rules: [Rule]) {
  conditions = rules.map(rule => rule.condition())
  for i, rule in rules {
    for x in -3..=3 { expect conditions[i].holds(x) == rule.holds(x) }
  }

  match congruence.solve(conditions) {
    :solutions(solutions) => expect_set(solutions, combined_modulus(rules), x => all_hold(rules, x))
    :conflict(positions) => expect_conflict(rules, positions)
  }
}

pub fn expect_set(solutions: Solutions, modulus: Int, is_member: fn(Int) -> Bool) {
  expected = members_below(modulus, is_member)
  expect solutions.modulus.to_u64() == u64(modulus)
  expect solutions.count().to_u64() == u64(expected.size)

  walked = solutions.walk().map(x => x.to_integer().to_int() else panic("{x} is too large"))
  expect walked.sorted() == expected
  for x in -modulus..modulus + 3 { expect solutions.has(x) == is_member(x) }

  var period = 1
  while not expected.all(x => is_member(x + period)) { period += 1 }
  expect solutions.period.to_u64() == u64(period)
  expect walked.map(x => x / period).is_sorted()
  expect_by_size(solutions, period, is_member)
}

fn expect_conflict(rules: [Rule], positions: [Int]) {
  expect positions.is_sorted() and positions.size <= 3
  if rules.find_where(rule => search([rule]) == []) is some(first) { expect positions == [first] }

  named = positions.map(position => rules[position])
  expect search(named) == []
  for i in 0..named.size { expect search(named[..i] + named[i + 1..]) != [] }
}
