// A plain version of the package, which tries every integer, and the comparison with it.

import congruence { Condition, Solutions }

// Says that a x² + b x + c is a multiple of the modulus. In a linear rule, a is 0.
pub data Rule { a: Int, b: Int, c: Int, modulus: Int, is_linear: Bool = false }

fn Rule.holds(self, x: Int) -> Bool { (@a * x * x + @b * x + @c) % @modulus == 0 }

fn Rule.condition(self) -> Condition {
  if @is_linear { return congruence.linear(@b, -@c, @modulus) }

  var factors = List<(Int, Size)>(), rest = @modulus
  for divisor in 2..=@modulus {
    while rest % divisor == 0 {
      factors.push((divisor, 1))
      rest /= divisor
    }
  }

  congruence.quadratic(@a, @b, @c, congruence.factored(factors))
}

fn combined_modulus(rules: [Rule]) -> Int {
  var multiple = 1
  for rule in rules { multiple *= rule.modulus / multiple.gcd(rule.modulus) }
  multiple
}

fn search(rules: [Rule]) -> List<Int> {
  var found = List<Int>()
  for x in 0..combined_modulus(rules) {
    if rules.all(rule => rule.holds(x)) { found.push(x) }
  }

  found
}

pub fn solved(conditions: [Condition]) -> Solutions {
  :solutions(solutions) = congruence.solve(conditions) else panic("expected a solution")
  solutions
}

pub fn expect_same_as_search(rules: [Rule]) {
  conditions = rules.map(rule => rule.condition())
  for i, rule in rules {
    for x in -3..=3 { expect conditions[i].holds(x) == rule.holds(x) }
  }

  match congruence.solve(conditions) {
    :solutions(solutions) => expect_solutions(rules, solutions)
    :conflict(positions) => expect_conflict(rules, positions)
  }
}

fn expect_solutions(rules: [Rule], solutions: Solutions) {
  modulus = combined_modulus(rules)
  expected = search(rules)
  expect solutions.modulus.to_u64() == u64(modulus)
  expect solutions.count().to_u64() == u64(expected.size)

  walked = solutions.walk().map(x => x.to_integer().to_int() else panic("{x} is too large"))
  expect walked.sorted() == expected
  for x in -modulus..modulus + 3 { expect solutions.has(x) == rules.all(rule => rule.holds(x)) }

  var period = 1
  while not expected.all(x => rules.all(rule => rule.holds(x + period))) { period += 1 }
  expect solutions.period.to_u64() == u64(period)
  expect walked.map(x => x / period).is_sorted()
  expect_by_size(rules, solutions, period)
}

// Asks about a few ranges that begin below 0 or beyond a period, at a solution or beside one.
fn expect_by_size(rules: [Rule], solutions: Solutions, period: Int) {
  var near = List<Int>()
  for x in -3 * period - 1..=4 * period + 1 {
    if rules.all(rule => rule.holds(x)) { near.push(x) }
  }

  member = near[near.size / 3]
  for low in [member - 1, member, member + 1, period] {
    later = near.filter(x => x >= low)
    expect solutions.next(low).to_int() == later[0]
    expect solutions.previous(low).to_int() == near.last_where(x => x <= low)
    for n in [0, 1, later.size / 2, later.size - 1] {
      expect solutions.place(low, n).to_int() == later[n]
    }

    for high in [low - 1, low, later[0], later[0] + 1, low + period, low + 5 * period / 2] {
      expected = later.filter(x => x < high)
      expect solutions.range_count(low, high).to_u64() == u64(expected.size)
      expect solutions.range_walk(low, high).map(x => "{x}") == expected.map(x => "{x}")
    }
  }
}

fn expect_conflict(rules: [Rule], positions: [Int]) {
  expect positions.is_sorted() and positions.size <= 3
  if rules.find_where(rule => search([rule]) == []) is some(first) { expect positions == [first] }

  named = positions.map(position => rules[position])
  expect search(named) == []
  for i in 0..named.size { expect search(named[..i] + named[i + 1..]) != [] }
}
