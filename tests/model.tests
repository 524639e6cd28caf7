// A plain version of the package, which tries every integer, and the comparison with it.

import congruence { Condition, Solutions }
import ../test_helpers/sets { solved }

// Says that a x² + b x + c is a multiple of the modulus. In a linear rule, a is 0.
pub data Rule { a: Int, b: Int, c: Int, modulus: Int, is_linear: Bool = false }

fn Rule.holds(self, x: Int) -> Bool { (@a * x * x + @b * x + @c) % @modulus == 0 }

fn Rule.condition(self) -> Condition {
  if @is_linear { return congruence.linear(@b, -@c, @modulus) }

  var factors = List<(Int, Size)>(), rest = @modulus
  for divisor in 2..=@modulus {
    while rest % divisor == 0 {
      factors.push((divisor, 1))
      rest /= divisor
    }
  }

  congruence.quadratic(@a, @b, @c, congruence.factored(factors))
}

fn combined_modulus(rules: [Rule]) -> Int {
  var multiple = 1
  for rule in rules { multiple *= rule.modulus / multiple.gcd(rule.modulus) }
  multiple
}

fn all_hold(rules: [Rule], x: Int) -> Bool { rules.all(rule => rule.holds(x)) }

fn members_below(modulus: Int, is_member: fn(Int) -> Bool) -> List<Int> {
  var found = List<Int>()
  for x in 0..modulus {
    if is_member(x) { found.push(x) }
  }

  found
}

fn search(rules: [Rule]) -> List<Int> {
  members_below(combined_modulus(rules), x => all_hold(rules, x))
}

pub fn expect_same_as_search(rules: [Rule]) {
  conditions = rules.map(rule => rule.condition())
  for i, rule in rules {
    for x in -3..=3 { expect conditions[i].holds(x) == rule.holds(x) }
  }

  match congruence.solve(conditions) {
    :solutions(solutions) => expect_set(solutions, combined_modulus(rules), x => all_hold(rules, x))
    :conflict(positions) => expect_conflict(rules, positions)
  }
}

// Reduces the rules' solutions by the first modulus, that set by the second, and so on.
pub fn expect_reductions(rules: [Rule], moduli: [Int]) {
  var set = solved(rules.map(rule => rule.condition()))
  var modulus = combined_modulus(rules), members = search(rules)
  for m in moduli {
    // The solutions and their remainders both repeat by m times the old modulus.
    var is_left = List.filled(m, false)
    for x in members {
      for i in 0..m { is_left[(x + i * modulus) % m] = true }
    }

    reduced = set.reduce(m)
    expect_set(reduced, m, x => is_left[x.floor_mod(m)])
    expect_cut_down(set, reduced, m)
    (set, modulus, members) = (reduced, m, members_below(m, x => is_left[x]))
  }
}

// A printed piece, such as "x ≡ 2 or 3 (mod 5)".
data Piece { residues: List<Int>, modulus: Int }

fn cut_piece(text: Str, m: Int) -> Piece {
  var numbers = text.trim_suffix(")").words().filter_map(word => word.to_int())
  modulus = m.gcd(numbers.pop() else panic("a piece ends with its modulus"))
  Piece { residues: numbers.map(residue => residue % modulus).sorted(), modulus }
}

// Whether it has an "or" that doesn't double the solutions in a smallest period.
fn Piece.has_idle_or(self) -> Bool {
  @residues is [low, high] and 2 * (high - low) % @modulus == 0
}

fn expect_cut_down(set: Solutions, reduced: Solutions, m: Int) {
  expect reduced.range_count(0, reduced.period).to_u64() == u64(1 << "{reduced}".count(" or "))

  pieces = "{set}".split(',').map(text => cut_piece(text, m)).filter(piece => piece.modulus > 1)

  // README.md says how an idle "or" prints, and reduce.tests has examples.
  if pieces.any(piece => piece.has_idle_or()) { return }

  texts =
    pieces.map(piece => "x ≡ {piece.residues.map(r => "{r}").join(" or ")} (mod {piece.modulus})")
  expect "{reduced}" == if texts.is_empty() { "x ≡ 0 (mod 1)" } else { texts.join(", ") }
}

fn expect_set(solutions: Solutions, modulus: Int, is_member: fn(Int) -> Bool) {
  expected = members_below(modulus, is_member)
  expect solutions.modulus.to_u64() == u64(modulus)
  expect solutions.count().to_u64() == u64(expected.size)

  walked = solutions.walk().map(x => x.to_integer().to_int() else panic("{x} is too large"))
  expect walked.sorted() == expected
  for x in -modulus..modulus + 3 { expect solutions.has(x) == is_member(x) }

  var period = 1
  while not expected.all(x => is_member(x + period)) { period += 1 }
  expect solutions.period.to_u64() == u64(period)
  expect walked.map(x => x / period).is_sorted()
  expect_by_size(solutions, period, is_member)
}

// Asks about a few ranges that begin below 0 or beyond a period, at a solution or beside one.
fn expect_by_size(solutions: Solutions, period: Int, is_member: fn(Int) -> Bool) {
  var near = List<Int>()
  for x in -3 * period - 1..=4 * period + 1 {
    if is_member(x) { near.push(x) }
  }

  member = near[near.size / 3]
  for low in [member - 1, member, member + 1, period] {
    later = near.filter(x => x >= low)
    expect solutions.next(low).to_int() == later[0]
    expect solutions.previous(low).to_int() == near.last_where(x => x <= low)
    for n in [0, 1, later.size / 2, later.size - 1] {
      expect solutions.place(low, n).to_int() == later[n]
    }

    for high in [low - 1, low, later[0], later[0] + 1, low + period, low + 5 * period / 2] {
      expected = later.filter(x => x < high)
      expect solutions.range_count(low, high).to_u64() == u64(expected.size)
      expect solutions.range_walk(low, high).map(x => "{x}") == expected.map(x => "{x}")
    }
  }
}

fn expect_conflict(rules: [Rule], positions: [Int]) {
  expect positions.is_sorted() and positions.size <= 3
  if rules.find_where(rule => search([rule]) == []) is some(first) { expect positions == [first] }

  named = positions.map(position => rules[position])
  expect search(named) == []
  for i in 0..named.size { expect search(named[..i] + named[i + 1..]) != [] }
}
