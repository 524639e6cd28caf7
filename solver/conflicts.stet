// Finds the conditions to blame when a system has no solution.
//
// A conflict needs at most three: one to offer a prime's two candidates, and one to rule out each.

part of system

// The positions of conditions that can't all hold, in ascending order.
pub data Conflict { positions: List<Int> }

// The positions may repeat, and be in any order.
fn Conflict.between(a: Int, b: Int, c: Int) -> Conflict {
  claim are_just(result.positions, a, b, c)

  var positions = [min(a, min(b, c))].list()
  positions.push_unique(a.clamp(min(b, c), max(b, c)))
  positions.push_unique(max(a, max(b, c)))
  Conflict { positions }
}

// Whether the condition at this position allows x.
pub spec fn System.allows_at(self, position: Int, x: Int) -> Bool {
  every each in @linear { each.position != position or each.class.has(x) }
    and every each in @quadratic { each.position != position or is_in_any(x, each.roots) }
}

pub spec fn System.has_position(self, position: Int) -> Bool {
  any each in @linear { each.position == position }
    or any each in @quadratic { each.position == position }
}

// Whether some integer suits the conditions at all of these positions.
pub spec fn System.can_meet(self, positions: [Int]) -> Bool {
  any x: Number {
    every position in positions { @allows_at(position, x.value) }
  }
}

pub spec fn System.is_conflict(self, positions: [Int]) -> Bool {
  opaque

  positions.size <= 3
    and ascend(positions)
    and every position in positions { @has_position(position) }
    and not @can_meet(positions)
}

pub spec fn ascend(positions: [Int]) -> Bool {
  every i in 1..positions.size { positions[i - 1] < positions[i] }
}

// Names the condition that offered a group's candidates, and those that ruled them all out.
fn System.blame(self, group: [read PrimePart]) -> Conflict {
  claim if @has_group(group) { @is_conflict(result.positions) }

  offer = group[0]
  first = @any_objector(group, offer.roots[0])
  second = if offer.roots.size == 2 { @any_objector(group, offer.roots[1]) } else { first }
  conflict = Conflict.between(offer.position, first, second)
  proof if @has_group(group) {
    no_candidate_is_left(self, conflict.positions, offer, first, second)
  }

  conflict
}

// Fails if these two of the conditions that were blamed conflict without the third.
fn System.try_pair(self, a: Int, b: Int) fails Conflict {
  claim if @is_sound() and fails Conflict { positions } {
    @is_conflict(positions) and positions.size <= 2
  }

  claim if @is_sound() and succeeds { @can_meet([a, b]) }

  pair = System {
    linear: @linear.filter(each => each.position == a or each.position == b),
    quadratic: @quadratic.filter(each => each.position == a or each.position == b),
  }

  _description = pair.combine() catch conflict {
    proof if @is_sound() { pair_conflicts(pair, self, a, b, conflict.positions) }
    fail conflict
  }

  proof if @is_sound() { pair_meets(pair, self, a, b, _description) }
}

fn System.any_objector(self, group: [read PrimePart], candidate: Class) -> Int {
  claim if @has_group(group) and candidate.modulus.value() == group[0].period() {
    @rules_out(result, candidate)
  }

  position = objector(group, candidate) else return @linear_objector(candidate)
  proof if @has_group(group) and candidate.modulus.value() == group[0].period() {
    objects_to_all(self, group, position, candidate)
  }

  position
}

// Returns the position of the first linear condition that rules out a class, given that they rule
// it out together. There is one, because classes that meet in pairs all meet.
fn System.linear_objector(self, class: Class) -> Int {
  claim @rules_out(result, class)

  index = class.first_apart(@linear.map(each => each.class))
    else panic("classes with nothing in common include a pair with nothing in common")
  @linear[index].position
}
