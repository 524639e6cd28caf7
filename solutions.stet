// Solution sets, which can be counted, tested and walked without being listed.

part of congruence

// The integers that satisfy some conditions. There's always at least one.
//
// They're kept as a residue that they all share, and a free choice between two residues for each
// of some prime powers. That's also how they print: "x ≡ 1 (mod 6), x ≡ 2 or 3 (mod 5)".
pub type Solutions {
  // The combined modulus: the least common multiple of the conditions' moduli, or what the set was
  // reduced by.
  pub readonly modulus: Nat,
  // The smallest step by which the solutions repeat. It divides the combined modulus.
  pub readonly period: Nat,
  description: Description,
  fork_moduli: ProductTree,
}
  claim @fork_moduli.is_over(moduli_of(@description.forks))
  claim @period.value() == @description.period()

// Whether x is in the set. `has` is proved to tell.
pub spec fn Solutions.contains(self, x: Int) -> Bool { @description.has(x) }

// What the set's methods rely on. `solve` proves it, given that the primes are true ones, and
// `reduce` keeps it.
pub spec fn Solutions.is_sound(self) -> Bool {
  @description.is_sound() and divides(@period.value(), @modulus.value())
}

// Makes the set that has this description. `modulus_for` takes its period, and returns its combined
// modulus.
fn Solutions.of(take description: Description, modulus_for: pure fn(Nat) -> Nat) -> Solutions {
  fork_moduli = ProductTree(description.forks.map(fork => fork.modulus))
  period = description.fixed.modulus.mul(fork_moduli.product)
  Solutions { modulus: modulus_for(period), period, description, fork_moduli }
}

fn solutions_of(parts: System, take description: Description) -> Solutions {
  claim result.description == description
  claim if parts.is_sound() and parts.is_described_by(description) {
    result.is_sound() and result.has_modulus_of(parts)
  }

  proof if parts.is_sound() and parts.is_described_by(description) {
    parts_repeat(parts, description)
  }

  Solutions.of(description, period => parts.combined_modulus(period))
}

// Returns how many solutions there are in 0..modulus.
pub fn Solutions.count(self) -> Nat {
  claim if @is_sound() { result.value() == @count_below(@modulus.value()) }

  periods = quotient(@modulus, @period)
  proof if @is_sound() {
    forks_double(
      @description.fixed.residue.value(),
      @description.fixed.modulus.value(),
      @description.forks,
      periods.value(),
      @modulus.value(),
    )
    @is_tallied(@modulus.value())
  }

  periods.shl(@description.forks.size)
}

// How many solutions there are in 0..n, found by trying each.
pub spec fn Solutions.count_below(self, n: Int) -> Int {
  decreases n

  if n <= 0 { 0 } else { @count_below(n - 1) + Int(@contains(n - 1)) }
}

// Whether x is a solution. It may be negative, or beyond the combined modulus.
pub fn Solutions.has(self, x: any Whole) -> Bool {
  claim if @is_sound() { result == @contains(x.as_integer().value()) }

  signed = x.as_integer()
  within = reduce_signed(signed, @period)
  proof @description.repeats(signed.value(), within.value())
  @fits_each_piece(within)
}

// This is apart from `has`, since `stet prove` would report the invariant as not proved if it were
// in a function that takes any kind of number. As a call, it slowed a small `has` by 3%.
inline fn Solutions.fits_each_piece(self, n: Nat) -> Bool {
  claim if @is_sound() { result == @contains(n.value()) }

  Description { fixed, forks } = @description
  if not fixed.contains(n) { return false }

  residues = @fork_moduli.remainders(n, proof_only(forks.map(fork => fork.modulus)))
  for i, fork in forks {
    // n is on a side of each fork so far.
    invariant every earlier in forks[..i] { earlier.has(n.value()) }

    proof one_residue(residues[i], fork.low, n.value(), fork.modulus)
    proof one_residue(residues[i], fork.high, n.value(), fork.modulus)
    if residues[i] != fork.low and residues[i] != fork.high { return false }
  }

  true
}

// Returns the integers that leave the same remainder by this modulus as some solution does. It
// becomes their combined modulus, so a walk of them gives the remainders that solutions can leave.
pub fn Solutions.reduce(self, modulus: any Whole) -> Solutions fails BadModulus {
  spec m = modulus.as_integer().value()

  claim fails == (m < 1)
  claim if fails BadModulus(refusal) { refusal is :not_positive(named) and named.value() == m }
  claim if succeeds { result.modulus.value() == m }
  claim if @is_sound() and succeeds {
    result.is_sound() and every x: Number { result.contains(x.value) == @leaves(x.value, m) }
  }

  checked = positive_modulus(modulus.as_integer())
  reduced = Solutions.of(@description.reduce(checked), _ => checked)
  proof if @is_sound() { reduction_carries_over(reduced, self) }
  reduced
}

// Whether some solution leaves the same remainder by m as x does. This is for callers' claims,
// which can't name the description.
pub spec fn Solutions.leaves(self, x: Int, m: Int) -> Bool { @description.leaves(x, m) }

// Goes through the solutions in 0..modulus, each once. It takes one period at a time, from the
// lowest, but those within a period come in no particular order. With only linear conditions each
// period has one solution, so they ascend.
pub fn Solutions.walk(self) -> Walk {
  claim if @is_sound() {
    result.is_sound() and every x: Number {
      result.has_ahead(x.value) == (@contains(x.value) and 0 <= x.value < @modulus.value())
    }
  }

  Walk {
    set: proof_only(self),
    modulus: @modulus,
    period: @period,
    forks: @description.forks,
    offset: @low_solution(),
  }
}

// Returns the solution in 0..period that's on the low side of every fork.
fn Solutions.low_solution(self) -> Nat {
  claim if @is_sound() {
    @is_low_from(0, result.value()) and result.value() < @period.value()
  }

  Description { fixed, forks } = @description
  pieces = [fixed].list() + forks.map(fork => Class.around(fork.low, fork.modulus))
  solution = join(pieces, proof_only(@period))
  proof if @is_sound() { @low_sides_meet(solution, pieces) }
  solution
}

// Returns what to subtract from a solution to take it from the fork's low side to its high one, and
// change nothing else.
fn first_crossing(fork: Fork, period: Nat) -> Nat {
  claim is_first_crossing(result.value(), fork, period.value())

  others = Class.multiples_of(quotient(period, fork.modulus))
  gap = subtract_mod(fork.low, fork.high, fork.modulus)
  pieces = [others, Class.around(gap, fork.modulus)]
  crossing = join(pieces, proof_only(period))
  proof joint_is_crossing(crossing, fork, period, pieces, gap.value())
  crossing
}

// Returns the smallest number that's in all of these classes, whose moduli are coprime.
fn join(pieces: [Class], period: ProofOnly<Nat>) -> Nat {
  claim is_joint(result, pieces, period)

  common = intersect(pieces) catch _ { panic("classes with coprime moduli always meet") }
  proof residue_is_joint(common, pieces, period)
  common.residue
}

Solutions is Shown {
  fn text(self) -> Text {
    Description { fixed, forks } = @description
    var pieces = forks.map(fork => "x ≡ {fork.low} or {fork.high} (mod {fork.modulus})")
    if pieces.is_empty() or not naturals.is_one(fixed.modulus) {
      pieces.insert(0, "x ≡ {fixed.residue} (mod {fixed.modulus})")
    }

    pieces.join(", ")
  }
}

// An iterator that works out each solution as it's asked for.
pub type Walk {
  set: ProofOnly<Solutions>,
  modulus: Nat,
  period: Nat,
  forks: List<Fork>,
  // The next solution is start + offset, where start is a multiple of the period.
  start: Nat = Nat.zero(),
  offset: Nat,
  visited: Int = 0,
  // Subtracting item i from the offset crosses fork i, and changes nothing else. Fork i isn't
  // crossed until 2^i solutions have been visited, so they're only made as they're needed.
  crossings: List<Nat> = [],
}

// Whether the walk has yet to give x.
pub spec fn Walk.has_ahead(self, x: Int) -> Bool {
  @set.contains(x)
    and @start.value() <= x < @modulus.value()
    and (x >= @start.value() + @period.value()
      or is_pending(@forks, 0, x, @offset.value(), @visited))
}

// What `next` relies on, and keeps true.
pub spec fn Walk.is_sound(self) -> Bool {
  @set.is_sound()
    and @modulus == @set.modulus
    and @period == @set.period
    and @forks == @set.description.forks
    and divides(@period.value(), @start.value())
    and @visited >= 0
    and @offset.value() < @period.value()
    and @set.contains(@offset.value())
    and every i, crossing in @crossings { @set.is_crossing(i, crossing.value(), @offset.value()) }
    and every i in @crossings.size..@forks.size { is_low(@forks[i], @offset.value()) }
}

pub Walk is Iterator {
  fn next(edit self) -> Nat? {
    // It gives one of the solutions that were ahead, and leaves just the others there.
    claim if (old self).is_sound() and result is some(given) {
      (old self).has_ahead(given.value()) and every x: Number {
        @has_ahead(x.value) == ((old self).has_ahead(x.value) and x.value != given.value())
      }
    }

    // None of those that are left is in an earlier period.
    claim if (old self).is_sound() and result is some(given) {
      every x: Number {
        if @has_ahead(x.value) { x.value / @period.value() >= given.value() / @period.value() }
      }
    }

    // It only ends when there are none.
    claim if result is none {
      every x: Number {
        not (old self).has_ahead(x.value) and not @has_ahead(x.value)
      }
    }

    claim if (old self).is_sound() { @is_sound() }

    if @start.compare(@modulus) >= 0 { return none }

    // This is a Gray code, which reaches every combination of sides from any first one, and crosses
    // a single fork at each step.
    solution = @start.add(@offset)
    @visited += 1
    fork = @visited.trailing_zeros()
    if fork < @forks.size { @cross(fork) } else { @start = @start.add(@period) }
    proof if (old self).is_sound() {
      lowest_one(@visited, fork)
      @has_stepped(old self, fork)
      periods_ascend((old @start).value(), solution.value(), @period.value())
    }

    solution
  }
}

fn Walk.cross(edit self, index: Int) {
  claim @set == old @set and @start == old @start and @visited == old @visited
  claim if (old self).is_sound() {
    @is_sound() and differ_only_at(@forks, index, @offset.value(), (old @offset).value())
  }

  if index == @crossings.size { @crossings.push(@new_crossing(index)) }

  spec before = self
  @offset = subtract_mod(@offset, @crossings[index], @period)
  @crossings[index] = negate_mod(@crossings[index], @period)
  proof if (old self).is_sound() { @has_crossed(before, index) }
}

// Until a fork is first crossed, the walk is on its low side.
fn Walk.new_crossing(self, index: Int) -> Nat {
  claim if @is_sound() and index >= @crossings.size {
    @set.is_crossing(index, result.value(), @offset.value())
  }

  crossing = first_crossing(@forks[index], @period)
  proof if @is_sound() and index >= @crossings.size {
    @set.crosses_from_low(index, crossing.value(), @offset.value())
  }

  crossing
}
