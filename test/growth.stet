// Checks that the time grows about as the length of the numbers does, and not as its square.

import congruence { Condition, factored, solve, square }

const short_bits = 125_000
const times_longer = 32

// A cost that's quadratic gives about 1,000, and one that's like a product tree's gives about 150.
const allowed_ratio = 400.0

// A busy machine can make a run slow, so one that is gets another try.
const tries = 3

fn squares_ending_in_zeros(bits: Int) -> List<Condition> {
  digits = bits * 3 / 10
  [square(0, factored([(2, Size(digits)), (5, Size(digits))]))]
}

// Times all that a caller does with a set: finding it, beginning a walk and testing what it gives.
fn seconds_for(conditions: [Condition]) -> F64 {
  start = Clock.monotonic()
  :solutions(solutions) = solve(conditions) else panic("every system here has solutions")
  var walk = solutions.walk()
  found = List.filled_by(4, _ => walk.next()).filter_map(x => x)
  are_members = found.all(x => solutions.has(x))
  elapsed = Clock.monotonic() - start

  if not are_members or not found.all(x => conditions.all(condition => condition.holds(x))) {
    panic("a solution is wrong")
  }

  elapsed.float_seconds()
}

fn grows_slowly(name: Str, short: [Condition], long: [Condition]) -> Bool {
  var base = F64.infinity()
  for _ in 0..tries { base = min(base, seconds_for(short)) }

  for _ in 0..tries {
    ratio = seconds_for(long) / base
    Console.print("{name}: {ratio.to_fixed(0)} times the time for {times_longer} times the length")
    if ratio <= allowed_ratio { return true }
  }

  false
}

fn main() -> u8 {
  short = squares_ending_in_zeros(short_bits)
  long = squares_ending_in_zeros(short_bits * times_longer)
  u8(not grows_slowly("squares that end in zeros", short, long))
}
