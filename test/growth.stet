// Checks that the time grows about as the length of the numbers does, and not as its square.

import big { Nat }
import congruence { Condition, factored, linear, quadratic, remainder, solve, square }
import random

const short_bits = 125_000
const times_longer = 32

// A cost that's quadratic gives about 1,000, and one that's like a product tree's gives about 150.
const allowed_ratio = 400.0

// A busy machine can make a run slow, so one that is gets another try.
const tries = 3

// Between them, these give long numbers to each stage: solving a condition, merging the answers,
// finding the combined modulus, and walking.
type Shape =
  | long_coefficient
  | wide_quotients
  | long_quadratic
  | long_remainders
  | short_remainders_then_long
  | only_moduli
  | squares_ending_in_zeros
  | squares_ending_in_their_roots

// Returns conditions whose combined modulus has about this many bits.
fn Shape.draw(self, edit rng: random.Rng, bits: Size) -> List<Condition> {
  digits = Size(bits * 3 / 10)
  match self {
    :long_coefficient => [linear(odd(edit rng, bits), 0, odd(edit rng, bits))]
    :wide_quotients => {
      [modulus, _, a, _] = continued_fraction(edit rng, bits / 72, 72)
      [linear(a, 1, modulus)]
    }
    :long_quadratic => [quadratic(odd(edit rng, bits), 1, 2, factored([(2, bits)]))]
    :long_remainders => List.filled_by(3, _ => remainder(-1, odd(edit rng, bits / 3)))
    :short_remainders_then_long => {
      short = List.filled_by(bits / 128, _ => remainder(-1, odd(edit rng, 64)))
      short + [remainder(-1, odd(edit rng, bits / 2))]
    }
    :only_moduli => List.filled_by(2, _ => linear(0, 0, odd(edit rng, bits / 2)))
    :squares_ending_in_zeros => [square(0, factored([(2, digits), (5, digits)]))]
    :squares_ending_in_their_roots => [quadratic(1, -1, 0, factored([(2, digits), (5, digits)]))]
  }
}

fn odd(edit rng: random.Rng, bits: Size) -> Nat {
  Nat.from_bytes(rng.bytes(bits / 8)).shl(1).add(Nat.from_u64(1))
}

// Returns a 2 by 2 matrix, row by row. Dividing the numbers in its first column by Euclid's
// algorithm gives `count` quotients of about this many bits, where random numbers give tiny ones.
fn continued_fraction(edit rng: random.Rng, count: Size, bits: Size) -> [Nat; 4] {
  if count <= 1 {
    return [odd(edit rng, bits), Nat.from_u64(1), Nat.from_u64(1), Nat.zero()]
  }

  // allow(may-not-terminate): each level halves the count.
  [a, b, c, d] = continued_fraction(edit rng, count / 2, bits)
  [e, f, g, h] = continued_fraction(edit rng, count - count / 2, bits)
  [a.mul(e).add(b.mul(g)), a.mul(f).add(b.mul(h)), c.mul(e).add(d.mul(g)), c.mul(f).add(d.mul(h))]
}

// Times all that a caller does with a set: finding it, beginning a walk and testing what it gives.
fn seconds_for(conditions: [Condition]) -> F64 {
  start = Clock.monotonic()
  :solutions(solutions) = solve(conditions) else panic("every system here has solutions")
  var walk = solutions.walk()
  found = List.filled_by(4, _ => walk.next()).filter_map(x => x)
  are_members = found.all(x => solutions.has(x))
  elapsed = Clock.monotonic() - start

  if not are_members or not found.all(x => conditions.all(condition => condition.holds(x))) {
    panic("a solution is wrong")
  }

  elapsed.float_seconds()
}

fn grows_slowly(name: Str, short: [Condition], long: [Condition]) -> Bool {
  var base = F64.infinity()
  for _ in 0..tries { base = min(base, seconds_for(short)) }

  for _ in 0..tries {
    ratio = seconds_for(long) / base
    Console.print("{name}: {ratio.to_fixed(0)} times the time for {times_longer} times the length")
    if ratio <= allowed_ratio { return true }
  }

  false
}

fn main() -> u8 {
  var rng = random.new(1), is_too_slow = false
  for shape in Shape.all {
    short = shape.draw(edit rng, short_bits)
    long = shape.draw(edit rng, short_bits * times_longer)
    if not grows_slowly(shape.name, short, long) { is_too_slow = true }
  }

  u8(is_too_slow)
}
