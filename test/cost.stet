// Checks that one long number and many short ones cost about as much together as they do apart.
// Dividing the long one by each of the others would cost the product of their sizes.

import big { Nat }
import congruence { Condition, factored, linear, quadratic, remainder, solve, square }
import extra/timing
import ../test_helpers/numbers { factors_from }

// Only a ratio of best times is judged, so a slow or busy machine doesn't matter.
const allowed_ratio = 15.0
const many = 20_000

data Mix { name: Text, apart: List<List<Condition>>, together: List<Condition> }

fn Mix.of(name: Str, first: [Condition], second: [Condition]) -> Mix {
  Mix { name, apart: [first, second], together: first + second }
}

fn size_of_answer(conditions: [Condition]) -> Int {
  match solve(conditions) {
    :solutions(solutions) => solutions.count().bit_length() + Int(solutions.has(-1))
    :conflict(positions) => positions.size
  }
}

fn Mix.ratio(self) -> F64 {
  (apart, together) = (timing.inputs([@apart]), timing.inputs([@together]))
  report = timing.run(timing.Options { rounds: 3, time_per_case: 10ms }, (edit bench) => {
    bench.time("apart", apart, systems => systems.sum(system => size_of_answer(system)))
    bench.time("together", together, system => size_of_answer(system))
  })

  report.cases[1].best() / report.cases[0].best()
}

// The square (k x + k)² has the root -1 modulo every prime.
fn long_coefficients(k: Nat) -> Mix {
  (a, b, modulus) = (k.mul(k), k.mul(k).shl(1), factored(factors_from(2, many)))
  Mix {
    name: "long coefficients, and many primes",
    apart: [[quadratic(a, b, a, factored([(3, 1)]))], [quadratic(1, 0, -4, modulus)]],
    together: [quadratic(a, b, a, modulus)],
  }
}

fn mixes() -> List<Mix> {
  long_power = factored([(7, 100_000)])
  long_root = square(2, long_power)
  long_remainder = remainder(-4, long_power.value)
  short_roots = List.filled(many, square(2, factored([(7, 1)])))
  short_remainders = List.filled(many, linear(2, 6, 14))
  last_conflicts = List.filled(many, remainder(1, 3)) + [remainder(1, 7)]
  [
    Mix.of("a long root, and short roots", [long_root], short_roots),
    Mix.of("a long root, and short remainders", [long_root], short_remainders),
    Mix.of("a long remainder, and short roots", [long_remainder], short_roots),
    Mix.of("a long remainder, and short remainders", [long_remainder], short_remainders),
    Mix.of(
      "a long root that the last root rules out",
      [long_root],
      short_roots + [square(1, factored([(7, 1)]))],
    ),
    Mix.of("a long root that the last remainder rules out", [long_root], last_conflicts),
    Mix.of("a long remainder that the one before it rules out", last_conflicts, [long_remainder]),
    long_coefficients(long_power.value),
  ]
}

fn main() -> u8 {
  var is_too_slow = false
  for mix in mixes() {
    ratio = mix.ratio()
    Console.print("{mix.name}: {ratio.to_fixed(1)} times as long together")
    if ratio > allowed_ratio { is_too_slow = true }
  }

  u8(is_too_slow)
}
