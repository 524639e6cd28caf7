// Checks that a long composite factor with a small prime divisor is refused promptly.

import big { Integer }
import congruence { factored }
import tasks

// Each refusal takes a fraction of a second. This leaves room for a slow machine.
const time_allowed = 2s

fn check_refused(name: Str, factor: Integer) {
  start = Clock.monotonic()
  is_named = tasks.isolated(limits: tasks.Limits { cpu: :total(time_allowed) }, () => {
    _ = factored([(factor, 1)]) catch refusal { return refusal == :not_prime(factor) }
    false
  })

  Console.print("{name}: {(Clock.monotonic() - start).ms()} ms")
  if not is_named { panic("not refused by name: {name}") }
}

fn power(base: Int, exponent: Size) -> Integer { Integer.from_int(base).pow(exponent) }

fn main() {
  check_refused("53^20000", power(53, 20_000))
  check_refused("99991^60000", power(99_991, 60_000))
  check_refused("99991 × (2^86243 − 1)", power(2, 86_243).sub_int(1).mul_int(99_991))
}
