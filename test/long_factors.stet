// Checks that a long composite factor with a small prime divisor is refused promptly.

import big { Integer }
import congruence { factored }
import random
import tasks
import ../test_helpers/numbers { is_prime_by_trial, power }

// Each refusal takes a fraction of a second. This leaves room for a slow machine.
const time_allowed = 2s

fn check_refused(name: Str, factor: Integer) {
  start = Clock.monotonic()
  is_named = tasks.isolated(limits: tasks.Limits { cpu: :total(time_allowed) }, () => {
    _ = factored([(factor, 1)]) catch refusal { return refusal == :not_prime(factor) }
    false
  })

  Console.print("{name}: {(Clock.monotonic() - start).ms()} ms")
  if not is_named { panic("not refused by name: {name}") }
}

fn prime_up_to(bound: Int) -> Int {
  var n = bound
  while not is_prime_by_trial(n) { n -= 1 }
  n
}

fn main() {
  check_refused("53^20000", power(53, 20_000))
  check_refused("99991^60000", power(99_991, 60_000))
  check_refused("99991 × (2^86243 − 1)", power(2, 86_243).sub_int(1).mul_int(99_991))

  // Each of these has just one small divisor, and they go up to a million bits.
  var rng = random.new(1), exponent = 60_000
  while exponent > 0 {
    divisor = prime_up_to(rng.between(2, 99_999))
    check_refused("{divisor} × 100003^{exponent}", power(100_003, exponent).mul_int(divisor))
    exponent = exponent * 3 / 4
  }
}
