// Checks for the scripts in test/, which fail by panicking.

import congruence { NegativePlace, TooManySolutions }
import tasks

pub fn check(is_right: Bool, what: Str) {
  if not is_right { panic("wrong: {what}") }
}

// A question by size takes about a second. This leaves room for a slow or busy machine.
const time_allowed = 30s
const bytes_allowed = 1_000_000_000

// Asks a question by size, and checks its time and its memory.
pub fn timed<T: Copy + Owned>(
  what: Str,
  ask: concurrent fn() -> T fails TooManySolutions | NegativePlace,
) -> T {
  start = Clock.monotonic()
  answer = tasks.isolated(limits: tasks.Limits { memory: bytes_allowed }, () => ask())
  elapsed = Clock.monotonic() - start
  Console.print("{what}: {elapsed.ms()} ms")
  if elapsed > time_allowed { panic("too slow: {what}") }
  answer
}
