import sim
import tasks

test "a check that's wrong stops its script" {
  check(true, "a right answer")
  sim.allow_panics(1)
  expect tasks.isolated(() => check(false, "a wrong answer")) fails tasks.StopReport(_)
}
