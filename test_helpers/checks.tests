import sim
import tasks
import ../test_helpers/checks { check }

test "a check that's wrong stops its script" {
  check(true, "a right answer")
  sim.allow_panics(1)
  expect tasks.isolated(() => check(false, "a wrong answer")) fails tasks.StopReport(_)
}
