// Times a range walk of a set whose "or" pieces and other piece are all long. It has 2^10 solutions
// in a period. Leaving the other piece out of its grid would make each step 70 times slower.

import congruence { remainder }
import ../test_helpers/checks { check, timed }
import ../test_helpers/numbers { power }
import ../test_helpers/sets { roots_of_one, solved }

fn main() {
  ors = roots_of_one(10, exponent: 3000)
  set = solved([ors, remainder(1, power(181, 13_000))])
  far = set.period.shl(10)
  last = timed("both long, 400,000 steps", () => set.range_walk(0, far).get(399_999))
  check(last == set.place(0, 399_999), "a long walk")
}
