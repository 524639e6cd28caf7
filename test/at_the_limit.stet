// Asks each question by size of sets that have 2^40 solutions in a period, which is the limit.

import big { Integer }
import congruence { Condition, Solutions, factored, quadratic, remainder, square }
import ../test_helpers/checks { check, timed }
import ../test_helpers/numbers { factors_from, int, power }
import ../test_helpers/sets { roots_of_one, solved }

// Returns the first 100,000 solutions of a range, having checked that they ascend.
fn begin_walk(set: Solutions, low: Int, high: Integer) -> List<Integer> {
  var walk = set.range_walk(low, high), found = List<Integer>()
  for _ in 0..100_000 { found.push(walk.next() else panic("the walk ended early")) }
  check(every i in 1..found.size { found[i - 1].compare(found[i]) < 0 }, "the order of a walk")
  found
}

// The square roots of 1 modulo the product of the first 40 odd primes and a power of 2.
fn check_roots_of_one(twos: Size, count_below: Str, trillionth: Str) {
  name = "2^{twos} times 40 primes"
  condition = square(1, factored([(2, twos)] + factors_from(3, 40)))
  set = solved([condition])
  check(set.count().to_u64() == u64(if twos == 3 { 1 << 42 } else { 1 << 40 }), "the total count")

  found = timed("{name}, walk", () => begin_walk(set, 2, power(10, 70)))
  check(found.all(x => condition.holds(x)), "what a walk gives")
  check(
    found[..3].map(x => "{x}") == [
      "8587032927750078871075113803838679121583471808375715349401",
      "21548393446284866207660406703954522909211188906451479737211",
      "32680400736818126156236525806348862357718744889245889620579",
    ],
    "the start of a walk",
  )

  check(timed("{name}, next", () => set.next(2)) == found[0], "next")
  check(timed("{name}, previous", () => set.previous(-2)) == found[0].neg(), "previous")
  count = timed("{name}, count", () => set.range_count(0, power(10, 70)))
  check("{count}" == count_below, "a count")
  placed = timed("{name}, place", () => set.place(0, power(10, 12)))
  check("{placed}" == trillionth, "a place")
}

fn check_a_root_ruled_out() {
  set = solved([roots_of_one(41), remainder(1, 181)])
  next = timed("a root ruled out, next", () => set.next(2))
  check("{next}" == "2061431918560963204839638923215858911895093206796531240249196", "next")
}

// The roots 1 and 7 modulo 8 take this set over the limit. By 2 or 4 they're just the odd numbers.
fn check_reduced_to_the_limit() {
  set = solved([square(1, factored([(2, Size(4))] + factors_from(3, 40)))])
  for twos in [1, 2] {
    reduced = set.reduce(set.modulus.shr(4 - twos))
    count = timed("reduced to the limit, count", () => reduced.range_count(0, power(10, 70)))
    check("{count}" == "368721211148", "a reduced set's count")
  }
}

// A prime's share is the product of the others, and the solutions are the sums of any of those. The
// shares are nearly equal, so all the sums of k of them are bunched together.
fn check_bunched() {
  primes = factors_from(30_000, 40)
  modulus = factored(primes)
  product = modulus.value.to_integer()
  shares = primes.map(((prime, _)) => {
    product.div_rem_floor(int(prime))?.quotient else panic("a prime isn't 0")
  })

  var total = int(0)
  for share in shares { total = total.add(share) }
  set = solved([quadratic(1, total.neg(), 0, modulus)])

  found = timed("bunched, walk", () => begin_walk(set, 1, total))
  check(found[..40] == shares.reversed(), "the sums of one")

  // Taking a sum from the total gives that of the other shares, which reverses the order.
  n = 300_000_000_000
  early = timed("bunched, place", () => set.place(0, n))
  check(set.place(0, (1 << 40) - 1 - n) == total.sub(early), "places from either end")
  check(timed("bunched, count", () => set.range_count(0, early)).to_u64() == u64(n), "a count")

  // A far bound only costs its digits.
  far = product.mul(power(10, 300_000))
  last = timed("bunched, far previous", () => set.previous(far.sub_int(1)))
  check(last == far.sub(product).add(total), "the last before a far period")
}

fn number(digits: Str) -> Integer { Integer.parse_decimal(digits) else panic("it's a number") }

// Returns 2^twos times the number.
fn shifted(twos: Size, digits: Str) -> Integer { number(digits).shl(twos) }

// Returns the square roots of 1 modulo the first 40 odd primes that also meet another condition.
fn roots_with(condition: Condition) -> Solutions { solved([roots_of_one(40), condition]) }

fn check_a_long_remainder() {
  m = shifted(100_000, "1")
  set = roots_with(remainder(1, m))
  one = number("1")
  a = one.add(shifted(100_000, "17359974627929445080686530753731968904812514718157937128318"))
  b = one.add(shifted(100_000, "19199868946382751016954376999127259868427453572788825588498"))
  below = one.sub(shifted(100_000, "4954600019284991678379819594373231446336946032945652370892"))
  check(timed("long remainder, next", () => set.next(1)) == one, "next of a solution")
  check(timed("long remainder, next", () => set.next(2)) == a, "next")
  check(timed("long remainder, previous", () => set.previous(0)) == below, "previous")
  check(timed("long remainder, walk", () => set.range_walk(1, b).list()) == [one, a], "a walk")

  far = m.mul(power(10, 70))
  for (low, high, expected) in [
    (0, far, "737442412731"),
    (1, number("2"), "1"),
    (2, a, "0"),
    (2, a.add_int(1), "1"),
  ] {
    count = timed("long remainder, count", () => set.range_count(low, high))
    check("{count}" == expected, "a count")
  }

  steps = "13560381232027049638804815559839508961248087436987110249374632408383393"
  placed = timed("long remainder, place", () => set.place(0, power(10, 12)))
  check(placed == one.add(shifted(100_000, steps)), "a place")

  last = timed("long remainder, 100,000 steps", () => set.range_walk(0, far).get(99_999))
  check(last == timed("long remainder, place", () => set.place(0, 99_999)), "a long walk")
}

fn check_a_shorter_remainder() {
  set = roots_with(remainder(1, shifted(10_000, "1")))
  expected = shifted(10_000, "21857014213234434936363247552820345157764759586060241947225")
  check(timed("shorter remainder, next", () => set.next(2)) == expected.add_int(1), "next")
}

fn check_a_long_repeated_root() {
  whole = roots_with(square(0, factored([(2, 200_000)])))
  expected = shifted(100_000, "16745918381645160116981299647893804030573784674973368100256")
  for set in [whole, whole.reduce(whole.period)] {
    check(timed("repeated root, next", () => set.next(0)) == expected, "next")
    check(timed("repeated root, previous", () => set.previous(0)) == expected.neg(), "previous")
  }
}

// Any other range of this set would take over ten gigabytes.
fn check_empty_ranges() {
  set = solved([roots_of_one(40, exponent: 100)])
  for (low, high) in [(0, 0), (5, -5)] {
    check(timed("empty range, walk", () => set.range_walk(low, high).list()) == [], "a walk")
    check(timed("empty range, count", () => set.range_count(low, high)).is_zero(), "a count")
  }
}

fn main() {
  check_roots_of_one(
    0,
    "737442414258",
    "13560380758906030744712782775604672689628683939139231951903559302098039",
  )

  // Only the odd roots are left modulo 8, so there are as many in a period that's twice as long.
  check_roots_of_one(
    3,
    "368721211148",
    "27120761625948135491140554477402023685369829238494128960674576110521479",
  )

  check_a_root_ruled_out()
  check_reduced_to_the_limit()
  check_bunched()
  check_a_long_remainder()
  check_a_shorter_remainder()
  check_a_long_repeated_root()
  check_empty_ranges()
}
