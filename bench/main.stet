// Times the package on small, long and very many conditions.

import big { Nat }
import congruence { Condition, factored, linear, quadratic, remainder, square }
import random
import extra/timing
import ../test_helpers/sets { roots_of_one, solved }

fn main() {
  var rng = random.new(1)
  one = Nat.from_u64(1)
  x = Nat.from_bytes(rng.bytes(125_000))
  (a, m) = (Nat.from_bytes(rng.bytes(12_500)), Nat.from_bytes(rng.bytes(12_500)))
  p224 = one.shl(224).to_integer().sub(one.shl(96).to_integer()).add_int(1).magnitude
  mersenne = one.shl(2203).to_integer().sub_int(1).magnitude
  proth = Nat.from_u64(2247).shl(4000).add(one)
  far = Nat.from_u64(10).pow(70)
  squared = x.mul(x)
  many_primes = [roots_of_one(10_000)]

  var remainders = List<Condition>(), repeats = List<Condition>()
  for _ in 0..10_000 {
    modulus = Nat.from_u64(rng.next())
    remainders.push(remainder(x.div_rem(modulus)?.remainder else panic("it's not 0"), modulus))
  }

  for i in 0..1_000_000 { repeats.push(remainder(-1, 1 + i % 1000)) }

  cases: List<(Text, List<Condition>)> = [
    ("3 small remainders", [remainder(2, 3), remainder(3, 5), remainder(2, 7)]),
    ("10,000 remainders of 64 bits", remainders),
    ("a million remainders up to 1,000", repeats),
    ("a x = b, 100,000 bits", [linear(a, a.mul(x), m)]),
    ("root mod 998244353", [square(123_456_789 * 123_456_789, factored([(998_244_353, 1)]))]),
    ("root mod the P-224 prime", [square(3, factored([(p224, 1)]))]),
    ("root mod 2^2203 - 1", [square(a.low_bits(2000).pow(2), factored([(mersenne, 1)]))]),
    ("root mod 2247 * 2^4000 + 1", [square(a.low_bits(4000).pow(2), factored([(proth, 1)]))]),
    ("root mod 2^1000000", [square(squared, factored([(2, 1_000_000)]))]),
    ("root mod 7^356000", [square(squared, factored([(7, 356_000)]))]),
    (
      "quadratic mod 7^35600",
      [quadratic(a, m, a.mul(x).add(m).mul(x).to_integer().neg(), factored([(7, 35_600)]))],
    ),
    ("roots mod 10,000 primes", many_primes),
  ]

  systems = cases.map(((name, conditions)) => (name, timing.inputs([conditions])))
  primes = timing.inputs([mersenne])
  huge = solved(many_primes)
  members = timing.inputs([one, huge.walk().first() else panic("there's a solution")])
  moduli = timing.inputs([huge.modulus])
  moderate = timing.inputs([solved([roots_of_one(40)])])
  handful = timing.inputs([solved([roots_of_one(3)])])

  report = timing.run(timing.Options { rounds: 5 }, (edit bench) => {
    for (name, system) in systems {
      bench.time(name, system, conditions => solved(conditions).walk().first())
    }

    bench.time("check that 2^2203 - 1 is prime", primes, prime => factored([(prime, 1)]).value)
    bench.time("test one of 2^10000 roots", members, member => huge.has(member))
    bench.time("walk a million of 2^40 roots", moderate, set => set.walk().get(999_999))
    bench.time("reduce 8 roots by 1000", handful, set => set.reduce(1000).period)
    bench.time("reduce 2^10000 roots by their modulus", moduli, n => huge.reduce(n).period)
    for (name, sets) in [("8 roots", handful), ("2^40 roots", moderate)] {
      bench.time("next of {name}", sets, set => set.next(2))
      bench.time("previous of {name}", sets, set => set.previous(-2))
      bench.time("place among {name}", sets, set => set.place(0, 1_000_000_000_003))
      bench.time("range count of {name}", sets, set => set.range_count(2, far))
      bench.time("begin a range walk of {name}", sets, set => set.range_walk(2, far).first())
    }

    bench.time(
      "range walk 100,000 of 2^40 roots",
      moderate,
      set => set.range_walk(2, far).get(99_999),
    )
  })

  Console.print(report.text())
}
