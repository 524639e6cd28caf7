# congruence

A Stet package that solves systems of linear and quadratic congruences over integers of any size. The moduli may share factors. The answer is either a compact set of solutions, which you can count, test or walk however large it is, or the few conditions that conflict.

Add it to a project with `stet add PATH/TO/congruence local/congruence`.

```stet
import local/congruence { factored, remainder, solve, square }

fn main() {
  forty = factored([(2, 3), (5, 1)])  // 2³ × 5
  conditions = [square(9, forty), remainder(1, 6)]
  match solve(conditions) {
    :solutions(set) => {
      Console.print("{set}")  // x ≡ 1 (mod 6), x ≡ 2 or 3 (mod 5)
      Console.print("{set.count()} below {set.modulus}")  // 8 below 120
      Console.print("{set.has(-17)}")  // true
      for x in set.walk() { Console.print("{x}") }  // 7, 13, 43, 37, 67, 73, 103, 97
    }
    :conflict(positions) => for i in positions { Console.print("conflicts: {conditions[i]}") }
  }
}
```

demo/main.stet has more. Build it with `stet build demo/main.stet -o tmp/demo`, and run `tmp/demo`.

## The calls
A number can be an `Int`, a `big.Integer` or a `big.Nat`, apart from an exponent, which is a `Size`. Coefficients may be negative or larger than the modulus. Solutions and counts are `big.Nat`s.

| Call | What it gives |
|-|-|
| `remainder(r, m)` | The condition x ≡ r (mod m). It fails unless m is positive |
| `linear(a, b, m)` | The condition a x ≡ b (mod m), likewise |
| `factored([(p, k), …])` | The modulus p^k × …, for a quadratic. It fails unless each p is prime |
| `square(r, factored)` | The condition x² ≡ r |
| `quadratic(a, b, c, factored)` | The condition a x² + b x + c ≡ 0 |
| `condition.holds(x)` | Whether x satisfies it, by substitution |
| `solve(conditions)` | `:solutions(set)`, or `:conflict(positions)`: one to three conditions that can't all hold, each of which is needed for the conflict |
| `set.modulus` | The combined modulus, which is the least common multiple of the conditions' moduli |
| `set.period` | The smallest step by which the solutions repeat |
| `set.count()` | How many solutions there are from 0 up to, but not including, the combined modulus |
| `set.walk()` | An iterator over those, each once. They ascend if all the conditions are linear. Otherwise the periods ascend, but the solutions within one don't |
| `set.has(x)` | Whether any integer x is a solution |

Nothing limits the size of a number or an exponent, so limit those that come from outside. The time depends on the values, so don't use the package for secrets.

## Speed
These are from bench/main.stet, on one x86-64 core. Each time to solve includes finding a first solution.

| Job | Time |
|-|-:|
| Solve 3 small remainders | 1.2 µs |
| Solve 10,000 remainders with 64-bit moduli | 52 ms |
| Solve a x ≡ b with 100,000 bits | 16 ms |
| Square root modulo the P-224 prime | 39 µs |
| Square root modulo 2^2203 − 1 | 3 ms, and 4.5 ms to check the prime |
| Square root modulo 2^1000000, or 7^356000 | 13 ms, or 120 ms |
| Find all 2^10000 square roots of 1 modulo 10,000 primes | 23 ms, and 0.4 ms for each `has` |
| One step of a walk through 2^40 roots | 34 ns |

One long number among many short conditions costs a few times what they do apart. From 125,000 bits to four million, the time grows about 100 times. The exception is a long prime: checking one, or taking a root modulo it, takes time in proportion to about the cube of its length.

## What's proved and what's tested
**Proved,** for integers of any size, provided that the factors given to `factored` really are prime. Linear conditions have no factors, so for them there's no proviso.
- The set that `solve` gives has every integer that satisfies all of the conditions, and no other. `has` tells which those are.
- `modulus` is the least common multiple of the conditions' moduli, and `period` is the smallest step by which the solutions repeat.
- `count` is the number of solutions below the modulus. A walk gives each of those once and nothing else, and only ends when it has given them all. Its periods ascend, and so do its solutions if all the conditions are linear.
- No integer satisfies all of the conditions that a conflict names, and without any one of them, some integer satisfies the rest. There are one to three, in ascending order. If any conditions are impossible by themselves, the first of those is named, alone.
- Each of the four kinds of condition has the congruence and the modulus that it was given, and `holds` is true for exactly the integers that satisfy it. `remainder` and `linear` refuse a modulus exactly when it isn't positive.
- `factored` gives the product of its prime powers, and refuses them exactly when one of the factors is negative or fails the prime test.

These are about calls that return, and they rest on the claims of Stet's `big` package. A call that takes any kind of number is proved for the kinds that this project passes it, which always include `big.Integer`, and each kind is proved to keep its value. `stet prove --list-claims` lists them.

**Checked as it runs:**
- Each factor passes the Baillie–PSW prime test. That's known to be exact below 2^64. Above it, no composite is known to pass, but that isn't a proof.
- The Tonelli–Shanks search and its Montgomery arithmetic aren't proved, so each of its answers is checked, and a wrong one would panic. A root is multiplied back, and "there's no root" is confirmed by Euler's criterion. It's proved that an answer which passes is right.

**Only tested:**
- That the calls end, and don't panic. Small systems are compared with a search of every integer. Long ones are compared with a model that counts their solutions from planted roots, and a few with SymPy's answers. test/large.stet goes up to a million bits.
- That the prime test's code is Baillie–PSW. It's compared with trial division, and tried on composites of many lengths that pass either half of it.
- The order within one period of a walk, how things print, and which number a refusal names.
- The cost. test/cost.stet times long numbers and many short ones, together and apart. test/growth.stet compares two lengths.

## Layout
congruence.stet and its parts, conditions.stet and solutions.stet, are what callers see. solver/ merges residue classes, lifts roots to prime powers and finds conflicts. arithmetic/ has Euclid's algorithm, the prime test and Tonelli–Shanks.

Each function's claims are at its top, and its lemmas are in the proofs/ folder beside it. The top one also has the number theory that they share. proved.stet has the laws that span several calls.
