# congruence

This is a Stet package for puzzle solvers and number theory programs. It finds every integer that leaves certain remainders, or whose square does. Each condition is a linear or quadratic congruence, such as x ≡ 1 (mod 6), which says that x leaves 1 when it's divided by the modulus 6. The numbers can have any size, and the moduli may share factors.

The answer is either a compact set of solutions, which you can count, test or walk however large it is, or the few conditions that conflict. You can also ask which remainders a set's solutions can leave and, up to a limit, ask for them by size.

The answers are proved to be right, provided that the primes you give really are prime. The prime test, the printing and the cost are only tested. [What's proved and what's tested](#whats-proved-and-whats-tested) has the details.

## Getting started
In the folder that holds this package's folder, create a project and add the package to it. These commands assume that the package's folder is named congruence.

```sh
stet new puzzle tool empty
cd puzzle
stet add ../congruence local/congruence
```

Replace src/main.stet with this program. It finds the integers that leave 1 by 6, and whose squares leave 9 by 40.

```stet
import local/congruence { factored, remainder, solve, square }

fn main() {
  forty = factored([(2, 3), (5, 1)])  // 2³ × 5
  conditions = [square(9, forty), remainder(1, 6)]
  match solve(conditions) {
    :solutions(set) => {
      Console.print("{set}")
      Console.print("{set.count()} below {set.modulus}")
      Console.print("{set.has(-17)}")
      Console.print("{set.walk().list()}")
    }
    :conflict(positions) => for i in positions { Console.print("conflicts: {conditions[i]}") }
  }
}
```

Then run `stet run`. It prints the set, how many solutions there are below the combined modulus, whether −17 is a solution, and those eight solutions.

```text
x ≡ 1 (mod 6), x ≡ 2 or 3 (mod 5)
8 below 120
true
[7, 13, 43, 37, 67, 73, 103, 97]
```

A set can be far too large to list, so for a large one, write `for x in set.walk() { … }` and stop when you have enough. For more examples, run `stet run demo/main.stet` in this package's folder.

## How to read a set
A set prints as *pieces* with commas between them, and an integer is a solution when it fits every piece. No two pieces' moduli share a factor. There are two kinds.

- An *"or" piece* allows either of two remainders, or residues, by a power of a prime. Above, "x ≡ 2 or 3 (mod 5)" is one. They come from quadratics that have two roots there, and a set can have any number of them.
- The *piece with no "or"* allows just one remainder, and says everything else about the set. Above, it's "x ≡ 1 (mod 6)". It's printed first, and is left out if its modulus is 1 and there are other pieces.

The product of the pieces' moduli is the set's *period*, which is the smallest step by which its solutions repeat. Each "or" piece doubles the solutions in a period, so the set above has 2 in every 30 integers. Its *combined modulus* is 120, the least common multiple of its conditions' moduli. A piece is called long when its modulus has many digits.

## The calls
A number can be an `Int`, a `big.Integer` or a `big.Nat`, apart from an exponent, which is a `Size`. Coefficients may be negative or larger than the modulus. Counts and the plain walk's solutions are `big.Nat`s.

| Call | What it gives |
|-|-|
| `remainder(r, m)` | The condition x ≡ r (mod m). It fails unless m is positive |
| `linear(a, b, m)` | The condition a x ≡ b (mod m), likewise |
| `factored([(p, k), …])` | The modulus p^k × …, for a quadratic. It fails unless each p is prime |
| `square(r, factored)` | The condition x² ≡ r |
| `quadratic(a, b, c, factored)` | The condition a x² + b x + c ≡ 0 |
| `condition.holds(x)` | Whether x satisfies it, by substitution |
| `solve(conditions)` | `:solutions(set)`, or `:conflict(positions)`: one to three conditions that can't all hold, each of which is needed for the conflict. Their positions in your list count from 0, and ascend |
| `set.modulus` | The combined modulus, which is the least common multiple of the conditions' moduli, or what the set was reduced by |
| `set.period` | The smallest step by which the solutions repeat |
| `set.count()` | How many solutions there are from 0 up to, but not including, the combined modulus |
| `set.walk()` | An iterator over those, each once. They ascend if all the conditions are linear. Otherwise the periods ascend, but the solutions within one don't |
| `set.has(x)` | Whether any integer x is a solution |
| `set.reduce(m)` | A new set, of the integers that leave the same remainder by m as some solution does. It fails unless m is positive |

## Which remainders the solutions can leave
To learn how a puzzle's answer can end, reduce its set. For the set above:

```stet
digits = set.reduce(10)
Console.print("{digits}")  // x ≡ 1 (mod 2), x ≡ 2 or 3 (mod 5)
Console.print("{digits.count()} below {digits.modulus}")  // 2 below 10
Console.print("{digits.range_walk(0, 10).list()}")  // [3, 7]
```

The new set's combined modulus is m, and you can ask it all that you can ask any set, or reduce it again. The old set is unchanged. m needn't be factored, or divide the old modulus, and the set may be over the limit for asking by size. An m below 1 fails with `BadModulus.not_positive(m)`.

The new set prints as the old one does, with each piece's modulus cut to its greatest common divisor with m, its residues reduced by that, lower first, and without the pieces whose modulus falls to 1. Each "or" that remains doubles the solutions in a period. One whose residues become equal, or half of their modulus apart, doesn't remain: it's then a single residue, which joins the piece that has no "or". So "x ≡ 2 (mod 3), x ≡ 1 or 7 (mod 8)" prints as "x ≡ 5 (mod 6)" when it's reduced by 6 or by 12.

## Asking by size
These five calls are about all of a set's integers, including negative ones and those beyond the combined modulus, so they give solutions as `big.Integer`s. The examples are for the set above.

| Call | What it gives | Example |
|-|-|-|
| `set.next(bound)` | The smallest solution at or above the bound | `set.next(14)` is 37 |
| `set.previous(bound)` | The largest solution at or below the bound | `set.previous(6)` is −17 |
| `set.range_count(low, high)` | How many solutions have low ≤ x < high, which is 0 if high ≤ low | `set.range_count(-23, 43)` is 5 |
| `set.range_walk(low, high)` | An iterator over those, ascending. It works out each as you ask, so you can stop early | `set.range_walk(-23, 43)` gives −23, −17, 7, 13, 37 |
| `set.place(bound, n)` | The solution at or above the bound that has n before it, counting from the bound. Place 0 is `next` | `set.place(8, 9)` is 157 |

Each fails with `TooManySolutions { count, limit }` if the set is over the limit that's given below. Within the limit, `place` fails with `NegativePlace { place }` if n is negative.

## Limits and warnings
**Nothing limits the size of a number or an exponent,** so limit those that come from outside. A call that runs out of memory gives neither an answer nor a refusal, but stops your program. A huge exponent can cause that.

**Don't use the package for secrets,** since the time that a call takes depends on its values.

**A long prime can take minutes to be accepted, and a long composite can take minutes to be refused,** unless it has a prime divisor below 100,000. Checking a prime, or taking a root modulo it, takes time in proportion to about the cube of its length. The check takes 2.6 s at 20,000 bits, and over three minutes at 86,000. Factors are checked in the order that you give them, so a refusal waits for those before it.

**A set can be asked by size only if it has at most 2^40 solutions in a period,** which means at most 40 "or" pieces. Otherwise all five calls fail at once, whatever their arguments, even for an empty range or a negative place. A walk never fails partway. The total count doesn't matter, and nor do roots that other conditions rule out. `count`, `has`, `walk` and `reduce` still work on such a set.

**Asking by size can use up your memory if the "or" pieces are long,** and that also stops your program. Nothing refuses long ones, so allow for them. At the limit, a range walk takes 300 MB with the shortest, and each further bit adds about 0.6 MB, so it passes a gigabyte at about 1,500 bits.

**When both kinds of piece are long, asking by size takes more memory or more time.** The piece with no "or" usually costs only its digits, whether it comes from linear conditions, repeated roots or reducing, though a call may hold up to about a hundred copies of them. But if the "or" pieces have over 1,024 bits together, it's allowed more, which keeps a walk fast. It may then add up to about 135 MB when there's an even number of "or" pieces, and about 200 MB when there's an odd number. A piece that would need more than that costs only its digits again, and each step of a walk multiplies two long numbers. With 24 "or" pieces of 120,000 bits together and 100,000 bits in the other piece, a step takes 0.3 ms.

**A set keeps nothing between questions,** so for many solutions in a row, use one range walk and not many calls of `next`. Each walk holds its own memory for as long as you keep it.

## Speed
These are from bench/main.stet, on one x86-64 core. Each time to solve includes finding a first solution.

| Job | Time |
|-|-:|
| Solve 3 small remainders | 1.2 µs |
| Solve 10,000 remainders with 64-bit moduli | 52 ms |
| Solve a x ≡ b with 100,000 bits | 16 ms |
| Square root modulo the P-224 prime | 39 µs |
| Square root modulo 2^2203 − 1 | 3 ms, and 4.5 ms to check the prime |
| Square root modulo 2^1000000, or 7^356000 | 13 ms, or 120 ms |
| Find all 2^10000 square roots of 1 modulo 10,000 primes | 23 ms, and 0.4 ms for each `has` |
| One step of a walk through 2^40 roots | 34 ns |
| Reduce 8 roots by 1000 | 0.8 µs |
| Reduce those 2^10000 roots by their own modulus | 3.3 ms |

One long number among many short conditions costs a few times what they do apart. From 125,000 bits to four million, the time grows about 100 times. The exception is a long prime, as the warning above says.

A composite factor that has a prime divisor below 100,000 is refused promptly: in about 10 ms at a million bits, and in about 0.2 s at worst, near 8,000 bits.

The cost of reducing depends on the lengths of m and of the set's description, and not on its count. With numbers of a million bits, or 100,000 primes, it takes up to about 0.6 s.

### Asking by size
With 8 solutions in a short period, each call takes about 2 µs. Otherwise the cost depends on two lengths in the set's print: that of the "or" pieces' moduli together, and that of the modulus of the piece with no "or". These are at the limit of 2^40. bench/main.stet has the first row's times, and the rest were measured by hand.

| Bits in the "or" pieces | Bits in the other piece | `range_count` | `next` or `previous` | `place` | Peak memory of those | `range_walk`, with its first 100,000 steps | Peak memory of that |
|-:|-:|-:|-:|-:|-:|-:|-:|
| 234 | none | 0.2 s | 0.3 s | 0.5 s | 220 MB | 0.3 s | 300 MB |
| 234 | 100,000 | 0.2 s | 0.3 s | 0.5 s | 220 MB | 0.6 s | 300 MB |
| 234 | 1,000,000 | 0.2 s | 0.3 s | 0.5 s | 230 MB | 3.3 s | 300 MB |
| 467 | none | 0.3 s | 0.4 s | 0.6 s | 330 MB | 0.3 s | 430 MB |
| 933 | none | 0.4 s | 0.5 s | 1.0 s | 510 MB | 0.5 s | 680 MB |
| 933 | 100,000 | 0.3 s | 0.5 s | 0.8 s | 510 MB | 1.4 s | 680 MB |
| 3,730 | none | 1.5 s | 1.8 s | 2.9 s | 1.7 GB | 1.7 s | 2.3 GB |
| 3,730 | 100,000 | 1.0 s | 1.6 s | 2.1 s | 1.7 GB | 4.0 s | 2.3 GB |

Time and memory grow with the square root of the number of solutions in a period: 2^20 take 0.5 ms, and 2^30 take 15 ms and 9 MB. They also grow about in proportion to the length of the "or" pieces. Eight solutions in a period of a million bits take 0.3 s and 4 MB.

A range with high ≤ low is answered at once, in next to no memory, for any set within the limit.

A far bound, a wide range or a large place costs only its extra digits.

## What's proved and what's tested
**Proved,** for integers of any size, provided that the factors given to `factored` really are prime. Linear conditions have no factors, so for them there's no proviso.
- The set that `solve` gives has every integer that satisfies all of the conditions, and no other. `has` tells which those are.
- That set's `modulus` is the least common multiple of the conditions' moduli, and `period` is the smallest step by which the solutions repeat.
- `count` is the number of solutions below the modulus. A walk gives each of those once and nothing else, and only ends when it has given them all. Its periods ascend, and so do its solutions if all the conditions are linear.
- `next` and `previous` give the nearest solution on their side of the bound, and `place` gives the one that has exactly n before it. `range_count` is the number of solutions in its range. A range walk gives each of those, strictly ascending, and nothing else, and only ends when it has given them all.
- Those five refuse exactly when the set has more than 2^40 solutions in a smallest period, or else when a place is negative. The refusal gives that number and the limit, or that place.
- The set that `reduce` gives has an integer exactly when some solution of the old set leaves the same remainder by m, and its `modulus` is m. What's said above of `has`, `period`, `count`, the walks and the calls by size holds for it too.
- `reduce` refuses exactly when m is below 1, and names m.
- No integer satisfies all of the conditions that a conflict names, and without any one of them, some integer satisfies the rest. A conflict names one to three conditions, in the order they were given. If any conditions are impossible by themselves, the first of those is named, alone.
- Each of the four kinds of condition has the congruence and the modulus that it was given, and `holds` is true for exactly the integers that satisfy it. `remainder` and `linear` refuse a modulus exactly when it isn't positive.
- `factored` gives the product of its prime powers, and refuses them exactly when one of the factors is negative or fails the prime test. Which numbers pass that test isn't proved.
- A factor of over 8,192 bits never reaches the slow part of that test if it has a divisor from 2 to 99,999, and the search for such a divisor never refuses a prime.

These are about calls that return, so they say nothing of one that runs out of memory.

The proofs rest on the claims of Stet's `big` package. Each call that takes any kind of number is proved for `big.Integer`s. An `Int` or a `big.Nat` is first turned into one, which is proved to keep its value. `stet prove --list-claims` lists the claims.

**Checked as it runs:**
- Each factor passes the Baillie–PSW prime test. That's known to be exact below 2^64. Above it, no composite is known to pass, but that isn't a proof.
- The Tonelli–Shanks search and its Montgomery arithmetic aren't proved, so each of its answers is checked, and a wrong one would panic. A root is multiplied back, and "there's no root" is confirmed by Euler's criterion. It's proved that an answer which passes is right.

**Only tested:**
- That the calls end, and don't panic. Small systems are compared with a search of every integer. Long ones are compared with a model that counts their solutions from planted roots, and a few with SymPy's answers. test/large.stet goes up to a million bits.
- That the five calls by size end, and don't panic. They're compared with a search of every integer for small sets, and with a sorted plain walk for long ones. test/at_the_limit.stet asks each of them at the limit.
- That `reduce` ends and doesn't panic, and which pieces its set prints. Small sets are compared with a search, and long ones with the remainders of their walks. test/reduce.stet times it up to a million bits, and with 100,000 primes.
- That the prime test's code is Baillie–PSW, and so that `factored` accepts primes and refuses composites. It's compared with trial division, and tried on composites of many lengths that pass either half of it.
- The order within one period of a walk, how things print, and which number the refusal of a condition's modulus or a factor names.
- The cost. test/cost.stet times long numbers and many short ones, together and apart. test/growth.stet compares two lengths. test/at_the_limit.stet times the calls by size, and gives each a gigabyte. test/long_pieces.stet does the same for a walk with both kinds of long piece. tests/by_size_memory.tests limits their memory for drawn sets with a long piece, and for empty ranges. test/long_factors.stet times the refusal of composites.

## Working on the package
Before you commit a change, run `stet prove --thorough` and then `stet test --thorough --scripts`.

| Where | What's there |
|-|-|
| congruence.stet | This and its parts, conditions.stet, solutions.stet and by_size.stet, are what callers see. Another part, ascent.stet, drives a range walk. |
| proved.stet | It states the laws that span several calls. |
| solver/ | It merges residue classes and lifts roots to prime powers. Its system.stet combines those into a description of the solutions, or conflicts.stet finds the conditions to blame. descriptions.stet defines the pieces, reduction.stet cuts them down, and grid.stet puts a period's solutions in order. |
| arithmetic/ | It has Euclid's algorithm, the prime test with its trial division, and Tonelli–Shanks. |
| tests/ | These are the ordinary tests of the public calls, and the slow models that they're compared with. `stet test` runs them, along with the .tests file beside an inner module. |
| test/ | These are scripts, which are whole programs that check the largest inputs and the real time that they take. They need about two minutes, and only run if you add `--scripts`. |
| test_helpers/ | It has the helpers that the tests, the scripts and bench/main.stet share. |

In the code, an "or" piece is a `Fork`, and the piece with no "or" is the `fixed` class. Each function's claims are at its top, and its lemmas are in the proofs/ folder beside it. The top one also has the number theory that they share.
