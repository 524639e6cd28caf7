# Reviews

## 2027-01-07, of 76d3611
No bug was found.

### What was tried
A caller that isn't committed ran these, and Python worked out the right answers.
- 8,000 small systems against a search of every integer. Of those, 2,716 were conflicts. Each of the other sets was reduced three ways, and each of those again. Every set's print, period, count, `has`, walks and answers by size were checked, with bounds up to ±10^40.
- 2,500 long quadratics with planted roots, often repeated or close together, reduced and then asked by size.
- Over 400,000 factors against SymPy's prime test, including pseudoprimes and those near a word's limits. Square roots modulo 655 primes, with up to 2^3912 dividing p − 1.
- The ticket's sets, refused moduli, two walks at once, and the README's first two examples from another project.
- For time only: bunched solutions at the 2^40 limit, 200,000 conditions, towers of prime powers, awkward gcds and numbers of two million bits. No call took over 2.2 s, apart from those with a long prime, which README.md warns of. A root modulo 3 × 2^20909 + 1 took 22 s.

### Known gaps, for the owner to decide
1. **A set within the limit can use up the caller's memory when it's asked by size.** Take x² ≡ 1 modulo the 40 odd primes from 3 to 179, with x ≡ 1 (mod 2^10000). `next(2)` took 4.5 GB, and even the empty `range_walk(0, 0)` took 6 GB. With 2^100000, `next(2)` was stopped at 9 GB, and at that rate would need about 44 GB. README.md warns of this, but rule 9 promises an answer or a refusal. Should the rule make an exception for memory, or should such a set be refused or cost less?
2. **A huge exponent ends the caller's program.** `factored([(2, 2^40)])` stops with "The program ran out of memory", and `catch` doesn't get it. The owner has already accepted this.
3. **A reduced set doesn't always print as the ticket's words say.** x² − x ≡ 0 (mod 10^10), reduced by 10, prints "x ≡ 0 or 1 (mod 5)" with no piece modulo 2. Its count of 4, and its remainders 0, 1, 5 and 6, are right. This is the open question in NOTES.md.

## 2027-01-08, of 63b8bce
No bug was found. The code is the same as in the review above, so this one looked elsewhere.

### What was tried
Callers that aren't committed ran these, and Python worked out the right answers to the generated ones.
- 15,000 small systems whose conditions are each possible alone. Each was given in order, reversed, and doubled and shuffled. The order never changed a set, and all 26,223 conflicts were real and had none to spare. Of those, 13,460 named three conditions.
- Over a million linear conditions with planted answers and awkward numbers: long runs of one bit, and Euclid's quotients at the edges of a word. 15,500 had moduli of about 32,000 bits or more.
- 15,552 conditions made from `Int`s such as −2^63, 0 and 2^63 − 1. Each printed condition was read back and evaluated, and the quadratics' sets were asked by size with the extreme `Int`s. Refusals named the right number.
- Every place in a period, and a range walk of two periods, for 30 sets with up to 2^13 solutions in a period. Sets that a power of two, a linear condition or reducing moves across the 2^40 limit.
- Another project that adds the package: its release, `stet prove deps`, its own kind of number, tasks that share a set, and a walk that's copied or asked again after its end. Also a library built on the package, called from eight Python threads with small stacks. That library builds for JavaScript too, but wasn't run there.
- For time only: 25 large inputs, including every modulus up to 500,000, 200,000 primes, moduli that share a long factor, coefficients that nearly vanish, and printing numbers of 16 million bits. The slowest call took 3.6 s.

### Known gaps, for the owner to decide
The three above still stand. One more:

4. **A long factor can take minutes to be accepted, or to be refused.** `factored([(2^86243 − 1, 1)])` took 208 s to accept that prime. `factored([(53^20000, 1)])`, where a caller forgot to factor the modulus, took 253 s to refuse it, and with 53^30000 it was stopped after 400 s. Up to four of these ran at once. README.md warns of the cost of a long prime, but not that a long composite with no factor below 53 can also take minutes. Is that warning enough?

## Since those reviews
The owner has decided all four gaps, in the ticket "Long numbers use up my memory, or keep me waiting minutes for a refusal". Gaps 1 and 4 are mended, apart from the costs that README.md warns of, and gaps 2 and 3 stay as built.
