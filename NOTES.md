# Notes

## Open questions
- The spec allows linear conditions "any moduli". That's taken to mean any positive ones, factored or not. A modulus of 0 or less is refused. Should a negative one mean its absolute value instead?
- The spec doesn't say in which order a set is walked. Ascending order isn't promised once a quadratic leaves a choice of roots, because finding even the smallest solution is then NP-hard.
- Is the Baillie–PSW test enough for rule 5? Above 2^64 no composite is known to pass it, but one that did could give an incomplete set, a false conflict or a panic. To be certain, callers would have to give a certificate with each long prime.
- Should `factored` refuse a modulus that's too large to hold? The spec gives no limit, so there's none, and an exponent such as 2^40 stops the caller's program for lack of memory.

## Rules that must always hold
1. Every solution that I'm given satisfies all of my conditions.
2. No solution is left out, even with powers of two, repeated roots or moduli that share factors.
3. A walk gives me each solution below the combined modulus exactly once, and the count says how many that is.
4. If I'm told that there's no solution, the conditions that are named really conflict, and I can't drop any of them and still have a conflict.
5. If I pass off a composite number as a prime factor, I'm refused, and not given a wrong answer.
6. A huge solution set costs no more to find, count or test than its description does.

## Other rules
- No conditions at all give every integer, with a combined modulus of 1. So does a condition modulo 1, and `factored` of no factors is 1.
- A prime that's listed twice has its exponents added. One with an exponent of 0 adds nothing, but still has to be prime.
- A conflict has no condition to spare, but a shorter one may exist elsewhere in the list. If any conditions are impossible by themselves, the first of those is named, alone.
- A conflict's positions count from 0, and ascend.
