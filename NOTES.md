# Notes

## Open questions
- The ticket "Find, count and walk solutions by size" says in case 6 that 8 times the modulus "gives the same answers". Did it only mean that the set isn't refused? x² ≡ 1 (mod 8) rules out the even roots, so the period doubles, and the same count and place would break rules 1 and 7. The rules are kept: the range from 0 to 10^70 counts 368721211148 and not 737442414258, and place 10^12 is 27120761625948135491140554477402023685369829238494128960674576110521479. Next, Previous and the walk's first three are the same, since they happen to be odd.

## Rules that must always hold
1. Every solution that I'm given satisfies all of my conditions.
2. No solution is left out, even with powers of two, repeated roots or moduli that share factors.
3. A walk gives me each solution below the combined modulus exactly once, and the count says how many that is.
4. If I'm told that there's no solution, the conditions that are named really conflict, and I can't drop any of them and still have a conflict.
5. If I pass off a composite number as a prime factor, I'm refused, and not given a wrong answer. This rests on the Baillie–PSW test, which no composite is known to pass.
6. A huge solution set costs no more to find, count or test than its description does. That's the count below the combined modulus, and not a range count.
7. A range walk gives me every solution in my range and nothing else, strictly ascending, and the range count says how many that is.
8. Next, Previous and Place give me a true solution, and never skip one.
9. When I ask by size, I get an exact answer or a refusal. I'm refused only for a set with more than 2^40 solutions in a smallest period, or for a negative place.

## Other rules
- No conditions at all give every integer, with a combined modulus of 1. So does a condition modulo 1, and `factored` of no factors is 1.
- A prime that's listed twice has its exponents added. One with an exponent of 0 adds nothing, but still has to be prime.
- A conflict has no condition to spare, but a shorter one may exist elsewhere in the list. If any conditions are impossible by themselves, the first of those is named, alone.
- A conflict's positions count from 0, and ascend.
- A set that's over the limit is refused as that, even if the range is empty or the place is negative.
- Asking by size never changes a set, and two walks don't disturb each other.
