# Notes

## Open questions
- May a walk's steps be slower to save memory, when both kinds of piece are long? The ticket "Long numbers use up my memory" says that a long piece with no "or" costs only its digits, and that long "or" pieces may cost what they did. Keeping that piece out of memory costs a long multiplication at each step. So with over 1,024 bits in the "or" pieces, the other piece may add up to about 130 MB, and beyond that memory wins. With 24 "or" pieces of 120,000 bits together and 100,000 bits in the other, 100,000 steps take 30 s and 240 MB, where keeping it in would take 1 s and 450 MB.

## Rules that must always hold
1. Every solution that I'm given satisfies all of my conditions.
2. No solution is left out, even with powers of two, repeated roots or moduli that share factors.
3. A walk gives me each solution below the combined modulus exactly once, and the count says how many that is.
4. If I'm told that there's no solution, the conditions that are named really conflict, and I can't drop any of them and still have a conflict.
5. If I pass off a composite number as a prime factor, I'm refused, and not given a wrong answer. This rests on the Baillie–PSW test, which no composite is known to pass.
6. A huge solution set costs no more to find, count or test than its description does. That's the count below the combined modulus, and not a range count.
7. A range walk gives me every solution in my range and nothing else, strictly ascending, and the range count says how many that is.
8. Next, Previous and Place give me a true solution, and never skip one.
9. When I ask by size, I get an exact answer or a refusal, unless long moduli in the "or" pieces use up my memory, which stops my program. I'm refused only for a set with more than 2^40 solutions in a smallest period, or for a negative place.
10. A set that I reduce by m has an integer exactly when some solution of the old set leaves the same remainder by m. Its combined modulus is m, and rules 3 and 6 to 9 hold for it too.
11. Reducing is refused only when m is below 1.
12. When I ask by size, a long piece with no "or" costs me only its digits, even at the limit.
13. A composite factor with a prime divisor below 100,000 is refused promptly, and no prime is refused.

## Other rules
- No conditions at all give every integer, with a combined modulus of 1. So does a condition modulo 1, and `factored` of no factors is 1.
- A prime that's listed twice has its exponents added. One with an exponent of 0 adds nothing, but still has to be prime.
- A conflict has no condition to spare, but a shorter one may exist elsewhere in the list. If any conditions are impossible by themselves, the first of those is named, alone.
- A conflict's positions count from 0, and ascend.
- A set that's over the limit is refused as that, even if the range is empty or the place is negative.
- Asking by size never changes a set, and two walks don't disturb each other.
