# Notes
README.md explains a set's pieces and their "or".

## Rules that must always hold
1. A set has every integer that satisfies all of my conditions and no other, even with powers of two, repeated roots or moduli that share factors. No call gives me anything else as a solution.
2. A walk gives me each solution below the combined modulus exactly once, and the count says how many that is.
3. If I'm told that there's no solution, the conditions that are named really conflict, and I can't drop any of them and still have a conflict.
4. If I pass off a composite number as a prime factor, I'm refused, and not given a wrong answer. The refusal is prompt if it has a prime divisor below 100,000, and no prime is refused. This rests on the Baillie–PSW test, which no composite is known to pass.
5. A huge solution set costs no more to find, count or test than its description does. That's the count below the combined modulus, and not a range count.
6. Asking by size never skips a solution. Next, Previous and Place give me the true one. A range walk gives me every solution in my range and nothing else, strictly ascending, and the range count says how many that is.
7. When I ask by size, I get an exact answer or a refusal, unless long moduli in the "or" pieces use up my memory, which stops my program. I'm refused only for a set with more than 2^40 solutions in a smallest period, or for a negative place.
8. When I ask by size, a long piece with no "or" costs me only its digits, even at the limit, and a walk's steps may be slower to save that memory. Today's allowance keeps some walks fast: if the "or" pieces have over 1,024 bits together, that piece may add up to about 135 MB when there's an even number of them, and about 200 MB when there's an odd number.
9. A set that I reduce by m has an integer exactly when some solution of the old set leaves the same remainder by m. Its combined modulus is m, and rules 2 and 5 to 8 hold for it too. Reducing is refused only when m is below 1.

## Other rules
- No conditions at all give every integer, with a combined modulus of 1. So does a condition modulo 1, and `factored` of no factors is 1.
- A prime that's listed twice has its exponents added. One with an exponent of 0 adds nothing, but still has to be prime.
- A shorter conflict than the one that's named may exist elsewhere in the list.
- Asking by size never changes a set, and two walks don't disturb each other.
