# Notes

## Open questions
- The ticket "Tell me which remainders the solutions can leave" cuts each printed piece down, and says that each "or" that remains doubles the solutions in a period. How should an "or" print if it no longer doubles them? Its residues can become equal: "x ≡ 1 or 7 (mod 8)" by 2 would be "x ≡ 1 or 1 (mod 2)", and counting both breaks rules 3 and 7. Or they can be half of the modulus apart: by 4 it would be "x ≡ 1 or 3 (mod 4)", whose smallest period is 2, and counting both there breaks rule 9. The rules are kept, so such an "or" doesn't remain. It becomes one residue, and joins the piece that has no "or", as it would in a set from `solve`. Both of those print "x ≡ 1 (mod 2)", and case 2's old set by 10 prints "x ≡ 0 or 1 (mod 5)", with no "x ≡ 0 or 1 (mod 2)".

## Rules that must always hold
1. Every solution that I'm given satisfies all of my conditions.
2. No solution is left out, even with powers of two, repeated roots or moduli that share factors.
3. A walk gives me each solution below the combined modulus exactly once, and the count says how many that is.
4. If I'm told that there's no solution, the conditions that are named really conflict, and I can't drop any of them and still have a conflict.
5. If I pass off a composite number as a prime factor, I'm refused, and not given a wrong answer. This rests on the Baillie–PSW test, which no composite is known to pass.
6. A huge solution set costs no more to find, count or test than its description does. That's the count below the combined modulus, and not a range count.
7. A range walk gives me every solution in my range and nothing else, strictly ascending, and the range count says how many that is.
8. Next, Previous and Place give me a true solution, and never skip one.
9. When I ask by size, I get an exact answer or a refusal. I'm refused only for a set with more than 2^40 solutions in a smallest period, or for a negative place.
10. A set that I reduce by m has an integer exactly when some solution of the old set leaves the same remainder by m. Its combined modulus is m, and rules 3 and 6 to 9 hold for it too.
11. Reducing is refused only when m is below 1.

## Other rules
- No conditions at all give every integer, with a combined modulus of 1. So does a condition modulo 1, and `factored` of no factors is 1.
- A prime that's listed twice has its exponents added. One with an exponent of 0 adds nothing, but still has to be prime.
- A conflict has no condition to spare, but a shorter one may exist elsewhere in the list. If any conditions are impossible by themselves, the first of those is named, alone.
- A conflict's positions count from 0, and ascend.
- A set that's over the limit is refused as that, even if the range is empty or the place is negative.
- Asking by size never changes a set, and two walks don't disturb each other.
