# Reviews

## 2027-01-08, at fbc37a9
**No bug found.**

### What was tried
All of it went through a built program that adds the package as a user would.
- 90,000 generated cases of arithmetic, solving and `for_drawing`, compared with Python's fractions. The ends ran either way, and were near zero, around the 64- and 128-bit limits, and hundreds of digits long. Every answer agreed. The only difference was that `TouchesZero` prints a divisor of over about 1,000 characters cut short, with `...`.
- 40,000 generated stocks and orders, compared with a separate model of "suits". They had many ties, single readings, poor gauges, and readings on and beyond the borders. Every row, gap, fit and failure agreed.
- 50 odd texts, such as `10-12`, `1-1/2`, `10+/--1`, `10 ± 5%`, wide digits and a NUL. Each was read or refused as README.md and NOTES.md say.
- Large input. A stock of 100,000 takes about 0.5 s, sorted either way or shuffled, and less if all are tied. A stack of 500,000 decimals takes 0.6 s, and one of 50,000 unlike fractions 0.8 s. Reading, solving and printing a product with ends of 100,000 digits takes 1 s.
- Both of README.md's examples, which print what it says, and the demo.

### For the owner to decide
README.md or NOTES.md names each of these, so none is counted as a bug.
1. **A drawing's text isn't always the nearest number, which the ticket asks for.** The product with known `[3, 4]` and target `[10, 20]`, to 2 places, gives `may vary from 3.34 to 5.00`. The nearest is 3.33, but 3 × 3.33 misses the target. And the sum with known `1` and target `[4.31, 4.34]`, to 1 place, fails with `NoNumberFits`, where the ticket's rule gives 3.3 to 3.3. These are NOTES.md's open questions 1 and 2. I'd keep both, since the ticket's text would allow a part that doesn't fit.
2. **An allowance doesn't say when it counts on another part being adjusted.** The stack of `10 ± 0.3` and the adjustable `[20.2, 19.8]` sums to `[29.9, 30.1]`. With target `50 ± 0.2`, the drawing says `may vary from 19.9 to 20.1`. If the adjustable part is left at 20.2, the total can be 50.6. The sum runs forward, so nothing in it or in the text shows that.
3. **`to_order` can end the caller's program, if `max_sizes` is huge.** Known `[47.71, 48.05]`, target `50 ± 0.05`, gauge error 0.005 and shim tolerance 0.044999999999 need 165,000,000,000 sizes. Accepting 10 fails promptly and says so. Accepting the number that it names stops the program with "ran out of memory", and not with a failure to catch. A row costs about 900 bytes: 1,650,000 rows took 1.5 GB and 5 s. That could hurt a caller who retries with `needed`, or passes the largest Int to mean no limit.
4. **A comma inside a number can give a believable wrong answer.** The sum with known `[1,250]`, meant as 1250, and target `[1300, 1600]` gives `may vary from 1299 to 1350`, and not 50 to 350. The shim ticket settled this rule and README.md warns of it, but only with examples that come out reversed, which are easier to notice.

### What README.md calls proved
Each statement has claims that cover it. Three could mislead, and are reworded: that accepting the sizes needed "gives a chart" (see 3), that a solution "includes" a part (an adjustment includes none of its own settings), and what's promised for a known part that runs forward (see 2).
