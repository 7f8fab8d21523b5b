# Reviews

## 2027-01-08, at fbc37a9
**No bug found.**

### What was tried
All of it went through a built program that adds the package as a user would.
- 90,000 generated cases of arithmetic, solving and `for_drawing`, compared with Python's fractions. The ends ran either way, and were near zero, around the 64- and 128-bit limits, and hundreds of digits long. Every answer agreed. The only difference was that `TouchesZero` prints a divisor of over about 1,000 characters cut short, with `...`.
- 40,000 generated stocks and orders, compared with a separate model of "suits". They had many ties, single readings, poor gauges, and readings on and beyond the borders. Every row, gap, fit and failure agreed.
- 50 odd texts, such as `10-12`, `1-1/2`, `10+/--1`, `10 ± 5%`, wide digits and a NUL. Each was read or refused as README.md and NOTES.md say.
- Large input. A stock of 100,000 takes about 0.5 s, sorted either way or shuffled, and less if all are tied. A stack of 500,000 decimals takes 0.6 s, and one of 50,000 unlike fractions 0.8 s. Reading, solving and printing a product with ends of 100,000 digits takes 1 s.
- Both of README.md's examples, which print what it says, and the demo.

### For the owner to decide
README.md or NOTES.md names each of these, so none is counted as a bug.
1. **A drawing's text isn't always the nearest number, which the ticket asks for.** The product with known `[3, 4]` and target `[10, 20]`, to 2 places, gives `may vary from 3.34 to 5.00`. The nearest is 3.33, but 3 × 3.33 misses the target. And the sum with known `1` and target `[4.31, 4.34]`, to 1 place, fails with `NoNumberFits`, where the ticket's rule gives 3.3 to 3.3. These are NOTES.md's open questions 1 and 2. I'd keep both, since the ticket's text would allow a part that doesn't fit.
2. **An allowance doesn't say when it counts on another part being adjusted.** The stack of `10 ± 0.3` and the adjustable `[20.2, 19.8]` sums to `[29.9, 30.1]`. With target `50 ± 0.2`, the drawing says `may vary from 19.9 to 20.1`. If the adjustable part is left at 20.2, the total can be 50.6. The sum runs forward, so nothing in it or in the text shows that.
3. **`to_order` can end the caller's program, if `max_sizes` is huge.** Known `[47.71, 48.05]`, target `50 ± 0.05`, gauge error 0.005 and shim tolerance 0.044999999999 need 165,000,000,000 sizes. Accepting 10 fails promptly and says so. Accepting the number that it names stops the program with "ran out of memory", and not with a failure to catch. A row costs about 900 bytes: 1,650,000 rows took 1.5 GB and 5 s. That could hurt a caller who retries with `needed`, or passes the largest Int to mean no limit.
4. **A comma inside a number can give a believable wrong answer.** The sum with known `[1,250]`, meant as 1250, and target `[1300, 1600]` gives `may vary from 1299 to 1350`, and not 50 to 350. The shim ticket settled this rule and README.md warns of it, but only with examples that come out reversed, which are easier to notice.

### What README.md calls proved
Each statement has claims that cover it. Three could mislead, and are reworded: that accepting the sizes needed "gives a chart" (see 3), that a solution "includes" a part (an adjustment includes none of its own settings), and what's promised for a known part that runs forward (see 2).

## 2027-01-08, second review, at b5acd61
**No bug found.** This one looked where the first didn't, again through programs that add the package.

### What was tried
- 73,000 cases against a Python model, each run in an optimized build, a development build and JavaScript. Every answer agreed. They were:
  - fractions built to be hard to reduce or divide, and ones that print with up to 138 places;
  - chains of up to 200 mixed operations, with the result printed and read back;
  - drawings built from a known answer, on and a hair from a rounding step, at 0 to 100 places;
  - stocks, gaps and fits, scaled and shifted by long fractions;
  - 40,000 good texts with one to three typing slips.
- Every kind of failure, printed both caught and uncaught, with the smallest and largest Int as limits. Each is in plain words. Stet's log cuts an uncaught list of gaps at about 1,000 characters, but a caught one is whole.
- What a caller can do with the types. Equal fractions are one key in a Set. Using `<` on fractions or sorting them doesn't compile, so it can't give a wrong order, and nor does editing a fraction's terms or a chart's rows.
- A caller's `stet release`, with a claim of its own that rests on `solve_sum`. It passes, and prints what the development build does. 200 tasks that share a chart get the same fits as one.
- Times. A stock of 100,000 takes at most 0.6 s in awkward orders, including 100,000 fits. One of 1,000 with 1,000-digit ends takes 0.3 s. The slow cases are 2 and 3 below.

### For the owner to decide
The first review's four points still stand. None of these new ones is counted as a bug.
1. **`to_order` can ask for a shim of no thickness, when as few real ones would do.** Known `[10, 10.16]`, target `10.15 ± 0.05`, gauge error 0.005 and shim tolerance 0.01 give three sizes, and the last row is `10.115 to 10.165: use [-0.01, 0.01]`. Yet `from_stock` charts the same job with 0.16, 0.09 and 0.02, each ± 0.01. The shim ticket asked for centered sizes and allowed negative shims, and README.md says both. But a user could conclude that the job can't be shimmed.
2. **One very long number can hold a caller for minutes.** Reading a decimal of 1, 2 or 4 million random places takes 6, 23 or 91 s. NOTES.md allows any number of digits, and no engineer has such a number. But a server that passes a stranger's text to `parse` has to limit its length, and README.md doesn't say so.
3. **A long product is much slower if its factors span zero.** Multiplying by `[-0.99123, 1.00457]` 10,000 times takes 9 s, and by `[0.99123, 1.00457]` 0.4 s. NOTES.md says that multiplying by a short part takes time in proportion to the total's digits, which doesn't hold here. 1,000 such factors take 0.04 s, so a real job won't notice.
4. **A caller can build a `Solution` with the wrong name.** `Solution.allowance` of the reversed `[0.5, 0.4]` prints `may vary from 0.4 to 0.5`, as does its drawing, though those ends mean an adjustment. The solvers never return one. It could hurt a caller who saves a solution's interval and wraps it again, since no public call names an interval by its direction, short of `solve_sum` with a known part of zero.
