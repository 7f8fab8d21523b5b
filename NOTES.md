# Notes

## Open questions
- **What is an answer whose ends are equal?** It has no direction. It's called an allowance, with no
  room to vary, since a part of exactly that size works and nothing has to be adjusted.
- **Should a product be solved when its known factor touches zero?** Some of those have an answer,
  as `[-1, 2] × x = [-2, 4]` has `[2, 2]`, but in general there may be many or none. Solving is a
  division, so all of them are refused.
- **Should `[1,000]` or `[12,5]` be refused?** A comma in brackets always separates the ends, so these
  are the adjustments `[1, 0]` and `[12, 5]`, though their writer may have meant 1000 or 12.5.
  Requiring a space after the comma would catch that, but would also refuse `[9,11]`.
- **Should more of what's on a drawing be read?** `10 +0.1/-0.2`, a typeset minus (`−1`) and a
  no-break space are refused, though each has just one meaning.

## Rules that must always hold
1. Nothing is ever rounded, and no number is too large.
2. Any addition can be undone: every interval has an opposite, and the two add up to zero.
3. If I put a solution back into my sum or product, I get exactly my target, and `==` says so.
4. An answer is called an adjustment if its ends are reversed, and an allowance if they aren't.
5. If my known parts and my target run forward, a part within its allowance never takes my assembly
   out of tolerance, and an adjustment always has a setting that brings it in. An adjustment asks
   for no more range than is needed.
6. Division is refused if the divisor touches zero, whichever way it runs, and never otherwise.
7. A meet is the largest interval inside both, and a join is the smallest that includes both.
8. The sum of a stack counts every one of its parts.

## Other rules
- A fraction prints as a decimal if that ends, and otherwise as a ratio, so 3/8 prints as `0.375`.
- A number in text may have a sign and any number of digits. An exponent (`1e3`) is refused, since a
  few bytes could fill the memory. So are a mixed number (`1 1/2`) and a ratio of decimals.
- A negative tolerance in text (`10 ± -0.1`) is refused, so that a slip can't make an adjustment.
  `Interval.around` takes a negative radius, and gives a reversed interval.
- Dividing a fraction by zero, or making one with a denominator of zero, returns none.
- Adding a short part to a long total, or multiplying by one, takes time in proportion to the
  total's digits. Comparing two long numbers takes more, and combining them takes about the square.
