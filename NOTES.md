# Notes

## Rules that must always hold
- Nothing is ever rounded but the text for a drawing, and no number is too large.
- Any addition can be undone: every interval has an opposite, and the two add up to zero.
- If I put a solution back into my sum or product, I get exactly my target, and `==` says so.
- However I come by a solution, it's called an adjustment if its ends are reversed, and an allowance
  if they aren't, so equal ends are an allowance. Its text for a drawing calls it the same.
- If my known parts and my target run forward, a part within its allowance never takes my assembly
  out of tolerance, and an adjustment always has a setting that brings it in. An adjustment asks
  for no more range than is needed. That goes for the text for a drawing too, where an adjustment
  asks for no more than is needed with that many places.
- Each number in the text for a drawing has exactly the places that I asked for, and is less than
  one unit in its last place from the exact end. So an end that already fits keeps its value.
- Division is refused if the divisor touches zero, whichever way it runs, and never otherwise.
  So is solving a product whose known factor touches zero, even if that has an answer.
- A meet is the largest interval inside both, and a join is the smallest that includes both.
- The sum of a stack counts every one of its parts.
- Every shim chart has a shim for every possible reading, and if I fit it, my assembly is within its
  target, however the gauge and the shim err within their limits.
- No fewer shims would do than a chart has, and I'm never told that none will do when some would.
- If real shims of my tolerance would do, a chart to order has only real shims, which have both
  ends above zero.
- A chart to order never has more than 100,000 rows, and a refusal for too many gives the exact
  number needed.

## Other rules
- A fraction prints as a decimal if that ends, and otherwise as a ratio, so 3/8 prints as `0.375`.
- A number in text may have a sign, but not an exponent (`1e3`), since a few bytes could then fill
  the memory. A mixed number (`1 1/2`), a ratio of decimals, unequal tolerances (`10 +0.1/-0.2`), a
  typeset minus (`−1`) and a no-break space are refused too.
- A negative tolerance in text (`10 ± -0.1`) is refused, so that a slip can't make an adjustment.
  `Interval.around` takes a negative radius, and gives a reversed interval.
- Dividing a fraction by zero, or making one with a denominator of zero, returns none.
- Adding a short part to a long total takes time in proportion to the total's digits, and so does
  multiplying by one, unless both span zero. Comparing two long numbers takes longer than that, and
  solving compares the answer's ends. Combining two long numbers takes about the square.
- If several of a chart's inputs are bad, the failure names the first of these: the known interval,
  the target, the gauge error, and then the shim tolerance or the earliest reversed shim.
- Accepting no sizes, or a negative number of them, isn't bad input. It fails as any limit that's too
  low does, with the number that's needed.
- If there's only one possible reading, a chart's one row starts and ends there, and so does the gap
  if no shim suits it.
- A printed chart has no newline after its last row.
- The text for a drawing goes by the solution alone, so it's rounded the same way if the known part
  or the target was reversed.
