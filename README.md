# kaucher
This Stet package works out how much tolerance is left for the last part of an assembly. You give it the parts that you know and the total that you need. It tells you how far the last part may vary, or else how far it must be adjustable. It can also round that answer for a drawing, and chart the shims that provide an adjustment.

It works with Kaucher intervals, whose ends are exact fractions of any size and may be reversed.

- `[19.8, 20.2]` runs forward. It's a quantity that **varies** freely in that range.
- `[20.2, 19.8]` is reversed. It's a quantity that can be **adjusted** to any value in that range.

Say that your parts add up to 30 ± 0.3, and the total has to be 50 ± 0.5. Ordinary interval subtraction gives 20 ± 0.8 for the last part, which would make the total 50 ± 1.1. Solving gives 20 ± 0.2, which makes it exactly 50 ± 0.5.

## Using it
Make a project, and add this package to it.

```sh
stet new spacer tool empty
cd spacer
stet add PATH/TO/THIS/FOLDER local/kaucher
```

Replace src/main.stet with this program, and run it with `stet run src/main.stet`. The comments show what it prints.

```stet
import local/kaucher { Interval, solve_product, solve_sum }

fn main() {
  known = Interval.sum([Interval.parse("10 ± 0.1"), Interval.parse("[19.8, 20.2]")])

  spacer = solve_sum(known, Interval.parse("50 ± 0.5"))
  Console.print("{spacer}")  // may vary from 19.8 to 20.2

  // This target is tighter than the known parts are, so no fixed spacer will do.
  shim = solve_sum(known, Interval.parse("50 ± 0.1"))
  match shim {
    :allowance(range) => Console.print("make it within {range}")
    :adjustment(range) => Console.print("shim from {range.low()} to {range.high()}")
  }  // shim from 19.8 to 20.2

  Console.print("{shim.interval()}")  // [20.2, 19.8]
  Console.print("{known.add(shim.interval())}")  // [49.9, 50.1]

  gain = solve_product(Interval.parse("[2, 3]"), Interval.parse("[6, 10]"))
  Console.print("{gain}")  // may vary from 3 to 10/3
  Console.print(gain.for_drawing(2))  // may vary from 3.00 to 3.33
}
```

demo/main.stet is a longer example, which also finds the setting for a measured assembly and prints a shim chart. Build it with `stet build demo/main.stet -o tmp/demo`, and run `tmp/demo`.

### Solving
`solve_sum(known, target)` solves known + x = target, and `solve_product(known, target)` solves known × x = target. The second fails with `TouchesZero` if `known` has zero at or between its ends. Both take intervals that run either way. If the known part and the target run forward, the answers mean this:

| Answer | Its ends | Meaning |
|-|-|-|
| `:allowance(range)` | forward, or equal | Any value in the range works, whatever the known part turns out to be. |
| `:adjustment(range)` | reversed | No one value always works. The part has to be set after the rest is measured, and its settings have to span the range. |

If one of the known parts is itself adjustable, the answer counts on that part being set to suit the others. An adjustment is continuous, so use a shim chart to turn a sum's into parts that you can order. Each interval in a formula varies by itself, even if it's the same one twice.

### A saved answer
`Solution.from_interval(range)` turns any interval into the solution that its direction names.

```stet
import local/kaucher { Interval, Solution }

fn main() {
  shim = Solution.from_interval(Interval.parse("[20.2, 19.8]"))
  Console.print("{shim}")  // must be adjustable from 19.8 to 20.2

  spacer = Solution.from_interval(Interval.parse("[19.8, 20.2]"))
  Console.print("{spacer}")  // may vary from 19.8 to 20.2
}
```

A solution's name can't disagree with its ends. An `:allowance` holds a `ForwardInterval` and an `:adjustment` a `ReversedInterval`, and either can be used as an `Interval`. **Wrapping an interval in the wrong name panics.** To ask first, use `ForwardInterval.of(range)` or `ReversedInterval.of(range)`, which return none if it runs the other way.

One arm of a `match` can't bind both kinds' ranges, since their types differ, so `:allowance(range) | :adjustment(range) => …` doesn't compile. Write an arm for each, or call `solution.interval()` to get the range of either kind.

### An answer for a drawing
`solution.for_drawing(places)` gives the same words with 0 to 100 decimal places. It shows all of the places, and never puts a minus sign on zero. Only this text is rounded, and the solution stays exact.

A supplier works to the text, so **an allowance is rounded inward, and an adjustment outward.** Each end takes the nearest number, unless that would allow a part that doesn't fit or leave out a setting that's needed. Then it takes the neighbor on the other side.

| The solution | To 2 places |
|-|-|
| may vary from 950/99 to 3150/313 | may vary from 9.60 to 10.06 |
| may vary from 10/3 to 20/3 | may vary from 3.34 to 6.66 |
| must be adjustable from 10/3 to 20/3 | must be adjustable from 3.33 to 6.67 |

Both failures print in plain words.

| Failure | What it holds | When |
|-|-|-|
| `BadPlaces` | `places` | That isn't from 0 to 100. |
| `NoNumberFits` | `allowance` and `places` | No number with that many places is within the allowance, as with 3.31 to 3.34 at 1 place. More places may help, but none will for exactly 1/3. |

### Shim charts
Real shims come in steps, each has its own tolerance, and the gauge that measures the stack errs too. A chart tells the assembler which shim to fit for each reading. Charts are for sums only.

```stet
import local/kaucher { Fraction, Interval, ShimChart }

fn main() {
  (known, target) = (Interval.parse("[47.71, 48.05]"), Interval.parse("50 ± 0.05"))
  (gauge_error, shim_tolerance) = (Fraction.parse("0.005"), Fraction.parse("0.01"))

  chart = ShimChart.to_order(known, target, gauge_error, shim_tolerance, max_sizes: 10)
  Console.print("{chart}")
  // 47.705 to 47.775: use [2.25, 2.27]
  // 47.775 to 47.845: use [2.18, 2.2]
  // 47.845 to 47.915: use [2.11, 2.13]
  // 47.915 to 47.985: use [2.04, 2.06]
  // 47.985 to 48.055: use [1.97, 1.99]

  fit = chart.fit(Fraction.parse("47.9"))
  Console.print("{fit.shim} gives {fit.totals}")  // [2.11, 2.13] gives [50.005, 50.035]
}
```

The real stack is within the known interval, and within the gauge's error of its reading. So the *possible readings* are the known interval, widened by that error at each end. A shim is an interval, which may be zero or negative, and is *real* if both its ends are above zero. It *suits* a reading if every such stack, with every thickness of the shim, is within the target, ends included.

| Call | What it does |
|-|-|
| `ShimChart.from_stock(known, target, gauge_error, stock)` | This charts the fewest shims from a list, of any length and in any order, that suit all possible readings. Each row takes, of the shims that suit its start, the one that suits the highest reading, and ends there. A tie goes to the earliest in the list. |
| `ShimChart.to_order(known, target, gauge_error, shim_tolerance, max_sizes)` | This chooses the fewest sizes, each made to ± `shim_tolerance`, and charts them by the same rule. They step by the target's width less twice the tolerance and twice the error, and are centered on the middle of the sum's solution, unless they have to be thicker to be real. **An order has at most 100,000 sizes,** so a larger `max_sizes` counts as 100,000. |
| `chart.rows` | This lists each row's `readings` and `shim`, lowest first. |
| `chart.fit(reading)` | This gives that row's `shim`, and exactly the `totals` that can result. A reading on the border of two rows belongs to the earlier. |

If the centered sizes aren't all real, `to_order` makes them all thicker by the same amount, the most that leaves every possible reading a shim that suits it. If they still aren't all real, it charts the centered ones. **So if an order has a shim that isn't real, no real shims of that tolerance would do.**

Every row is kept in memory. An order of 100,000 rows takes about 100 MB with short numbers, and 400 MB with numbers of 1,000 digits. Running out of memory ends your program.

Each failure prints in plain words, and you can catch one kind by its type, as in `catch Gaps(e) { … }`.

| Failure | What it holds | When |
|-|-|-|
| `BadInput` | The input, in one of the cases `:reversed_known`, `:reversed_target`, `:reversed_shim`, `:negative_gauge_error` and `:negative_shim_tolerance` | This is checked before anything else, even for a shim that isn't needed. |
| `Gaps` | `gaps`, lowest first | The stock won't do. Each gap is the two ends of an unbroken stretch of readings that no shim suits, though one may suit an end. |
| `NoSizesWillDo` | `step` | One size isn't enough, and the step is zero or negative. |
| `TooManySizes` | `needed`, which is an exact `big.Integer`, and `max_sizes`, the limit that applied | More sizes are needed than you accept, or more than 100,000. |
| `OutsideChart` | `reading`, and the possible `readings` | `fit` was given a reading that isn't possible. |

### Intervals
| Call | What it does |
|-|-|
| `Interval.parse(text)` | This reads `[9.9, 10.1]`, `[10.1, 9.9]`, `10 ± 0.1`, `10 +/- 1/8` or `10`, or fails with `NotAnInterval`. |
| `Interval(start, end)`, `Interval.point(value)`, `Interval.around(center, radius)` | These make one from fractions. `Interval.from_ints(start, end)` takes Ints. |
| `start`, `end`, `low()`, `high()`, `is_reversed()` | These give its ends and its direction. |
| `width()` | This is end - start, so it's negative for an adjustment. |
| `flip()`, `forward()` | These swap the ends, or put the smaller one first. |
| `touches(number)` | This says whether a number is at or between the ends, whichever way they run. |
| `includes(inner)` | This says whether `inner` starts no earlier and ends no later. |
| `meet(other)`, `join(other)` | These give the largest interval inside both, and the smallest around both. `[1, 2]` and `[5, 6]` meet in `[5, 2]`. |
| `add`, `sub`, `mul`, `div`, `neg`, `Interval.sum(parts)` | These are Kaucher's arithmetic, which on forward intervals is the ordinary kind. So `sub` and `div` widen. |
| `opposite()`, `inverse()` | These give the interval that undoes an addition, or a multiplication. `inverse` and `div` fail with `TouchesZero`. |

**Don't write a comma inside a number.** A comma in brackets always separates the ends, so `[1,000]` is read as the adjustment `[1, 0]`, and `[12,5]` as `[12, 5]`.

A `Fraction` comes from `parse` (`12`, `-0.05` or `3/8`), `from_int`, `from_ratio` or `from_big_ratio`. It has `add`, `sub`, `mul`, `div`, `neg`, `inverse`, `sign`, `is_at_most`, `min`, `max`, a `numerator` and a `denominator`. Fractions and intervals can be compared with `==`, and print as text that `parse` reads back.

### Limits on speed
No number is too large, but two things are slow with very long ones. The times depend on the machine.

- **Long products whose factors span zero.** Multiplying by `[0.99123, 1.00457]` 10,000 times takes up to about 0.5 s, but by `[-0.99123, 1.00457]` it takes 8 to 16 s. A thousand of either take under 0.1 s.
- **Reading a long number.** The time grows with the square of its length. A decimal of 10,000 random places takes about a millisecond, and one of a million takes 5 to 10 s.

**If you read a stranger's text, limit its length first.** `Interval.parse` and `Fraction.parse` accept any length.

## What you can rely on
These four promises are proved, for numbers of every size. The second and third are for a known part and a target that both run forward.

1. **The answer is exact.** If you put a solution back into its sum or product, you get your target. No other interval gives it.
2. **A part within its allowance always fits,** wherever the known part is between its ends.
3. **An adjustment always has a setting that fits,** and asks for no more range than you need.
4. **The shim that a chart gives keeps the assembly within its target,** however the gauge and the shim err within their limits.

If your stack has an adjustable part of its own, you have to set that part to bring the stack between the ends of its sum.

The proofs are about the numbers that a call is given and returns. **Reading and printing those numbers is only tested.** It also isn't proved that a call returns, so it might panic or run out of memory.

### What else is proved
**Solutions.** A last part keeps the sum or product within its target exactly if the solution's interval `includes` that part. An allowance includes any fixed part within its range. An adjustment includes no fixed part, but only an adjustable one whose settings span its range.

Every solution is called an adjustment if its ends are reversed, and an allowance otherwise. If you wrap or edit one yourself, that's checked as you do it. `from_interval` keeps the interval that you give it.

**Drawings.** Rounding never lets in a part that the exact allowance doesn't, and never leaves out a setting of an adjustment. The two limits are the closest safe numbers with the places that you asked for, and the first is never above the second. Each moves by less than one unit in its last place, and an end that already fits doesn't move. A drawing is refused exactly if the places aren't from 0 to 100, or an allowance has no number with that many.

**Charts.** The rows run from the lowest possible reading to the highest, and each starts where the last ended. `fit` refuses just the readings outside them, and otherwise gives the shim of the first row that has the reading. The assembly is then within the `totals`, which are within the target, and both ends of them can really happen. You get `BadInput` exactly if an interval is reversed, or the error or the tolerance is negative.

**Shims from stock.** With good input, you get a chart exactly if every possible reading has a shim in the stock that suits it. The chart uses only your stock, and no fewer of those shims would do.

**Shims to order.** The shims have your tolerance, and no fewer with that tolerance would do, whatever their sizes. If any real shims of that tolerance would do, however many, then the chart has only real ones. You're never told that no number of sizes would do when some would.

An order never has more sizes than you accept, or more than 100,000. `TooManySizes` names the lower of those limits, and gives the number needed, which is above it. No fewer would do, and accepting that many gets you a chart with that many rows. If the number is over 100,000, you're refused again with the same number.

**Arithmetic.** Fractions are calculated and compared exactly. They're kept in lowest terms, so two fractions or two intervals are `==` exactly if their values are the same.

Any addition can be undone, since an interval and its opposite add up to zero. `Interval.sum` counts every part, so if each runs forward and measures within its tolerance, the stack measures within the sum. `mul` agrees with Lakeyev's formula for Kaucher's product. `div`, `inverse` and `solve_product` fail if the divisor touches zero, and never otherwise.

**Intervals.** `from_ints`, `point`, `around`, `low`, `high`, `width`, `flip`, `forward`, `touches`, `includes`, `meet` and `join` do what the table above says. Inclusion is an order, which turns around if you flip both intervals. `neg` negates and swaps the ends, which keeps the direction and the width, and `sub` adds that negation. Only text that starts with a bracket can be read as a reversed interval, so `10 ± -0.1` can't become an adjustment.

### What's only tested
- **Reading and printing.** Tests check which text is accepted, what value it's read as, and that printed text reads back the same. They try every short text made of a few digits and marks.
- **Words and details.** Tests check how solutions, charts and failures print. They also check the divisor or text that a failure names, the list of gaps, and the other numbers in a chart's failures.
- **A drawing's text.** Tests read it back for generated solutions, at 0 to 100 places. They check that it has the solution's own words, and spells both numbers in full, with the lower first.
- **Which of several equally short charts you get.** Tests check how ties are broken, how sizes are spaced and centered, and when and how far they're thickened.
- **Panics and stalls.** Calls are tried on generated fractions, and on some with thousands of digits. Sums and products are tried with thousands of parts, and stocks and orders with 100,000 shims.

The tests also compare products and solutions with a brute-force search over small intervals, and charts with a slow model that tries every reading on a grid.

### What the proofs rest on
The claims are beside the code and in proved.stet. The folder model/ defines the mathematics that they're stated in, including "suits" in model/shims.stet. To check them, run `stet prove`, and to run the tests, run `stet test`.

The proofs rely on the claims of Stet's `big` for arithmetic on whole numbers. Its gcd isn't proved, so this package has its own in src/euclid.stet. That one is proved to end and to give the greatest divisor, and is tested against `big`'s. Making a chart uses Stet's sort, whose order isn't proved here, but is checked on every call.
