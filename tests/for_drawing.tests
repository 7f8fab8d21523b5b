// A solution as text for a drawing.

import kaucher { BadPlaces, Interval, NoNumberFits, Solution, solve_product, solve_sum }

fn sum(known: Str, target: Str) -> Solution {
  solve_sum(Interval.parse(known), Interval.parse(target))
}

fn product(known: Str, target: Str) -> Solution {
  solve_product(Interval.parse(known), Interval.parse(target))
}

test "the text is rounded, and the solution stays exact" {
  gain = product("[0.297, 0.313]", "3 ± 0.15")
  expect gain.for_drawing(2) == "may vary from 9.60 to 10.06"
  expect "{gain}" == "may vary from 950/99 to 3150/313"
}

test "an allowance has just the places asked for, from 0 to 100" {
  gain = product("[2, 3]", "[6, 10]")
  expect gain.for_drawing(2) == "may vary from 3.00 to 3.33"
  expect gain.for_drawing(0) == "may vary from 3 to 3"
  expect gain.for_drawing(100) == "may vary from 3.{"0".repeat(100)} to 3.{"3".repeat(100)}"
}

test "an adjustment has its lower number first" {
  gain = product("[3, 9]", "[20, 21]")
  expect gain.for_drawing(2) == "must be adjustable from 2.33 to 6.67"
  expect gain.for_drawing(0) == "must be adjustable from 2 to 7"
}

test "an end that already fits keeps its value" {
  shim = sum("30 ± 0.3", "50 ± 0.1")
  expect shim.for_drawing(1) == "must be adjustable from 19.8 to 20.2"
  expect shim.for_drawing(3) == "must be adjustable from 19.800 to 20.200"
  expect sum("30 ± 0.3", "50 ± 0.3").for_drawing(2) == "may vary from 20.00 to 20.00"
}

test "a negative end has a minus sign, unless it's rounded to zero" {
  expect product("[-3, -2]", "[6, 10]").for_drawing(1) == "may vary from -3.3 to -3.0"
  expect sum("1", "[0.996, 1.5]").for_drawing(2) == "may vary from 0.00 to 0.50"
}

test "a product whose known factor is reversed is rounded by its solution alone" {
  gain = product("[3, 2]", "[10, 11]")
  expect "{gain}" == "may vary from 10/3 to 5.5"
  expect gain.for_drawing(2) == "may vary from 3.34 to 5.50"
}

test "a sum whose target is reversed is rounded by its solution alone" {
  shim = sum("[1, 2]", "[16/3, 5]")
  expect "{shim}" == "must be adjustable from 3 to 13/3"
  expect shim.for_drawing(1) == "must be adjustable from 3.0 to 4.4"
}

test "ends just either side of zero go outward for an adjustment, and to zero for an allowance" {
  shim = Solution.from_interval(Interval.parse("[1/300, -1/300]"))
  expect shim.for_drawing(2) == "must be adjustable from -0.01 to 0.01"

  spacer = Solution.from_interval(Interval.parse("[-1/300, 1/300]"))
  expect spacer.for_drawing(2) == "may vary from 0.00 to 0.00"
}

test "the whole part may have any number of digits" {
  expect sum("0", "[9.995, 123456789012345678901234567890.001]").for_drawing(2)
    == "may vary from 10.00 to 123456789012345678901234567890.00"

  nines = "9".repeat(6000)
  expect sum("0", "[-{nines}.05, {nines}.05]").for_drawing(1)
    == "may vary from -{nines}.0 to {nines}.0"
}

test "any other number of places is refused" {
  places = each(-1, 101, Int.min_value(), Int.max_value())
  message = product("[0.297, 0.313]", "3 ± 0.15").for_drawing(places) catch BadPlaces(e) { "{e}" }
  expect message == "the number of decimal places has to be from 0 to 100, and can't be {places}"
}

// In the rest, the nearest numbers would allow a part that doesn't fit, or leave out a setting
// that's needed.

test "an allowance is never widened" {
  // 3 × 3.33 is under the target, and 3 × 6.67 is over it.
  expect product("3", "[10, 20]").for_drawing(2) == "may vary from 3.34 to 6.66"
  expect product("-3", "[10, 20]").for_drawing(2) == "may vary from -6.66 to -3.34"
  expect sum("0", "[-0.25, 0.25]").for_drawing(1) == "may vary from -0.2 to 0.2"
}

test "an adjustment is never shortened" {
  // A stack of 30.34 needs a setting of 19.76 or less, and one of 29.66 needs 20.24 or more.
  shim = sum("30 ± 0.34", "50 ± 0.1")
  expect shim.for_drawing(1) == "must be adjustable from 19.7 to 20.3"
  expect shim.for_drawing(0) == "must be adjustable from 19 to 21"
  expect sum("[0.25, 0.75]", "1").for_drawing(1) == "must be adjustable from 0.2 to 0.8"
}

test "an allowance that has no number with that many places is refused" {
  spacer = sum("1", "[4.31, 4.34]")
  message = spacer.for_drawing(1) catch NoNumberFits(e) { "{e}" }
  expect message == "no number with 1 decimal place is within the allowance from 3.31 to 3.34"
  expect spacer.for_drawing(2) == "may vary from 3.31 to 3.34"
  expect product("3", "1").for_drawing(each(0, 2, 100)) fails NoNumberFits { .. }
}
