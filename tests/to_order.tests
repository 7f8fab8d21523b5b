// Charts of shims that are made to order, as a user of the package sees them.

import kaucher { BadInput, Fraction, Interval, NoSizesWillDo, ShimChart, TooManySizes }

fn chart(
  known: Str,
  target: Str,
  gauge_error: Str,
  tolerance: Str,
  max_sizes: Int = 10,
) -> ShimChart {
  ShimChart.to_order(
    Interval.parse(known),
    Interval.parse(target),
    Fraction.parse(gauge_error),
    Fraction.parse(tolerance),
    max_sizes,
  )
}

fn shaft_order(tolerance: Str, max_sizes: Int = 10) -> ShimChart {
  chart("[47.71, 48.05]", "50 ± 0.05", "0.005", tolerance, max_sizes)
}

fn sizes_needed(tolerance: Str, max_sizes: Int) -> Text? {
  _ = shaft_order(tolerance, max_sizes) catch TooManySizes(e) { return "{e.needed}" }
  none
}

test "the fewest sizes are charted, however many more are accepted" {
  expect "{shaft_order("0.01", each(5, 10, Int.max_value()))}" == """
    47.705 to 47.775: use [2.25, 2.27]
    47.775 to 47.845: use [2.18, 2.2]
    47.845 to 47.915: use [2.11, 2.13]
    47.915 to 47.985: use [2.04, 2.06]
    47.985 to 48.055: use [1.97, 1.99]
    """
}

test "if more sizes are needed than are accepted, the failure says how many" {
  expect sizes_needed("0.01", each(4, 0, Int.min_value())) == "5"
  expect sizes_needed("0.0449999999999999999999999", each(10, Int.max_value()))
    == "1650000000000000000000000"
  expect sizes_needed("0.044{"9".repeat(6000)}", 10) == "165{"0".repeat(6000)}"

  message = "{shaft_order("0.01", 4)}" catch TooManySizes(e) { "{e}" }
  expect message == "the number of sizes needed is 5, but the most accepted is 4"
}

test "if the tolerances leave no step, no number of sizes would do" {
  (tolerance, step) = each(("0.045", "0"), ("0.05", "-0.01"), ("1", "-1.91"))
  message = "{shaft_order(tolerance, each(10, 0))}" catch NoSizesWillDo(e) { "{e}" }
  expect message
    == "no number of sizes would do, since the tolerances leave a step of {step} between them"
}

test "an allowance takes one size however poor the gauge is, or more if the shims are too loose" {
  expect "{chart("30 ± 0.3", "50 ± 0.5", "1", "0.2")}" == "28.7 to 31.3: use [19.8, 20.2]"
  expect "{chart("30 ± 0.3", "50 ± 0.5", "0", "0.25")}" == """
    29.7 to 30: use [20, 20.5]
    30 to 30.3: use [19.5, 20]
    """
}

test "a single size is centered too, and counts toward the limit" {
  expect "{chart("30 ± 0.3", "50 ± 0.5", "0", "0.1", 1)}" == "29.7 to 30.3: use [19.9, 20.1]"
  expect chart("30 ± 0.3", "50 ± 0.5", "0", "0.1", 0) fails TooManySizes { max_sizes: 0, .. }
}

test "an exact stack and an exact target take one exact shim, and no looser one would do" {
  exact = chart("10", "12", "0", "0", 1)
  expect "{exact}" == "10 to 10: use [2, 2]"
  expect "{exact.fit(Fraction.parse("10")).totals}" == "[12, 12]"

  message = "{chart("10", "12", "0", "0.01", 1)}" catch NoSizesWillDo(e) { "{e}" }
  expect message
    == "no number of sizes would do, since the tolerances leave a step of -0.02 between them"
}

test "sizes may be zero or negative, and aren't rounded" {
  expect "{chart("[0, 1]", "[0, 1/3]", "0", "0")}" == """
    0 to 1/3: use [0, 0]
    1/3 to 2/3: use [-1/3, -1/3]
    2/3 to 1: use [-2/3, -2/3]
    """
}

fn thin_order(total: Str) -> ShimChart { chart("[10, 10.16]", "{total} ± 0.05", "0.005", "0.01") }

test "sizes are made as thick as they can be, if that makes them all real" {
  thickened = thin_order("10.15")
  expect "{thickened}" == """
    9.995 to 10.015: use [0.16, 0.18]
    10.015 to 10.085: use [0.09, 0.11]
    10.085 to 10.165: use [0.02, 0.04]
    """

  fit = thickened.fit(Fraction.parse("10.165"))
  expect "{fit.shim} gives {fit.totals}" == "[0.02, 0.04] gives [10.18, 10.2]"
}

test "a shim that starts at zero isn't real, and centered sizes that are real stay" {
  expect "{thin_order("10.16")}" == """
    9.995 to 10.015: use [0.17, 0.19]
    10.015 to 10.085: use [0.1, 0.12]
    10.085 to 10.165: use [0.03, 0.05]
    """
  expect "{thin_order("10.17")}" == """
    9.995 to 10.045: use [0.15, 0.17]
    10.045 to 10.115: use [0.08, 0.1]
    10.115 to 10.165: use [0.01, 0.03]
    """
}

test "sizes stay centered if no real shims would do" {
  expect "{thin_order("10.131").rows.map(row => row.shim)}"
    == "[[0.141, 0.161], [0.071, 0.091], [0.001, 0.021]]"
  expect "{thin_order("10.13").rows.map(row => row.shim)}"
    == "[[0.11, 0.13], [0.04, 0.06], [-0.03, -0.01]]"
}

test "a single size is made real too" {
  expect "{chart("30 ± 0.3", "30 ± 0.5", "1", "0.05")}" == "28.7 to 31.3: use [0.1, 0.2]"
}

test "thickened sizes aren't rounded" {
  expect "{chart("[0, 0.5]", "[0.2, 8/15]", "0", "0")}" == """
    0 to 1/6: use [11/30, 11/30]
    1/6 to 0.5: use [1/30, 1/30]
    """
}

test "a thickened order equals the chart from a stock of its shims" {
  (known, target) = (Interval.parse("[10, 10.16]"), Interval.parse("10.15 ± 0.05"))
  gauge_error = Fraction.parse("0.005")
  stock = ["0.03", "0.17", "0.1"].map(size => Interval.parse("{size} ± 0.01"))
  ordered = ShimChart.to_order(known, target, gauge_error, Fraction.parse("0.01"), 3)
  expect ordered == ShimChart.from_stock(known, target, gauge_error, stock)

  on_border = ordered.fit(Fraction.parse("10.015"))
  expect "{on_border.shim} gives {on_border.totals}" == "[0.16, 0.18] gives [10.17, 10.2]"
}

test "bad input is refused before the sizes are counted" {
  max_sizes = each(10, 0)
  expect chart("[1, 0]", "5", "0", "-1", max_sizes) fails BadInput.reversed_known(_)
  expect chart("[0, 1]", "[5, 4]", "0", "-1", max_sizes) fails BadInput.reversed_target(_)
  expect chart("[0, 1]", "5", "-1", "-1", max_sizes) fails BadInput.negative_gauge_error(_)

  message = "{shaft_order("-0.01", max_sizes)}" catch BadInput(e) { "{e}" }
  expect message == "the shim tolerance -0.01 is negative"
}

test "thousands of sizes are charted, and each can be looked up" {
  large = shaft_order("0.04499", 16_500)
  expect large.rows.size == 16_500
  for row in large.rows { expect large.fit(row.readings.end).shim == row.shim }
}

test "accepting more than 100,000 sizes is accepting 100,000" {
  (accepted, limit) = each(
    (10, 10),
    (99_999, 99_999),
    (100_000, 100_000),
    (100_001, 100_000),
    (165_000_000_000, 100_000),
    (Int.max_value(), 100_000),
  )
  message = "{shaft_order("0.044999999999", accepted)}" catch TooManySizes(e) { "{e}" }
  expect message == "the number of sizes needed is 165000000000, but the most accepted is {limit}"
}

test "an order has up to 100,000 rows, and no more" {
  longest = chart("[0, 100000]", "[200000, 200001]", "0", "0", 1_000_000)
  expect longest.rows.size == 100_000
  expect "{longest.rows[0]}" == "0 to 1: use [200000, 200000]"
  expect "{longest.rows[99_999]}" == "99999 to 100000: use [100001, 100001]"

  message = "{chart("[0, 100001]", "[200000, 200001]", "0", "0", 1_000_000).rows.size}" catch TooManySizes(e) {
    "{e}"
  }

  expect message == "the number of sizes needed is 100001, but the most accepted is 100000"
}
