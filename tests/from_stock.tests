// Charts from stock, as a user of the package sees them.

import kaucher { BadInput, Fraction, Gaps, Interval, ShimChart, ShimRow }

const six_shims: List<Text> = ["[1.6, 1.7]", "1.9", "[2, 2.1]", "[1.8, 1.9]", "1.7", "1.5"]
const three_shims: List<Text> = ["[2, 2.1]", "[1.8, 1.9]", "[1.6, 1.7]"]

fn chart(
  gauge_error: Str,
  stock: [Text],
  known: Str = "[10, 10.6]",
  target: Str = "[12, 12.3]",
) -> ShimChart {
  ShimChart.from_stock(
    Interval.parse(known),
    Interval.parse(target),
    Fraction.parse(gauge_error),
    stock.map(shim => Interval.parse(shim)),
  )
}

fn gaps(gauge_error: Str, stock: [Text]) -> List<Text> {
  _ = chart(gauge_error, stock) catch Gaps(e) { return e.gaps.map(gap => "{gap}") }
  []
}

test "a chart uses the fewest shims, and a tie goes to the earliest" {
  expect "{chart("0", six_shims)}" == """
    10 to 10.2: use [2, 2.1]
    10.2 to 10.4: use [1.9, 1.9]
    10.4 to 10.6: use [1.6, 1.7]
    """
}

test "a gauge's error moves the rows, and can change a shim" {
  expect "{chart("0.01", six_shims)}" == """
    9.99 to 10.19: use [2, 2.1]
    10.19 to 10.39: use [1.9, 1.9]
    10.39 to 10.61: use [1.7, 1.7]
    """
}

test "a caller can get each row's readings and shim" {
  expect chart("0", three_shims).rows == [
    ShimRow { readings: Interval.parse("[10, 10.2]"), shim: Interval.parse("[2, 2.1]") },
    ShimRow { readings: Interval.parse("[10.2, 10.4]"), shim: Interval.parse("[1.8, 1.9]") },
    ShimRow { readings: Interval.parse("[10.4, 10.6]"), shim: Interval.parse("[1.6, 1.7]") },
  ]
}

test "a stock that won't do fails with every gap" {
  expect gaps("0.01", three_shims) == ["[10.19, 10.21]", "[10.39, 10.41]"]
  expect gaps("0", []) == ["[10, 10.6]"]
  expect gaps("0", ["[1.7, 2]"]) == ["[10, 10.3]", "[10.3, 10.6]"]

  message = "{chart("0.01", three_shims)}" catch Gaps(e) { "{e}" }
  expect message == "no shim suits the readings from 10.19 to 10.21, or from 10.39 to 10.41"
}

test "bad input is refused, even a shim that isn't needed, and before any gap" {
  stock = each(six_shims, List<Text>())
  expect chart("0", stock, known: "[10.6, 10]") fails BadInput.reversed_known(_)
  expect chart("0", stock, target: "[12.3, 12]") fails BadInput.reversed_target(_)
  expect chart("-0.01", stock) fails BadInput.negative_gauge_error(_)

  message = "{chart("0", stock + ["[9, 8]", "[7, 6]"])}" catch BadInput(e) { "{e}" }
  expect message == "the shim [9, 8] is reversed"
}

test "a large stock is charted in any order, even if every shim is needed" {
  count = each(1000, 20_000)
  stock = List.filled_by(count, i => "{-(i * 7919 % count)} ± 1/3")
  rows = chart("1/7", stock, known: "[0, {count}]", target: "[-1, 1.4]").rows
  expect rows.size == count
  expect every i, row in rows { row.shim == Interval.parse("{-i} ± 1/3") }
}

test "a chart from stock may have more rows than an order may" {
  stock = List.filled_by(100_001, i => "{-i}")
  expect chart("0", stock, known: "[0, 100001]", target: "[0, 1]").rows.size == 100_001
}
