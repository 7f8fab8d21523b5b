// Looking a reading up in a chart.

import kaucher { Fit, Fraction, Interval, OutsideChart, ShimChart }

fn chart_from_stock() -> ShimChart {
  stock = ["2.26", "2.19", "2.12", "2.05", "1.98"].map(size => Interval.parse("{size} ± 0.01"))
  known = Interval.parse("[47.71, 48.05]")
  ShimChart.from_stock(known, Interval.parse("50 ± 0.05"), Fraction.parse("0.005"), stock)
}

fn look_up(reading: Str) -> Fit { chart_from_stock().fit(Fraction.parse(reading)) }

fn fit(shim: Str, totals: Str) -> Fit {
  Fit { shim: Interval.parse(shim), totals: Interval.parse(totals) }
}

test "a reading gives its row's shim, and the totals that can result" {
  expect look_up("47.9") == fit("[2.11, 2.13]", "[50.005, 50.035]")
}

test "a reading on the border of two rows belongs to the earlier" {
  expect look_up("47.775") == fit("[2.25, 2.27]", "[50.02, 50.05]")
  expect look_up("47.775{"0".repeat(40)}1").shim == Interval.parse("[2.18, 2.2]")
}

test "at either end of the chart, the known interval narrows the totals" {
  expect look_up("47.705") == fit("[2.25, 2.27]", "[49.96, 49.98]")
  expect look_up("48.055") == fit("[1.97, 1.99]", "[50.02, 50.04]")
}

test "a reading outside the chart is refused" {
  reading = each("47.704", "48.056")
  message = "{look_up(reading)}" catch OutsideChart(e) { "{e}" }
  expect message == "the reading {reading} is outside the chart, which runs from 47.705 to 48.055"
}
