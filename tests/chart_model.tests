// Compares charts with a slow model, which follows the rules word for word and tries every reading,
// stack and thickness on a grid. It counts in twelfths, and its inputs are multiples of four of
// them, so the ends of rows and gaps are even, and there's a point of the grid between any two.

import kaucher { Fraction, Gaps, Interval, NoSizesWillDo, OutsideChart, ShimChart, TooManySizes }

data Span { low: Int, high: Int }
data Row { readings: Span, shim: Span }
data Model { known: Span, target: Span, error: Int }

fn fraction(twelfths: Int) -> Fraction {
  Fraction.from_ratio(twelfths, 12) else panic("12 isn't 0")
}

// An input, which is given in thirds so that its ends are multiples of four twelfths.
fn thirds(low: Int, width: Int) -> Span { Span { low: 4 * low, high: 4 * (low + width) } }

fn Span.interval(self) -> Interval { Interval(fraction(@low), fraction(@high)) }

fn Span.points(self) -> List<Int> { List.filled_by(@high - @low + 1, i => @low + i) }

fn Model.readings(self) -> Span {
  Span { low: @known.low - @error, high: @known.high + @error }
}

fn Model.totals(self, reading: Int, shim: Span) -> List<Int> {
  stacks = @known.points().filter(stack => (stack - reading).abs() <= @error)
  stacks.flat_map(stack => shim.points().map(thickness => stack + thickness))
}

fn Model.suits(self, shim: Span, reading: Int) -> Bool {
  @totals(reading, shim).all(total => @target.low <= total <= @target.high)
}

fn Model.gaps(self, shims: [Span]) -> List<Span> {
  readings = @readings()
  var gaps = List<Span>(), was_in_gap = false
  for reading in readings.points() {
    is_in_gap = not shims.any(shim => @suits(shim, reading))
    if is_in_gap {
      if not was_in_gap {
        gaps.push(Span { low: max(reading - 1, readings.low), high: reading })
      }

      gaps[gaps.size - 1].high = min(reading + 1, readings.high)
    }

    was_in_gap = is_in_gap
  }

  gaps
}

fn Model.highest_suited(self, shim: Span) -> Int {
  @readings().points().filter(reading => @suits(shim, reading)).max() else panic("it suits one")
}

fn Model.rows(self, shims: [Span]) -> List<Row> {
  var rows = List<Row>(), start = @readings().low
  loop {
    suited = shims.filter(shim => @suits(shim, start))
    end = suited.map(shim => @highest_suited(shim)).max() else panic("there are no gaps")
    shim = suited.first_where(shim => @highest_suited(shim) == end) else panic("one is highest")
    rows.push(Row { readings: Span { low: start, high: end }, shim })
    if end == @readings().high { return rows }
    start = end
  }
}

fn Model.centered_sizes(self, tolerance: Int, count: Int) -> List<Span> {
  step = @target.high - @target.low - 2 * tolerance - 2 * @error
  middle = (@target.low - @known.low + @target.high - @known.high) / 2
  sizes = List.filled_by(count, i => middle + (2 * i - (count - 1)) * step / 2)
  sizes.map(size => Span { low: size - tolerance, high: size + tolerance })
}

fn Span.is_real(self) -> Bool { @low > 0 and @high > 0 }

fn thicken(shims: [Span], amount: Int) -> List<Span> {
  shims.map(shim => Span { low: shim.low + amount, high: shim.high + amount })
}

fn Model.sizes(self, tolerance: Int, count: Int) -> List<Span> {
  centered = @centered_sizes(tolerance, count)
  if centered.all(shim => shim.is_real()) { return centered }

  var thickest = centered
  while @gaps(thicken(thickest, 1)).is_empty() { thickest = thicken(thickest, 1) }
  if thickest.all(shim => shim.is_real()) { thickest } else { centered }
}

// The model ends here. The rest asks the package for the same job's charts, and compares them.

fn chart_from_stock(model: Model, stock: [Span]) -> ShimChart {
  shims = stock.map(shim => shim.interval())
  ShimChart.from_stock(
    model.known.interval(),
    model.target.interval(),
    fraction(model.error),
    shims,
  )
}

fn chart_to_order(model: Model, tolerance: Int, max_sizes: Int) -> ShimChart {
  ShimChart.to_order(
    model.known.interval(),
    model.target.interval(),
    fraction(model.error),
    fraction(tolerance),
    max_sizes,
  )
}

fn Model.expect_chart(self, chart: ShimChart, shims: [Span]) {
  rows = @rows(shims)
  expect chart.rows.map(row => (row.readings, row.shim))
    == rows.map(row => (row.readings.interval(), row.shim.interval()))

  for reading in @readings().low - 1..=@readings().high + 1 {
    row = rows.first_where(row => row.readings.low <= reading <= row.readings.high) else {
      expect chart.fit(fraction(reading)) fails OutsideChart { .. }
      continue
    }

    totals = @totals(reading, row.shim).sorted()
    fit = chart.fit(fraction(reading))
    expect fit.shim == row.shim.interval()
    expect fit.totals == Span { low: totals[0], high: totals[totals.size - 1] }.interval()
    expect @target.interval().includes(fit.totals)
  }
}

test "every small stock is charted as the model says, with no shim to spare" {
  model = Model {
    known: thirds(0, width: each(0..=3)),
    target: thirds(0, width: each(0..=3)),
    error: each(0, 4),
  }

  shelf = [
    thirds(-1, width: 1),
    thirds(-2, width: 0),
    thirds(0, width: 0),
    thirds(0, width: 1),
    thirds(-3, width: 0),
    thirds(-1, width: 0),
    thirds(-2, width: 1),
  ]

  stocks = List.filled_by(1 << shelf.size, mask => some_of(shelf, mask))
  enough = stocks.filter(stock => model.gaps(stock).is_empty())
  for stock in stocks + stocks.map(stock => stock.reversed()) {
    chart = chart_from_stock(model, stock) catch Gaps(e) {
      expect not e.gaps.is_empty() and e.gaps == model.gaps(stock).map(gap => gap.interval())
      continue
    }

    model.expect_chart(chart, stock)
    for others in enough {
      if others.all(shim => stock.has(shim)) { expect chart.rows.size <= others.size }
    }
  }
}

fn some_of(shims: [Span], mask: Int) -> List<Span> {
  var picked = List<Span>()
  for bit, shim in shims {
    if ((mask >> bit) & 1) == 1 { picked.push(shim) }
  }

  picked
}

test "every small order is charted as the model says, with the first count of sizes that works" {
  model = Model {
    known: thirds(-1, width: each(0..=6)),
    target: thirds(2, width: each(0..=7)),
    error: each(0, 4, 8),
  }

  for tolerance in [0, 4, 8] {
    // A positive step is at least 4, so none of these can need over 6 sizes.
    needed = [1, 2, 3, 4, 5, 6, 7].first_where(
      n => model.gaps(model.centered_sizes(tolerance, n)).is_empty()
    )
    count = needed else {
      expect chart_to_order(model, tolerance, 1000) fails NoSizesWillDo { .. }
      continue
    }

    chart = chart_to_order(model, tolerance, count)
    model.expect_chart(chart, model.sizes(tolerance, count))
    expect chart.rows.size == count
    expect chart_to_order(model, tolerance, count - 1) fails TooManySizes { .. }
  }
}

test "every small order has only real shims, exactly if some real ones would do" {
  model = Model {
    known: thirds(0, width: each(0..=4)),
    target: thirds(each(-1..=2), width: each(0..=5)),
    error: each(0, 4),
  }

  for tolerance in [0, 4] {
    chart = chart_to_order(model, tolerance, 10) catch NoSizesWillDo(_) { continue }

    // A shim that's thicker than these is over the target with any stack.
    all_real =
      List.filled_by(model.target.high + 4, i => Span { low: i + 1, high: i + 1 + 2 * tolerance })
    expect chart.rows.all(row => row.shim.low().sign() > 0) == model.gaps(all_real).is_empty()
  }
}
