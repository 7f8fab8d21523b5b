// Shim charts, which tell an assembler which shim to fit for each reading of the gauge.

import ./assembly { Assembly, BadInput }
import ./cover { Gaps }
import ./fraction { Fraction }
import ./interval { Interval }
import ./sizes { NoSizesWillDo, TooManySizes }

// The shim to use for some readings.
pub data ShimRow { readings: Interval, shim: Interval }

ShimRow is Shown {
  fn text(self) -> Text { "{@readings.start} to {@readings.end}: use {@shim}" }
}

// The rows run from the lowest possible reading to the highest, and each starts where the last
// ended.
pub type ShimChart { assembly: Assembly, pub readonly rows: List<ShimRow> }

ShimChart is Equal

ShimChart is Shown {
  fn text(self) -> Text { @rows.map(row => "{row}").join("\n") }
}

// Charts the fewest shims from the stock that suit all possible readings. Each row takes, of the
// shims that suit its start, the one that suits the highest reading, or the earliest if they tie.
pub fn ShimChart.from_stock(
  known: Interval,
  target: Interval,
  gauge_error: Fraction,
  stock: [Interval],
) -> ShimChart fails BadInput | Gaps {
  assembly = Assembly(known, target, gauge_error)
  if stock.first_where(shim => shim.is_reversed()) is some(shim) {
    fail BadInput.reversed_shim(shim)
  }

  chart_shims(assembly, stock)
}

// Charts the fewest sizes that will do, if each is made to ± `shim_tolerance`. They step by the
// target's width less twice that and twice the gauge's error, and are centered on the sum's
// solution.
pub fn ShimChart.to_order(
  known: Interval,
  target: Interval,
  gauge_error: Fraction,
  shim_tolerance: Fraction,
  max_sizes: Int,
) -> ShimChart fails BadInput | NoSizesWillDo | TooManySizes {
  assembly = Assembly(known, target, gauge_error)
  shims = sizes.choose_sizes(assembly, shim_tolerance, max_sizes)
  chart_shims(assembly, shims) catch _ { panic("the sizes leave no gaps") }
}

fn chart_shims(assembly: Assembly, shims: [Interval]) -> ShimChart fails Gaps {
  choices = cover.cover(assembly.readings(), shims.map(shim => assembly.reach(shim)))
  rows = choices.map(choice => ShimRow { readings: choice.readings, shim: shims[choice.position] })
  ShimChart { assembly, rows }
}

// The shim to fit for a reading, and exactly the totals that the assembly can then have.
pub data Fit { shim: Interval, totals: Interval }

// A reading isn't among the chart's `readings`, so the stack or the gauge is beyond its limits.
pub data OutsideChart { reading: Fraction, readings: Interval }

OutsideChart is Shown {
  fn text(self) -> Text {
    Interval { start, end } = @readings
    "the reading {@reading} is outside the chart, which runs from {start} to {end}"
  }
}

// Looks a reading up. One on the border of two rows belongs to the earlier.
pub fn ShimChart.fit(self, reading: Fraction) -> Fit fails OutsideChart {
  readings = @assembly.readings()
  if not readings.touches(reading) { fail OutsideChart { reading, readings } }

  row = @rows[@rows.partition_point(earlier => not reading.is_at_most(earlier.readings.end))]
  Fit { shim: row.shim, totals: @assembly.stacks_at(reading).add(row.shim) }
}
