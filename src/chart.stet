// Shim charts, which tell an assembler which shim to fit for each reading of the gauge.

part chart_proofs

import ../model/ends { Ends }
import ../model/orders { Order }
import ../model/shims { Job }
import ./assembly { Assembly, BadInput, job_of }
import ./cover { Gaps }
import ./fraction { Fraction }
import ./interval { Interval, values }
import ./sizes { NoSizesWillDo, TooManySizes }

// The shim to use for some readings.
pub data ShimRow { readings: Interval, shim: Interval }

ShimRow is Shown {
  fn text(self) -> Text { "{@readings.start} to {@readings.end}: use {@shim}" }
}

// The rows' readings, which are the pieces that the possible readings are split into.
spec fn pieces_of(rows: [ShimRow]) -> [Ends] {
  // This lets a proof carry a fact about a piece over to its row.
  claim result.size == rows.size and every i, row in rows { result[i] == row.readings.value() }

  rows.map(row => row.readings.value())
}

// The rows run from the lowest possible reading to the highest, and each starts where the last
// ended.
pub type ShimChart { assembly: Assembly, pub readonly rows: List<ShimRow> }
  claim @job().readings().is_split_into(pieces_of(@rows))
  claim every row in @rows {
    row.shim.value().is_forward() and @job().reach(row.shim.value()).includes(row.readings.value())
  }

// What the chart is for, for use in claims.
pub spec fn ShimChart.job(self) -> Job { @assembly.job() }

ShimChart is Equal

ShimChart is Shown {
  fn text(self) -> Text { @rows.map(row => "{row}").join("\n") }
}

// Whether the chart's shims are from this stock, and no shorter list of the stock's would do.
pub spec fn ShimChart.is_fewest_of(self, stock: [Interval]) -> Bool {
  opaque

  (every row in @rows { stock.has(row.shim) }) and every others: List<Interval> {
    if (every shim in others { stock.has(shim) }) and @job().can_use(values(others)) {
      @rows.size <= others.size
    }
  }
}

// Charts the fewest shims from the stock that suit all possible readings. Each row takes, of the
// shims that suit its start, the one that suits the highest reading, or the earliest if they tie.
pub fn ShimChart.from_stock(
  known: Interval,
  target: Interval,
  gauge_error: Fraction,
  stock: [Interval],
) -> ShimChart fails BadInput | Gaps {
  spec job = job_of(known, target, gauge_error)
  spec is_valid = job.is_valid() and every shim in stock { shim.value().is_forward() }
  claim (fails BadInput) == not is_valid
  claim if is_valid { succeeds == job.can_use(values(stock)) }
  claim if succeeds { result.job() == job and result.is_fewest_of(stock) }

  assembly = Assembly(known, target, gauge_error)
  if stock.first_where(shim => shim.is_reversed()) is some(shim) {
    fail BadInput.reversed_shim(shim)
  }

  chart_shims(assembly, stock)
}

// Charts the fewest sizes that will do, if each is made to ± `shim_tolerance`. They step by the
// target's width less twice that and twice the gauge's error, and are centered on the sum's
// solution. But if a shim then has an end that isn't above zero, and moving them up mends that,
// they're as thick as they can be. So the shims are all real if any real ones would do.
// Accepting more than 100,000 sizes is the same as accepting 100,000.
pub fn ShimChart.to_order(
  known: Interval,
  target: Interval,
  gauge_error: Fraction,
  shim_tolerance: Fraction,
  max_sizes: Int,
) -> ShimChart fails BadInput | NoSizesWillDo | TooManySizes {
  spec order = Order { job: job_of(known, target, gauge_error), tolerance: shim_tolerance.value() }
  spec applied_limit = min(max_sizes, 100_000)
  claim (fails BadInput) == not order.is_valid()
  claim if succeeds {
    result.job() == order.job and result.rows.size <= applied_limit
  }

  claim if succeeds {
    every row in result.rows { order.allows(row.shim.value()) }
  }

  claim if succeeds and order.has_room() {
    every row in result.rows { shims.is_real(row.shim.value()) }
  }

  claim if succeeds { order.needs(result.rows.size) }
  claim if fails NoSizesWillDo(_) {
    not order.nominal().is_forward() and order.step().sign() <= 0
  }

  claim if fails TooManySizes(e) {
    e.max_sizes == applied_limit
      and e.needed.value() > e.max_sizes
      and order.needs(e.needed.value())
  }

  assembly = Assembly(known, target, gauge_error)
  ordered = sizes.choose_shims(assembly, shim_tolerance, max_sizes)
  chart = chart_shims(assembly, ordered) catch _ {
    prove false  // This shows that the panic can't happen.
    panic("the sizes leave no gaps")
  }

  proof chart.uses_every_size(order, ordered)
  chart
}

fn chart_shims(assembly: Assembly, stock: [Interval]) -> ShimChart fails Gaps {
  spec job = assembly.job()
  proved require every shim in stock { shim.value().is_forward() }
  claim succeeds == job.can_use(values(stock))
  claim if succeeds { result.job() == job and result.is_fewest_of(stock) }

  reaches = stock.map(shim => assembly.reach(shim))
  prove values(reaches) == job.reaches(values(stock))
  proof shims.usable_shims_cover(job, values(stock))
  chosen = cover.cover(assembly.readings(), reaches)
  rows = chosen.map(row => ShimRow { readings: row.readings, shim: stock[row.position] })
  prove pieces_of(rows) == cover.pieces_of(chosen)
  chart = ShimChart { assembly, rows }
  proof chart.shows_the_stock_will_do(stock)
  proof chart.takes_the_longest_pieces(stock)
  chart
}

// The shim to fit for a reading, and exactly the totals that the assembly can then have.
pub data Fit { shim: Interval, totals: Interval }

// A reading isn't among the chart's `readings`, so the stack or the gauge is beyond its limits.
pub data OutsideChart { reading: Fraction, readings: Interval }

OutsideChart is Shown {
  fn text(self) -> Text {
    Interval { start, end } = @readings
    "the reading {@reading} is outside the chart, which runs from {start} to {end}"
  }
}

// Looks a reading up. One on the border of two rows belongs to the earlier.
pub fn ShimChart.fit(self, reading: Fraction) -> Fit fails OutsideChart {
  claim succeeds == @job().readings().has(reading.value())
  claim if succeeds { result.shim.value().is_forward() }
  claim if succeeds { @job().suits(result.shim.value(), reading.value()) }
  claim if succeeds {
    result.totals.value() == @job().stacks_at(reading.value()).add(result.shim.value())
  }

  // The shim is that of the first row to have the reading.
  claim if succeeds {
    any i, row in @rows {
      row.shim == result.shim
        and row.readings.value().has(reading.value())
        and every earlier in @rows[..i] { not earlier.readings.value().has(reading.value()) }
    }
  }

  readings = @assembly.readings()
  if not readings.touches(reading) { fail OutsideChart { reading, readings } }

  row = @rows[@find_row(reading)]
  Fit { shim: row.shim, totals: @assembly.stacks_at(reading).add(row.shim) }
}

// Returns the position of the first row that has a reading. It's a binary search, written out since
// a proof can't follow `partition_point` through comparisons of big numbers.
fn ShimChart.find_row(self, reading: Fraction) -> Size {
  spec pieces = pieces_of(@rows)
  proved require @job().readings().has(reading.value())
  claim result < @rows.size and @rows[result].readings.value().has(reading.value())
  claim every row in @rows[..result] { not row.readings.value().has(reading.value()) }

  var low: Size = 0, high = @rows.size
  while low < high {
    // The rows before `low` end below the reading, and those from `high` on don't.
    invariant low == 0 or not reading.value().is_at_most(pieces[low - 1].end)
    invariant high == @rows.size or reading.value().is_at_most(pieces[high].end)

    middle = (low + high) / 2
    if reading.is_at_most(@rows[middle].readings.end) { high = middle } else { low = middle + 1 }
  }

  proof ends.first_piece_with(@job().readings(), pieces, reading.value(), low)
  low
}
