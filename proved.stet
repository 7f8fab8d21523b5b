// The package's laws that take more than one call to state. Users can't import this file.
// Most are functions that make the real calls, and are proved to return true whenever they return.

import ./kaucher {
  Fit, Fraction, Interval, ReversedInterval, ShimChart, Solution, TooManySizes, solve_product,
  solve_sum,
}
import ./model/ends { Ends }
import ./model/orders { Order }
import ./model/rational { Rational }
import ./model/shims
import ./src/assembly { job_of }
import ./src/drawing { Places }
import ./src/fixed { decimal }
import ./src/interval { values }

// A meet is the largest interval inside both, and a join is the smallest that includes both.
pub proof fn meets_and_joins_are_tight(a: Interval, b: Interval, other: Interval) {
  claim a.meet(b).includes(other) == (a.includes(other) and b.includes(other))
  claim other.includes(a.join(b)) == (other.includes(a) and other.includes(b))
}

// Inclusion is an order, which flipping turns around.
pub proof fn inclusion_is_an_order(a: Interval, b: Interval, c: Interval) {
  claim (a.includes(b) and b.includes(a)) == (a.value() == b.value())
  claim if a.includes(b) and b.includes(c) { a.includes(c) }
  claim a.includes(b) == b.flip().includes(a.flip())
  claim a.flip().flip() == a
}

// A width reaches from the start to the end, so it's negative for just the reversed intervals.
pub fn width_shows_the_direction(a: Interval) -> Bool {
  claim result by {
    rational.add_cancels(a.end.value(), a.start.value())
    rational.add_keeps_order(a.start.value(), rational.whole(0), a.value().width())
  }

  width = a.width()
  is_same(Interval(a.start, a.start.add(width)), a) and (width.sign() < 0) == a.is_reversed()
}

// Negating never turns a variation into an adjustment or back, and doesn't change its width.
pub proof fn negation_keeps_the_direction(a: Interval) {
  claim a.neg().is_reversed() == a.is_reversed()
  claim a.neg().value().width() == a.value().width()
}

// Every interval has an additive inverse, so any addition can be undone.
pub fn addition_can_be_undone(a: Interval, b: Interval) -> Bool {
  claim result by {
    rational.identities(b.start.value())
    rational.identities(b.end.value())
    rational.add_cancels(a.start.value(), b.start.value())
    rational.add_cancels(a.end.value(), b.end.value())
  }

  opposite = b.opposite()
  is_same(b.add(opposite), Interval.from_ints(0, 0)) and is_same(a.add(b).add(opposite), a)
}

// The laws compare intervals as a user does, by `==`.
fn is_same(a: Interval, b: Interval) -> Bool {
  claim result == (a.value() == b.value()) by { a.equals_by_value(b) }

  a == b
}

// Wherever a solution came from, it's called an adjustment exactly if its ends are reversed.
pub proof fn every_solution_is_named_rightly(solution: Solution) {
  claim solution.is_named_rightly()
}

// A solution that's put back is `==` to the target, and no other interval's sum is.
pub fn only_the_solution_gives_the_sum(known: Interval, target: Interval, other: Interval) -> Bool {
  claim result by {
    rational.add_cancels(other.start.value(), known.start.value())
    rational.add_cancels(other.end.value(), known.end.value())
  }

  range = solve_sum(known, target).interval()
  is_same(known.add(range), target) and is_same(known.add(other), target) == is_same(other, range)
}

// The same goes for a product.
pub fn only_the_solution_gives_the_product(
  known: Interval,
  target: Interval,
  other: Interval,
) -> Bool {
  require not known.touches(Fraction.from_int(0))
  claim succeeds and result

  range = solve_product(known, target).interval()
  proof ends.mul_cancels(other.value(), known.value())
  proof ends.mul_cancels(range.value(), known.value())
  is_same(known.mul(range), target) and is_same(known.mul(other), target) == is_same(other, range)
}

// If each part of a stack measures within its own tolerance, the stack measures within their sum.
pub proof fn stack_stays_within_its_sum(parts: [Interval], measured: [Rational]) {
  require measured.size == parts.size
  require every i in 0..parts.size { parts[i].value().includes(ends.point(measured[i])) }
  claim if Interval.sum(parts) returns sum {
    sum.value().includes(ends.point(rational.total(measured)))
  }

  rational.totals_keep_order(parts.map(part => part.start.value()), measured)
  rational.totals_keep_order(measured, parts.map(part => part.end.value()))
}

// A last part keeps a sum within its target exactly if the solution includes that part.
pub fn sum_solution_is_the_widest(known: Interval, target: Interval, part: Interval) -> Bool {
  claim result

  range = solve_sum(known, target).interval()
  proof rational.add_keeps_order(known.start.value(), range.start.value(), part.start.value())
  proof rational.add_keeps_order(known.end.value(), part.end.value(), range.end.value())
  range.includes(part) == target.includes(known.add(part))
}

// A part within its allowance never takes a sum out of tolerance, whatever the rest measures.
pub fn sum_allowance_is_safe(
  known: Interval,
  target: Interval,
  measured: Fraction,
  part: Fraction,
) -> Bool {
  require not known.is_reversed(), known.touches(measured)
  claim result

  :allowance(range) = solve_sum(known, target) else return true
  proof ends.sums_keep_inclusion(
    known.value(),
    ends.point(measured.value()),
    range.value(),
    ends.point(part.value()),
  )
  not range.touches(part) or target.touches(measured.add(part))
}

// Whatever the rest measures, an adjustment has a setting that brings the sum into tolerance.
pub fn sum_adjustment_is_enough(known: Interval, target: Interval, measured: Fraction) -> Bool {
  require not known.is_reversed(), not target.is_reversed(), known.touches(measured)
  claim result

  :adjustment(range) = solve_sum(known, target) else return true
  fitting = solve_sum(Interval.point(measured), target).interval()
  setting = fitting.start.max(range.end)
  proof {
    (m, x) = (measured.value(), range.value())
    ends.sums_keep_inclusion(known.value(), ends.point(m), x, x)
    rational.add_keeps_order(m, fitting.start.value(), x.start)
    rational.add_keeps_order(m, fitting.start.value(), x.end)
  }

  range.touches(setting) and target.touches(measured.add(setting))
}

// An adjustment asks for no more than is needed. Take any setting that suits the smallest known
// part, and any that suits the largest: they differ, and all of the adjustment lies between them.
pub fn sum_adjustment_is_needed(
  known: Interval,
  target: Interval,
  for_smallest: Fraction,
  for_largest: Fraction,
) -> Bool {
  require not known.is_reversed(), not target.is_reversed()
  claim result

  :adjustment(range) = solve_sum(known, target) else return true
  if not target.touches(known.start.add(for_smallest)) { return true }
  if not target.touches(known.end.add(for_largest)) { return true }

  proof rational.add_keeps_order(known.start.value(), range.start.value(), for_smallest.value())
  proof rational.add_keeps_order(known.end.value(), for_largest.value(), range.end.value())
  settings = Interval(for_smallest, for_largest)
  for_smallest != for_largest and settings.touches(range.start) and settings.touches(range.end)
}

// A last factor keeps a product within its target exactly if the solution includes that factor.
pub fn product_solution_is_the_widest(known: Interval, target: Interval, factor: Interval) -> Bool {
  require not known.touches(Fraction.from_int(0))
  claim succeeds and result

  range = solve_product(known, target).interval()
  proof ends.scaling_keeps_inclusion(known.value(), range.value(), factor.value())
  range.includes(factor) == target.includes(known.mul(factor))
}

// A factor within its allowance never takes a product out of tolerance, whatever the rest measures.
pub fn product_allowance_is_safe(
  known: Interval,
  target: Interval,
  measured: Fraction,
  factor: Fraction,
) -> Bool {
  require not known.is_reversed(), known.touches(measured)
  require not known.touches(Fraction.from_int(0))
  claim succeeds and result

  :allowance(range) = solve_product(known, target) else return true
  proof {
    (m, f) = (measured.value(), factor.value())
    ends.products_keep_inclusion(known.value(), ends.point(m), range.value(), ends.point(f))
    ends.product_of_points(m, f)
  }

  not range.touches(factor) or target.touches(measured.mul(factor))
}

// Whatever the rest measures, an adjustment has a setting that brings the product into tolerance.
pub fn product_adjustment_is_enough(known: Interval, target: Interval, measured: Fraction) -> Bool {
  require not known.is_reversed(), not target.is_reversed(), known.touches(measured)
  require not known.touches(Fraction.from_int(0))
  claim succeeds and result

  :adjustment(range) = solve_product(known, target) else return true
  fitting = solve_product(Interval.point(measured), target).interval()
  setting = fitting.start.max(range.end)
  proof {
    (m, x, f) = (ends.point(measured.value()), range.value(), fitting.value())

    // The settings that fit overlap the adjustment's.
    prove f.includes(x) by {
      ends.products_keep_inclusion(known.value(), m, x, x)
      ends.scaling_keeps_inclusion(m, f, x)
    }

    // They run forward, since the target does.
    prove f.includes(f.flip()) by { ends.scaling_keeps_inclusion(m, f, f.flip()) }

    ends.scaling_keeps_inclusion(m, f, ends.point(setting.value()))
    ends.product_of_points(measured.value(), setting.value())
  }

  range.touches(setting) and target.touches(measured.mul(setting))
}

// A product's adjustment asks for no more than is needed either, in the same sense as a sum's.
pub fn product_adjustment_is_needed(
  known: Interval,
  target: Interval,
  for_smallest: Fraction,
  for_largest: Fraction,
) -> Bool {
  require not known.is_reversed(), not target.is_reversed()
  require not known.touches(Fraction.from_int(0))
  claim succeeds and result

  :adjustment(range) = solve_product(known, target) else return true
  if not target.touches(known.start.mul(for_smallest)) { return true }
  if not target.touches(known.end.mul(for_largest)) { return true }

  proof ends.fitting_factors_reach_the_ends(
    known.value(),
    range.value(),
    for_smallest.value(),
    for_largest.value(),
  )
  settings = Interval(for_smallest, for_largest)
  for_smallest != for_largest and settings.touches(range.start) and settings.touches(range.end)
}

// A part that's made to the limits on a drawing never takes a sum out of tolerance.
pub proof fn written_sum_allowance_is_safe(
  known: Interval,
  target: Interval,
  places: Places,
  measured: Rational,
  part: Rational,
) {
  require known.value().has(measured)

  spec solution = solve_sum(known, target)
  claim if solution is :allowance(_) and solution.limits(places) returns written {
    if written.value().has(part) { target.value().has(measured.add(part)) }
  }

  range = solution.interval().value()
  ends.sums_keep_inclusion(known.value(), ends.point(measured), range, ends.point(part))
}

// Nor does it take a product out of tolerance.
pub proof fn written_product_allowance_is_safe(
  known: Interval,
  target: Interval,
  places: Places,
  measured: Rational,
  factor: Rational,
) {
  require known.value().has(measured)
  claim if solve_product(known, target) returns solution and solution is :allowance(_) {
    if solution.limits(places) returns written and written.value().has(factor) {
      target.value().has(measured.mul(factor))
    }
  } by {
    if solve_product(known, target) returns solution {
      range = solution.interval().value()
      ends.products_keep_inclusion(known.value(), ends.point(measured), range, ends.point(factor))
      ends.product_of_points(measured, factor)
    }
  }
}

// A drawing leaves out none of an adjustment's settings, so it's enough whenever they are.
pub proof fn written_adjustment_has_every_setting(
  range: ReversedInterval,
  places: Places,
  setting: Fraction,
) {
  require range.touches(setting)
  claim if Solution.adjustment(range).limits(places) returns written {
    written.value().has(setting.value())
  }
}

// Of all limits with that many places, none within an allowance are wider than the drawing's, and
// none that span an adjustment are narrower. An end that already fits keeps its value.
pub proof fn written_limits_are_the_closest(
  solution: Solution,
  places: Places,
  low_units: Int,
  high_units: Int,
) {
  spec exact = solution.interval().value().forward()
  spec other = Ends { start: decimal(low_units, places), end: decimal(high_units, places) }
  claim if solution.limits(places) returns written {
    (if solution is :allowance(_) and exact.includes(other) { written.value().includes(other) })
      and (if solution is :adjustment(_) and other.includes(exact) {
        other.includes(written.value())
      })
      and (if exact.start == other.start { written.low.value() == exact.start })
      and (if exact.end == other.end { written.high.value() == exact.end })
  } by {
    if solution.limits(places) returns written {
      (low, high) = (written.low.units.value(), written.high.units.value())
      fixed.decimals_keep_order(low, low_units, places)
      fixed.decimals_keep_order(low_units, low, places)
      fixed.decimals_keep_order(low_units, low - 1, places)
      fixed.decimals_keep_order(low + 1, low_units, places)
      fixed.decimals_keep_order(high, high_units, places)
      fixed.decimals_keep_order(high_units, high, places)
      fixed.decimals_keep_order(high_units, high - 1, places)
      fixed.decimals_keep_order(high + 1, high_units, places)
    }
  }
}

// However the gauge and the shim err within their limits, a chart has a shim for the reading, and
// the assembly is then within the totals that it gave, which are within the target.
pub fn a_fitted_shim_meets_the_target(
  chart: ShimChart,
  target: Interval,
  stack: Fraction,
  reading: Fraction,
  thickness: Fraction,
) -> Bool {
  spec job = chart.job()
  claim if job.can_read(stack.value(), reading.value()) and job.target == target.value() {
    succeeds and result
  }

  proof shims.reach_by_extremes(job, job.known, reading.value())
  Fit { shim, totals } = chart.fit(reading)
  proof {
    (stacks, real) = (job.stacks_at(reading.value()), ends.point(stack.value()))
    ends.sums_keep_inclusion(stacks, real, shim.value(), ends.point(thickness.value()))
    shims.reach_by_extremes(job, shim.value(), reading.value())
  }

  target.includes(totals) and (not shim.touches(thickness) or totals.touches(stack.add(thickness)))
}

// Take any shims of the given tolerance that would do, however they're spaced. Then an order is
// never said to be impossible, and neither its chart nor the number that it's said to need is
// larger.
pub fn no_fewer_sizes_would_do(
  known: Interval,
  target: Interval,
  gauge_error: Fraction,
  tolerance: Fraction,
  max_sizes: Int,
  others: [Interval],
) -> Bool {
  spec order = Order { job: job_of(known, target, gauge_error), tolerance: tolerance.value() }
  claim if order.is_valid() and order.can_use(values(others)) { succeeds and result }

  proof if order.is_valid() and order.can_use(values(others)) {
    orders.fewer_sizes_fail(order, values(others))
  }

  chart = ShimChart.to_order(
    known, target, gauge_error, tolerance, max_sizes,
  ) catch TooManySizes(e) {
    proof orders.needed_is_the_least(order, e.needed.value(), others.size)
    return e.needed.to_int() is some(needed) and min(max_sizes, 100_000) < needed <= others.size
  }

  proof orders.needed_is_the_least(order, chart.rows.size, others.size)
  chart.rows.size <= others.size
}

// Take any real shims of the given tolerance that would do, however many and however they're
// spaced. Then a chart to order has only real shims.
pub proof fn an_order_is_real_if_it_can_be(
  known: Interval,
  target: Interval,
  gauge_error: Fraction,
  tolerance: Fraction,
  max_sizes: Int,
  others: [Ends],
) {
  spec order = Order { job: job_of(known, target, gauge_error), tolerance: tolerance.value() }

  require order.can_use(others), every shim in others { shims.is_real(shim) }

  claim if ShimChart.to_order(known, target, gauge_error, tolerance, max_sizes) returns chart {
    every row in chart.rows { shims.is_real(row.shim.value()) }
  }

  if order.is_valid() { orders.real_shims_need_room(order, others) }
}

// If I'm told how many sizes are needed, then accepting that many gets me a chart of that many,
// unless it's over 100,000. Then I'm told the same number again.
pub fn the_sizes_needed_are_enough(
  known: Interval,
  target: Interval,
  gauge_error: Fraction,
  tolerance: Fraction,
  max_sizes: Int,
) -> Bool {
  spec order = Order { job: job_of(known, target, gauge_error), tolerance: tolerance.value() }
  claim result

  _ = ShimChart.to_order(known, target, gauge_error, tolerance, max_sizes) catch failure {
    TooManySizes(e) = failure else return true
    needed = e.needed.to_int() else return true
    chart = ShimChart.to_order(known, target, gauge_error, tolerance, needed) catch again {
      TooManySizes(more) = again else return false
      proof orders.one_number_is_needed(order, needed, more.needed.value())
      return needed > 100_000 and more.needed.to_int() == needed
    }

    proof orders.needed_is_the_least(order, needed, chart.rows.size)
    return chart.rows.size == needed
  }

  true
}
