// How many sizes it takes, if every shim has the same tolerance. None of this is compiled.

import ./covers { covers }
import ./ends { Ends }
import ./rational { Rational }
import ./scale { clears, scaled }
import ./shims { Job }

// A job whose shims are each made to ± `tolerance`.
pub spec data Order { job: Job, tolerance: Rational }

pub spec fn Order.is_valid(self) -> Bool { @job.is_valid() and @tolerance.sign() >= 0 }

pub spec fn Order.allows(self, shim: Ends) -> Bool {
  shim.end == shim.start.add(@tolerance).add(@tolerance)
}

// Whether these shims have the tolerance, and suit all possible readings. They may be any sizes.
pub spec fn Order.can_use(self, stock: [Ends]) -> Bool {
  (every shim in stock { @allows(shim) }) and @job.can_use(stock)
}

pub spec fn Order.shim_of(self, size: Rational) -> Ends {
  opaque

  claim if @is_valid() { result.is_forward() }
  claim @allows(result)

  shim = ends.around(size, @tolerance)
  proof scale.scaled_equality(
    shim.end,
    shim.start.add(@tolerance).add(@tolerance),
    @scale_with([size]),
  )
  shim
}

pub spec fn Order.step(self) -> Rational {
  opaque

  @job.target.width()
    .add(@tolerance.add(@tolerance).neg())
    .add(@job.gauge_error.add(@job.gauge_error).neg())
}

// A size brings the lowest stack up to the target if it's at least this start, and keeps the
// highest within it if it's at most this end.
pub spec fn Order.nominal(self) -> Ends {
  opaque

  Ends {
    start: @job.target.start.add(@job.known.start.neg()).add(@tolerance),
    end: @job.target.end.add(@job.known.end.neg()).add(@tolerance.neg()),
  }
}

// Whether `count` sizes that are a step apart can reach both ends of `nominal`.
pub spec fn can_span(nominal: Ends, step: Rational, count: Int) -> Bool {
  opaque

  count >= 1
    and (nominal.is_forward()
      or (step.sign() > 0
        and nominal.flip().width().is_at_most(step.mul(rational.whole(count - 1)))))
}

pub proof fn more_sizes_span_too(nominal: Ends, step: Rational, count: Int, more: Int) {
  claim if can_span(nominal, step, count) and count <= more { can_span(nominal, step, more) }

  rational.scaled_order(step, rational.whole(count - 1), rational.whole(more - 1))
}

// Whether `count` sizes will do. `fewer_sizes_fail` and `spaced_sizes_do` show that this is exact.
pub spec fn Order.is_enough(self, count: Int) -> Bool { can_span(@nominal(), @step(), count) }

pub spec fn Order.needs(self, count: Int) -> Bool {
  @is_enough(count) and not @is_enough(count - 1)
}

// Whether a size's shim is real, as `a_real_size_has_a_real_shim` shows.
pub spec fn is_real_size(size: Rational, tolerance: Rational) -> Bool {
  not size.is_at_most(tolerance)
}

// Whether the thickest shim that suits the highest stack is real. `real_shims_need_room` shows that
// no real shims would do otherwise.
pub spec fn Order.has_room(self) -> Bool { is_real_size(@nominal().end, @tolerance) }

// Whether a factor clears all of the order's numbers.
spec fn Order.is_cleared_by(self, factor: Int) -> Bool {
  Job { known, target, gauge_error } = @job
  clears(factor, known.start)
    and clears(factor, known.end)
    and clears(factor, target.start)
    and clears(factor, target.end)
    and clears(factor, gauge_error)
    and clears(factor, @tolerance)
}

// Returns a factor that clears the order's numbers, and some more.
spec fn Order.scale_with(self, more: [Rational]) -> Int {
  opaque

  claim @is_cleared_by(result) and every number in more { clears(result, number) }

  Job { known, target, gauge_error } = @job
  scale.common([known.start, known.end, target.start, target.end, gauge_error, @tolerance] + more)
}

// Gives the step and the ends of `nominal` as whole numbers.
proof fn scaled_order(order: Order, factor: Int) {
  spec job = order.job
  spec t = scaled(order.tolerance, factor)
  spec top = scaled(job.target.end, factor)
  spec bottom = scaled(job.target.start, factor)

  require order.is_cleared_by(factor)

  claim clears(factor, order.step())
  claim scaled(order.step(), factor) == top - bottom - 2 * t - 2 * scaled(job.gauge_error, factor)
  claim clears(factor, order.nominal().start) and clears(factor, order.nominal().end)
  claim scaled(order.nominal().start, factor) == bottom - scaled(job.known.start, factor) + t
  claim scaled(order.nominal().end, factor) == top - scaled(job.known.end, factor) - t
}

// Gives the ends of a shim's reach as whole numbers.
proof fn scaled_reach(order: Order, shim: Ends, factor: Int) {
  spec job = order.job
  spec reach = job.reach(shim)
  spec e = scaled(job.gauge_error, factor)
  spec lowest = scaled(job.known.start, factor)
  spec highest = scaled(job.known.end, factor)
  spec low = scaled(job.target.start, factor) - scaled(shim.start, factor)
  spec high = scaled(job.target.end, factor) - scaled(shim.end, factor)

  require order.is_cleared_by(factor), clears(factor, shim.start), order.allows(shim)

  claim clears(factor, shim.end) and clears(factor, reach.start) and clears(factor, reach.end)
  claim scaled(shim.end, factor) == scaled(shim.start, factor) + 2 * scaled(order.tolerance, factor)
  claim scaled(reach.start, factor) == if low <= lowest { lowest - e } else { low + e }
  claim scaled(reach.end, factor) == if highest <= high { highest + e } else { high - e }
}

// The highest reading that `count` shims can get to from the lowest, unless they get to the end.
spec fn Order.mark(self, count: Int) -> Rational {
  opaque

  @job.known.start.add(@job.gauge_error).add(@step().mul(rational.whole(count)))
}

proof fn scaled_mark(order: Order, count: Int, factor: Int) {
  spec first = scaled(order.job.known.start, factor) + scaled(order.job.gauge_error, factor)

  require order.is_cleared_by(factor)

  claim clears(factor, order.mark(count))
  claim scaled(order.mark(count), factor) == first + scaled(order.step(), factor) * count

  scaled_order(order, factor)
  scale.scaled_multiple(order.step(), count, factor)
  unfold order.mark(count)
}

// Whether a shim that suits this mark can't suit the highest stack.
spec fn Order.falls_short(self, count: Int) -> Bool {
  not @job.known.end.add(@job.gauge_error.neg()).is_at_most(@mark(count))
}

proof fn marks_rise(order: Order, count: Int) {
  require order.is_valid(), order.step().sign() >= 0, count >= 1
  claim order.job.readings().start.is_at_most(order.mark(count - 1))
  claim order.mark(count - 1).is_at_most(order.mark(count))
  claim if order.falls_short(count) { not order.job.readings().end.is_at_most(order.mark(count)) }
  claim order.is_enough(count) or order.falls_short(count)

  factor = order.scale_with([])
  scaled_order(order, factor)
  scaled_mark(order, count - 1, factor)
  scaled_mark(order, count, factor)
  scale.scaled_multiple(order.step(), count - 1, factor)
  prove scaled(order.step(), factor) >= 0
  prove scaled(order.step(), factor) * (count - 1) >= 0
  (nominal, spread) = (order.nominal(), order.step().mul(rational.whole(count - 1)))
  prove order.falls_short(count) == not nominal.flip().width().is_at_most(spread)
  prove if order.step().sign() == 0 { scaled(spread, factor) == 0 }
  unfold can_span(order.nominal(), order.step(), count)
}

proof fn a_shim_gains_one_step(order: Order, shim: Ends, count: Int) {
  spec reach = order.job.reach(shim)

  require order.is_valid(), order.allows(shim), order.step().sign() >= 0, count >= 1
  require order.falls_short(count)

  claim if reach.start.is_at_most(order.mark(count - 1)) { reach.end.is_at_most(order.mark(count)) }

  factor = order.scale_with([shim.start])
  scaled_order(order, factor)
  scaled_reach(order, shim, factor)
  scaled_mark(order, count - 1, factor)
  scaled_mark(order, count, factor)
  prove scaled(order.step(), factor) * (count - 1) >= 0
}

proof fn each_mark_takes_a_shim(order: Order, stock: [Ends], count: Int) {
  spec reaches = order.job.reaches(stock)

  require order.is_valid(), every shim in stock { order.allows(shim) }
  require covers(reaches, order.job.readings())
  require order.step().sign() >= 0, count >= 1, order.falls_short(count)

  claim covers.ended_by(reaches, order.mark(count)) >= count

  marks_rise(order, count)
  if count > 1 { each_mark_takes_a_shim(order, stock, count - 1) }
  step = Ends { start: order.mark(count - 1), end: order.mark(count) }
  prove every i in 0..stock.size {
    if reaches[i].start.is_at_most(step.start) { reaches[i].end.is_at_most(step.end) }
  } by {
    a_shim_gains_one_step(order, stock[i], count)
  }

  covers.each_step_takes_a_range(reaches, order.job.readings(), step)
}

// With a negative step, a shim that suits one particular reading suits every stack.
proof fn no_step_leaves_one_size(order: Order, shim: Ends) {
  spec reading = order.job.known.start.add(order.job.gauge_error)

  require order.is_valid(), order.allows(shim)

  claim shim.is_forward() and order.job.readings().has(reading)
  claim if order.step().sign() < 0 and order.job.reach(shim).has(reading) {
    order.nominal().is_forward()
  }

  factor = order.scale_with([shim.start])
  scaled_order(order, factor)
  scaled_reach(order, shim, factor)
}

// However they're spaced, shims that suit all possible readings are at least as many as it takes.
pub proof fn fewer_sizes_fail(order: Order, stock: [Ends]) {
  require order.is_valid(), order.can_use(stock)
  claim order.is_enough(stock.size)

  (job, count) = (order.job, stock.size)
  (reaches, reading) = (job.reaches(stock), job.known.start.add(job.gauge_error))
  no_step_leaves_one_size(order, order.shim_of(reading))
  prove every shim in stock { shim.is_forward() } by { no_step_leaves_one_size(order, shim) }
  shims.usable_shims_cover(job, stock)

  // Some shim suits this reading, so there's at least one.
  prove any reach in reaches { reach.has(reading) }

  if order.step().sign() < 0 {
    if reaches.find_where(reach => reach.has(reading)) is some(at) {
      no_step_leaves_one_size(order, stock[at])
    }
  } else {
    marks_rise(order, count)
    if order.falls_short(count) {
      // Every shim is used up before the last readings, which would take one more.
      each_mark_takes_a_shim(order, stock, count)
      rest = Ends { start: order.mark(count), end: job.readings().end }
      covers.each_step_takes_a_range(reaches, job.readings(), rest)
    }
  }
}

// If real shims would do, one of them suits the highest reading.
pub proof fn real_shims_need_room(order: Order, stock: [Ends]) {
  require order.is_valid(), order.can_use(stock), every shim in stock { shims.is_real(shim) }
  claim order.has_room()

  (job, highest) = (order.job, order.job.readings().end)
  shims.readings_run_forward(job)

  // That shim's size is above the tolerance, since it's real, and is at most the end of `nominal`.
  prove any shim in stock { job.suits(shim, highest) }
  if stock.find_where(shim => job.suits(shim, highest)) is some(at) {
    no_step_leaves_one_size(order, stock[at])
    factor = order.scale_with([stock[at].start])
    scaled_order(order, factor)
    scaled_reach(order, stock[at], factor)
  }
}

// Whether the sizes go down a step at a time, from at least `nominal`'s start to at most its end.
pub spec fn are_spaced(sizes: [Rational], nominal: Ends, step: Rational) -> Bool {
  sizes.size > 0
    and nominal.start.is_at_most(sizes[0])
    and sizes[sizes.size - 1].is_at_most(nominal.end)
    and every i in 1..sizes.size { sizes[i] == sizes[i - 1].add(step.neg()) }
}

pub spec fn size_at(largest: Rational, step: Rational, at: Int) -> Rational {
  largest.add(step.mul(rational.whole(at)).neg())
}

proof fn one_step_down(largest: Rational, step: Rational, at: Int) {
  claim size_at(largest, step, at) == size_at(largest, step, at - 1).add(step.neg())

  factor = scale.common([largest, step])
  scale.scaled_equality(
    size_at(largest, step, at),
    size_at(largest, step, at - 1).add(step.neg()),
    factor,
  )
}

pub proof fn fewest_sizes_span(nominal: Ends, step: Rational, count: Int) {
  require can_span(nominal, step, count), not can_span(nominal, step, count - 1)
  claim count == 1 or (count > 1 and step.sign() > 0)
  claim nominal.start.is_at_most(nominal.end.add(step.mul(rational.whole(count - 1))))

  unfold can_span(nominal, step, count)
  unfold can_span(nominal, step, count - 1)
  factor = scale.common([step, nominal.start, nominal.end])
  prove clears(factor, step) and clears(factor, nominal.start) and clears(factor, nominal.end)
  scale.scaled_multiple(step, count - 1, factor)
}

proof fn sizes_end_at(smallest: Rational, step: Rational, last: Int, at: Int) {
  spec size = size_at(smallest.add(step.mul(rational.whole(last))), step, at)

  require at == last or (at < last and step.sign() > 0)

  claim smallest.is_at_most(size) and (at != last or size.is_at_most(smallest))

  factor = scale.common([smallest, step])
  prove scaled(step, factor) * at <= scaled(step, factor) * last
}

// Sizes that step down to `smallest` are spaced if they start high enough and end low enough.
pub proof fn stepped_sizes_are_spaced(
  sizes: [Rational],
  nominal: Ends,
  step: Rational,
  smallest: Rational,
  count: Int,
) {
  spec largest = smallest.add(step.mul(rational.whole(count - 1)))

  require count == 1 or (count > 1 and step.sign() > 0)
  require nominal.start.is_at_most(largest), smallest.is_at_most(nominal.end)
  require sizes.size == count
  require every i, size in sizes { size == size_at(largest, step, i) }

  claim are_spaced(sizes, nominal, step)
  claim every i in 0..count { smallest.is_at_most(sizes[i]) } by {
    sizes_end_at(smallest, step, count - 1, i)
  }

  prove every i in 1..count { sizes[i] == sizes[i - 1].add(step.neg()) } by {
    one_step_down(largest, step, i)
  }

  sizes_end_at(smallest, step, count - 1, count - 1)
}

proof fn sizes_take_turns(order: Order, size: Rational, reading: Rational) {
  spec reach = order.job.reach(order.shim_of(size))
  spec next = order.job.reach(order.shim_of(size.add(order.step().neg())))

  require order.is_valid(), order.job.readings().has(reading)

  claim if order.nominal().start.is_at_most(size) { reach.start.is_at_most(reading) }
  claim if size.is_at_most(order.nominal().end) { reading.is_at_most(reach.end) }
  claim reading.is_at_most(reach.end) or next.start.is_at_most(reading)

  factor = order.scale_with([size, reading])
  thinner = size.add(order.step().neg())
  scaled_order(order, factor)
  prove clears(factor, size) and clears(factor, reading) and clears(factor, thinner)
  unfold order.shim_of(size)
  unfold order.shim_of(thinner)
  scaled_reach(order, order.shim_of(size), factor)
  scaled_reach(order, order.shim_of(thinner), factor)
}

proof fn some_size_suits(order: Order, sizes: [Rational], reading: Rational, at: Int) {
  require order.is_valid(), are_spaced(sizes, order.nominal(), order.step())
  require order.job.readings().has(reading), 0 <= at < sizes.size
  require reading.is_at_most(order.job.reach(order.shim_of(sizes[at])).end)
  claim any size in sizes { order.job.suits(order.shim_of(size), reading) }

  earlier = sizes[max(at - 1, 0)]
  sizes_take_turns(order, earlier, reading)
  if at > 0 and reading.is_at_most(order.job.reach(order.shim_of(earlier)).end) {
    some_size_suits(order, sizes, reading, at - 1)
  } else {
    prove order.job.suits(order.shim_of(sizes[at]), reading)
  }
}

pub proof fn spaced_sizes_do(order: Order, sizes: [Rational], stock: [Ends]) {
  require stock.size == sizes.size, every i, size in sizes { stock[i] == order.shim_of(size) }

  require order.is_valid(), are_spaced(sizes, order.nominal(), order.step())

  claim order.can_use(stock) and every shim in stock { shim.is_forward() }

  prove every reading: Rational {
    if order.job.readings().has(reading) {
      any shim in stock { order.job.suits(shim, reading) }
    }
  } by {
    sizes_take_turns(order, sizes[sizes.size - 1], reading)
    some_size_suits(order, sizes, reading, sizes.size - 1)
  }
}

pub proof fn a_real_size_has_a_real_shim(size: Rational, tolerance: Rational) {
  require tolerance.sign() >= 0, is_real_size(size, tolerance)
  claim shims.is_real(ends.around(size, tolerance))

  prove scale.common([size, tolerance]) > 0
}
