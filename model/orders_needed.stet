// The lemmas that show what any shims for an order need: enough sizes, and room if they're to be
// real. None of this is compiled.

part of orders

import ./covers { covers }
import ./ends { Ends }
import ./rational { Rational }
import ./scale { clears, scaled }
import ./shims

// The number that an order needs is the least that's enough.
pub proof fn needed_is_the_least(order: Order, needed: Int, count: Int) {
  claim if order.needs(needed) and order.is_enough(count) { needed <= count }

  more_sizes_span_too(order.nominal(), order.step(), count, needed - 1)
}

pub proof fn one_number_is_needed(order: Order, needed: Int, other: Int) {
  claim if order.needs(needed) and order.needs(other) { needed == other }

  needed_is_the_least(order, needed, other)
  needed_is_the_least(order, other, needed)  // So each is at most the other.
}

proof fn more_sizes_span_too(nominal: Ends, step: Rational, count: Int, more: Int) {
  claim if can_span(nominal, step, count) and count <= more { can_span(nominal, step, more) }

  rational.scaled_order(step, rational.whole(count - 1), rational.whole(more - 1))
}

// The highest reading that the lowest stack can give.
spec fn Order.first_mark(self) -> Rational { @job.known.start.add(@job.gauge_error) }

// The highest reading that `count` shims can get to from the lowest, unless they get to the end.
spec fn Order.mark(self, count: Int) -> Rational {
  opaque

  @first_mark().add(@step().mul(rational.whole(count)))
}

proof fn scaled_mark(order: Order, count: Int, factor: Int) {
  spec first = scaled(order.job.known.start, factor) + scaled(order.job.gauge_error, factor)

  require order.is_cleared_by(factor)

  claim clears(factor, order.mark(count))
  claim scaled(order.mark(count), factor) == first + scaled(order.step(), factor) * count

  scaled_step_and_nominal(order, factor)
  scale.scaled_multiple(order.step(), count, factor)
  unfold order.mark(count)
}

// Whether a shim that suits this mark can't suit the highest stack.
spec fn Order.falls_short(self, count: Int) -> Bool {
  not @job.known.end.add(@job.gauge_error.neg()).is_at_most(@mark(count))
}

proof fn marks_rise(order: Order, count: Int) {
  require order.is_valid(), order.step().sign() >= 0, count >= 1
  claim order.job.readings().start.is_at_most(order.mark(count - 1))
  claim order.mark(count - 1).is_at_most(order.mark(count))
  claim if order.falls_short(count) { not order.job.readings().end.is_at_most(order.mark(count)) }
  claim order.is_enough(count) or order.falls_short(count)

  factor = order.scale_with([])
  scaled_step_and_nominal(order, factor)
  scaled_mark(order, count - 1, factor)
  scaled_mark(order, count, factor)
  scale.scaled_multiple(order.step(), count - 1, factor)
  prove scaled(order.step(), factor) >= 0
  prove scaled(order.step(), factor) * (count - 1) >= 0
  (nominal, spread) = (order.nominal(), order.step().mul(rational.whole(count - 1)))
  prove order.falls_short(count) == not nominal.flip().width().is_at_most(spread)
  prove if order.step().sign() == 0 { scaled(spread, factor) == 0 }
  unfold can_span(order.nominal(), order.step(), count)
}

proof fn a_shim_gains_one_step(order: Order, shim: Ends, count: Int) {
  spec reach = order.job.reach(shim)

  require order.is_valid(), order.allows(shim), order.step().sign() >= 0, count >= 1
  require order.falls_short(count)

  claim if reach.start.is_at_most(order.mark(count - 1)) { reach.end.is_at_most(order.mark(count)) }

  factor = order.scale_with([shim.start])
  scaled_step_and_nominal(order, factor)
  scaled_reach(order, shim, factor)
  scaled_mark(order, count - 1, factor)
  scaled_mark(order, count, factor)
  prove scaled(order.step(), factor) * (count - 1) >= 0
}

proof fn each_mark_takes_a_shim(order: Order, stock: [Ends], count: Int) {
  spec reaches = order.job.reaches(stock)

  require order.is_valid(), every shim in stock { order.allows(shim) }
  require covers(reaches, order.job.readings())
  require order.step().sign() >= 0, count >= 1, order.falls_short(count)

  claim covers.ended_by(reaches, order.mark(count)) >= count

  marks_rise(order, count)
  if count > 1 { each_mark_takes_a_shim(order, stock, count - 1) }
  piece = Ends { start: order.mark(count - 1), end: order.mark(count) }
  prove every i in 0..stock.size {
    if reaches[i].start.is_at_most(piece.start) { reaches[i].end.is_at_most(piece.end) }
  } by {
    a_shim_gains_one_step(order, stock[i], count)
  }

  covers.each_piece_takes_a_range(reaches, order.job.readings(), piece)
}

proof fn allowed_shims_run_forward(order: Order, shim: Ends) {
  require order.is_valid(), order.allows(shim)
  claim shim.is_forward()

  // Naming a common denominator lets the prover compare the ends as whole numbers.
  prove order.scale_with([shim.start]) > 0
}

proof fn first_mark_is_a_reading(order: Order) {
  require order.is_valid()
  claim order.job.readings().has(order.first_mark())

  // Naming a common denominator lets the prover compare the readings as whole numbers.
  prove order.scale_with([]) > 0
}

// With a negative step, a shim that suits the first mark suits every stack.
proof fn no_step_leaves_one_size(order: Order, shim: Ends) {
  require order.is_valid(), order.allows(shim), order.step().sign() < 0
  require order.job.reach(shim).has(order.first_mark())
  claim order.nominal().is_forward()

  factor = order.scale_with([shim.start])
  scaled_step_and_nominal(order, factor)
  scaled_reach(order, shim, factor)
}

// However they're spaced, shims that suit all possible readings are at least as many as it takes.
pub proof fn fewer_sizes_fail(order: Order, stock: [Ends]) {
  require order.is_valid(), order.can_use(stock)
  claim order.is_enough(stock.size)

  (job, count) = (order.job, stock.size)
  (reaches, reading) = (job.reaches(stock), order.first_mark())
  first_mark_is_a_reading(order)
  prove every shim in stock { shim.is_forward() } by { allowed_shims_run_forward(order, shim) }
  shims.usable_shims_cover(job, stock)

  // Some shim suits this reading, so there's at least one.
  prove any reach in reaches { reach.has(reading) }

  if order.step().sign() < 0 {
    if reaches.find_where(reach => reach.has(reading)) is some(at) {
      no_step_leaves_one_size(order, stock[at])
    }
  } else {
    marks_rise(order, count)
    if order.falls_short(count) {
      // Every shim is used up before the last readings, which would take one more.
      each_mark_takes_a_shim(order, stock, count)
      rest = Ends { start: order.mark(count), end: job.readings().end }
      covers.each_piece_takes_a_range(reaches, job.readings(), rest)
    }
  }
}

// If real shims would do, one of them suits the highest reading.
pub proof fn real_shims_need_room(order: Order, stock: [Ends]) {
  require order.is_valid(), order.can_use(stock), every shim in stock { shims.is_real(shim) }
  claim order.has_room()

  (job, highest) = (order.job, order.job.readings().end)
  shims.readings_run_forward(job)

  // That shim's size is above the tolerance, since it's real, and is at most the end of `nominal`.
  prove any shim in stock { job.suits(shim, highest) }
  if stock.find_where(shim => job.suits(shim, highest)) is some(at) {
    allowed_shims_run_forward(order, stock[at])
    factor = order.scale_with([stock[at].start])
    scaled_reach(order, stock[at], factor)
  }
}
