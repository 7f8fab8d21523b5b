// The terms that claims about an order are stated in. None of this is compiled.
//
// A reader has to trust `Order`, `is_valid`, `allows` and `can_use`, which say what an order is
// for. The terms after them work out what it takes, and the lemmas in this module's parts prove
// that they're right.

part orders_enough, orders_needed, orders_scaled

import ./ends { Ends }
import ./rational { Rational }
import ./shims { Job }

// A job whose shims are each made to ± `tolerance`.
pub spec data Order { job: Job, tolerance: Rational }

pub spec fn Order.is_valid(self) -> Bool { @job.is_valid() and @tolerance.sign() >= 0 }

pub spec fn Order.allows(self, shim: Ends) -> Bool {
  shim.end == shim.start.add(@tolerance).add(@tolerance)
}

// Whether these shims have the tolerance, and suit all possible readings. They may be any sizes.
pub spec fn Order.can_use(self, stock: [Ends]) -> Bool {
  (every shim in stock { @allows(shim) }) and @job.can_use(stock)
}

// How far apart neighboring sizes may be, without leaving a gap in the readings that they suit.
pub spec fn Order.step(self) -> Rational {
  opaque

  @job.target.width()
    .add(@tolerance.add(@tolerance).neg())
    .add(@job.gauge_error.add(@job.gauge_error).neg())
}

// A size brings the lowest stack up to the target if it's at least this start, and keeps the
// highest within it if it's at most this end.
pub spec fn Order.nominal(self) -> Ends {
  opaque

  Ends {
    start: @job.target.start.add(@job.known.start.neg()).add(@tolerance),
    end: @job.target.end.add(@job.known.end.neg()).add(@tolerance.neg()),
  }
}

// Whether `count` sizes that are a step apart can reach both ends of `nominal`.
pub spec fn can_span(nominal: Ends, step: Rational, count: Int) -> Bool {
  opaque

  count >= 1
    and (nominal.is_forward()
      or (step.sign() > 0
        and nominal.flip().width().is_at_most(step.mul(rational.whole(count - 1)))))
}

// Whether `count` sizes will do. `fewer_sizes_fail` and `spaced_sizes_do` show that this is exact.
pub spec fn Order.is_enough(self, count: Int) -> Bool { can_span(@nominal(), @step(), count) }

// Whether `count` is the fewest sizes that will do, as `needed_is_the_least` shows.
pub spec fn Order.needs(self, count: Int) -> Bool {
  @is_enough(count) and not @is_enough(count - 1)
}

// Whether a size's shim is real, as `a_real_size_has_a_real_shim` shows.
pub spec fn is_real_size(size: Rational, tolerance: Rational) -> Bool {
  not size.is_at_most(tolerance)
}

// Whether the thickest shim that suits the highest stack is real. `real_shims_need_room` shows that
// no real shims would do otherwise.
pub spec fn Order.has_room(self) -> Bool { is_real_size(@nominal().end, @tolerance) }
