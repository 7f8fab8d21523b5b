// An order's numbers as whole ones, for the reason that scale.stet gives. None of this is compiled.

part of orders

import ./ends { Ends }
import ./rational { Rational }
import ./scale { clears, scaled }
import ./shims { Job }

// Whether a factor clears all of the order's numbers.
spec fn Order.is_cleared_by(self, factor: Int) -> Bool {
  Job { known, target, gauge_error } = @job
  clears(factor, known.start)
    and clears(factor, known.end)
    and clears(factor, target.start)
    and clears(factor, target.end)
    and clears(factor, gauge_error)
    and clears(factor, @tolerance)
}

// Returns a factor that clears the order's numbers, and some more.
spec fn Order.scale_with(self, more: [Rational]) -> Int {
  opaque

  claim @is_cleared_by(result) and every number in more { clears(result, number) }

  Job { known, target, gauge_error } = @job
  scale.common([known.start, known.end, target.start, target.end, gauge_error, @tolerance] + more)
}

// Gives the step and the ends of `nominal` as whole numbers.
proof fn scaled_step_and_nominal(order: Order, factor: Int) {
  spec job = order.job
  spec t = scaled(order.tolerance, factor)
  spec top = scaled(job.target.end, factor)
  spec bottom = scaled(job.target.start, factor)

  require order.is_cleared_by(factor)

  claim clears(factor, order.step())
  claim scaled(order.step(), factor) == top - bottom - 2 * t - 2 * scaled(job.gauge_error, factor)
  claim clears(factor, order.nominal().start) and clears(factor, order.nominal().end)
  claim scaled(order.nominal().start, factor) == bottom - scaled(job.known.start, factor) + t
  claim scaled(order.nominal().end, factor) == top - scaled(job.known.end, factor) - t
}

// Gives the ends of a shim's reach as whole numbers.
proof fn scaled_reach(order: Order, shim: Ends, factor: Int) {
  spec job = order.job
  spec reach = job.reach(shim)
  spec e = scaled(job.gauge_error, factor)
  spec lowest = scaled(job.known.start, factor)
  spec highest = scaled(job.known.end, factor)
  spec low = scaled(job.target.start, factor) - scaled(shim.start, factor)
  spec high = scaled(job.target.end, factor) - scaled(shim.end, factor)

  require order.is_cleared_by(factor), clears(factor, shim.start), order.allows(shim)

  claim clears(factor, shim.end) and clears(factor, reach.start) and clears(factor, reach.end)
  claim scaled(shim.end, factor) == scaled(shim.start, factor) + 2 * scaled(order.tolerance, factor)
  claim scaled(reach.start, factor) == if low <= lowest { lowest - e } else { low + e }
  claim scaled(reach.end, factor) == if highest <= high { highest + e } else { high - e }
}
