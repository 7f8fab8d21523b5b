// The lemmas that show that sizes a step apart are enough for an order, and when their shims are
// real. None of this is compiled.

part of orders

import ./ends { Ends }
import ./rational { Rational }
import ./scale { clears, scaled }
import ./shims

pub spec fn Order.shim_of(self, size: Rational) -> Ends {
  opaque

  claim if @is_valid() { result.is_forward() }
  claim @allows(result)

  shim = ends.around(size, @tolerance)
  proof scale.scaled_equality(
    shim.end,
    shim.start.add(@tolerance).add(@tolerance),
    @scale_with([size]),
  )
  shim
}

// Whether the sizes go down a step at a time, from at least `nominal`'s start to at most its end.
pub spec fn are_spaced(sizes: [Rational], nominal: Ends, step: Rational) -> Bool {
  sizes.size > 0
    and nominal.start.is_at_most(sizes[0])
    and sizes[sizes.size - 1].is_at_most(nominal.end)
    and every i in 1..sizes.size { sizes[i] == sizes[i - 1].add(step.neg()) }
}

pub spec fn size_at(largest: Rational, step: Rational, at: Int) -> Rational {
  largest.add(step.mul(rational.whole(at)).neg())
}

proof fn one_step_down(largest: Rational, step: Rational, at: Int) {
  claim size_at(largest, step, at) == size_at(largest, step, at - 1).add(step.neg())

  factor = scale.common([largest, step])
  scale.scaled_equality(
    size_at(largest, step, at),
    size_at(largest, step, at - 1).add(step.neg()),
    factor,
  )
}

pub proof fn fewest_sizes_span(nominal: Ends, step: Rational, count: Int) {
  require can_span(nominal, step, count), not can_span(nominal, step, count - 1)
  claim count == 1 or (count > 1 and step.sign() > 0)
  claim nominal.start.is_at_most(nominal.end.add(step.mul(rational.whole(count - 1))))

  unfold can_span(nominal, step, count)
  unfold can_span(nominal, step, count - 1)
  factor = scale.common([step, nominal.start, nominal.end])
  prove clears(factor, step) and clears(factor, nominal.start) and clears(factor, nominal.end)
  scale.scaled_multiple(step, count - 1, factor)
}

proof fn sizes_end_at(smallest: Rational, step: Rational, last: Int, at: Int) {
  spec size = size_at(smallest.add(step.mul(rational.whole(last))), step, at)

  require at == last or (at < last and step.sign() > 0)

  claim smallest.is_at_most(size) and (at != last or size.is_at_most(smallest))

  factor = scale.common([smallest, step])
  prove scaled(step, factor) * at <= scaled(step, factor) * last
}

// Sizes that step down to `smallest` are spaced if they start high enough and end low enough.
pub proof fn stepped_sizes_are_spaced(
  sizes: [Rational],
  nominal: Ends,
  step: Rational,
  smallest: Rational,
  count: Int,
) {
  spec largest = smallest.add(step.mul(rational.whole(count - 1)))

  require count == 1 or (count > 1 and step.sign() > 0)
  require nominal.start.is_at_most(largest), smallest.is_at_most(nominal.end)
  require sizes.size == count
  require every i, size in sizes { size == size_at(largest, step, i) }

  claim are_spaced(sizes, nominal, step)
  claim every i in 0..count { smallest.is_at_most(sizes[i]) } by {
    sizes_end_at(smallest, step, count - 1, i)
  }

  prove every i in 1..count { sizes[i] == sizes[i - 1].add(step.neg()) } by {
    one_step_down(largest, step, i)
  }

  sizes_end_at(smallest, step, count - 1, count - 1)
}

proof fn sizes_take_turns(order: Order, size: Rational, reading: Rational) {
  spec reach = order.job.reach(order.shim_of(size))
  spec next = order.job.reach(order.shim_of(size.add(order.step().neg())))

  require order.is_valid(), order.job.readings().has(reading)

  claim if order.nominal().start.is_at_most(size) { reach.start.is_at_most(reading) }
  claim if size.is_at_most(order.nominal().end) { reading.is_at_most(reach.end) }
  claim reading.is_at_most(reach.end) or next.start.is_at_most(reading)

  factor = order.scale_with([size, reading])
  thinner = size.add(order.step().neg())
  scaled_step_and_nominal(order, factor)
  prove clears(factor, size) and clears(factor, reading) and clears(factor, thinner)
  unfold order.shim_of(size)
  unfold order.shim_of(thinner)
  scaled_reach(order, order.shim_of(size), factor)
  scaled_reach(order, order.shim_of(thinner), factor)
}

proof fn some_size_suits(order: Order, sizes: [Rational], reading: Rational, at: Int) {
  require order.is_valid(), are_spaced(sizes, order.nominal(), order.step())
  require order.job.readings().has(reading), 0 <= at < sizes.size
  require reading.is_at_most(order.job.reach(order.shim_of(sizes[at])).end)
  claim any size in sizes { order.job.suits(order.shim_of(size), reading) }

  earlier = sizes[max(at - 1, 0)]
  sizes_take_turns(order, earlier, reading)
  if at > 0 and reading.is_at_most(order.job.reach(order.shim_of(earlier)).end) {
    some_size_suits(order, sizes, reading, at - 1)
  } else {
    prove order.job.suits(order.shim_of(sizes[at]), reading)
  }
}

pub proof fn spaced_sizes_do(order: Order, sizes: [Rational], stock: [Ends]) {
  require stock.size == sizes.size, every i, size in sizes { stock[i] == order.shim_of(size) }

  require order.is_valid(), are_spaced(sizes, order.nominal(), order.step())

  claim order.can_use(stock) and every shim in stock { shim.is_forward() }

  prove every reading: Rational {
    if order.job.readings().has(reading) {
      any shim in stock { order.job.suits(shim, reading) }
    }
  } by {
    sizes_take_turns(order, sizes[sizes.size - 1], reading)
    some_size_suits(order, sizes, reading, sizes.size - 1)
  }
}

pub proof fn a_real_size_has_a_real_shim(size: Rational, tolerance: Rational) {
  require tolerance.sign() >= 0, is_real_size(size, tolerance)
  claim shims.is_real(ends.around(size, tolerance))

  // Naming a common denominator lets the prover find the ends' signs in whole numbers.
  prove scale.common([size, tolerance]) > 0
}
