// Chooses the sizes of shims that are made to order.

import big { Integer }
import ../model/ends { Ends }
import ../model/orders { Order, can_span }
import ../model/rational { Rational }
import ../model/scale
import ../model/shims { is_real }
import ./assembly { Assembly, BadInput }
import ./fraction { Fraction }
import ./interval { Interval, values }

// Every row of a chart is kept in memory, so no order may have more, whatever its caller accepts.
const most_sizes = 100_000

// One size isn't enough, and more can't help, since the step between them isn't positive.
pub data NoSizesWillDo { step: Fraction }

NoSizesWillDo is Shown {
  fn text(self) -> Text {
    "no number of sizes would do, since the tolerances leave a step of {@step} between them"
  }
}

// `max_sizes` is the limit that applied, which is the caller's or 100,000, whichever is lower.
pub data TooManySizes { needed: Integer, max_sizes: Int }

TooManySizes is Shown {
  fn text(self) -> Text {
    "the number of sizes needed is {@needed}, but the most accepted is {@max_sizes}"
  }
}

// Returns the fewest shims of ± `tolerance` that suit all possible readings, thickest first.
pub fn choose_sizes(assembly: Assembly, tolerance: Fraction, max_sizes: Int) -> List<Interval>
    fails BadInput | NoSizesWillDo | TooManySizes {
  spec order = Order { job: assembly.job(), tolerance: tolerance.value() }
  claim (fails BadInput) == not order.is_valid()

  // A refusal has to come before the list is made, or the memory may already have run out.
  claim before space_out(_, _, count, _) { count <= 100_000 }
  claim if succeeds {
    result.size <= min(max_sizes, 100_000) and order.needs(result.size)
  }

  claim if succeeds {
    order.can_use(values(result)) and every shim in result { shim.value().is_forward() }
  }

  claim if succeeds and order.has_room() {
    every shim in result { is_real(shim.value()) }
  }

  claim if fails NoSizesWillDo(_) {
    not order.nominal().is_forward() and order.step().sign() <= 0
  }

  claim if fails TooManySizes(e) {
    e.max_sizes == min(max_sizes, 100_000)
      and e.needed.value() > e.max_sizes
      and order.needs(e.needed.value())
  }

  if tolerance.sign() < 0 { fail BadInput.negative_shim_tolerance(tolerance) }

  // These are the sizes that suit every stack. If it's reversed, the sizes have to span it.
  solution = assembly.target.add(assembly.known.opposite())
  nominal = Interval(solution.start.add(tolerance), solution.end.sub(tolerance))
  step = assembly.target.width().sub(twice(tolerance)).sub(twice(assembly.gauge_error))

  prove nominal.value() == order.nominal() and step.value() == order.step()

  needed = count_sizes(nominal, step)
  limit = min(max_sizes, most_sizes)
  if needed.to_int() is some(count) and count <= limit {
    sizes = space_out(nominal, step, count, tolerance)
    ordered = with_tolerance(sizes, tolerance)
    proof spaced_shims_do(order, sizes, ordered)
    return ordered
  }

  fail TooManySizes { needed, max_sizes: limit }
}

fn count_sizes(nominal: Interval, step: Fraction) -> Integer fails NoSizesWillDo {
  claim succeeds == (nominal.value().is_forward() or step.value().sign() > 0)
  claim if succeeds {
    can_span(nominal.value(), step.value(), result.value())
      and not can_span(nominal.value(), step.value(), result.value() - 1)
  }

  // One size needs no gauge, so the step doesn't matter.
  if not nominal.is_reversed() { return Integer.from_int(1) }
  if step.sign() <= 0 { fail NoSizesWillDo { step } }

  steps_across(nominal.flip().width(), step).add_int(1)
}

// Returns the fewest steps that add up to at least `distance`.
fn steps_across(distance: Fraction, step: Fraction) -> Integer {
  proved require step.value().sign() > 0
  claim distance.value().is_at_most(step.value().mul(rational.whole(result.value())))
  claim not distance.value().is_at_most(step.value().mul(rational.whole(result.value() - 1)))
  claim (result.value() > 0) == (distance.value().sign() > 0)

  exact = distance.div(step) else panic("the step isn't zero")
  steps = round_up(exact)
  proof {
    rational.mul_cancels(distance.value(), step.value())
    rational.mul_keeps_order(step.value(), exact.value(), rational.whole(steps.value() - 1))
  }

  steps
}

// Returns the smallest of some sizes that span `nominal`, if the largest is `spread` above it. They
// are centered, unless moving them up makes all of their shims real.
fn smallest_size(nominal: Interval, spread: Fraction, tolerance: Fraction) -> Fraction {
  spec exact = nominal.value()
  proved require exact.start.is_at_most(exact.end.add(spread.value()))
  claim result.value().is_at_most(exact.end)
  claim exact.start.is_at_most(result.value().add(spread.value()))
  claim if result.is_at_most(tolerance) { nominal.end.is_at_most(tolerance) }

  centered = half(nominal.start.add(nominal.end).sub(spread))
  prove scale.common([centered.value(), exact.start, exact.end, spread.value()]) > 0

  // A size above the tolerance is real, and one above `nominal`'s end misses the highest stack.
  is_worth_moving = centered.is_at_most(tolerance) and not nominal.end.is_at_most(tolerance)
  if is_worth_moving { nominal.end } else { centered }
}

// Returns `count` sizes that are a step apart and span `nominal`, largest first.
fn space_out(nominal: Interval, step: Fraction, count: Int, tolerance: Fraction) -> List<Fraction> {
  proved require can_span(nominal.value(), step.value(), count)
  proved require not can_span(nominal.value(), step.value(), count - 1)
  claim result.size == count
  claim orders.are_spaced(result.map(size => size.value()), nominal.value(), step.value())
  claim nominal.end.value().is_at_most(tolerance.value()) or are_above(result, tolerance.value())

  spread = step.mul(Fraction.from_int(count - 1))
  proof orders.fewest_sizes_span(nominal.value(), step.value(), count)
  smallest = smallest_size(nominal, spread, tolerance)
  largest = smallest.add(spread)
  sizes = List.filled_by(count, i => largest.sub(step.mul(Fraction.from_int(i))))
  proof orders.stepped_sizes_are_spaced(
    sizes.map(size => size.value()),
    nominal.value(),
    step.value(),
    smallest.value(),
    count,
  )
  sizes
}

spec fn are_above(sizes: [Fraction], limit: Rational) -> Bool {
  every size in sizes { not size.value().is_at_most(limit) }
}

fn with_tolerance(sizes: [Fraction], tolerance: Fraction) -> List<Interval> {
  claim result.size == sizes.size
  claim every i, size in sizes {
    result[i].value() == ends.around(size.value(), tolerance.value())
  }

  sizes.map(size => Interval.around(size, tolerance))
}

proof fn spaced_shims_do(order: Order, sizes: [Fraction], ordered: [Interval]) {
  spec numbers = sizes.map(size => size.value())

  require order.is_valid(), orders.are_spaced(numbers, order.nominal(), order.step())
  require ordered.size == sizes.size
  require every i, size in sizes {
    ordered[i].value() == ends.around(size.value(), order.tolerance)
  }

  claim order.can_use(values(ordered)) and every shim in ordered { shim.value().is_forward() }
  claim if are_above(sizes, order.tolerance) {
    every shim in ordered { is_real(shim.value()) }
  }

  prove every i, size in sizes {
    size.value().is_at_most(order.tolerance) or is_real(ordered[i].value())
  } by {
    prove scale.common([size.value(), order.tolerance]) > 0
  }

  orders.spaced_sizes_do(order, numbers, values(ordered))
}

fn twice(number: Fraction) -> Fraction { number.add(number) }

fn half(number: Fraction) -> Fraction {
  claim result.value().add(result.value()) == number.value() by {
    scale.halves_add_up(number.value())
  }

  number.div(Fraction.from_int(2)) else panic("two isn't zero")
}

fn round_up(number: Fraction) -> Integer {
  claim number.value().is_at_most(rational.whole(result.value()))
  claim not number.value().is_at_most(rational.whole(result.value() - 1))

  number.numerator.div_rounded(number.denominator, :ceiling) else panic("it's never zero")
}
