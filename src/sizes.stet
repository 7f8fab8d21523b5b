// Chooses the sizes of shims that are made to order. A size is one number, and its shim is that
// number ± the tolerance.

part sizes_proofs

import big { Integer }
import ../model/ends
import ../model/orders { Order, can_span, is_real_size }
import ../model/rational
import ../model/scale
import ../model/shims { is_real }
import ./assembly { Assembly, BadInput }
import ./fraction { Fraction }
import ./interval { Interval, values }

// The package's own limit on sizes, whatever a caller accepts, since every row is kept in memory.
const package_limit = 100_000

// One size isn't enough, and more can't help, since the step between them isn't positive.
pub data NoSizesWillDo { step: Fraction }

NoSizesWillDo is Shown {
  fn text(self) -> Text {
    "no number of sizes would do, since the tolerances leave a step of {@step} between them"
  }
}

// `max_sizes` is the limit that applied, which is the lower of the caller's and the package's.
pub data TooManySizes { needed: Integer, max_sizes: Int }

TooManySizes is Shown {
  fn text(self) -> Text {
    "the number of sizes needed is {@needed}, but the most accepted is {@max_sizes}"
  }
}

// Returns the fewest shims of ± `tolerance` that suit all possible readings, thickest first.
pub fn choose_shims(assembly: Assembly, tolerance: Fraction, caller_limit: Int) -> List<Interval>
    fails BadInput | NoSizesWillDo | TooManySizes {
  spec order = Order { job: assembly.job(), tolerance: tolerance.value() }
  claim (fails BadInput) == not order.is_valid()

  // A refusal has to come before the list is made, or the memory may already have run out.
  claim before space_out(_, _, count) { count <= 100_000 }
  claim if succeeds {
    result.size <= min(caller_limit, 100_000) and order.needs(result.size)
  }

  claim if succeeds {
    order.can_use(values(result)) and every shim in result { shim.value().is_forward() }
  }

  claim if succeeds and order.has_room() {
    every shim in result { is_real(shim.value()) }
  }

  claim if fails NoSizesWillDo(_) {
    not order.nominal().is_forward() and order.step().sign() <= 0
  }

  claim if fails TooManySizes(e) {
    e.max_sizes == min(caller_limit, 100_000)
      and e.needed.value() > e.max_sizes
      and order.needs(e.needed.value())
  }

  if tolerance.sign() < 0 { fail BadInput.negative_shim_tolerance(tolerance) }

  // These are the sizes that suit every stack. If it's reversed, the sizes have to span it.
  solution = assembly.target.add(assembly.known.opposite())
  nominal = Interval(solution.start.add(tolerance), solution.end.sub(tolerance))
  step = assembly.target.width().sub(twice(tolerance)).sub(twice(assembly.gauge_error))

  prove nominal.value() == order.nominal() and step.value() == order.step()

  count = within_limits(count_sizes(nominal, step), caller_limit)
  spread = step.mul(Fraction.from_int(count - 1))
  proof orders.fewest_sizes_span(order.nominal(), order.step(), count)
  smallest = smallest_size(nominal, spread, tolerance)
  sizes = space_out(smallest.add(spread), step, count)
  ordered = with_tolerance(sizes, tolerance)
  proof spaced_shims_do(order, smallest.value(), sizes, ordered)
  ordered
}

// Returns the number of sizes needed, unless it's over the caller's limit or the package's.
fn within_limits(take needed: Integer, caller_limit: Int) -> Int fails TooManySizes {
  applied_limit = min(caller_limit, package_limit)
  if needed.to_int() is some(count) and count <= applied_limit { return count }
  fail TooManySizes { needed, max_sizes: applied_limit }
}

fn count_sizes(nominal: Interval, step: Fraction) -> Integer fails NoSizesWillDo {
  claim succeeds == (nominal.value().is_forward() or step.value().sign() > 0)
  claim if succeeds {
    can_span(nominal.value(), step.value(), result.value())
      and not can_span(nominal.value(), step.value(), result.value() - 1)
  }

  // One size needs no gauge, so the step doesn't matter.
  if not nominal.is_reversed() { return Integer.from_int(1) }
  if step.sign() <= 0 { fail NoSizesWillDo { step } }

  steps_across(nominal.flip().width(), step).add_int(1)
}

// Returns the fewest steps that add up to at least `distance`.
fn steps_across(distance: Fraction, step: Fraction) -> Integer {
  proved require step.value().sign() > 0
  claim distance.value().is_at_most(step.value().mul(rational.whole(result.value())))
  claim not distance.value().is_at_most(step.value().mul(rational.whole(result.value() - 1)))
  claim (result.value() > 0) == (distance.value().sign() > 0)

  exact = distance.div(step) else panic("the step isn't zero")
  steps = round_up(exact)
  proof {
    rational.mul_cancels(distance.value(), step.value())
    rational.mul_keeps_order(step.value(), exact.value(), rational.whole(steps.value() - 1))
  }

  steps
}

// Returns the smallest of some sizes that span `nominal`, if the largest is `spread` above it. They
// are centered, unless thickening them makes all of their shims real.
fn smallest_size(nominal: Interval, spread: Fraction, tolerance: Fraction) -> Fraction {
  spec exact = nominal.value()
  proved require exact.start.is_at_most(exact.end.add(spread.value()))
  claim result.value().is_at_most(exact.end)
  claim exact.start.is_at_most(result.value().add(spread.value()))
  claim if is_real_size(exact.end, tolerance.value()) {
    is_real_size(result.value(), tolerance.value())
  }

  centered = half(nominal.start.add(nominal.end).sub(spread))

  // Naming a common denominator lets the prover bound the centered size in whole numbers.
  prove scale.common([centered.value(), exact.start, exact.end, spread.value()]) > 0

  if makes_real_shim(centered, tolerance) { return centered }

  // Any thicker, and no size would suit the highest stack.
  thickened = nominal.end
  if makes_real_shim(thickened, tolerance) { thickened } else { centered }
}

// Whether both ends of size ± tolerance are above zero, for a tolerance that isn't negative.
fn makes_real_shim(size: Fraction, tolerance: Fraction) -> Bool {
  claim result == is_real_size(size.value(), tolerance.value())

  not size.is_at_most(tolerance)
}

// Returns `count` sizes that are a step apart, largest first.
fn space_out(largest: Fraction, step: Fraction, count: Int) -> List<Fraction> {
  proved require count >= 1
  claim result.size == count
  claim every i, size in result {
    size.value() == orders.size_at(largest.value(), step.value(), i)
  }

  List.filled_by(count, i => largest.sub(step.mul(Fraction.from_int(i))))
}

fn with_tolerance(sizes: [Fraction], tolerance: Fraction) -> List<Interval> {
  claim result.size == sizes.size
  claim every i, size in sizes {
    result[i].value() == ends.around(size.value(), tolerance.value())
  }

  sizes.map(size => Interval.around(size, tolerance))
}

fn twice(number: Fraction) -> Fraction { number.add(number) }

fn half(number: Fraction) -> Fraction {
  claim result.value().add(result.value()) == number.value() by {
    scale.halves_add_up(number.value())
  }

  number.div(Fraction.from_int(2)) else panic("two isn't zero")
}

fn round_up(number: Fraction) -> Integer {
  claim number.value().is_at_most(rational.whole(result.value()))
  claim not number.value().is_at_most(rational.whole(result.value() - 1))

  number.numerator.div_rounded(number.denominator, :ceiling) else panic("it's never zero")
}
