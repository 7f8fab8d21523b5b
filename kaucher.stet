// Kaucher intervals: ranges with exact fractional ends, which may be reversed. That lets a sum or a
// product be solved exactly, for the variation that's allowed or the adjustment that's needed.
//
//     known = Interval.parse("30 ± 0.3")
//     solve_sum(known, Interval.parse("50 ± 0.5"))  // :allowance([19.8, 20.2])
//     solve_sum(known, Interval.parse("50 ± 0.1"))  // :adjustment([20.2, 19.8])
//
// A `ShimChart` turns a sum's adjustment into real shims, and says which to fit for each reading.

pub module

import ./model/ends
import ./model/rational
import ./model/shims
import ./src/assembly
import ./src/chart
import ./src/cover
import ./src/drawing { Limits, Places }
import ./src/fixed
import ./src/fraction
import ./src/interval
import ./src/sizes

pub type Fraction = fraction.Fraction
pub type NotAFraction = fraction.NotAFraction
pub type Interval = interval.Interval
pub type NotAnInterval = interval.NotAnInterval
pub type TouchesZero = interval.TouchesZero

// The ways that `Solution.for_drawing` fails.
pub type BadPlaces = drawing.BadPlaces
pub type NoNumberFits = drawing.NoNumberFits

// Shim charts, and the ways that they fail.
pub type ShimChart = chart.ShimChart
pub type ShimRow = chart.ShimRow
pub type Fit = chart.Fit
pub type BadInput = assembly.BadInput
pub type Gaps = cover.Gaps
pub type NoSizesWillDo = sizes.NoSizesWillDo
pub type TooManySizes = sizes.TooManySizes
pub type OutsideChart = chart.OutsideChart

// These are for use in claims. A fraction's `value()` is a Rational, and an interval's is its Ends.
// A chart's `job()` is a Job, which has its known interval, target and gauge error.
pub type Rational = rational.Rational
pub type Ends = ends.Ends
pub type Job = shims.Job

// What each kind of solution holds. Either can be used as an Interval. Giving one an interval that
// runs the other way panics, and `of` returns none for it. A `where` on Solution itself wouldn't
// do, since a `var` drops that.
pub type ForwardInterval = Interval where not it.is_reversed()
pub type ReversedInterval = Interval where it.is_reversed()

// What the unknown part has to be. If the known part and the target both run forward:
// - With an allowance, the part may have any value between the ends, whatever the known part is.
// - With an adjustment, no one value suits every known part. The part has to be set once the known
//   one is measured, and its settings have to reach from one end to the other.
pub type Solution = allowance(ForwardInterval) | adjustment(ReversedInterval)

// Returns the solution that an interval's direction names, which undoes `interval()`.
pub fn Solution.from_interval(range: Interval) -> Solution {
  claim result.interval() == range

  if range.is_reversed() { :adjustment(range) } else { :allowance(range) }
}

Solution is Shown {
  fn text(self) -> Text {
    range = @interval()
    @in_words(range.low(), range.high())
  }
}

fn Solution.in_words<Number: Shown>(self, low: Number, high: Number) -> Text {
  match self {
    :allowance(_) => "may vary from {low} to {high}"
    :adjustment(_) => "must be adjustable from {low} to {high}"
  }
}

// Returns the solution as text with 0 to 100 decimal places, such as "may vary from 9.60 to 10.06".
// An allowance is rounded inward and an adjustment outward, so that the text is safe to work to.
pub fn Solution.for_drawing(self, places: Int) -> Text fails BadPlaces | NoNumberFits {
  spec exact = @interval().value().forward()
  claim (fails BadPlaces) == not (0 <= places <= 100)
  claim if fails NoNumberFits(_) {
    self is :allowance(_) and every units: Int { not exact.has(fixed.decimal(units, places)) }
  }

  claim if succeeds {
    @limits(places) returns written and result == @in_words(written.low, written.high)
  }

  Limits { low, high } = @limits(Places.of(places) else fail BadPlaces { places })
  @in_words(low, high)
}

internal fn Solution.limits(self, places: Places) -> Limits fails NoNumberFits {
  spec exact = @interval().value().forward()
  claim if succeeds {
    result.are_near(exact, places) and result.value().is_forward()
  }

  claim if succeeds and self is :allowance(_) { exact.includes(result.value()) }
  claim if self is :adjustment(_) { succeeds and result.value().includes(exact) }
  claim if fails {
    every units: Int { not exact.has(fixed.decimal(units, places)) }
  }

  match self {
    :allowance(range) => drawing.round_inward(range, places)
    :adjustment(range) => drawing.round_outward(range, places)
  }
}

// Returns the interval to put back into the equation. An adjustment's is reversed.
pub fn Solution.interval(self) -> Interval {
  match self {
    :allowance(range) => range
    :adjustment(range) => range
  }
}

// Whether it's called an allowance just if its start is no more than its end. The types that a
// solution holds make this true of every one, as `every_solution_is_named_rightly` proves.
pub spec fn Solution.is_named_rightly(self) -> Bool {
  (self is :adjustment(_)) == not @interval().value().is_forward()
}

// Solves known + x = target. There's always exactly one answer.
pub fn solve_sum(known: Interval, target: Interval) -> Solution {
  claim known.value().add(result.interval().value()) == target.value() by {
    rational.add_cancels(target.start.value(), known.start.value())
    rational.add_cancels(target.end.value(), known.end.value())
  }

  Solution.from_interval(target.add(known.opposite()))
}

// Solves known × x = target. It fails if `known` touches zero, since there may then be many answers
// or none. Otherwise there's exactly one.
pub fn solve_product(known: Interval, target: Interval) -> Solution fails TouchesZero {
  claim succeeds == known.value().avoids_zero()
  claim if succeeds {
    known.value().mul(result.interval().value()) == target.value()
  } by {
    ends.mul_cancels(target.value(), known.value())
  }

  Solution.from_interval(target.mul(known.inverse()))
}
