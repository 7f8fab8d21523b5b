// Rounds the ends of a solution for a drawing. A supplier works to these numbers, so each end takes
// the nearest one on its safe side, even if the one on its other side is nearer.

import big
import ../model/ends { Ends }
import ../model/rational
import ./fixed { Fixed, decimal, power_of_ten }
import ./fraction { Fraction }
import ./interval { Interval }

const max_places = 100

pub type Places = Int where 0 <= it <= max_places

pub data BadPlaces { places: Int }

BadPlaces is Shown {
  fn text(self) -> Text {
    "the number of decimal places has to be from 0 to {max_places}, and can't be {@places}"
  }
}

// The allowance lies between two neighboring numbers with that many places, so any limits that
// could be written would allow a part that doesn't fit.
pub data NoNumberFits { allowance: Interval, places: Int }

NoNumberFits is Shown {
  fn text(self) -> Text {
    number = "number with {@places.with_noun("decimal place")}"
    "no {number} is within the allowance from {@allowance.low()} to {@allowance.high()}"
  }
}

pub data Limits { low: Fixed, high: Fixed }

pub spec fn Limits.value(self) -> Ends { Ends { start: @low.value(), end: @high.value() } }

pub spec fn Limits.are_near(self, exact: Ends, places: Int) -> Bool {
  @low.is_near(exact.start, places) and @high.is_near(exact.end, places)
}

// Returns the widest limits that are within an allowance.
pub fn round_inward(allowance: Interval, places: Places) -> Limits fails NoNumberFits {
  spec exact = allowance.value().forward()
  claim if succeeds { result.are_near(exact, places) }
  claim if succeeds {
    result.value().is_forward() and exact.includes(result.value())
  }

  claim if fails {
    every units: Int { not exact.has(decimal(units, places)) }
  }

  low = round(allowance.low(), places, :ceiling)
  high = round(allowance.high(), places, :floor)
  proof fixed.decimals_keep_order(low.units.value(), high.units.value(), places)
  prove every units: Int {
    if exact.has(decimal(units, places)) { low.units.value() <= units <= high.units.value() }
  } by {
    fixed.decimals_keep_order(units, low.units.value() - 1, places)
    fixed.decimals_keep_order(high.units.value() + 1, units, places)
  }

  if low.units.compare(high.units) > 0 { fail NoNumberFits { allowance, places } }
  Limits { low, high }
}

// Returns the narrowest limits that span an adjustment.
pub fn round_outward(adjustment: Interval, places: Places) -> Limits {
  spec exact = adjustment.value().forward()
  claim result.are_near(exact, places) and result.value().includes(exact)

  Limits {
    low: round(adjustment.low(), places, :floor),
    high: round(adjustment.high(), places, :ceiling),
  }
}

fn round(number: Fraction, places: Places, direction: Round) -> Fixed {
  claim result.is_near(number.value(), places)
  claim if direction is :ceiling { number.value().is_at_most(result.value()) }
  claim if direction is :floor { result.value().is_at_most(number.value()) }

  scaled = number.numerator.mul(power_of_ten(places))
  units = scaled.div_rounded(number.denominator, direction) else panic("it's never zero")
  proof {
    (top, bottom) = (number.numerator.value(), number.denominator.value())
    scale = big.power(10, places)

    // The number is between this decimal's two neighbors.
    rational.order_of_ratios(top, bottom, units.value() - 1, scale)
    rational.order_of_ratios(units.value() + 1, scale, top, bottom)

    // If it was rounded up, it's at most the decimal.
    rational.order_of_ratios(top, bottom, units.value(), scale)

    // If it was rounded down, it's at least the decimal.
    rational.order_of_ratios(units.value(), scale, top, bottom)
  }

  Fixed { units, places }
}
