// Rounds the ends of a solution for a drawing. A supplier works to these numbers, so each end takes
// the nearest one on its safe side, even if the one on its other side is nearer.

import ./fixed { Fixed, power_of_ten }
import ./fraction { Fraction }
import ./interval { Interval }

const max_places = 100

pub type Places = Int where 0 <= it <= max_places

pub data BadPlaces { places: Int }

BadPlaces is Shown {
  fn text(self) -> Text {
    "the number of decimal places has to be from 0 to {max_places}, and can't be {@places}"
  }
}

// The allowance lies between two neighboring numbers with that many places, so any limits that
// could be written would allow a part that doesn't fit.
pub data NoNumberFits { allowance: Interval, places: Int }

NoNumberFits is Shown {
  fn text(self) -> Text {
    number = "number with {@places.with_noun("decimal place")}"
    "no {number} is within the allowance from {@allowance.low()} to {@allowance.high()}"
  }
}

pub data Limits { low: Fixed, high: Fixed }

// Returns the widest limits that are within an allowance.
pub fn round_inward(allowance: Interval, places: Places) -> Limits fails NoNumberFits {
  low = round(allowance.low(), places, :ceiling)
  high = round(allowance.high(), places, :floor)
  if low.units.compare(high.units) > 0 { fail NoNumberFits { allowance, places } }
  Limits { low, high }
}

// Returns the narrowest limits that span an adjustment.
pub fn round_outward(adjustment: Interval, places: Places) -> Limits {
  Limits {
    low: round(adjustment.low(), places, :floor),
    high: round(adjustment.high(), places, :ceiling),
  }
}

fn round(number: Fraction, places: Places, direction: Round) -> Fixed {
  scaled = number.numerator.mul(power_of_ten(places))
  units = scaled.div_rounded(number.denominator, direction) else panic("it's never zero")
  Fixed { units, places }
}
