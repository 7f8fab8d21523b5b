// Decimals of any size that have a set number of places.

import big { Integer }
import ../model/rational { Rational }

// `units` counts in the last place, so 9.60 is 960 units with 2 places.
pub data Fixed { units: Integer, places: Size }

// The number that has this many units in its last place.
pub spec fn decimal(units: Int, places: Int) -> Rational {
  rational.ratio(units, big.power(10, places))
}

pub spec fn Fixed.value(self) -> Rational { decimal(@units.value(), @places) }

// Whether it has that many places, and is less than one unit in the last of them from `exact`.
pub spec fn Fixed.is_near(self, exact: Rational, places: Int) -> Bool {
  @places == places
    and not exact.is_at_most(decimal(@units.value() - 1, places))
    and not decimal(@units.value() + 1, places).is_at_most(exact)
}

pub proof fn decimals_keep_order(a: Int, b: Int, places: Int) {
  claim decimal(a, places).is_at_most(decimal(b, places)) == (a <= b)

  rational.order_of_ratios(a, big.power(10, places), b, big.power(10, places))
}

pub fn power_of_ten(exponent: Size) -> Integer { Integer.from_int(10).pow(exponent) }

// It prints all of its places, and at least one digit before them.
Fixed is Shown {
  fn text(self) -> Text {
    sign = if @units.negative { "-" } else { "" }
    digits = @units.magnitude.decimal().pad_start(@places + 1, '0')
    whole = digits.first_bytes(digits.size - @places)
    if @places == 0 { "{sign}{whole}" } else { "{sign}{whole}.{digits.last_bytes(@places)}" }
  }
}
