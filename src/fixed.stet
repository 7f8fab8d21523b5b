// Decimals of any size that have a set number of places.

import big { Integer }

// `units` counts in the last place, so 9.60 is 960 units with 2 places.
pub data Fixed { units: Integer, places: Size }

pub fn power_of_ten(exponent: Size) -> Integer { Integer.from_int(10).pow(exponent) }

// It prints all of its places, and at least one digit before them.
Fixed is Shown {
  fn text(self) -> Text {
    sign = if @units.negative { "-" } else { "" }
    digits = @units.magnitude.decimal().pad_start(@places + 1, '0')
    whole = digits.first_bytes(digits.size - @places)
    if @places == 0 { "{sign}{whole}" } else { "{sign}{whole}.{digits.last_bytes(@places)}" }
  }
}
