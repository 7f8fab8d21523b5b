// Reading and printing fractions. Neither ever rounds.

part of fraction

import big { Integer, Nat }
import system
import ./fixed { Fixed, power_of_ten }

pub data NotAFraction { text: Text }

NotAFraction is Shown {
  fn text(self) -> LogLine { "{@text} isn't a number such as 12, -0.05 or 3/8" }
}

// Reads a whole number, a decimal or a ratio, such as "12", "-0.05", ".005" or "3/8".
// An exponent is refused, since a few bytes such as "1e99999999999" could fill the memory.
pub fn Fraction.parse(text: Str) -> Fraction fails NotAFraction {
  read_signed(text.trim()) else fail NotAFraction { text }
}

fn read_signed(text: Str) -> Fraction? {
  if text.strip_prefix("-") is some(rest) { return (try read_unsigned(rest)).neg() }
  read_unsigned(text.trim_prefix("+"))
}

fn read_unsigned(text: Str) -> Fraction? {
  if text.cut('/') is (top, some(bottom)) {
    return Fraction.from_big_ratio(try read_digits(top), try read_digits(bottom))
  }

  (whole, after_point) = text.cut('.')
  decimals = after_point else ""
  Fraction.from_big_ratio(try read_digits(whole + decimals), power_of_ten(decimals.size))
}

// There's no limit on the digits, so that whatever is printed can be read back.
fn read_digits(text: Str) -> Integer? {
  (try Nat.parse_decimal(text, system.no_limit)).to_integer()
}

// A fraction prints as a decimal if that ends, as 0.375 does, and otherwise as a ratio such as 1/3.
Fraction is Shown {
  fn text(self) -> Text { @exact_decimal() else "{@numerator}/{@denominator}" }
}

fn Fraction.exact_decimal(self) -> Text? {
  // A decimal that ends needs a place for each 2 or each 5 in the denominator, whichever there are
  // more of, and that's fewer than its bits.
  places = @denominator.magnitude.bit_length()
  scaled = divide(@numerator.mul(power_of_ten(places)), @denominator)
  if not scaled.remainder.is_zero() { return none }

  // There's at least one place, so the point keeps the whole part's zeros from being trimmed.
  padded = "{Fixed { units: scaled.quotient, places }}"
  padded.trim_end_chars("0").trim_suffix(".")
}
