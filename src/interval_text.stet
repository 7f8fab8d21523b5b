// Reading and printing intervals. Both keep the direction of the ends.

part of interval

import ./fraction { Fraction }

pub data NotAnInterval { text: Text }

NotAnInterval is Shown {
  fn text(self) -> LogLine {
    "{@text} isn't an interval such as [9.9, 10.1], 10 ± 0.1 or 10"
  }
}

Interval is Shown {
  fn text(self) -> Text { "[{@start}, {@end}]" }
}

// Reads "[9.9, 10.1]", "10 ± 0.1", "10 +/- 0.1" or a point such as "10". The numbers are those of
// `Fraction.parse`. Only the first form can be reversed, as in "[10.1, 9.9]".
pub fn Interval.parse(text: Str) -> Interval fails NotAnInterval {
  claim if succeeds and result.is_reversed() { text.trim().starts_with("[") }

  read_interval(text.trim()) else fail NotAnInterval { text }
}

fn read_interval(text: Str) -> Interval? {
  if text.strip_prefix("[") is some(rest) {
    (start, end) = (try rest.strip_suffix("]")).cut(',')
    return Interval(try read_fraction(start), try read_fraction(try end))
  }

  for sign in ["±", "+/-"] {
    if text.cut_text(sign) is (center, some(radius)) {
      interval = Interval.around(try read_fraction(center), try read_fraction(radius))

      // On a drawing, ± -0.1 would mean the same as ± 0.1, so it mustn't become an adjustment.
      return if interval.is_reversed() { none } else { interval }
    }
  }

  Interval.point(try read_fraction(text))
}

fn read_fraction(text: Str) -> Fraction? {
  Fraction.parse(text) catch _ { none }
}
