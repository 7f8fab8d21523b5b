import ./samples { sequences }

fn ratio(numerator: Int, denominator: Int) -> Fraction {
  Fraction.from_ratio(numerator, denominator) else panic("the test divides by zero")
}

test "a fraction is kept in lowest terms, with its sign on top" {
  fraction = ratio(6, -8)
  expect fraction.numerator.to_int() == -3 and fraction.denominator.to_int() == 4
  expect ratio(-6, -8) == ratio(3, 4)
  expect ratio(0, -5) == Fraction.from_int(0)
}

test "a common factor of any size is canceled" (top: Integer, bottom: Integer, factor: Integer) {
  if factor.is_zero() { return }
  expect Fraction.from_big_ratio(top.mul(factor), bottom.mul(factor))
    == Fraction.from_big_ratio(top, bottom)
}

test "nothing is divided by zero" {
  zero = Fraction.from_int(0)
  expect Fraction.from_ratio(each(0, 1), 0) is none
  expect zero.inverse() is none
  expect ratio(1, 2).div(zero) is none
}

test "numbers can outgrow an Int" {
  expect ratio(Int.min_value(), -1).numerator.decimal() == "9223372036854775808"
  tiny = ratio(1, Int.max_value())
  square = tiny.mul(tiny)
  expect square.denominator.decimal() == "85070591730234615847396907784232501249"
  expect square.div(tiny) == tiny
}

// These are small enough for the school formulas to be worked out in Ints.
data Small { top: Int, bottom: Int } where -1000 <= top <= 1000 and 1 <= bottom <= 1000

test "arithmetic and order follow the school formulas" (a: Small, b: Small) {
  x = ratio(a.top, a.bottom)
  y = ratio(b.top, b.bottom)
  left = a.top * b.bottom
  right = b.top * a.bottom
  bottom = a.bottom * b.bottom

  expect x.add(y) == ratio(left + right, bottom)
  expect x.sub(y) == ratio(left - right, bottom)
  expect x.mul(y) == ratio(a.top * b.top, bottom)
  expect x.div(y) == Fraction.from_ratio(left, right)
  expect x.min(y) == ratio(min(left, right), bottom)
  expect x.max(y) == ratio(max(left, right), bottom)
  expect x.is_at_most(y) == (left <= right)
  expect (x == y) == (left == right)
  expect x.sign() == a.top.sign()
}

test "sums and products cancel in full, with denominators either side of an Int's limit" {
  tops = [0, 1, -6, 35].map(top => Integer.from_int(top))
  bottoms =
    [0, 61, 62, 63, 130].flat_map(bits => [1, 3, 15].map(n => Integer.from_int(n).shl(bits)))
  fractions =
    tops.flat_map(top => bottoms.filter_map(bottom => Fraction.from_big_ratio(top, bottom)))

  for x in fractions {
    for y in fractions + fractions.filter_map(fraction => fraction.neg().inverse()) {
      (a, b, c, d) = (x.numerator, x.denominator, y.numerator, y.denominator)
      expect x.add(y) == Fraction.from_big_ratio(a.mul(d).add(c.mul(b)), b.mul(d))
      expect x.mul(y) == Fraction.from_big_ratio(a.mul(c), b.mul(d))
    }
  }
}

test "whole numbers, decimals and ratios are read exactly" {
  expect Fraction.parse("12") == ratio(12, 1)
  expect Fraction.parse("12.") == ratio(12, 1)
  expect Fraction.parse(" -0.050 ") == ratio(-1, 20)
  expect Fraction.parse("+.005") == ratio(1, 200)
  expect Fraction.parse("-6/16") == ratio(-3, 8)
  expect Fraction.parse("-0") == ratio(0, 1)
  expect Fraction.parse("0.1").add(Fraction.parse("0.2")) == Fraction.parse("0.3")
}

test "other text is refused" {
  text = each(
    "",
    "-",
    ".",
    "1/0",
    "1/",
    "/2",
    "1/-2",
    "1/2/3",
    "0.5/2",
    "1 1/2",
    "1.2.3",
    "1,5",
    "- 1",
    "--1",
    "-+1",
    "+-1",
    "++1",
    ".-5",
    "1e3",
    "inf",
    "½",
  )
  expect Fraction.parse(text) fails NotAFraction { .. }
}

// Writes out each number that has up to `longest` of the digits 0 and 5, in each of its forms.
fn written_numbers(longest: Int) -> Map<Text, Fraction> {
  var numbers = Map<Text, Fraction>()
  for sequence in sequences(["0", "5"], longest) {
    digits = sequence.join("")
    whole = digits.to_int() else continue

    for (mark, sign) in [("", 1), ("+", 1), ("-", -1)] {
      numbers["{mark}{digits}"] = ratio(sign * whole, 1)
      for at in 0..=digits.size {
        (left, right) = (digits[..at], digits[at..])
        numbers["{mark}{left}.{right}"] = ratio(sign * whole, 10.pow(right.size))
        if (left.to_int(), right.to_int()) is (some(top), some(bottom)) and bottom != 0 {
          numbers["{mark}{left}/{right}"] = ratio(sign * top, bottom)
        }
      }
    }
  }

  numbers
}

test "every short text is read as the number that it spells, or else refused" {
  numbers = written_numbers(5)
  for sequence in sequences(["0", "5", ".", "/", "+", "-", " ", ",", "e"], 5) {
    text = sequence.join("")
    match numbers.get(text.trim()) {
      some(number) => expect Fraction.parse(text) == number
      none => expect Fraction.parse(text) fails NotAFraction { .. }
    }
  }
}

test "a failure quotes the text that was refused" {
  message = "{Fraction.parse("1e3")}" catch e { "{e}" }
  expect message == "\"1e3\" isn't a number such as 12, -0.05 or 3/8"
}

test "a fraction prints as a decimal only if that's exact" {
  expect "{ratio(0, 1)}" == "0"
  expect "{ratio(-100, 1)}" == "-100"
  expect "{ratio(-1, 20)}" == "-0.05"
  expect "{ratio(1, 1024)}" == "0.0009765625"
  expect "{ratio(201, 2)}" == "100.5"
  expect "{ratio(-1, 30)}" == "-1/30"
}

test "a decimal that ends is printed with just the places that it needs" (twos: u8, fives: u8) {
  bottom = Integer.from_int(5).pow(fives).shl(twos)
  fraction = Fraction.parse("1/{bottom}")
  text = "{fraction}"
  expect (text.cut('.').1 else "").size == max(twos, fives)
  expect Fraction.parse(text) == fraction
}

test "a printed fraction reads back the same" (top: Integer, bottom: Integer, places: u8) {
  denominator = each(bottom, power_of_ten(places))
  fraction = Fraction.from_big_ratio(top, denominator) else return
  expect Fraction.parse("{fraction}") == fraction
}

test "a number with thousands of digits is read and printed in full" {
  text = "0." + "0".repeat(6000) + "1"
  expect "{Fraction.parse(text)}" == text
}
