import ./samples { Sample, sequences, small_intervals, span }

test "flipping reverses an interval, unless it's a point" {
  expect span(1, 2).flip() == span(2, 1) and span(2, 1).flip() == span(1, 2)
  expect span(2, 1).is_reversed()
  expect not span(1, 2).is_reversed() and not span(1, 1).is_reversed()
}

test "a negative radius makes a reversed interval" {
  ten = Fraction.from_int(10)
  expect Interval.around(ten, Fraction.from_int(1)) == span(9, 11)
  expect Interval.around(ten, Fraction.from_int(0)) == Interval.point(ten)
  expect Interval.around(ten, Fraction.from_int(-1)) == span(11, 9)
}

test "an interval touches the same numbers in either direction" {
  interval = each(span(1, 3), span(3, 1))
  number = each(0..=4)
  expect interval.forward() == span(1, 3)
  expect interval.touches(Fraction.from_int(number)) == (1 <= number <= 3)
}

test "inclusion carries on through a point to reversed intervals" {
  shrinking = [span(0, 4), span(1, 4), span(1, 3), span(2, 2), span(3, 1), span(4, 0)]
  for i, outer in shrinking {
    for j, inner in shrinking { expect outer.includes(inner) == (i <= j) }
  }

  expect not span(0, 2).includes(span(1, 3)) and not span(1, 3).includes(span(0, 2))
}

test "intervals that don't overlap meet in their gap, reversed" {
  expect span(1, 4).meet(span(3, 6)) == span(3, 4)
  expect span(1, 2).meet(span(5, 6)) == span(5, 2)
  expect span(1, 2).join(span(5, 6)) == span(1, 6)
}

test "a meet is the largest interval inside both, and a join is the smallest around both" {
  intervals = small_intervals(2)
  for a in intervals {
    for b in intervals {
      for c in intervals {
        expect a.meet(b).includes(c) == (a.includes(c) and b.includes(c))
        expect c.includes(a.join(b)) == (c.includes(a) and c.includes(b))
      }
    }
  }
}

test "an interval is read from its ends, from a tolerance or from a point" {
  expect Interval.parse(each("[9, 11]", " [ 9,22/2 ] ", "10 ± 1", "10+/-1")) == span(9, 11)
  expect Interval.parse("[11, -9]") == span(11, -9)
  expect Interval.parse(each("-3", "-3 ± 0")) == span(-3, -3)
  expect "{Interval.parse("1/3 +/- 1/6")}" == "[1/6, 0.5]"
}

test "other text is refused" {
  text = each("", "[]", "[1]", "[1, 2", "1, 2]", "[1, 2, 3]", "[1, 1/0]", "± 1", "1 ±", "1 ± -1")
  expect Interval.parse(text) fails NotAnInterval { .. }
}

test "a comma in brackets always separates the ends" {
  expect Interval.parse("[1,000]") == span(1, 0)
  expect Interval.parse("[12,5]") == span(12, 5)
}

test "other notations from drawings aren't read" {
  text = each("10 +0.1/-0.2", "−1", "10\u{a0}± 1")
  expect Interval.parse(text) fails NotAnInterval { .. }
}

test "every short run of words is read as the interval that it spells, or else refused" {
  var intervals = Map<Text, Interval>()
  for a in [2, -3] {
    intervals["{a}"] = span(a, a)
    intervals["{a} ± 2"] = span(a - 2, a + 2)
    for b in [2, -3] { intervals["[ {a} , {b} ]"] = span(a, b) }
  }

  for words in sequences(["2", "-3", "[", ",", "]", ")", "±"], 6) {
    text = words.join(" ")
    match intervals.get(text) {
      some(interval) => expect Interval.parse(text) == interval
      none => expect Interval.parse(text) fails NotAnInterval { .. }
    }
  }
}

test "a tolerance that's negative or has a unit is refused, and the failure quotes it" {
  text = "10 {each("±", "+/-")} {each("-0.1", "-1/8", "5%", "1 mm", "1 ± 1")}"
  message = "{Interval.parse(text)}" catch e { "{e}" }
  expect message == "\"{text}\" isn't an interval such as [9.9, 10.1], 10 ± 0.1 or 10"
}

test "a tolerance reaches as far each way, even across zero" (center: i32, radius: u32) {
  expect Interval.parse("{center} {each("±", "+/-")} {radius}")
    == span(Int(center) - radius, Int(center) + radius)
}

test "a printed interval reads back the same" (sample: Sample) {
  interval = sample.interval()
  expect Interval.parse("{interval}") == interval
}

test "variations add up, and an adjustment takes some of them back" {
  expect Interval.sum([]) == span(0, 0)
  expect Interval.sum([span(9, 11), span(18, 22)]) == span(27, 33)
  expect Interval.sum([span(9, 11), span(18, 22), span(5, 1)]) == span(32, 34)
  expect span(5, 1).width() == Fraction.from_int(-4)
}

test "a sum counts every part, whichever way each runs" (parts: [(i32, i32)]) {
  total = Interval.sum(parts.map(((start, end)) => span(start, end)))
  expect total == span(parts.sum(part => Int(part.0)), parts.sum(part => Int(part.1)))
}

test "a long stack of fractions adds up exactly" {
  // 1/(1 × 2) + 1/(2 × 3) + … + 1/(n × (n + 1)) is n/(n + 1).
  count = each(1, 4, 5, 2000)
  parts = List.filled_by(count, i => Interval.parse("[1/{(i + 1) * (i + 2)}, 0.7]"))
  expect Interval.sum(parts) == Interval.parse("[{count}/{count + 1}, {count * 7}/10]")
}

// This and the next one rely on the test runner's limit on work.
test "thousands of parts with unlike denominators add up without stalling" {
  parts = List.filled_by(8000, i => Interval.parse("1/{100_001 + 2 * i}"))
  expect Interval.sum(parts + parts.map(part => part.opposite())) == span(0, 0)
}

test "thousands of factors multiply without stalling" {
  factor = Interval.parse("1.0001 ± 0.00002")
  var product = span(1, 1)
  for _ in 0..4000 { product = product.mul(factor) }
  expect product.end.numerator == factor.end.numerator.pow(4000)
}

test "ordinary subtraction widens, where the opposite cancels" {
  part = span(1, 2)
  expect part.neg() == span(-2, -1) and part.sub(part) == span(-1, 1)
  expect part.opposite() == span(-1, -2) and part.add(part.opposite()) == span(0, 0)
}

test "widths, negations and differences follow the ends, whichever way they run" {
  (start, end) = (each(-3..=3), each(-3..=3))
  interval = span(start, end)
  expect interval.width() == Fraction.from_int(end - start)
  expect interval.neg() == span(-end, -start)
  expect span(10, 20).sub(interval) == span(10 - end, 20 - start)
  expect span(20, 10).sub(interval) == span(20 - end, 10 - start)
}

test "negating multiplies by -1, and subtracting adds the widths" (first: Sample, second: Sample) {
  (a, b) = (first.interval(), second.interval())
  expect a.neg() == a.mul(span(-1, -1))
  expect a.sub(b).width() == a.width().add(b.width())
}

test "any addition can be undone" (first: Sample, second: Sample) {
  (a, b) = (first.interval(), second.interval())
  expect a.add(b).add(b.opposite()) == a
}

test "products of each kind" {
  expect span(2, 3).mul(span(-1, 4)) == span(-3, 12)
  expect span(2, 3).mul(span(6, 4)) == span(12, 12)
  expect span(-1, 2).mul(span(-5, 3)) == span(-10, 6)
  expect span(2, -1).mul(span(3, -5)) == span(6, -10)
  expect span(-1, 2).mul(span(3, -5)) == span(0, 0)
}

// This model is the definition of a product, with no table of signs: take the product of each pair
// of numbers, and then join those over a factor that varies, and meet them over one that's
// adjusted.
fn model_product(x: (Int, Int), y: (Int, Int)) -> (Int, Int) {
  sweep(x, i => sweep(y, j => (i * j, i * j)))
}

// Whole numbers are enough, since a product's extremes are at an end or at zero.
fn sweep(ends: (Int, Int), at: fn(Int) -> (Int, Int)) -> (Int, Int) {
  (from, to) = ends
  var swept = at(from)
  for number in min(from, to)..=max(from, to) {
    (start, end) = at(number)
    swept = if from <= to {
      (min(swept.0, start), max(swept.1, end))
    } else {
      (max(swept.0, start), min(swept.1, end))
    }
  }

  swept
}

test "every small product agrees with the definition" {
  (a, b) = (each(-4..=4), each(-4..=4))
  for c in -4..=4 {
    for d in -4..=4 {
      (start, end) = model_product((a, b), (c, d))
      expect span(a, b).mul(span(c, d)) == span(start, end)
    }
  }
}

test "factors can be swapped, regrouped and flipped" (
  first: Sample,
  second: Sample,
  third: Sample,
) {
  (a, b, c) = (first.interval(), second.interval(), third.interval())
  expect a.mul(b) == b.mul(a)
  expect a.mul(b).mul(c) == a.mul(b.mul(c))
  expect a.mul(b).flip() == a.flip().mul(b.flip())
}

test "ordinary division widens, where the inverse cancels" {
  part = span(2, 4)
  expect part.div(part) == Interval.parse("[1/2, 2]")
  expect part.inverse() == Interval.parse("[1/2, 1/4]")
  expect span(-8, 4).div(span(-4, -2)) == span(-2, 4)
}

test "division is refused just when the divisor touches zero, whichever way it runs" {
  (start, end) = (each(-3..=3), each(-3..=3))
  divisor = span(start, end)
  dividend = each(span(0, 0), span(1, 2))
  if start * end <= 0 {
    expect divisor.inverse() fails TouchesZero { .. }
    expect dividend.div(divisor) fails TouchesZero { .. }
  } else {
    expect divisor.mul(divisor.inverse()) == span(1, 1)
    expect dividend.div(divisor).mul(divisor.flip()) == dividend
  }
}

test "a refused division names the divisor as it was given" {
  message = "{span(1, 2).div(span(3, -1))}" catch e { "{e}" }
  expect message == "can't divide by \"[3, -1]\", which touches zero"
}
