fn ratio(numerator: Int, denominator: Int) -> Fraction {
  Fraction.from_ratio(numerator, denominator) else panic("the test divides by zero")
}

test "a fraction is kept in lowest terms, with its sign on top" {
  fraction = ratio(6, -8)
  expect fraction.numerator.to_int() == -3 and fraction.denominator.to_int() == 4
  expect ratio(-6, -8) == ratio(3, 4)
  expect ratio(0, -5) == Fraction.from_int(0)
}

test "nothing is divided by zero" {
  zero = Fraction.from_int(0)
  expect Fraction.from_ratio(each(0, 1), 0) is none
  expect zero.inverse() is none
  expect ratio(1, 2).div(zero) is none
}

test "numbers can outgrow an Int" {
  expect ratio(Int.min_value(), -1).numerator.decimal() == "9223372036854775808"
  tiny = ratio(1, Int.max_value())
  square = tiny.mul(tiny)
  expect square.denominator.decimal() == "85070591730234615847396907784232501249"
  expect square.div(tiny) == tiny
}

// These are small enough for the school formulas to be worked out in Ints.
data Small { top: Int, bottom: Int } where -1000 <= top <= 1000 and 1 <= bottom <= 1000

test "arithmetic and order follow the school formulas" (a: Small, b: Small) {
  x = ratio(a.top, a.bottom)
  y = ratio(b.top, b.bottom)
  left = a.top * b.bottom
  right = b.top * a.bottom
  bottom = a.bottom * b.bottom

  expect x.add(y) == ratio(left + right, bottom)
  expect x.sub(y) == ratio(left - right, bottom)
  expect x.mul(y) == ratio(a.top * b.top, bottom)
  expect x.div(y) == Fraction.from_ratio(left, right)
  expect x.min(y) == ratio(min(left, right), bottom)
  expect x.max(y) == ratio(max(left, right), bottom)
  expect x.is_at_most(y) == (left <= right)
  expect (x == y) == (left == right)
  expect x.sign() == a.top.sign()
}
