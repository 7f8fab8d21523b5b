// The rational numbers of mathematics, which the claims about fractions are stated in, and their
// laws. None of this is compiled.

import ./divisors { gcd }

pub spec data Rational { top: Int, bottom: Int } where bottom > 0 and gcd(top, bottom) == 1

// Whether this number equals top / bottom.
pub spec fn Rational.is_ratio(self, top: Int, bottom: Int) -> Bool {
  @top * bottom == top * @bottom
}

pub spec fn ratio(top: Int, bottom: Int) -> Rational {
  opaque

  require bottom > 0
  claim result.is_ratio(top, bottom)

  proof divisors.cofactors_are_coprime(top, bottom)

  rest = divisors.cofactors(top, bottom)
  Rational { top: rest.x, bottom: rest.y }
}

pub spec fn whole(number: Int) -> Rational { Rational { top: number, bottom: 1 } }

pub spec fn Rational.sign(self) -> Int {
  if @top < 0 { -1 } else if @top == 0 { 0 } else { 1 }
}

pub spec fn Rational.is_at_most(self, other: Rational) -> Bool {
  opaque

  @top * other.bottom <= other.top * @bottom
}

pub spec fn Rational.min(self, other: Rational) -> Rational {
  if @is_at_most(other) { self } else { other }
}

pub spec fn Rational.max(self, other: Rational) -> Rational {
  if @is_at_most(other) { other } else { self }
}

pub spec fn Rational.neg(self) -> Rational {
  proof divisors.negation_stays_coprime(@top, @bottom)

  Rational { top: -@top, bottom: @bottom }
}

pub spec fn Rational.add(self, other: Rational) -> Rational {
  opaque

  ratio(@top * other.bottom + other.top * @bottom, @bottom * other.bottom)
}

pub spec fn Rational.mul(self, other: Rational) -> Rational {
  opaque

  ratio(@top * other.top, @bottom * other.bottom)
}

pub spec fn Rational.inverse(self) -> Rational {
  opaque

  require @sign() != 0
  claim result.is_ratio(@bottom, @top) and result.sign() == @sign()

  if @top > 0 { ratio(@bottom, @top) } else { ratio(-@bottom, -@top) }
}

// Adds up all of the numbers.
pub spec fn total(numbers: [Rational]) -> Rational {
  last = numbers.last() else return whole(0)
  total(numbers[..numbers.size - 1]).add(last)
}

// Two numbers that equal the same ratio are the same.
pub proof fn same_ratio(a: Rational, b: Rational, top: Int, bottom: Int) {
  require bottom != 0, a.is_ratio(top, bottom), b.is_ratio(top, bottom)
  claim a == b

  divisors.lowest_terms_are_unique(a.top, a.bottom, b.top, b.bottom)
}

pub proof fn ratio_in_lowest_terms(top: Int, bottom: Int) {
  require bottom > 0, gcd(top, bottom) == 1
  claim ratio(top, bottom) == Rational { top, bottom }
}

// A sum or a product can be worked out from any ratio for `a`, in lowest terms or not.
proof fn any_ratio_will_do(a: Rational, top: Int, bottom: Int, b: Rational) {
  require bottom > 0, a.is_ratio(top, bottom)
  claim a.add(b).is_ratio(top * b.bottom + b.top * bottom, bottom * b.bottom)
  claim a.mul(b).is_ratio(top * b.top, bottom * b.bottom)
}

pub proof fn equal_ratios(a: Int, b: Int, c: Int, d: Int) {
  require b > 0, d > 0, a * d == c * b
  claim ratio(a, b) == ratio(c, d)

  same_ratio(ratio(a, b), ratio(c, d), c, d)
}

pub proof fn arithmetic_of_ratios(a: Int, b: Int, c: Int, d: Int) {
  require b > 0, d > 0
  claim ratio(a, b).add(ratio(c, d)) == ratio(a * d + c * b, b * d)
  claim ratio(a, b).mul(ratio(c, d)) == ratio(a * c, b * d)

  (x, y) = (ratio(a, b), ratio(c, d))
  equal_ratios(x.top * y.bottom + y.top * x.bottom, x.bottom * y.bottom, a * d + c * b, b * d)
  equal_ratios(x.top * y.top, x.bottom * y.bottom, a * c, b * d)
}

pub proof fn add_regroups(a: Rational, b: Rational, c: Rational) {
  claim a.add(b).add(c) == a.add(b.add(c))

  any_ratio_will_do(a.add(b), a.top * b.bottom + b.top * a.bottom, a.bottom * b.bottom, c)
  any_ratio_will_do(b.add(c), b.top * c.bottom + c.top * b.bottom, b.bottom * c.bottom, a)
  top = a.top * b.bottom * c.bottom + b.top * a.bottom * c.bottom + c.top * a.bottom * b.bottom
  same_ratio(a.add(b).add(c), b.add(c).add(a), top, a.bottom * b.bottom * c.bottom)
}

pub proof fn mul_regroups(a: Rational, b: Rational, c: Rational) {
  claim a.mul(b).mul(c) == a.mul(b.mul(c))

  any_ratio_will_do(a.mul(b), a.top * b.top, a.bottom * b.bottom, c)
  any_ratio_will_do(b.mul(c), b.top * c.top, b.bottom * c.bottom, a)
  same_ratio(
    a.mul(b).mul(c),
    b.mul(c).mul(a),
    a.top * b.top * c.top,
    a.bottom * b.bottom * c.bottom,
  )
}

pub proof fn identities(a: Rational) {
  claim a.add(whole(0)) == a
  claim a.mul(whole(1)) == a
  claim a.add(a.neg()) == whole(0) by { same_ratio(a.add(a.neg()), whole(0), 0, 1) }
}

pub proof fn add_swaps(a: Rational, b: Rational) {
  about a.add(b)
  claim a.add(b) == b.add(a)
}

pub proof fn mul_swaps(a: Rational, b: Rational) {
  about a.mul(b)
  claim a.mul(b) == b.mul(a)
}

pub proof fn adding_zero(a: Rational, b: Rational) {
  about a.add(b)
  claim if b == whole(0) { a.add(b) == a }
  claim if a == whole(0) { a.add(b) == b }
}

pub proof fn sign_of_product(a: Rational, b: Rational) {
  about a.mul(b)
  claim if a.sign() == 0 or b.sign() == 0 {
    a.mul(b) == whole(0)
  } else {
    a.mul(b).sign() == if a.sign() == b.sign() { 1 } else { -1 }
  }
}

pub proof fn order_is_total(a: Rational, b: Rational) {
  about a.is_at_most(b)
  claim a.is_at_most(b) or b.is_at_most(a)
  claim (a.is_at_most(b) and b.is_at_most(a)) == (a == b)
  claim if a.is_at_most(b) { a.sign() <= b.sign() }

  if a.is_ratio(b.top, b.bottom) { same_ratio(a, b, b.top, b.bottom) }
}

pub proof fn order_is_transitive(a: Rational, b: Rational, c: Rational) {
  about a.is_at_most(b), b.is_at_most(c)
  claim if a.is_at_most(b) and b.is_at_most(c) { a.is_at_most(c) }
}

// Two numbers can be compared by any ratios for them, in lowest terms or not.
pub proof fn order_of_ratios(a: Int, b: Int, c: Int, d: Int) {
  require b > 0, d > 0
  claim ratio(a, b).is_at_most(ratio(c, d)) == (a * d <= c * b)
}

// There's a number between any two.
pub spec fn between(low: Rational, high: Rational) -> Rational {
  opaque

  require not high.is_at_most(low)
  claim not result.is_at_most(low) and not high.is_at_most(result)

  (top, bottom) = (low.top + high.top, low.bottom + high.bottom)
  proof {
    unfold high.is_at_most(low)
    order_of_ratios(top, bottom, low.top, low.bottom)
    order_of_ratios(high.top, high.bottom, top, bottom)
    ratio_in_lowest_terms(low.top, low.bottom)
    ratio_in_lowest_terms(high.top, high.bottom)
  }

  ratio(top, bottom)
}

proof fn scaling_keeps_sign(a: Int, a_scale: Int, b: Int, b_scale: Int) {
  require a_scale > 0, b_scale > 0, a * a_scale == b * b_scale
  claim (a >= 0) == (b >= 0)
}

pub proof fn add_keeps_order(c: Rational, a: Rational, b: Rational) {
  claim c.add(a).is_at_most(c.add(b)) == a.is_at_most(b)

  (left, right) = (c.top * a.bottom + a.top * c.bottom, c.top * b.bottom + b.top * c.bottom)
  order_of_ratios(left, c.bottom * a.bottom, right, c.bottom * b.bottom)
  gap = right * c.bottom * a.bottom - left * c.bottom * b.bottom
  scaling_keeps_sign(gap, 1, b.top * a.bottom - a.top * b.bottom, c.bottom * c.bottom)
}

pub proof fn mul_keeps_order(c: Rational, a: Rational, b: Rational) {
  require c.sign() > 0
  claim c.mul(a).is_at_most(c.mul(b)) == a.is_at_most(b)

  order_of_ratios(c.top * a.top, c.bottom * a.bottom, c.top * b.top, c.bottom * b.bottom)
  gap = c.top * b.top * c.bottom * a.bottom - c.top * a.top * c.bottom * b.bottom
  scaling_keeps_sign(gap, 1, b.top * a.bottom - a.top * b.bottom, c.top * c.bottom)
}

pub proof fn add_cancels(a: Rational, b: Rational) {
  claim a.add(b).add(b.neg()) == a and b.add(a.add(b.neg())) == a

  add_regroups(a, b, b.neg())
  identities(b)
}

pub proof fn sums_keep_order(a: Rational, b: Rational, c: Rational, d: Rational) {
  claim if a.is_at_most(b) and c.is_at_most(d) { a.add(c).is_at_most(b.add(d)) }

  // It goes by way of a + d.
  add_keeps_order(a, c, d)
  add_keeps_order(d, a, b)
}

pub proof fn totals_keep_order(lower: [Rational], upper: [Rational]) {
  require lower.size == upper.size, every i in 0..lower.size { lower[i].is_at_most(upper[i]) }
  claim total(lower).is_at_most(total(upper))

  if lower.size > 0 {
    last = lower.size - 1
    totals_keep_order(lower[..last], upper[..last])
    sums_keep_order(total(lower[..last]), total(upper[..last]), lower[last], upper[last])
  }
}

pub proof fn mul_turns_order(c: Rational, a: Rational, b: Rational) {
  require c.sign() < 0
  claim c.mul(b).is_at_most(c.mul(a)) == a.is_at_most(b)

  order_of_ratios(c.top * b.top, c.bottom * b.bottom, c.top * a.top, c.bottom * a.bottom)
  gap = c.top * a.top * c.bottom * b.bottom - c.top * b.top * c.bottom * a.bottom
  scaling_keeps_sign(gap, 1, b.top * a.bottom - a.top * b.bottom, -c.top * c.bottom)
}

pub proof fn scaled_order(c: Rational, a: Rational, b: Rational) {
  claim if a.is_at_most(b) and c.sign() >= 0 { c.mul(a).is_at_most(c.mul(b)) }
  claim if a.is_at_most(b) and c.sign() <= 0 { c.mul(b).is_at_most(c.mul(a)) }

  if c.sign() > 0 { mul_keeps_order(c, a, b) }
  if c.sign() < 0 { mul_turns_order(c, a, b) }
}

pub proof fn products_keep_order(a: Rational, b: Rational, c: Rational, d: Rational) {
  require a.is_at_most(b), c.is_at_most(d)
  claim if a.sign() >= 0 and c.sign() >= 0 { a.mul(c).is_at_most(b.mul(d)) }
  claim if b.sign() <= 0 and d.sign() <= 0 { b.mul(d).is_at_most(a.mul(c)) }
  claim if a.sign() >= 0 and d.sign() <= 0 { b.mul(c).is_at_most(a.mul(d)) }

  scaled_order(d, a, b)
}

pub proof fn mul_cancels(a: Rational, b: Rational) {
  require b.sign() != 0
  claim a.mul(b).mul(b.inverse()) == a and b.mul(a.mul(b.inverse())) == a

  same_ratio(b.mul(b.inverse()), whole(1), 1, 1)
  mul_regroups(a, b, b.inverse())
  identities(a)
}
