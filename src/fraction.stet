// Exact fractions of any size, which are the ends of intervals.

part fraction_text

import big { Integer }
import ../model/divisors
import ../model/rational { Rational }
import ./euclid

// A fraction is kept in lowest terms with a positive denominator, so that `==` compares values.
pub type Fraction { pub readonly numerator: Integer, pub readonly denominator: Integer }
  claim @denominator.sign() > 0
  claim divisors.gcd(@numerator.value(), @denominator.value()) == 1

Fraction is Equal

// The number that a fraction stands for, which is what claims compare.
pub spec fn Fraction.value(self) -> Rational {
  rational.ratio(@numerator.value(), @denominator.value())
}

// Two fractions are `==` exactly if they stand for the same number.
pub proof fn Fraction.equals_by_value(self, other: Fraction) {
  claim (self == other) == (@value() == other.value())

  @numerator.equals_by_value(other.numerator)
  @denominator.equals_by_value(other.denominator)

  // Being in lowest terms, this fraction has the same terms as its value.
  rational.ratio_in_lowest_terms(@numerator.value(), @denominator.value())

  // So does the other.
  rational.ratio_in_lowest_terms(other.numerator.value(), other.denominator.value())
}

pub fn Fraction.from_int(whole: Int) -> Fraction {
  claim result.value() == rational.whole(whole)

  Fraction { numerator: Integer.from_int(whole), denominator: Integer.from_int(1) }
}

// Returns numerator / denominator, or none if the denominator is zero.
pub fn Fraction.from_ratio(numerator: Int, denominator: Int) -> Fraction? {
  claim (result is none) == (denominator == 0)
  claim if result is some(made) { made.value().is_ratio(numerator, denominator) }

  Fraction.from_big_ratio(Integer.from_int(numerator), Integer.from_int(denominator))
}

// Returns numerator / denominator, or none if the denominator is zero.
pub fn Fraction.from_big_ratio(numerator: Integer, denominator: Integer) -> Fraction? {
  claim (result is none) == (denominator.value() == 0)
  claim if result is some(made) {
    made.value().is_ratio(numerator.value(), denominator.value())
  }

  if denominator.is_zero() { return none }
  if denominator.negative { return in_lowest_terms(numerator.neg(), denominator.neg()) }
  in_lowest_terms(numerator, denominator)
}

fn in_lowest_terms(take numerator: Integer, take denominator: Integer) -> Fraction {
  proved require denominator.value() > 0
  claim result.value() == rational.ratio(numerator.value(), denominator.value()) by {
    rational.equal_ratios(
      result.numerator.value(),
      result.denominator.value(),
      numerator.value(),
      denominator.value(),
    )
  }

  Canceled { top, bottom, .. } = cancel_gcd(numerator, denominator)
  Fraction { numerator: top, denominator: bottom }
}

// What's left of two numbers once their gcd, `common`, is divided out.
data Canceled { top: Integer, bottom: Integer, common: Integer }

fn cancel_gcd(take top: Integer, take bottom: Integer) -> Canceled {
  proved require bottom.value() > 0
  claim result.common.value() > 0 and result.bottom.value() > 0
  claim result.top.value() * result.common.value() == top.value()
  claim result.bottom.value() * result.common.value() == bottom.value()
  claim divisors.gcd(result.top.value(), result.bottom.value()) == 1

  proof divisors.gcd_ignores_sign(top.value(), bottom.value())
  common = euclid.gcd(top.magnitude, bottom.magnitude).to_integer()
  if common.to_int() == 1 { return Canceled { top, bottom, common } }

  proof divisors.canceling_leaves_coprime(top.value(), bottom.value())
  Canceled { top: cancel(top, common), bottom: cancel(bottom, common), common }
}

fn cancel(number: Integer, factor: Integer) -> Integer {
  proved require factor.value() > 0, number.value().floor_mod(factor.value()) == 0
  claim result.value() == number.value().floor_div(factor.value())

  match (number.to_int(), factor.to_int()) {
    (some(small), some(small_factor)) => Integer.from_int(small.floor_div(small_factor))
    else => divide(number, factor).quotient
  }
}

fn divide(number: Integer, divisor: Integer) -> big.Division {
  number.div_rem_floor(divisor) else panic("the divisor is never zero")
}

// Returns -1, 0 or 1, as this fraction is negative, zero or positive.
pub fn Fraction.sign(self) -> Int {
  claim result == @value().sign()

  @numerator.sign()
}

pub fn Fraction.is_at_most(self, other: Fraction) -> Bool {
  claim result == @value().is_at_most(other.value()) by { by_terms(self, other) }

  @numerator.mul(other.denominator).compare(other.numerator.mul(@denominator)) <= 0
}

pub fn Fraction.min(self, other: Fraction) -> Fraction {
  claim result.value() == @value().min(other.value())

  if @is_at_most(other) { self } else { other }
}

pub fn Fraction.max(self, other: Fraction) -> Fraction {
  claim result.value() == @value().max(other.value())

  if @is_at_most(other) { other } else { self }
}

pub fn Fraction.neg(self) -> Fraction {
  claim result.value() == @value().neg() by {
    rational.same_ratio(result.value(), @value().neg(), -@numerator.value(), @denominator.value())
  }

  proof divisors.negation_stays_coprime(@numerator.value(), @denominator.value())
  Fraction { numerator: @numerator.neg(), denominator: @denominator }
}

// With short denominators, it's quickest to reduce a sum or a product afterward. With a long one,
// that would take the gcd of two long numbers, which stalls a running total. So `long_sum` and
// `long_product` cancel beforehand.
fn Fraction.has_short_denominator(self) -> Bool { @denominator.to_int() is not none }

pub fn Fraction.add(self, other: Fraction) -> Fraction {
  claim result.value() == @value().add(other.value()) by { by_terms(self, other) }

  if not (@has_short_denominator() and other.has_short_denominator()) {
    return long_sum(self, other)
  }

  numerator = @numerator.mul(other.denominator).add(other.numerator.mul(@denominator))
  in_lowest_terms(numerator, @denominator.mul(other.denominator))
}

// Only a factor that the denominators share can cancel.
fn long_sum(x: Fraction, y: Fraction) -> Fraction {
  spec a = x.numerator.value()
  spec b = x.denominator.value()
  spec c = y.numerator.value()
  spec d = y.denominator.value()
  claim result.value() == rational.ratio(a * d + c * b, b * d) by {
    rational.equal_ratios(
      result.numerator.value(),
      result.denominator.value(),
      a * d + c * b,
      b * d,
    )
  }

  Canceled { top: of_x, bottom: of_y, common } = cancel_gcd(copy x.denominator, copy y.denominator)
  sum = cancel_gcd(x.numerator.mul(of_y).add(y.numerator.mul(of_x)), common)
  proof divisors.canceled_sum_is_coprime(
    a,
    of_x.value(),
    c,
    of_y.value(),
    sum.top.value(),
    sum.bottom.value(),
    sum.common.value(),
  )
  Fraction { numerator: sum.top, denominator: of_x.mul(of_y.mul(sum.bottom)) }
}

pub fn Fraction.sub(self, other: Fraction) -> Fraction {
  claim result.value() == @value().add(other.value().neg())

  @add(other.neg())
}

pub fn Fraction.mul(self, other: Fraction) -> Fraction {
  claim result.value() == @value().mul(other.value()) by { by_terms(self, other) }

  if not (@has_short_denominator() and other.has_short_denominator()) {
    return long_product(self, other)
  }

  in_lowest_terms(@numerator.mul(other.numerator), @denominator.mul(other.denominator))
}

// Each numerator can only cancel with the other's denominator.
fn long_product(x: Fraction, y: Fraction) -> Fraction {
  spec top = x.numerator.value() * y.numerator.value()
  spec bottom = x.denominator.value() * y.denominator.value()
  claim result.value() == rational.ratio(top, bottom) by {
    rational.equal_ratios(result.numerator.value(), result.denominator.value(), top, bottom)
  }

  left = cancel_gcd(copy x.numerator, copy y.denominator)
  right = cancel_gcd(copy y.numerator, copy x.denominator)
  proof divisors.canceled_product_is_coprime(
    left.top.value(),
    right.bottom.value(),
    right.top.value(),
    left.bottom.value(),
    left.common.value(),
    right.common.value(),
  )
  Fraction { numerator: left.top.mul(right.top), denominator: left.bottom.mul(right.bottom) }
}

// Returns 1 / self, or none if this fraction is zero.
pub fn Fraction.inverse(self) -> Fraction? {
  claim (result is none) == (@value().sign() == 0)
  claim if result is some(inverse) { inverse.value() == @value().inverse() } by {
    if result is some(inverse) {
      rational.same_ratio(
        inverse.value(),
        @value().inverse(),
        @denominator.value(),
        @numerator.value(),
      )
    }
  }

  if @numerator.is_zero() { return none }

  // The terms have no common factor, so there's nothing to cancel.
  proof divisors.swapping_stays_coprime(@numerator.value(), @denominator.value())
  Fraction { numerator: @denominator.mul_int(@sign()), denominator: @numerator.abs() }
}

// Returns none if the divisor is zero.
pub fn Fraction.div(self, divisor: Fraction) -> Fraction? {
  claim (result is none) == (divisor.value().sign() == 0)
  claim if result is some(quotient) { quotient.value() == @value().mul(divisor.value().inverse()) }

  @mul(try divisor.inverse())
}

// Two fractions' values can be compared, added and multiplied by their numerators and denominators.
proof fn by_terms(x: Fraction, y: Fraction) {
  spec a = x.numerator.value()
  spec b = x.denominator.value()
  spec c = y.numerator.value()
  spec d = y.denominator.value()
  claim x.value().is_at_most(y.value()) == (a * d <= c * b)
  claim x.value().add(y.value()) == rational.ratio(a * d + c * b, b * d)
  claim x.value().mul(y.value()) == rational.ratio(a * c, b * d)

  rational.arithmetic_of_ratios(a, b, c, d)  // This gives the sum and the product.
}
