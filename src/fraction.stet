// Exact fractions of any size, which are the ends of intervals.

part fraction_text

import big { Integer }

// A fraction is kept in lowest terms with a positive denominator, so that `==` compares values.
pub type Fraction { pub readonly numerator: Integer, pub readonly denominator: Integer }

Fraction is Equal

pub fn Fraction.from_int(whole: Int) -> Fraction {
  Fraction { numerator: Integer.from_int(whole), denominator: Integer.from_int(1) }
}

// Returns numerator / denominator, or none if the denominator is zero.
pub fn Fraction.from_ratio(numerator: Int, denominator: Int) -> Fraction? {
  Fraction.from_big_ratio(Integer.from_int(numerator), Integer.from_int(denominator))
}

// Returns numerator / denominator, or none if the denominator is zero.
pub fn Fraction.from_big_ratio(numerator: Integer, denominator: Integer) -> Fraction? {
  if denominator.is_zero() { return none }
  if denominator.negative { return in_lowest_terms(numerator.neg(), denominator.neg()) }
  in_lowest_terms(numerator, denominator)
}

// The denominator has to be positive.
fn in_lowest_terms(numerator: Integer, denominator: Integer) -> Fraction {
  common = numerator.magnitude.gcd(denominator.magnitude).to_integer()
  Fraction {
    numerator: divide(numerator, common).quotient,
    denominator: divide(denominator, common).quotient,
  }
}

fn divide(number: Integer, divisor: Integer) -> big.Division {
  number.div_rem_floor(divisor) else panic("the divisor is never zero")
}

// Returns -1, 0 or 1, as this fraction is negative, zero or positive.
pub fn Fraction.sign(self) -> Int { @numerator.sign() }

pub fn Fraction.is_at_most(self, other: Fraction) -> Bool {
  @numerator.mul(other.denominator).compare(other.numerator.mul(@denominator)) <= 0
}

pub fn Fraction.min(self, other: Fraction) -> Fraction {
  if @is_at_most(other) { self } else { other }
}

pub fn Fraction.max(self, other: Fraction) -> Fraction {
  if @is_at_most(other) { other } else { self }
}

pub fn Fraction.neg(self) -> Fraction {
  Fraction { numerator: @numerator.neg(), denominator: @denominator }
}

pub fn Fraction.add(self, other: Fraction) -> Fraction {
  numerator = @numerator.mul(other.denominator).add(other.numerator.mul(@denominator))
  in_lowest_terms(numerator, @denominator.mul(other.denominator))
}

pub fn Fraction.sub(self, other: Fraction) -> Fraction { @add(other.neg()) }

pub fn Fraction.mul(self, other: Fraction) -> Fraction {
  in_lowest_terms(@numerator.mul(other.numerator), @denominator.mul(other.denominator))
}

// Returns 1 / self, or none if this fraction is zero.
pub fn Fraction.inverse(self) -> Fraction? { Fraction.from_big_ratio(@denominator, @numerator) }

// Returns none if the divisor is zero.
pub fn Fraction.div(self, divisor: Fraction) -> Fraction? { @mul(try divisor.inverse()) }
