// The greatest common divisor of two numbers of any size. `big` has one too, but it isn't proved,
// and `==` on fractions is only right if they're in lowest terms.

import big { Integer, Nat }
import ../model/divisors

pub fn gcd(first: Nat, second: Nat) -> Nat {
  claim result.value() == divisors.gcd(first.value(), second.value())
  claim terminates

  if (first.to_u64(), second.to_u64()) is (some(a), some(b)) { return Nat.from_u64(word_gcd(a, b)) }

  var a = first.to_integer(), b = second.to_integer()
  while not b.is_zero() {
    invariant divisors.gcd(a.value(), b.value()) == divisors.gcd(first.value(), second.value())
    decreases b.value()

    if (a.to_i128(), b.to_i128()) is (some(x), some(y)) {
      return Integer.from_i128(two_word_gcd(x, y)).magnitude
    }

    (a, b) = skip_ahead(a, b) else {
      division = a.div_rem_floor(b) else panic("b isn't zero")
      (b, division.remainder)
    }
  }

  a.magnitude
}

fn word_gcd(first: u64, second: u64) -> u64 {
  claim result == divisors.gcd(first, second)

  var a = first, b = second
  while b != 0 { (a, b) = (b, a % b) }

  a
}

fn two_word_gcd(first: i128, second: i128) -> i128 {
  proved require first >= 0 and second >= 0
  claim result == divisors.gcd(first, second)
  claim never panics

  var a = first, b = second
  while b > u64.max_value() {
    decreases (a + b, b)

    quotient = rough_quotient(a, b)
    proof divisors.reversible_steps_keep_gcd(a, b, quotient, 1, 1, 0)
    (a, b) = (b, take_away(a, b, quotient))
  }

  if b == 0 { a } else { word_gcd(u64(b), u64(a % b)) }
}

// This is Lehmer's method, which takes dozens of Euclid's steps in one pass over the numbers. It
// returns a pair with the same gcd and a smaller second number, or none if it can't find one.
fn skip_ahead(a: Integer, b: Integer) -> (Integer, Integer)? {
  proved require a.value() >= 0 and b.value() >= 0
  claim if result is some((x, y)) {
    x.value() >= 0
      and 0 <= y.value() < b.value()
      and divisors.gcd(x.value(), y.value()) == divisors.gcd(a.value(), b.value())
  }

  shift = max(max(a.magnitude.bit_length(), b.magnitude.bit_length()) - 127, 0)
  Steps { p, q, r, s } = guess_steps(try a.shr(shift).to_i128(), try b.shr(shift).to_i128())
  if q == 0 { return none }  // No step was taken, since b is much the smaller.

  x = distance(a.mul_int(s), b.mul_int(q))
  y = distance(b.mul_int(p), a.mul_int(r))
  if y.compare(b) >= 0 { return none }

  proof divisors.reversible_steps_keep_gcd(a.value(), b.value(), p, q, r, s)
  (x, y)
}

fn distance(a: Integer, b: Integer) -> Integer {
  claim result.value() == max(a.value() - b.value(), b.value() - a.value())

  if a.compare(b) < 0 { b.sub(a) } else { a.sub(b) }
}

// Steps that lead from (a, b) to (x, y), where a = p × x + q × y and b = r × x + s × y.
// They can be undone in whole numbers, so even a wrong guess keeps the gcd.
type Steps { p: Int, q: Int, r: Int, s: Int }
  claim @p * @s - @q * @r == 1 or @p * @s - @q * @r == -1

// Runs Euclid's algorithm on two numbers' leading bits, until half of those are used up.
fn guess_steps(a: i128, b: i128) -> Steps {
  proved require a >= 0 and b >= 0
  claim never panics

  var x = a, y = b, steps = Steps { p: 1, q: 0, r: 0, s: 1 }
  while y > u64.max_value() {
    invariant x >= 0 and y >= 0 and steps.p >= 0 and steps.q >= 0 and steps.r >= 0 and steps.s >= 0
    invariant a == steps.p * x + steps.q * y and b == steps.r * x + steps.s * y
    decreases (x + y, y)

    Steps { p, q, r, s } = steps
    quotient = rough_quotient(x, y)
    prove (p * quotient + q) * y <= a and (r * quotient + s) * y <= b
    steps = Steps { p: p * quotient + q, q: p, r: r * quotient + s, s: r }
    (x, y) = (y, take_away(x, y, quotient))
  }

  steps
}

// Dividing the high words is much faster than dividing i128s. The answer may be too small, and then
// later steps take away the rest.
fn rough_quotient(x: i128, y: i128) -> Int {
  proved require x >= 0 and y > u64.max_value()
  claim result >= 0 and y * result <= x and (result == 0) == (x < y)

  if x < y { 0 } else { max(Int(u64(x >> 64) / (u64(y >> 64) + 1)), 1) }
}

// This never wraps. The plain operators' guards on an i128 would slow the loops that call it.
fn take_away(x: i128, y: i128, times: Int) -> i128 {
  proved require 0 <= y * times <= x
  claim result == x - y * times

  x -% y *% i128(times)
}
