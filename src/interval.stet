// Intervals whose ends may be reversed, and Kaucher's arithmetic on them.

part interval_text

import ../model/ends { Ends }
import ../model/rational
import ./fraction { Fraction }

// An interval that runs forward, such as [1, 2], is a quantity that varies freely between its ends.
// One that's reversed, such as [2, 1], is a quantity that can be adjusted to any value between
// them.
pub data Interval { start: Fraction, end: Fraction }

// The numbers that the ends stand for, which is what claims compare.
pub spec fn Interval.value(self) -> Ends { Ends { start: @start.value(), end: @end.value() } }

pub spec fn values(intervals: [Interval]) -> [Ends] { intervals.map(each => each.value()) }

// Two intervals are `==` exactly if their ends stand for the same numbers.
pub proof fn Interval.equals_by_value(self, other: Interval) {
  claim (self == other) == (@value() == other.value())

  @start.equals_by_value(other.start)
  @end.equals_by_value(other.end)
}

pub fn Interval.new(start: Fraction, end: Fraction) -> Interval { Interval { start, end } }

pub fn Interval.from_ints(start: Int, end: Int) -> Interval {
  claim result.value() == Ends { start: rational.whole(start), end: rational.whole(end) }

  Interval(Fraction.from_int(start), Fraction.from_int(end))
}

pub fn Interval.point(value: Fraction) -> Interval {
  claim result.start == value and result.end == value

  Interval(value, value)
}

// Returns center ± radius, which is reversed if the radius is negative.
pub fn Interval.around(center: Fraction, radius: Fraction) -> Interval {
  claim result.start.value() == center.value().add(radius.value().neg())
  claim result.end.value() == center.value().add(radius.value())

  Interval(center.sub(radius), center.add(radius))
}

// A point isn't reversed.
pub fn Interval.is_reversed(self) -> Bool {
  claim result == not @start.value().is_at_most(@end.value())

  not @start.is_at_most(@end)
}

// Returns the smaller end.
pub fn Interval.low(self) -> Fraction {
  claim result.value() == @start.value().min(@end.value())

  @start.min(@end)
}

// Returns the larger end.
pub fn Interval.high(self) -> Fraction {
  claim result.value() == @start.value().max(@end.value())

  @start.max(@end)
}

// Swaps the ends, which turns a variation into an adjustment and back. Kaucher calls it the dual.
pub fn Interval.flip(self) -> Interval {
  claim result.start == @end and result.end == @start

  Interval(@end, @start)
}

// Returns the same ends, with the smaller one first.
pub fn Interval.forward(self) -> Interval {
  claim not result.is_reversed() and (result == self or result == @flip())

  Interval(@low(), @high())
}

// Whether a number is at or between the ends, whichever way they run.
pub fn Interval.touches(self, number: Fraction) -> Bool {
  spec n = number.value()
  spec a = @start.value()
  spec b = @end.value()
  claim result == ((a.is_at_most(n) and n.is_at_most(b)) or (b.is_at_most(n) and n.is_at_most(a)))

  @low().is_at_most(number) and number.is_at_most(@high())
}

// Whether `inner` starts no earlier and ends no later. For forward intervals, that makes it a
// subset. Among reversed ones, the wider adjustment is the inner one, since it meets more
// requirements.
pub fn Interval.includes(self, inner: Interval) -> Bool {
  claim result == @value().includes(inner.value())

  @start.is_at_most(inner.start) and inner.end.is_at_most(@end)
}

// Returns the largest interval that both include. If two forward intervals don't overlap, that's
// the gap between them, reversed.
pub fn Interval.meet(self, other: Interval) -> Interval {
  Interval(@start.max(other.start), @end.min(other.end))
}

// Returns the smallest interval that includes both.
pub fn Interval.join(self, other: Interval) -> Interval {
  Interval(@start.min(other.start), @end.max(other.end))
}

pub fn Interval.add(self, other: Interval) -> Interval {
  claim result.value() == @value().add(other.value())

  Interval(@start.add(other.start), @end.add(other.end))
}

// Adds up a stack of parts. The sum of none is [0, 0].
pub fn Interval.sum(parts: [Interval]) -> Interval {
  spec starts = parts.map(part => part.start.value())
  spec finishes = parts.map(part => part.end.value())
  claim result.start.value() == rational.total(starts)
  claim result.end.value() == rational.total(finishes)

  var total = Interval.from_ints(0, 0)
  for at, part in parts {
    invariant total.start.value() == rational.total(starts[..at])
    invariant total.end.value() == rational.total(finishes[..at])

    total = total.add(part)
  }

  total
}

// Returns the additive inverse, which undoes adding this interval: [1, 2] gives [-1, -2].
pub fn Interval.opposite(self) -> Interval { Interval(@start.neg(), @end.neg()) }

// Returns this interval times -1, which keeps its direction: [1, 2] gives [-2, -1].
pub fn Interval.neg(self) -> Interval {
  claim result.value() == @value().neg()

  @opposite().flip()
}

// This is ordinary interval subtraction, in which the two variations add up, as they do in the
// clearance between a hole and a pin. To undo an addition, add the `opposite`.
pub fn Interval.sub(self, other: Interval) -> Interval {
  claim result.value() == @value().add(other.value().neg())

  @add(other.neg())
}

// Returns end - start, which is negative if the interval is reversed.
pub fn Interval.width(self) -> Fraction {
  claim result.value() == @value().width()

  @end.sub(@start)
}

// Where an interval lies about zero. One that has an end on each side either rises or falls through
// it. An end that is zero goes with the other end.
type Signs = positive | negative | rising | falling

fn Interval.signs(self) -> Signs {
  match (@start.sign(), @end.sign()) {
    (-1, 1) => :rising
    (1, -1) => :falling
    (-1, _) | (_, -1) => :negative
    else => :positive
  }
}

// Returns Kaucher's product. For forward intervals, that's the range of their numbers' products.
pub fn Interval.mul(self, other: Interval) -> Interval {
  claim result.value() == @value().mul(other.value()) by {
    unfold ends.product_start(@value(), other.value())
    unfold ends.product_start(@value().flip(), other.value().flip())
  }

  Interval { start: a, end: b } = self
  Interval { start: c, end: d } = other

  match (@signs(), other.signs()) {
    (:positive, :positive) => Interval(a.mul(c), b.mul(d))
    (:positive, :negative) => Interval(b.mul(c), a.mul(d))
    (:positive, :rising) => Interval(b.mul(c), b.mul(d))
    (:positive, :falling) => Interval(a.mul(c), a.mul(d))

    (:negative, :positive) => Interval(a.mul(d), b.mul(c))
    (:negative, :negative) => Interval(b.mul(d), a.mul(c))
    (:negative, :rising) => Interval(a.mul(d), a.mul(c))
    (:negative, :falling) => Interval(b.mul(d), b.mul(c))

    (:rising, :positive) => Interval(a.mul(d), b.mul(d))
    (:rising, :negative) => Interval(b.mul(c), a.mul(c))
    (:rising, :rising) => Interval(a.mul(d).min(b.mul(c)), a.mul(c).max(b.mul(d)))

    (:falling, :positive) => Interval(a.mul(c), b.mul(c))
    (:falling, :negative) => Interval(b.mul(d), a.mul(d))
    (:falling, :falling) => Interval(a.mul(c).max(b.mul(d)), a.mul(d).min(b.mul(c)))

    // One factor can be adjusted to zero, which cancels all of the other's variation.
    (:rising, :falling) | (:falling, :rising) => Interval.from_ints(0, 0)
  }
}

// A divisor has zero at or between its ends.
pub data TouchesZero { divisor: Interval }

TouchesZero is Shown {
  fn text(self) -> LogLine { "can't divide by {@divisor}, which touches zero" }
}

// Returns the multiplicative inverse, which undoes multiplying by this interval: [2, 4] gives
// [1/2, 1/4].
pub fn Interval.inverse(self) -> Interval fails TouchesZero {
  claim succeeds == @value().avoids_zero()
  claim if succeeds { result.value() == @value().inverse() }

  if @start.sign() * @end.sign() <= 0 { fail TouchesZero { divisor: self } }
  (some(start), some(end)) = (@start.inverse(), @end.inverse()) else panic("neither end is zero")
  Interval { start, end }
}

// This is ordinary interval division, in which the two variations compound. To undo a
// multiplication, multiply by the `inverse`.
pub fn Interval.div(self, divisor: Interval) -> Interval fails TouchesZero {
  claim succeeds == divisor.value().avoids_zero()
  claim if succeeds {
    result.value() == @value().mul(divisor.value().inverse().flip())
  }

  @mul(divisor.inverse().flip())
}
