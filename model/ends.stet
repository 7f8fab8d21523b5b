// Intervals as mathematics has them, for claims to use. None of this is compiled.

import ./rational { Rational }

pub spec data Ends { start: Rational, end: Rational }

pub spec fn point(number: Rational) -> Ends { Ends { start: number, end: number } }

pub spec fn Ends.add(self, other: Ends) -> Ends {
  Ends { start: @start.add(other.start), end: @end.add(other.end) }
}

pub spec fn Ends.includes(self, inner: Ends) -> Bool {
  @start.is_at_most(inner.start) and inner.end.is_at_most(@end)
}

pub proof fn sums_keep_inclusion(x: Ends, inner_x: Ends, y: Ends, inner_y: Ends) {
  claim if x.includes(inner_x) and y.includes(inner_y) { x.add(y).includes(inner_x.add(inner_y)) }

  rational.sums_keep_order(x.start, inner_x.start, y.start, inner_y.start)
  rational.sums_keep_order(inner_x.end, x.end, inner_y.end, y.end)
}
