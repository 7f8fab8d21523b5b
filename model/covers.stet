// Covering an interval with some ranges, and how many that takes. None of this is compiled.

import ./ends { Ends }
import ./rational { Rational }

pub spec fn covers(ranges: [Ends], whole: Ends) -> Bool {
  opaque

  every number: Rational {
    if whole.has(number) {
      any range in ranges { range.has(number) }
    }
  }
}

pub proof fn pieces_cover(whole: Ends, pieces: [Ends], number: Rational) {
  require whole.is_split_into(pieces), whole.has(number)
  claim any piece in pieces { piece.has(number) }

  at = pieces.find_where(piece => number.is_at_most(piece.end)) else pieces.size
  ends.first_piece_with(whole, pieces, number, at)
}

// Whether no range that starts by the step's start goes past the step's end.
pub spec fn stop_by(ranges: [Ends], step: Ends) -> Bool {
  every range in ranges {
    if range.start.is_at_most(step.start) { range.end.is_at_most(step.end) }
  }
}

// Returns a number that's above `number` by so little that no range starts in between.
spec fn just_above(number: Rational, limit: Rational, ranges: [Ends]) -> Rational {
  opaque

  require not limit.is_at_most(number)
  claim not result.is_at_most(number) and result.is_at_most(limit)
  claim every range in ranges {
    if range.start.is_at_most(result) { range.start.is_at_most(number) }
  }

  last = ranges.last() else return limit
  above = just_above(number, limit, ranges[..ranges.size - 1])
  if last.start.is_at_most(number) {
    above
  } else {
    above.min(rational.between(number, last.start))
  }
}

pub spec fn ended_by(ranges: [Ends], number: Rational) -> Int {
  ranges.count(range => range.end.is_at_most(number))
}

// Some range has to go on from the step's start, and it ends within the step.
pub proof fn each_step_takes_a_range(ranges: [Ends], whole: Ends, step: Ends) {
  require covers(ranges, whole), stop_by(ranges, step)
  require whole.start.is_at_most(step.start), not whole.end.is_at_most(step.start)
  claim not step.end.is_at_most(step.start)
  claim ended_by(ranges, step.start) < ended_by(ranges, step.end)

  above = just_above(step.start, whole.end, ranges)
  prove any range in ranges { range.has(above) }
}

// Whether the steps split the interval, none is wasted, and no range would have gone further.
pub spec fn are_longest_steps(steps: [Ends], ranges: [Ends], whole: Ends) -> Bool {
  whole.is_split_into(steps)
    and (every step in steps { stop_by(ranges, step) })
    and (steps.size == 1 or every step in steps { not whole.end.is_at_most(step.start) })
}

proof fn first_steps_take_ranges(steps: [Ends], ranges: [Ends], whole: Ends, last: Int) {
  require covers(ranges, whole), are_longest_steps(steps, ranges, whole)
  require steps.size > 1, 0 <= last < steps.size
  claim whole.start.is_at_most(steps[last].end) and ended_by(ranges, steps[last].end) > last

  unfold ends.lead(whole.start, steps, whole.end)
  if last > 0 { first_steps_take_ranges(steps, ranges, whole, last - 1) }
  each_step_takes_a_range(ranges, whole, steps[last])
}

pub proof fn longest_steps_are_fewest(steps: [Ends], ranges: [Ends], whole: Ends) {
  require whole.is_forward(), covers(ranges, whole), are_longest_steps(steps, ranges, whole)
  claim steps.size <= ranges.size

  if steps.size > 1 {
    first_steps_take_ranges(steps, ranges, whole, steps.size - 1)
  }
}
