// The terms and lemmas that the proofs in cover.stet use. None of this is compiled.

part of cover

import ../model/covers { covers }
import ../model/ends { Ends }
import ../model/rational { Rational }
import ./fraction { Fraction }
import ./interval { Interval, values }

// Whether this is the whole reach of the shim at its position, and has some reading.
spec fn Choice.is_from(self, reaches: [Interval]) -> Bool {
  @position < reaches.size and @range() == reaches[@position].value() and @range().is_forward()
}

spec fn has_all_of(candidates: [Choice], reaches: [Interval]) -> Bool {
  every reach in reaches {
    if reach.value().is_forward() {
      any candidate in candidates { candidate.range() == reach.value() }
    }
  }
}

spec fn is_by_start(candidates: [Choice]) -> Bool {
  every j in 0..candidates.size {
    every i in 0..j {
      candidates[i].range().start.is_at_most(candidates[j].range().start)
    }
  }
}

proof fn candidates_stand_for(candidates: [Choice], reaches: [Interval], readings: Ends) {
  require has_all_of(candidates, reaches), readings.is_forward()
  claim if covers(values(reaches), readings) {
    candidates.size > 0 and covers(ranges(candidates), readings)
  }

  unfold covers(values(reaches), readings)
  unfold covers(ranges(candidates), readings)
}

// The highest reading that any of the candidates reaches, or else the lowest possible one.
spec fn highest(readings: Ends, candidates: [Choice]) -> Rational {
  claim readings.start.is_at_most(result)
  claim every candidate in candidates { candidate.range().end.is_at_most(result) }

  last = candidates.last() else return readings.start
  highest(readings, candidates[..candidates.size - 1]).max(last.range().end)
}

// Whether each candidate starts at a reading that those before it reach.
spec fn are_linked(readings: Ends, candidates: [Choice]) -> Bool {
  every i in 0..candidates.size {
    candidates[i].range().start.is_at_most(highest(readings, candidates[..i]))
  }
}

// If the candidates from `at` on start no earlier than `limit`, which is above all that the others
// reach, then none has the readings in between.
proof fn a_jump_leaves_a_gap(readings: Ends, candidates: [Choice], at: Int, limit: Rational) {
  require 0 <= at <= candidates.size, limit.is_at_most(readings.end)
  require every i in at..candidates.size { limit.is_at_most(candidates[i].range().start) }

  spec reached = highest(readings, candidates[..at])
  claim limit.is_at_most(reached) or not covers(ranges(candidates), readings)

  if not limit.is_at_most(reached) {
    missed = rational.between(reached, limit)
    prove readings.has(missed)
    prove every i, candidate in candidates { not candidate.range().has(missed) } by { cases i < at }
    unfold covers(ranges(candidates), readings)
  }
}

// Whether this row's readings are within the reach of a candidate at its position.
spec fn Choice.is_part_of(self, candidates: [Choice]) -> Bool {
  opaque

  any candidate in candidates {
    candidate.position == @position and candidate.range().includes(@range())
  }
}

// Whether no candidate that starts by this row's start goes past its end.
spec fn Choice.is_longest_of(self, candidates: [Choice]) -> Bool {
  every candidate in candidates {
    if candidate.range().start.is_at_most(@range().start) {
      candidate.range().end.is_at_most(@range().end)
    }
  }
}

proof fn longest_of_all(choice: Choice, candidates: [Choice], reaches: [Interval]) {
  require choice.is_longest_of(candidates), has_all_of(candidates, reaches)
  claim if choice.range().is_forward() { covers.stop_by(values(reaches), choice.range()) }
}

proof fn adds_a_row(
  lowest: Rational,
  chosen: [Choice],
  best: Choice,
  start: Fraction,
  candidates: [Choice],
) {
  require candidates.has(best), best.range().has(start.value())
  require ends.lead(lowest, ranges(chosen), start.value())
  claim best.from(start).is_part_of(candidates)
  claim ends.lead(lowest, ranges(chosen + [best.from(start)]), best.range().end)

  ends.one_more_piece(lowest, ranges(chosen), best.from(start).range())
}
