// The terms and lemmas that the proofs in cover.stet use. None of this is compiled.

part of cover

import ../model/covers { covers }
import ../model/ends { Ends }
import ../model/rational { Rational }
import ./fraction { Fraction }
import ./interval { Interval, values }

spec fn Row.piece(self) -> Ends { @readings.value() }

spec fn reaches_of(candidates: [Candidate]) -> [Ends] {
  candidates.map(candidate => candidate.reach.value())
}

// Whether this has the reach of the shim at its position, and that has some reading.
spec fn Candidate.matches(self, reaches: [Interval]) -> Bool {
  @position < reaches.size
    and @reach.value() == reaches[@position].value()
    and @reach.value().is_forward()
}

spec fn has_all_of(candidates: [Candidate], reaches: [Interval]) -> Bool {
  every reach in reaches {
    if reach.value().is_forward() {
      any candidate in candidates { candidate.reach.value() == reach.value() }
    }
  }
}

spec fn is_by_start(candidates: [Candidate]) -> Bool {
  every j in 0..candidates.size {
    every i in 0..j {
      candidates[i].reach.value().start.is_at_most(candidates[j].reach.value().start)
    }
  }
}

proof fn candidates_stand_for(candidates: [Candidate], reaches: [Interval], readings: Ends) {
  require has_all_of(candidates, reaches), readings.is_forward()
  claim if covers(values(reaches), readings) {
    candidates.size > 0 and covers(reaches_of(candidates), readings)
  }

  unfold covers(values(reaches), readings)
  unfold covers(reaches_of(candidates), readings)
}

// The highest reading that any of the candidates reaches, or else the lowest possible one.
spec fn highest(readings: Ends, candidates: [Candidate]) -> Rational {
  claim readings.start.is_at_most(result)
  claim every candidate in candidates { candidate.reach.value().end.is_at_most(result) }

  last = candidates.last() else return readings.start
  highest(readings, candidates[..candidates.size - 1]).max(last.reach.value().end)
}

// Whether each candidate starts at a reading that those before it reach.
spec fn are_linked(readings: Ends, candidates: [Candidate]) -> Bool {
  every i in 0..candidates.size {
    candidates[i].reach.value().start.is_at_most(highest(readings, candidates[..i]))
  }
}

// If the candidates from `at` on start no earlier than `limit`, which is above all that the others
// reach, then none has the readings in between.
proof fn a_jump_leaves_a_gap(readings: Ends, candidates: [Candidate], at: Int, limit: Rational) {
  require 0 <= at <= candidates.size, limit.is_at_most(readings.end)
  require every i in at..candidates.size { limit.is_at_most(candidates[i].reach.value().start) }

  spec reached = highest(readings, candidates[..at])
  claim limit.is_at_most(reached) or not covers(reaches_of(candidates), readings)

  if not limit.is_at_most(reached) {
    missed = rational.between(reached, limit)
    prove every i, candidate in candidates { not candidate.reach.value().has(missed) } by {
      cases i < at
    }

    unfold covers(reaches_of(candidates), readings)
  }
}

// Whether this row's readings are within the reach of a candidate at its position.
spec fn Row.is_part_of(self, candidates: [Candidate]) -> Bool {
  opaque

  any candidate in candidates {
    candidate.position == @position and candidate.reach.value().includes(@piece())
  }
}

// Whether no candidate that starts by this row's start goes past its end.
spec fn Row.is_longest_of(self, candidates: [Candidate]) -> Bool {
  every candidate in candidates {
    if candidate.reach.value().start.is_at_most(@piece().start) {
      candidate.reach.value().end.is_at_most(@piece().end)
    }
  }
}

proof fn longest_of_all(row: Row, candidates: [Candidate], reaches: [Interval]) {
  require row.is_longest_of(candidates), has_all_of(candidates, reaches)
  claim if row.piece().is_forward() { covers.stop_by(values(reaches), row.piece()) }
}

proof fn adds_a_row(
  lowest: Rational,
  rows: [Row],
  best: Candidate,
  start: Fraction,
  candidates: [Candidate],
) {
  require candidates.has(best), best.reach.value().has(start.value())
  require ends.lead(lowest, pieces_of(rows), start.value())
  claim best.row_from(start).is_part_of(candidates)
  claim ends.lead(lowest, pieces_of(rows + [best.row_from(start)]), best.reach.value().end)

  ends.one_more_piece(lowest, pieces_of(rows), best.row_from(start).piece())
}
