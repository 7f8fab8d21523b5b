// Chooses the fewest shims whose reaches cover all of the possible readings, or finds the gaps.

part cover_proofs

import ../model/covers { covers }
import ../model/ends { Ends }
import ./fraction { Fraction }
import ./interval { Interval, values }

// The two ends of each unbroken stretch of possible readings that no shim suits, lowest first. A
// shim may suit an end itself, so one gap can start where another ends.
pub data Gaps { gaps: List<Interval> }

Gaps is Shown {
  fn text(self) -> Text {
    stretches = @gaps.map(gap => "from {gap.start} to {gap.end}")
    "no shim suits the readings {stretches.join(", or ")}"
  }
}

// A shim's whole reach, which is all the readings that it suits, and its position in the stock.
data Candidate { reach: Interval, position: Size }

// A finished row: its readings, and the position in the stock of the shim to use for them.
pub data Row { readings: Interval, position: Size }

// The rows' readings, which are the pieces that the possible readings are split into.
pub spec fn pieces_of(rows: [Row]) -> [Ends] { rows.map(row => row.readings.value()) }

fn is_below(a: Fraction, b: Fraction) -> Bool {
  claim result == not b.value().is_at_most(a.value())

  not b.is_at_most(a)
}

// Splits the readings among the fewest shims, lowest first.
pub fn cover(readings: Interval, reaches: [Interval]) -> List<Row> fails Gaps {
  spec all_reaches = values(reaches)
  proved require readings.value().is_forward()
  proved require every reach in reaches { readings.value().includes(reach.value()) }
  claim if fails { not covers(all_reaches, readings.value()) }
  claim if succeeds {
    covers.are_longest_pieces(pieces_of(result), all_reaches, readings.value())
  }

  claim if succeeds {
    every row in result {
      row.position < reaches.size and reaches[row.position].value().includes(row.readings.value())
    }
  }

  candidates = candidates_by_start(reaches)
  proof candidates_stand_for(candidates, reaches, readings.value())
  if candidates.is_empty() { fail Gaps { gaps: [readings] } }

  gaps = find_gaps(readings, candidates)
  if not gaps.is_empty() { fail Gaps { gaps } }
  rows = choose_rows(readings, candidates)
  proof unfold ends.lead(readings.start.value(), pieces_of(rows), readings.end.value())
  prove every i in 0..rows.size { pieces_of(rows)[i].is_forward() }
  prove every row in rows { covers.stop_by(all_reaches, row.piece()) } by {
    longest_of_all(row, candidates, reaches)
  }

  rows
}

// Returns a candidate for each shim that suits any reading, in order of their starts.
fn candidates_by_start(reaches: [Interval]) -> List<Candidate> {
  claim every candidate in result { candidate.matches(reaches) }
  claim has_all_of(result, reaches) and is_by_start(result)

  var candidates = List<Candidate>()
  for position, reach in reaches {
    // Each candidate so far stands for a shim in the stock.
    invariant every candidate in candidates { candidate.matches(reaches) }

    // No shim that suits a reading has been skipped.
    invariant has_all_of(candidates, reaches[..position])

    if not reach.is_reversed() { candidates.push(Candidate { reach, position }) }
  }

  candidates.sort_with((a, b) => is_below(a.reach.start, b.reach.start))

  // A proof can't follow a sort through comparisons of big numbers, so the order is checked.
  for at in 1..candidates.size {
    if is_below(candidates[at].reach.start, candidates[at - 1].reach.start) {
      panic("they were just sorted")
    }
  }

  candidates
}

fn find_gaps(readings: Interval, candidates: [Candidate]) -> List<Interval> {
  spec is_covered = covers(reaches_of(candidates), readings.value())
  proved require is_by_start(candidates)
  proved require every candidate in candidates {
    candidate.reach.value().start.is_at_most(readings.end.value())
  }

  claim if is_covered { result.is_empty() }
  claim if result.is_empty() {
    are_linked(readings.value(), candidates)
      and readings.end.value().is_at_most(highest(readings.value(), candidates))
  }

  var gaps = List<Interval>(), reached = readings.start
  for at, candidate in candidates {
    invariant reached.value() == highest(readings.value(), candidates[..at])
    invariant if gaps.is_empty() { are_linked(readings.value(), candidates[..at]) }

    // A gap is only reported if some reading really has no shim.
    invariant if is_covered { gaps.is_empty() }

    reach = candidate.reach
    proof a_jump_leaves_a_gap(readings.value(), candidates, at, reach.start.value())
    if is_below(reached, reach.start) { gaps.push(Interval(reached, reach.start)) }
    reached = reached.max(reach.end)
  }

  proof a_jump_leaves_a_gap(readings.value(), candidates, candidates.size, readings.end.value())
  if is_below(reached, readings.end) { gaps.push(Interval(reached, readings.end)) }
  gaps
}

// Whether this shim suits a higher reading than the other, or ties and is earlier in the stock.
fn Candidate.beats(self, other: Candidate) -> Bool {
  claim if result {
    other.reach.value().end.is_at_most(@reach.value().end)
  } else {
    @reach.value().end.is_at_most(other.reach.value().end)
  }

  if @reach.end == other.reach.end { return @position < other.position }
  is_below(other.reach.end, @reach.end)
}

// Returns the row that a candidate makes, if it's used from `start` to the end of its reach.
fn Candidate.row_from(self, start: Fraction) -> Row {
  Row { readings: Interval(start, @reach.end), position: @position }
}

// The candidates leave no gaps, so one pass over them finds every row.
fn choose_rows(readings: Interval, candidates: [Candidate]) -> List<Row> {
  spec all = readings.value()
  proved require candidates.size > 0
  proved require every candidate in candidates {
    candidate.reach.value().is_forward() and all.includes(candidate.reach.value())
  }

  proved require are_linked(all, candidates), all.end.is_at_most(highest(all, candidates))
  proved require is_by_start(candidates)
  claim all.is_split_into(pieces_of(result))
  claim every row in result { row.is_longest_of(candidates) }
  claim result.size == 1 or every row in result { not all.end.is_at_most(row.piece().start) }
  claim every row in result { row.is_part_of(candidates) }

  var rows = List<Row>(), start = readings.start, best = candidates[0]
  for at, candidate in candidates {
    invariant candidates.has(best) and best.reach.value().has(start.value())
    invariant highest(all, candidates[..at]).is_at_most(best.reach.value().end)
    invariant every row in rows { row.is_longest_of(candidates) }
    invariant rows.is_empty() or not all.end.is_at_most(start.value())
    invariant ends.lead(all.start, pieces_of(rows), start.value())

    // From here on, no candidate suits this row's start, so the best so far takes the row.
    if is_below(start, candidate.reach.start) {
      if readings.end.is_at_most(best.reach.end) { break }
      proof adds_a_row(all.start, rows, best, start, candidates)
      prove best.row_from(start).is_longest_of(candidates)
      rows.push(best.row_from(start))
      start = best.reach.end
    }

    if candidate.beats(best) { best = candidate }
  }

  prove best.reach.value().end == all.end
  proof adds_a_row(all.start, rows, best, start, candidates)
  rows.push(best.row_from(start))
  rows
}
