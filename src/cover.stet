// Chooses the fewest shims whose reaches cover all of the possible readings, or finds the gaps.

import ../model/ends { Ends }
import ../model/rational { Rational }
import ./fraction { Fraction }
import ./interval { Interval }

// The two ends of each unbroken stretch of possible readings that no shim suits, lowest first. A
// shim may suit an end itself, so one gap can start where another ends.
pub data Gaps { gaps: List<Interval> }

Gaps is Shown {
  fn text(self) -> Text {
    stretches = @gaps.map(gap => "from {gap.start} to {gap.end}")
    "no shim suits the readings {stretches.join(", or ")}"
  }
}

// Some readings, and the position in the stock of a shim that suits them.
pub data Choice { readings: Interval, position: Size }

spec fn Choice.range(self) -> Ends { @readings.value() }

pub spec fn ranges(choices: [Choice]) -> [Ends] { choices.map(choice => choice.readings.value()) }

fn is_below(a: Fraction, b: Fraction) -> Bool {
  claim result == not b.value().is_at_most(a.value())

  not b.is_at_most(a)
}

// Splits the readings among the fewest shims, lowest first.
pub fn cover(readings: Interval, reaches: [Interval]) -> List<Choice> fails Gaps {
  proved require readings.value().is_forward()
  proved require every reach in reaches { readings.value().includes(reach.value()) }
  claim if succeeds { readings.value().is_split_into(ranges(result)) }
  claim if succeeds {
    every choice in result {
      choice.position < reaches.size
        and reaches[choice.position].value().includes(choice.readings.value())
    }
  }

  candidates = candidates_by_start(reaches)
  if candidates.is_empty() { fail Gaps { gaps: [readings] } }

  gaps = find_gaps(readings, candidates)
  if not gaps.is_empty() { fail Gaps { gaps } }
  choose(readings, candidates)
}

spec fn Choice.is_from(self, reaches: [Interval]) -> Bool {
  @position < reaches.size and @range() == reaches[@position].value() and @range().is_forward()
}

// Returns the whole reach of each shim that suits any reading, in order of their starts.
fn candidates_by_start(reaches: [Interval]) -> List<Choice> {
  claim every candidate in result { candidate.is_from(reaches) }

  var candidates = List<Choice>()
  for position, reach in reaches {
    invariant every candidate in candidates { candidate.is_from(reaches) }

    if not reach.is_reversed() { candidates.push(Choice { readings: reach, position }) }
  }

  candidates.sort_with((a, b) => is_below(a.readings.start, b.readings.start))
  candidates
}

// The highest reading that any of the candidates reaches, or else the lowest possible one.
spec fn highest(readings: Ends, candidates: [Choice]) -> Rational {
  last = candidates.last() else return readings.start
  highest(readings, candidates[..candidates.size - 1]).max(last.range().end)
}

// Whether each candidate starts at a reading that those before it reach.
spec fn are_linked(readings: Ends, candidates: [Choice]) -> Bool {
  every i in 0..candidates.size {
    candidates[i].range().start.is_at_most(highest(readings, candidates[..i]))
  }
}

fn find_gaps(readings: Interval, candidates: [Choice]) -> List<Interval> {
  claim if result.is_empty() {
    are_linked(readings.value(), candidates)
      and readings.end.value().is_at_most(highest(readings.value(), candidates))
  }

  var gaps = List<Interval>(), reached = readings.start
  for at, candidate in candidates {
    invariant reached.value() == highest(readings.value(), candidates[..at])
    invariant if gaps.is_empty() { are_linked(readings.value(), candidates[..at]) }

    reach = candidate.readings
    if is_below(reached, reach.start) { gaps.push(Interval(reached, reach.start)) }
    reached = reached.max(reach.end)
  }

  if is_below(reached, readings.end) { gaps.push(Interval(reached, readings.end)) }
  gaps
}

// Whether this shim suits a higher reading than the other, or ties and is earlier in the stock.
fn Choice.beats(self, other: Choice) -> Bool {
  claim if result {
    other.range().end.is_at_most(@range().end)
  } else {
    @range().end.is_at_most(other.range().end)
  }

  if @readings.end == other.readings.end { return @position < other.position }
  is_below(other.readings.end, @readings.end)
}

spec fn Choice.is_part_of(self, candidates: [Choice]) -> Bool {
  opaque

  any candidate in candidates {
    candidate.position == @position and candidate.range().includes(@range())
  }
}

// Returns the row that a candidate makes, if it's used from `start` to the end of its reach.
fn Choice.from(self, start: Fraction) -> Choice {
  Choice { readings: Interval(start, @readings.end), position: @position }
}

// The candidates leave no gaps, so one pass over them finds every row.
fn choose(readings: Interval, candidates: [Choice]) -> List<Choice> {
  spec all = readings.value()
  proved require candidates.size > 0
  proved require every candidate in candidates {
    candidate.range().is_forward() and all.includes(candidate.range())
  }

  proved require are_linked(all, candidates), all.end.is_at_most(highest(all, candidates))
  claim all.is_split_into(ranges(result))
  claim every choice in result { choice.is_part_of(candidates) }

  var chosen = List<Choice>(), start = readings.start, best = candidates[0]
  for at, candidate in candidates {
    invariant candidates.has(best) and best.range().has(start.value())
    invariant highest(all, candidates[..at]).is_at_most(best.range().end)
    invariant every choice in chosen { choice.is_part_of(candidates) }
    invariant ends.lead(all.start, ranges(chosen), start.value())

    // From here on, no candidate suits this row's start, so the best so far takes the row.
    if is_below(start, candidate.readings.start) {
      if readings.end.is_at_most(best.readings.end) { break }
      proof adds_a_row(all.start, chosen, best, start, candidates)
      chosen.push(best.from(start))
      start = best.readings.end
    }

    if candidate.beats(best) { best = candidate }
  }

  prove best.range().end == all.end
  proof adds_a_row(all.start, chosen, best, start, candidates)
  chosen.push(best.from(start))
  chosen
}

proof fn adds_a_row(
  lowest: Rational,
  chosen: [Choice],
  best: Choice,
  start: Fraction,
  candidates: [Choice],
) {
  require candidates.has(best), best.range().has(start.value())
  require ends.lead(lowest, ranges(chosen), start.value())
  claim best.from(start).is_part_of(candidates)
  claim ends.lead(lowest, ranges(chosen + [best.from(start)]), best.range().end)

  unfold best.from(start).is_part_of(candidates)
  ends.one_more_piece(lowest, ranges(chosen), best.from(start).range())
}
