// Chooses the fewest shims whose reaches cover all of the possible readings, or finds the gaps.

part cover_proofs

import ../model/covers { covers }
import ../model/ends { Ends }
import ../model/rational { Rational }
import ./fraction { Fraction }
import ./interval { Interval, values }

// The two ends of each unbroken stretch of possible readings that no shim suits, lowest first. A
// shim may suit an end itself, so one gap can start where another ends.
pub data Gaps { gaps: List<Interval> }

Gaps is Shown {
  fn text(self) -> Text {
    stretches = @gaps.map(gap => "from {gap.start} to {gap.end}")
    "no shim suits the readings {stretches.join(", or ")}"
  }
}

// Some readings, and the position in the stock of a shim that suits them.
pub data Choice { readings: Interval, position: Size }

spec fn Choice.range(self) -> Ends { @readings.value() }

pub spec fn ranges(choices: [Choice]) -> [Ends] { choices.map(choice => choice.readings.value()) }

fn is_below(a: Fraction, b: Fraction) -> Bool {
  claim result == not b.value().is_at_most(a.value())

  not b.is_at_most(a)
}

// Splits the readings among the fewest shims, lowest first.
pub fn cover(readings: Interval, reaches: [Interval]) -> List<Choice> fails Gaps {
  spec all_reaches = values(reaches)
  proved require readings.value().is_forward()
  proved require every reach in reaches { readings.value().includes(reach.value()) }
  claim if fails { not covers(all_reaches, readings.value()) }
  claim if succeeds {
    covers.are_longest_steps(ranges(result), all_reaches, readings.value())
  }

  claim if succeeds {
    every choice in result {
      choice.position < reaches.size
        and reaches[choice.position].value().includes(choice.readings.value())
    }
  }

  candidates = candidates_by_start(reaches)
  proof candidates_stand_for(candidates, reaches, readings.value())
  if candidates.is_empty() { fail Gaps { gaps: [readings] } }

  gaps = find_gaps(readings, candidates)
  if not gaps.is_empty() { fail Gaps { gaps } }
  chosen = choose(readings, candidates)
  proof unfold ends.lead(readings.start.value(), ranges(chosen), readings.end.value())
  prove every i in 0..chosen.size { ranges(chosen)[i].is_forward() }
  prove every choice in chosen { covers.stop_by(all_reaches, choice.range()) } by {
    longest_of_all(choice, candidates, reaches)
  }

  chosen
}

// Returns the whole reach of each shim that suits any reading, in order of their starts.
fn candidates_by_start(reaches: [Interval]) -> List<Choice> {
  claim every candidate in result { candidate.is_from(reaches) }
  claim has_all_of(result, reaches) and is_by_start(result)

  var candidates = List<Choice>()
  for position, reach in reaches {
    invariant every candidate in candidates { candidate.is_from(reaches) }
    invariant has_all_of(candidates, reaches[..position])

    if not reach.is_reversed() { candidates.push(Choice { readings: reach, position }) }
  }

  candidates.sort_with((a, b) => is_below(a.readings.start, b.readings.start))

  // A proof can't follow a sort through comparisons of big numbers, so the order is checked.
  for at in 1..candidates.size {
    if is_below(candidates[at].readings.start, candidates[at - 1].readings.start) {
      panic("they were just sorted")
    }
  }

  candidates
}

fn find_gaps(readings: Interval, candidates: [Choice]) -> List<Interval> {
  spec is_covered = covers(ranges(candidates), readings.value())
  proved require is_by_start(candidates)
  proved require every candidate in candidates {
    candidate.range().start.is_at_most(readings.end.value())
  }

  claim if is_covered { result.is_empty() }
  claim if result.is_empty() {
    are_linked(readings.value(), candidates)
      and readings.end.value().is_at_most(highest(readings.value(), candidates))
  }

  var gaps = List<Interval>(), reached = readings.start
  for at, candidate in candidates {
    invariant reached.value() == highest(readings.value(), candidates[..at])
    invariant if gaps.is_empty() { are_linked(readings.value(), candidates[..at]) }

    // A gap is only reported if some reading really has no shim.
    invariant if is_covered { gaps.is_empty() }

    reach = candidate.readings
    proof a_jump_leaves_a_gap(readings.value(), candidates, at, reach.start.value())
    if is_below(reached, reach.start) { gaps.push(Interval(reached, reach.start)) }
    reached = reached.max(reach.end)
  }

  proof a_jump_leaves_a_gap(readings.value(), candidates, candidates.size, readings.end.value())
  if is_below(reached, readings.end) { gaps.push(Interval(reached, readings.end)) }
  gaps
}

// Whether this shim suits a higher reading than the other, or ties and is earlier in the stock.
fn Choice.beats(self, other: Choice) -> Bool {
  claim if result {
    other.range().end.is_at_most(@range().end)
  } else {
    @range().end.is_at_most(other.range().end)
  }

  if @readings.end == other.readings.end { return @position < other.position }
  is_below(other.readings.end, @readings.end)
}

// Returns the row that a candidate makes, if it's used from `start` to the end of its reach.
fn Choice.from(self, start: Fraction) -> Choice {
  Choice { readings: Interval(start, @readings.end), position: @position }
}

// The candidates leave no gaps, so one pass over them finds every row.
fn choose(readings: Interval, candidates: [Choice]) -> List<Choice> {
  spec all = readings.value()
  proved require candidates.size > 0
  proved require every candidate in candidates {
    candidate.range().is_forward() and all.includes(candidate.range())
  }

  proved require are_linked(all, candidates), all.end.is_at_most(highest(all, candidates))
  proved require is_by_start(candidates)
  claim all.is_split_into(ranges(result))
  claim every choice in result { choice.is_longest_of(candidates) }
  claim result.size == 1 or every choice in result { not all.end.is_at_most(choice.range().start) }
  claim every choice in result { choice.is_part_of(candidates) }

  var chosen = List<Choice>(), start = readings.start, best = candidates[0]
  for at, candidate in candidates {
    invariant candidates.has(best) and best.range().has(start.value())
    invariant highest(all, candidates[..at]).is_at_most(best.range().end)
    invariant every choice in chosen { choice.is_longest_of(candidates) }
    invariant chosen.is_empty() or not all.end.is_at_most(start.value())
    invariant ends.lead(all.start, ranges(chosen), start.value())

    // From here on, no candidate suits this row's start, so the best so far takes the row.
    if is_below(start, candidate.readings.start) {
      if readings.end.is_at_most(best.readings.end) { break }
      proof adds_a_row(all.start, chosen, best, start, candidates)
      prove best.from(start).is_longest_of(candidates)
      chosen.push(best.from(start))
      start = best.readings.end
    }

    if candidate.beats(best) { best = candidate }
  }

  prove best.range().end == all.end
  proof adds_a_row(all.start, chosen, best, start, candidates)
  chosen.push(best.from(start))
  chosen
}
