// Chooses the fewest shims whose reaches cover all of the possible readings, or finds the gaps.

import ./fraction { Fraction }
import ./interval { Interval }

// The two ends of each unbroken stretch of possible readings that no shim suits, lowest first. A
// shim may suit an end itself, so one gap can start where another ends.
pub data Gaps { gaps: List<Interval> }

Gaps is Shown {
  fn text(self) -> Text {
    stretches = @gaps.map(gap => "from {gap.start} to {gap.end}")
    "no shim suits the readings {stretches.join(", or ")}"
  }
}

// Some readings, and the position in the stock of a shim that suits them.
pub data Choice { readings: Interval, position: Size }

fn is_below(a: Fraction, b: Fraction) -> Bool { not b.is_at_most(a) }

// Splits the readings among the fewest shims, lowest first. Each shim's reach has to be reversed,
// or else within the readings.
pub fn cover(readings: Interval, reaches: [Interval]) -> List<Choice> fails Gaps {
  candidates = candidates_by_start(reaches)
  if candidates.is_empty() { fail Gaps { gaps: [readings] } }

  gaps = find_gaps(readings, candidates)
  if not gaps.is_empty() { fail Gaps { gaps } }
  choose(readings, candidates)
}

// Returns the whole reach of each shim that suits any reading, in order of their starts.
fn candidates_by_start(reaches: [Interval]) -> List<Choice> {
  var candidates = List<Choice>()
  for position, reach in reaches {
    if not reach.is_reversed() { candidates.push(Choice { readings: reach, position }) }
  }

  candidates.sort_with((a, b) => is_below(a.readings.start, b.readings.start))
  candidates
}

fn find_gaps(readings: Interval, candidates: [Choice]) -> List<Interval> {
  var gaps = List<Interval>(), reached = readings.start
  for candidate in candidates {
    reach = candidate.readings
    if is_below(reached, reach.start) { gaps.push(Interval(reached, reach.start)) }
    reached = reached.max(reach.end)
  }

  if is_below(reached, readings.end) { gaps.push(Interval(reached, readings.end)) }
  gaps
}

// Whether this shim suits a higher reading than the other, or ties and is earlier in the stock.
fn Choice.beats(self, other: Choice) -> Bool {
  if @readings.end == other.readings.end { return @position < other.position }
  is_below(other.readings.end, @readings.end)
}

// The candidates leave no gaps, so one pass over them finds every row.
fn choose(readings: Interval, candidates: [Choice]) -> List<Choice> {
  var chosen = List<Choice>(), start = readings.start, best = candidates[0]
  for candidate in candidates {
    // From here on, no candidate suits this row's start, so the best so far takes the row.
    if is_below(start, candidate.readings.start) {
      if readings.end.is_at_most(best.readings.end) { break }
      chosen.push(Choice { ..best, readings: Interval(start, best.readings.end) })
      start = best.readings.end
    }

    if candidate.beats(best) { best = candidate }
  }

  chosen.push(Choice { ..best, readings: Interval(start, readings.end) })
  chosen
}
