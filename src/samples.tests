// Intervals for the tests to share.

import big { Integer }
import ./fraction { Fraction }
import ./interval { Interval }

pub fn span(start: Int, end: Int) -> Interval { Interval.from_ints(start, end) }

// Every interval with whole ends from -reach to reach, which has each mix of signs and directions.
pub fn small_intervals(reach: Int) -> List<Interval> {
  var intervals = List<Interval>()
  for start in -reach..=reach {
    for end in -reach..=reach { intervals.push(Interval.from_ints(start, end)) }
  }

  intervals
}

pub fn small_forward_intervals(reach: Int) -> List<Interval> {
  small_intervals(reach).filter(range => not range.is_reversed())
}

// Every sequence of up to `longest` of these pieces of text.
pub fn sequences(pieces: [Text], longest: Int) -> List<List<Text>> {
  var all: List<List<Text>> = [[]]
  if longest == 0 { return all }
  for start in sequences(pieces, longest - 1) {
    for piece in pieces { all.push(start + [piece]) }
  }

  all
}

// A generated Fraction is in lowest terms already, so tests generate these, to try canceling too.
pub data Ratio { top: Integer, bottom: Integer } where not bottom.is_zero()
pub data Sample { start: Ratio, end: Ratio }

fn Ratio.fraction(self) -> Fraction {
  Fraction.from_big_ratio(@top, @bottom) else panic("the bottom isn't zero")
}

pub fn Sample.interval(self) -> Interval { Interval(@start.fraction(), @end.fraction()) }
