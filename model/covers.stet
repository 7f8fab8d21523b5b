// Covering an interval with some ranges, and how many that takes. None of this is compiled.
// For a chart, the ranges are its shims' reaches, and the pieces are its rows' readings.

import ./ends { Ends }
import ./rational { Rational }

pub spec fn covers(ranges: [Ends], whole: Ends) -> Bool {
  opaque

  every number: Rational {
    if whole.has(number) {
      any range in ranges { range.has(number) }
    }
  }
}

pub proof fn pieces_cover(whole: Ends, pieces: [Ends], number: Rational) {
  require whole.is_split_into(pieces), whole.has(number)
  claim any piece in pieces { piece.has(number) }

  at = pieces.find_where(piece => number.is_at_most(piece.end)) else pieces.size
  ends.first_piece_with(whole, pieces, number, at)
}

// Whether no range that starts by the piece's start goes past the piece's end.
pub spec fn stop_by(ranges: [Ends], piece: Ends) -> Bool {
  every range in ranges {
    if range.start.is_at_most(piece.start) { range.end.is_at_most(piece.end) }
  }
}

// Returns a number that's above `number` by so little that no range starts in between.
spec fn just_above(number: Rational, limit: Rational, ranges: [Ends]) -> Rational {
  opaque

  require not limit.is_at_most(number)
  claim not result.is_at_most(number) and result.is_at_most(limit)
  claim every range in ranges {
    if range.start.is_at_most(result) { range.start.is_at_most(number) }
  }

  last = ranges.last() else return limit
  above = just_above(number, limit, ranges[..ranges.size - 1])
  if last.start.is_at_most(number) {
    above
  } else {
    above.min(rational.between(number, last.start))
  }
}

pub spec fn ended_by(ranges: [Ends], number: Rational) -> Int {
  ranges.count(range => range.end.is_at_most(number))
}

// Some range has to go on from the piece's start, and it ends within the piece.
pub proof fn each_piece_takes_a_range(ranges: [Ends], whole: Ends, piece: Ends) {
  require covers(ranges, whole), stop_by(ranges, piece)
  require whole.start.is_at_most(piece.start), not whole.end.is_at_most(piece.start)
  claim not piece.end.is_at_most(piece.start)
  claim ended_by(ranges, piece.start) < ended_by(ranges, piece.end)

  above = just_above(piece.start, whole.end, ranges)
  prove any range in ranges { range.has(above) }
}

// Whether the pieces split the interval, none is wasted, and no range would have gone further.
pub spec fn are_longest_pieces(pieces: [Ends], ranges: [Ends], whole: Ends) -> Bool {
  whole.is_split_into(pieces)
    and (every piece in pieces { stop_by(ranges, piece) })
    and (pieces.size == 1 or every piece in pieces { not whole.end.is_at_most(piece.start) })
}

proof fn first_pieces_take_ranges(pieces: [Ends], ranges: [Ends], whole: Ends, last: Int) {
  require covers(ranges, whole), are_longest_pieces(pieces, ranges, whole)
  require pieces.size > 1, 0 <= last < pieces.size
  claim whole.start.is_at_most(pieces[last].end) and ended_by(ranges, pieces[last].end) > last

  unfold ends.lead(whole.start, pieces, whole.end)
  if last > 0 { first_pieces_take_ranges(pieces, ranges, whole, last - 1) }
  each_piece_takes_a_range(ranges, whole, pieces[last])
}

pub proof fn longest_pieces_are_fewest(pieces: [Ends], ranges: [Ends], whole: Ends) {
  require whole.is_forward(), covers(ranges, whole), are_longest_pieces(pieces, ranges, whole)
  claim pieces.size <= ranges.size

  if pieces.size > 1 {
    first_pieces_take_ranges(pieces, ranges, whole, pieces.size - 1)
  }
}
