// Intervals as mathematics has them, for claims to use. None of this is compiled.

import ./rational { Rational }

pub spec data Ends { start: Rational, end: Rational }

pub spec fn point(number: Rational) -> Ends { Ends { start: number, end: number } }

pub spec fn around(center: Rational, radius: Rational) -> Ends {
  Ends { start: center.add(radius.neg()), end: center.add(radius) }
}

pub spec fn Ends.flip(self) -> Ends { Ends { start: @end, end: @start } }

pub spec fn Ends.forward(self) -> Ends { Ends { start: @start.min(@end), end: @start.max(@end) } }

pub spec fn Ends.add(self, other: Ends) -> Ends {
  Ends { start: @start.add(other.start), end: @end.add(other.end) }
}

pub spec fn Ends.neg(self) -> Ends { Ends { start: @end.neg(), end: @start.neg() } }

pub spec fn Ends.width(self) -> Rational { @end.add(@start.neg()) }

pub spec fn Ends.includes(self, inner: Ends) -> Bool {
  @start.is_at_most(inner.start) and inner.end.is_at_most(@end)
}

// Whether a number is from the start to the end, so a reversed interval has none.
pub spec fn Ends.has(self, number: Rational) -> Bool {
  @start.is_at_most(number) and number.is_at_most(@end)
}

pub spec fn Ends.is_forward(self) -> Bool { @start.is_at_most(@end) }

// Whether the pieces lead forward from `start` to `end`, each starting where the last ended.
pub spec fn lead(start: Rational, pieces: [Ends], end: Rational) -> Bool {
  opaque

  if pieces.size == 0 { return start == end }
  pieces[0].start == start
    and pieces[pieces.size - 1].end == end
    and (every piece in pieces { piece.is_forward() })
    and every i in 1..pieces.size { pieces[i].start == pieces[i - 1].end }
}

pub spec fn Ends.is_split_into(self, pieces: [Ends]) -> Bool {
  pieces.size > 0 and lead(@start, pieces, @end)
}

pub proof fn one_more_piece(start: Rational, pieces: [Ends], piece: Ends) {
  require lead(start, pieces, piece.start), piece.is_forward()
  claim lead(start, pieces + [piece], piece.end)
}

// If a number is past the piece before this one, and not past this one, it's the first to have it.
pub proof fn first_piece_with(whole: Ends, pieces: [Ends], number: Rational, at: Int) {
  require whole.is_split_into(pieces), whole.has(number), 0 <= at <= pieces.size
  require at == 0 or not number.is_at_most(pieces[at - 1].end)
  require at == pieces.size or number.is_at_most(pieces[at].end)
  claim at < pieces.size and pieces[at].has(number)
  claim every i in 0..at { not pieces[i].has(number) }

  prove every i in 0..at { pieces[i].end.is_at_most(pieces[at - 1].end) } by {
    later_pieces_end_later(whole, pieces, i, at - 1)
  }
}

proof fn later_pieces_end_later(whole: Ends, pieces: [Ends], i: Int, j: Int) {
  require whole.is_split_into(pieces), 0 <= i <= j < pieces.size
  claim pieces[i].end.is_at_most(pieces[j].end)

  if i < j { later_pieces_end_later(whole, pieces, i, j - 1) }
}

pub proof fn sums_keep_inclusion(x: Ends, inner_x: Ends, y: Ends, inner_y: Ends) {
  claim if x.includes(inner_x) and y.includes(inner_y) { x.add(y).includes(inner_x.add(inner_y)) }

  rational.sums_keep_order(x.start, inner_x.start, y.start, inner_y.start)
  rational.sums_keep_order(inner_x.end, x.end, inner_y.end, y.end)
}

spec fn positive_part(a: Rational) -> Rational {
  if a.sign() > 0 { a } else { rational.whole(0) }
}

spec fn negative_part(a: Rational) -> Rational {
  if a.sign() < 0 { a } else { rational.whole(0) }
}

// Kaucher's product, by Lakeyev's formula, which needs no table of signs.
pub spec fn Ends.mul(self, other: Ends) -> Ends {
  Ends { start: product_start(self, other), end: product_start(@flip(), other.flip()) }
}

pub spec fn product_start(x: Ends, y: Ends) -> Rational {
  opaque

  like_signs(x, y).add(unlike_signs(x, y))
}

spec fn like_signs(x: Ends, y: Ends) -> Rational {
  both_positive = positive_part(x.start).mul(positive_part(y.start))
  both_negative = negative_part(x.end).mul(negative_part(y.end))
  both_positive.max(both_negative)
}

spec fn unlike_signs(x: Ends, y: Ends) -> Rational {
  y_negative = positive_part(x.end).mul(negative_part(y.start))
  x_negative = negative_part(x.start).mul(positive_part(y.end))
  y_negative.min(x_negative)
}

// Whether both ends are above zero, or both are below it.
pub spec fn Ends.avoids_zero(self) -> Bool { @start.sign() == @end.sign() and @start.sign() != 0 }

pub spec fn Ends.inverse(self) -> Ends {
  require @avoids_zero()

  Ends { start: @start.inverse(), end: @end.inverse() }
}

// If one factor avoids zero, the formula comes down to one term.
proof fn product_away_from_zero(x: Ends, y: Ends) {
  require x.avoids_zero()

  spec of_y = if x.start.sign() > 0 { y.start } else { y.end }
  spec of_x = if of_y.sign() > 0 { x.start } else { x.end }
  claim product_start(x, y) == of_x.mul(of_y)
  claim product_start(y, x) == of_x.mul(of_y)
}

pub proof fn mul_cancels(x: Ends, factor: Ends) {
  require factor.avoids_zero()
  claim factor.mul(x.mul(factor.inverse())) == x
  claim factor.mul(x).mul(factor.inverse()) == x

  inverse = factor.inverse()
  product_away_from_zero(inverse, x)
  product_away_from_zero(inverse.flip(), x.flip())
  product_away_from_zero(factor, x.mul(inverse))
  product_away_from_zero(factor.flip(), x.mul(inverse).flip())
  product_away_from_zero(factor, x)
  product_away_from_zero(factor.flip(), x.flip())
  product_away_from_zero(inverse, factor.mul(x))
  product_away_from_zero(inverse.flip(), factor.mul(x).flip())
  rational.mul_cancels(x.start, factor.start)
  rational.mul_cancels(x.start, factor.end)
  rational.mul_cancels(x.end, factor.start)
  rational.mul_cancels(x.end, factor.end)
}

// Each of the formula's four terms can only grow as the factors shrink.
proof fn inner_product_starts_later(x: Ends, inner_x: Ends, y: Ends, inner_y: Ends) {
  require x.includes(inner_x), y.includes(inner_y)
  claim product_start(x, y).is_at_most(product_start(inner_x, inner_y))

  prove like_signs(x, y).is_at_most(like_signs(inner_x, inner_y)) by {
    rational.products_keep_order(
      positive_part(x.start),
      positive_part(inner_x.start),
      positive_part(y.start),
      positive_part(inner_y.start),
    )
    rational.products_keep_order(
      negative_part(inner_x.end),
      negative_part(x.end),
      negative_part(inner_y.end),
      negative_part(y.end),
    )
  }

  prove unlike_signs(x, y).is_at_most(unlike_signs(inner_x, inner_y)) by {
    rational.products_keep_order(
      positive_part(inner_x.end),
      positive_part(x.end),
      negative_part(y.start),
      negative_part(inner_y.start),
    )
    rational.products_keep_order(
      positive_part(inner_y.end),
      positive_part(y.end),
      negative_part(x.start),
      negative_part(inner_x.start),
    )
  }

  rational.sums_keep_order(
    like_signs(x, y),
    like_signs(inner_x, inner_y),
    unlike_signs(x, y),
    unlike_signs(inner_x, inner_y),
  )
}

pub proof fn products_keep_inclusion(x: Ends, inner_x: Ends, y: Ends, inner_y: Ends) {
  claim if x.includes(inner_x) and y.includes(inner_y) { x.mul(y).includes(inner_x.mul(inner_y)) }

  if x.includes(inner_x) and y.includes(inner_y) {
    // A product's end is the start of the flipped product, so one lemma covers both ends.
    inner_product_starts_later(x, inner_x, y, inner_y)
    inner_product_starts_later(inner_x.flip(), x.flip(), inner_y.flip(), y.flip())
  }
}

pub proof fn product_of_points(a: Rational, b: Rational) {
  claim point(a).mul(point(b)) == point(a.mul(b))

  unfold product_start(point(a), point(b))
}

// Multiplying by a factor that avoids zero can be undone, so it keeps inclusion both ways.
pub proof fn scaling_keeps_inclusion(factor: Ends, x: Ends, y: Ends) {
  require factor.avoids_zero()
  claim factor.mul(x).includes(factor.mul(y)) == x.includes(y)

  products_keep_inclusion(factor, factor, x, y)
  products_keep_inclusion(factor.mul(x), factor.mul(y), factor.inverse(), factor.inverse())
  mul_cancels(x, factor)
  mul_cancels(y, factor)
}

// Each end of known × x is an end of `known` times an end of x. So if a and b bring the two ends of
// `known` within that product, one of them is at least x's start, and one is at most its end.
pub proof fn fitting_factors_reach_the_ends(known: Ends, x: Ends, a: Rational, b: Rational) {
  require known.avoids_zero()
  require known.mul(x).includes(point(known.start.mul(a)))
  require known.mul(x).includes(point(known.end.mul(b)))
  claim x.start.is_at_most(a) or x.start.is_at_most(b)
  claim a.is_at_most(x.end) or b.is_at_most(x.end)

  product_away_from_zero(known, x)
  product_away_from_zero(known.flip(), x.flip())
  if known.start.sign() > 0 {
    rational.mul_keeps_order(known.start, x.start, a)
    rational.mul_keeps_order(known.start, a, x.end)
    rational.mul_keeps_order(known.end, x.start, b)
    rational.mul_keeps_order(known.end, b, x.end)
  } else {
    rational.mul_turns_order(known.start, x.start, a)
    rational.mul_turns_order(known.start, a, x.end)
    rational.mul_turns_order(known.end, x.start, b)
    rational.mul_turns_order(known.end, b, x.end)
  }
}
