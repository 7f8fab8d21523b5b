// The prover does linear arithmetic on whole numbers by itself, but not on rationals. So a proof
// can multiply its rationals by a common denominator, and the lemmas here then carry each sum and
// comparison over. None of this is compiled.

import ./rational { Rational }

// Returns number × scale, which is exact if the scale clears the number's denominator.
pub spec fn scaled(number: Rational, scale: Int) -> Int {
  opaque

  (number.top * scale).floor_div(number.bottom)
}

pub spec fn clears(scale: Int, number: Rational) -> Bool {
  opaque

  scale > 0 and number.is_ratio(scaled(number, scale), scale)
}

proof fn scales_to(number: Rational, scale: Int, whole: Int) {
  require scale > 0, number.is_ratio(whole, scale)
  claim clears(scale, number) and scaled(number, scale) == whole
}

proof fn multiples_clear(number: Rational, scale: Int, times: Int) {
  require clears(scale, number), times > 0
  claim clears(scale * times, number)

  scales_to(number, scale * times, scaled(number, scale) * times)
}

// Returns a common denominator. The lemmas below that have an `about` apply by themselves once a
// proof has mentioned it, which is the only purpose of a step like `prove common(…) > 0`.
pub spec fn common(numbers: [Rational]) -> Int {
  opaque

  claim result > 0 and every number in numbers { clears(result, number) }

  last = numbers.last() else return 1
  rest = numbers[..numbers.size - 1]
  scale = common(rest)
  proof scales_to(last, scale * last.bottom, scale * last.top)
  prove every number in rest { clears(scale * last.bottom, number) } by {
    multiples_clear(number, scale, last.bottom)
  }

  scale * last.bottom
}

proof fn is_its_ratio(a: Rational, scale: Int) {
  require clears(scale, a)
  claim scale > 0 and a == rational.ratio(scaled(a, scale), scale)

  rational.same_ratio(a, rational.ratio(scaled(a, scale), scale), scaled(a, scale), scale)
}

pub proof fn scaled_sum(a: Rational, b: Rational, scale: Int) {
  about a.add(b), clears(scale, a)
  claim if clears(scale, a) and clears(scale, b) {
    clears(scale, a.add(b)) and scaled(a.add(b), scale) == scaled(a, scale) + scaled(b, scale)
  }

  if clears(scale, a) and clears(scale, b) {
    (x, y) = (scaled(a, scale), scaled(b, scale))
    is_its_ratio(a, scale)
    rational.arithmetic_of_ratios(x, scale, y, scale)

    // That gives the sum over the square of the scale, and one factor of the scale cancels.
    rational.equal_ratios(x * scale + y * scale, scale * scale, x + y, scale)
    scales_to(a.add(b), scale, x + y)
  }
}

pub proof fn scaled_negation(a: Rational, scale: Int) {
  about a.neg(), clears(scale, a)
  claim if clears(scale, a) {
    clears(scale, a.neg()) and scaled(a.neg(), scale) == -scaled(a, scale)
  }

  if clears(scale, a) { scales_to(a.neg(), scale, -scaled(a, scale)) }
}

pub proof fn scaled_comparison(a: Rational, b: Rational, scale: Int) {
  about a.is_at_most(b), clears(scale, a)
  claim if clears(scale, a) and clears(scale, b) {
    a.is_at_most(b) == (scaled(a, scale) <= scaled(b, scale))
  }

  if clears(scale, a) and clears(scale, b) {
    is_its_ratio(a, scale)
    is_its_ratio(b, scale)
  }
}

pub proof fn scaled_sign(a: Rational, scale: Int) {
  about clears(scale, a)
  claim if clears(scale, a) {
    (a.sign() < 0) == (scaled(a, scale) < 0) and (a.sign() > 0) == (scaled(a, scale) > 0)
  }
}

pub proof fn scaled_multiple(a: Rational, count: Int, scale: Int) {
  about a.mul(rational.whole(count)), clears(scale, a)
  claim if clears(scale, a) {
    clears(scale, a.mul(rational.whole(count)))
      and scaled(a.mul(rational.whole(count)), scale) == scaled(a, scale) * count
  }

  if clears(scale, a) {
    scales_to(a.mul(rational.whole(count)), scale, scaled(a, scale) * count)
  }
}

pub proof fn scaled_equality(a: Rational, b: Rational, scale: Int) {
  require clears(scale, a), clears(scale, b), scaled(a, scale) == scaled(b, scale)
  claim a == b

  is_its_ratio(a, scale)
  is_its_ratio(b, scale)
}

pub proof fn halves_add_up(a: Rational) {
  spec half = a.mul(rational.whole(2).inverse())
  claim half.add(half) == a

  factor = common([half])
  rational.mul_cancels(a, rational.whole(2))
  scaled_equality(half.add(half), half.mul(rational.whole(2)), factor)
}
