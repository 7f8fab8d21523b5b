// Chooses the sizes of shims that are made to order.

import big { Integer }
import ../model/scale
import ./assembly { Assembly, BadInput }
import ./fraction { Fraction }
import ./interval { Interval }

// One size isn't enough, and more can't help, since the step between them isn't positive.
pub data NoSizesWillDo { step: Fraction }

NoSizesWillDo is Shown {
  fn text(self) -> Text {
    "no number of sizes would do, since the tolerances leave a step of {@step} between them"
  }
}

pub data TooManySizes { needed: Integer, max_sizes: Int }

TooManySizes is Shown {
  fn text(self) -> Text {
    "the number of sizes needed is {@needed}, but the most accepted is {@max_sizes}"
  }
}

// Returns the fewest shims of ± `tolerance` that suit all possible readings, thickest first.
pub fn choose_sizes(assembly: Assembly, tolerance: Fraction, max_sizes: Int) -> List<Interval>
    fails BadInput | NoSizesWillDo | TooManySizes {
  claim if succeeds {
    every shim in result { shim.value().is_forward() }
  }

  if tolerance.sign() < 0 { fail BadInput.negative_shim_tolerance(tolerance) }

  // These are the sizes that suit every stack. If it's reversed, the sizes have to span it.
  solution = assembly.target.add(assembly.known.opposite())
  nominal = Interval(solution.start.add(tolerance), solution.end.sub(tolerance))
  step = assembly.target.width().sub(twice(tolerance)).sub(twice(assembly.gauge_error))

  needed = count_sizes(nominal, step)
  if needed.to_int() is some(count) and count <= max_sizes {
    return space_out(nominal, step, count).map(size => shim_of(size, tolerance))
  }

  fail TooManySizes { needed, max_sizes }
}

fn count_sizes(nominal: Interval, step: Fraction) -> Integer fails NoSizesWillDo {
  // One size needs no gauge, so the step doesn't matter.
  if not nominal.is_reversed() { return Integer.from_int(1) }
  if step.sign() <= 0 { fail NoSizesWillDo { step } }

  steps = nominal.start.sub(nominal.end).div(step) else panic("the step isn't zero")
  round_up(steps).add_int(1)
}

// Returns `count` sizes that are a step apart and centered on `nominal`, largest first.
fn space_out(nominal: Interval, step: Fraction, count: Int) -> List<Fraction> {
  spread = step.mul(Fraction.from_int(count - 1))
  largest = half(nominal.start.add(nominal.end).add(spread))
  List.filled_by(count, i => largest.sub(step.mul(Fraction.from_int(i))))
}

fn shim_of(size: Fraction, tolerance: Fraction) -> Interval {
  proved require tolerance.value().sign() >= 0
  claim result.value().is_forward() by { prove scale.common([size.value(), tolerance.value()]) > 0 }

  Interval.around(size, tolerance)
}

fn twice(number: Fraction) -> Fraction { number.add(number) }

fn half(number: Fraction) -> Fraction {
  number.div(Fraction.from_int(2)) else panic("two isn't zero")
}

fn round_up(number: Fraction) -> Integer {
  number.numerator.div_rounded(number.denominator, :ceiling) else panic("it's never zero")
}
