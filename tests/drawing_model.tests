// Reads a drawing's text back as a supplier would, and checks it against the exact solution and
// against real assemblies.

import kaucher { Fraction, Interval, NoNumberFits, Solution, solve_product, solve_sum }
import ../src/samples { Sample, small_forward_intervals }

// Checks the words and the form of the numbers, and returns the numbers, or none for a refusal.
fn read_back(solution: Solution, places: Int) -> Interval? {
  text = solution.for_drawing(places) catch NoNumberFits(_) { return none }
  words = if solution is :allowance(_) { "may vary from " } else { "must be adjustable from " }
  (low, high) = (text.strip_prefix(words) else panic("wrong words: {text}")).cut_text(" to ")
  Interval(read_number(low, places), read_number(high else panic("one number: {text}"), places))
}

fn read_number(text: Str, places: Int) -> Fraction {
  (whole, decimals) = text.trim_prefix("-").cut('.')
  expect whole == "0" or (not whole.is_empty() and not whole.starts_with("0"))
  expect decimals?.size == if places == 0 { none } else { some(places) }

  number = Fraction.parse(text)
  expect text.starts_with("-") == (number.sign() < 0)
  number
}

fn unit(places: Int) -> Fraction { Fraction.parse("1/1{"0".repeat(places)}") }

test "each number is less than a unit from its end" (first: Sample, second: Sample, pick: u8) {
  (solution, places) = (solve_sum(first.interval(), second.interval()), Int(pick) % 101)
  exact = solution.interval().forward()
  written = read_back(solution, places) else {
    expect solution is :allowance(_) and not unit(places).is_at_most(exact.width())
    return
  }

  expect not written.is_reversed()
  for error in [written.start.sub(exact.start), written.end.sub(exact.end)] {
    expect not unit(places).is_at_most(error.max(error.neg()))
  }
}

// Ordinary rounding, which a drawing agrees with only where that's safe. It tries every number of
// tenths, going outward from zero, so a tie goes to the number that's farther from zero.
fn nearest_tenth(number: Fraction) -> Fraction {
  distance = Fraction.parse("0.05")
  var nearest = Fraction.from_int(0)
  for tenths in 1..=30 {
    for sign in ["", "-"] {
      candidate = Fraction.parse("{sign}{tenths}/10")
      if Interval.around(candidate, distance).touches(number) { nearest = candidate }
    }
  }

  nearest
}

test "an end is the nearest number, with a half away from zero, wherever that's safe" {
  end = Fraction.parse("{each(-72..=72)}/60")
  (nearest, far) = (nearest_tenth(end), Fraction.from_int(2))
  (is_up, is_down) = (end.is_at_most(nearest), nearest.is_at_most(end))

  expect (read_back(:allowance(Interval(end, far)), 1)?.start == nearest) == is_up
  expect (read_back(:allowance(Interval(far.neg(), end)), 1)?.end == nearest) == is_down
  expect (read_back(:adjustment(Interval(far, end)), 1)?.start == nearest) == is_down
  expect (read_back(:adjustment(Interval(end, far.neg())), 1)?.end == nearest) == is_up
}

test "a written allowance has just the gains that always fit, and an adjustment reaches enough" {
  known = each(small_forward_intervals(4))
  if known.touches(Fraction.from_int(0)) { return }
  tenths = List.filled_by(61, i => i - 30).filter_map(top => Fraction.from_ratio(top, 10))
  extremes = [known.start, known.end]

  for target in small_forward_intervals(3) {
    solution = solve_product(known, target)
    written = read_back(solution, 1)

    if solution is :allowance(_) {
      always_fit = tenths.filter(gain => extremes.all(signal => target.touches(signal.mul(gain))))
      expect tenths.filter(gain => written is some(range) and range.touches(gain)) == always_fit
    } else {
      settings = written else panic("an adjustment was refused")
      expect extremes.all(signal => can_reach(signal, settings, target))

      // A tenth less at either end would leave some signal without a setting.
      for short in [
        Interval(settings.start.add(unit(1)), settings.end),
        Interval(settings.start, settings.end.sub(unit(1))),
      ] {
        expect not extremes.all(signal => can_reach(signal, short, target))
      }
    }
  }
}

// Whether the outputs from the lowest setting to the highest overlap the target.
fn can_reach(signal: Fraction, settings: Interval, target: Interval) -> Bool {
  outputs = Interval(signal.mul(settings.start), signal.mul(settings.end))
  outputs.low().is_at_most(target.end) and target.start.is_at_most(outputs.high())
}
