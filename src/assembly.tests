import ./samples { small_forward_intervals }

fn assembly(known: Str, target: Str, gauge_error: Str) -> Assembly {
  Assembly(Interval.parse(known), Interval.parse(target), Fraction.parse(gauge_error))
}

test "the possible readings are the known interval, widened by the gauge's error" {
  expect "{assembly("[47.71, 48.05]", "50 ± 0.05", "0.005").readings()}" == "[47.705, 48.055]"
}

test "a reversed interval or a negative error is refused, and the first of them is named" {
  (known, target, gauge_error, expected) = each(
    ("[10.6, 10]", "[12.3, 12]", "-0.01", "the known interval [10.6, 10] is reversed"),
    ("[10, 10.6]", "[12.3, 12]", "-0.01", "the target [12.3, 12] is reversed"),
    ("[10, 10.6]", "[12, 12.3]", "-0.01", "the gauge error -0.01 is negative"),
  )
  message = "{assembly(known, target, gauge_error).readings()}" catch BadInput(e) { "{e}" }
  expect message == expected
}

test "a shim's reach is just the readings at which every stack and thickness meets the target" {
  forward = small_forward_intervals(2)
  (known, error) = (each(forward), Fraction.from_int(each(0..=2)))
  halves = List.filled_by(21, i => i - 10).filter_map(count => Fraction.from_ratio(count, 2))

  for target in forward {
    for shim in forward {
      reach = Assembly(known, target, error).reach(shim)
      for reading in halves {
        gauged = Interval.around(reading, error)
        stacks = halves.filter(stack => known.touches(stack) and gauged.touches(stack))
        suits = not stacks.is_empty()
          and stacks.all(
            stack => target.touches(stack.add(shim.start)) and target.touches(stack.add(shim.end))
          )
        expect reach.includes(Interval.point(reading)) == suits
      }
    }
  }
}
