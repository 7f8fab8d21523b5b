import ./src/samples { Sample }

// The proofs cover the calls that return, so this checks that they do, on large fractions too.
test "the laws run to their end" (first: Sample, second: Sample, third: Sample) {
  (a, b, c) = (first.interval(), second.interval(), third.interval())
  (known, target) = (a.forward(), b.forward())

  expect width_shows_the_direction(a)
  expect addition_can_be_undone(a, b)
  expect only_the_solution_gives_the_sum(a, b, c)
  expect sum_solution_is_the_widest(a, b, c)
  expect sum_allowance_is_safe(known, target, a.start, solve_sum(known, target).interval().start)
  expect sum_adjustment_is_enough(known, target, a.start)

  if known.touches(Fraction.from_int(0)) { return }
  factor = solve_product(known, target).interval().start
  expect only_the_solution_gives_the_product(a, b, c)
  expect product_solution_is_the_widest(a, b, c)
  expect product_allowance_is_safe(known, target, a.start, factor)
  expect product_adjustment_is_enough(known, target, a.start)
}

// These laws say nothing about settings that don't fit, so this gives them ones that do.
test "the laws of what's needed run to their end" (first: Sample, second: Sample) {
  (known, goal) = (first.interval().forward(), second.interval().start)
  target = each(second.interval().forward(), Interval.point(goal))
  expect sum_adjustment_is_needed(known, target, goal.sub(known.start), goal.sub(known.end))

  gains = known.inverse() catch _ { return }
  expect product_adjustment_is_needed(known, target, goal.mul(gains.start), goal.mul(gains.end))
}

test "the law of a fitted shim runs to its end" (first: Sample, second: Sample) {
  (known, error) = (first.interval().forward(), second.interval().forward().width())
  target = Interval(known.start, known.end.add(error))
  chart = ShimChart.to_order(known, target, error, Fraction.from_int(0), 1)
  (stack, thickness) = (each(known.start, known.end), chart.rows[0].shim.start)
  reading = each(stack.sub(error), stack.add(error))
  expect a_fitted_shim_meets_the_target(chart, target, stack, reading, thickness)
}

test "the laws of ordered sizes run to their end" {
  (known, target) = (Interval.from_ints(0, 10), Interval.from_ints(20, 26))
  (one, max_sizes) = (Fraction.from_int(1), each(0, 4, 10))
  others = [21, 19, 18, 17, 15].map(size => Interval.from_ints(size - 1, size + 1))
  expect ShimChart.from_stock(known, target, one, others) succeeds
  expect no_fewer_sizes_would_do(known, target, one, one, max_sizes, others)
  expect the_sizes_needed_are_enough(known, target, one, one, max_sizes)
}

test "the law of the sizes needed runs to its end, when they're too many for any order" {
  (known, target) = (Interval.from_ints(0, 100_001), Interval.from_ints(0, 1))
  zero = Fraction.from_int(0)
  expect the_sizes_needed_are_enough(known, target, zero, zero, each(10, Int.max_value()))
}
