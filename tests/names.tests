// Whether a solution is called an allowance or an adjustment, as a user of the package sees it.

import kaucher { ForwardInterval, Interval, ReversedInterval, Solution, solve_sum }
import sim
import tasks
import ../src/samples { Sample }

test "an interval becomes the solution that its direction names" {
  shim = Solution.from_interval(Interval.parse("[20.2, 19.8]"))
  expect "{shim}" == "must be adjustable from 19.8 to 20.2"
  expect shim.for_drawing(2) == "must be adjustable from 19.80 to 20.20"
  expect shim == solve_sum(Interval.parse("30 ± 0.3"), Interval.parse("50 ± 0.1"))

  expect "{Solution.from_interval(Interval.parse("[19.8, 20.2]"))}" == "may vary from 19.8 to 20.2"
  expect "{Solution.from_interval(Interval.parse("20"))}" == "may vary from 20 to 20"
}

test "a solution's interval can be saved as text and read back" (first: Sample, second: Sample) {
  solution = solve_sum(first.interval(), second.interval())
  saved = Interval.parse("{solution.interval()}")
  expect Solution.from_interval(saved) == solution
  expect (ForwardInterval.of(saved) is not none) == (solution is :allowance(_))
  expect (ReversedInterval.of(saved) is not none) == (solution is :adjustment(_))
}

type Name = allowance | adjustment

// Returns how an interval prints under that name, or none if the name is refused.
fn wrapped(name: Name, range: Interval) -> Text? {
  tasks.isolated(() => match name {
    :allowance => "{Solution.allowance(range)}"
    :adjustment => "{Solution.adjustment(range)}"
  }) catch tasks.StopReport(_) {
    none
  }
}

test "a saved interval can be wrapped only in the name that its ends have" {
  sim.allow_panics(3)
  (reversed, forward) = (Interval.parse("[20.2, 19.8]"), Interval.parse("[19.8, 20.2]"))
  point = Interval.parse("20")

  expect wrapped(:allowance, reversed) is none
  expect wrapped(:adjustment, forward) is none
  expect wrapped(:adjustment, point) is none

  expect wrapped(:adjustment, reversed) == "must be adjustable from 19.8 to 20.2"
  expect wrapped(:allowance, forward) == "may vary from 19.8 to 20.2"
  expect wrapped(:allowance, point) == "may vary from 20 to 20"
}

test "a solution in a variable can't be given the wrong name, or have its ends swapped" {
  sim.allow_panics(2)
  (known, target) = (Interval.parse("30 ± 0.3"), Interval.parse("50 ± 0.1"))

  expect tasks.isolated(() => {
    var solution = solve_sum(known, target)
    solution = :allowance(solution.interval())
    solution is :allowance(_)
  }) fails tasks.StopReport { .. }

  expect tasks.isolated(() => {
    var solution = solve_sum(known, target)
    if edit solution is :adjustment(range) { (range.start, range.end) = (range.end, range.start) }
    solution is :adjustment(_)
  }) fails tasks.StopReport { .. }
}

test "matching on either kind gives a range that serves as any interval does" {
  (known, target) = (Interval.parse("30 ± 0.3"), Interval.parse(each("50 ± 0.5", "50 ± 0.1")))
  var found = match solve_sum(known, target) {
    :allowance(range) => range
    Solution.adjustment(range) => range
  }

  expect known.add(found) == target
  found = found.flip()
  expect known.add(found) != target
}
