// Whether a solution is called an allowance or an adjustment, as a user of the package sees it.

import kaucher { Interval, Solution }
import sim
import tasks

type Name = allowance | adjustment

// Returns how an interval prints under that name, or none if the name is refused.
fn wrapped(name: Name, range: Interval) -> Text? {
  tasks.isolated(() => match name {
    :allowance => "{Solution.allowance(range)}"
    :adjustment => "{Solution.adjustment(range)}"
  }) catch tasks.StopReport(_) {
    none
  }
}

test "a saved interval can be wrapped only in the name that its ends have" {
  sim.allow_panics(3)
  (reversed, forward) = (Interval.parse("[20.2, 19.8]"), Interval.parse("[19.8, 20.2]"))
  point = Interval.parse("20")

  expect wrapped(:allowance, reversed) is none
  expect wrapped(:adjustment, forward) is none
  expect wrapped(:adjustment, point) is none

  expect wrapped(:adjustment, reversed) == "must be adjustable from 19.8 to 20.2"
  expect wrapped(:allowance, forward) == "may vary from 19.8 to 20.2"
  expect wrapped(:allowance, point) == "may vary from 20 to 20"
}
