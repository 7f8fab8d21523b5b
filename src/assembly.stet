// A stack that's measured with a gauge and then shimmed, and which readings a shim suits.

import ../model/shims { Job }
import ./fraction { Fraction }
import ./interval { Interval }

// An input that no chart can be made for. Each case holds what was given.
pub type BadInput =
  | reversed_known(Interval)
  | reversed_target(Interval)
  | reversed_shim(Interval)
  | negative_gauge_error(Fraction)
  | negative_shim_tolerance(Fraction)

BadInput is Shown {
  fn text(self) -> Text {
    match self {
      :reversed_known(known) => "the known interval {known} is reversed"
      :reversed_target(target) => "the target {target} is reversed"
      :reversed_shim(shim) => "the shim {shim} is reversed"
      :negative_gauge_error(error) => "the gauge error {error} is negative"
      :negative_shim_tolerance(tolerance) => "the shim tolerance {tolerance} is negative"
    }
  }
}

// The real stack is within `known`, and within `gauge_error` of its reading. With its shim, it has
// to be within `target`.
pub type Assembly {
  pub readonly known: Interval,
  pub readonly target: Interval,
  pub readonly gauge_error: Fraction,
}
  claim @job().is_valid()

// The numbers that an assembly's inputs stand for, which is what claims compare.
pub spec fn job_of(known: Interval, target: Interval, gauge_error: Fraction) -> Job {
  Job { known: known.value(), target: target.value(), gauge_error: gauge_error.value() }
}

pub spec fn Assembly.job(self) -> Job { job_of(@known, @target, @gauge_error) }

pub fn Assembly.new(known: Interval, target: Interval, gauge_error: Fraction) -> Assembly
    fails BadInput {
  claim succeeds == job_of(known, target, gauge_error).is_valid()
  claim if succeeds { result.job() == job_of(known, target, gauge_error) }

  if known.is_reversed() { fail :reversed_known(known) }
  if target.is_reversed() { fail :reversed_target(target) }
  if gauge_error.sign() < 0 { fail :negative_gauge_error(gauge_error) }
  Assembly { known, target, gauge_error }
}

// Returns the possible readings.
pub fn Assembly.readings(self) -> Interval {
  claim result.value() == @job().readings()
  claim result.value().is_forward() by { shims.readings_run_forward(@job()) }

  Interval(@known.start.sub(@gauge_error), @known.end.add(@gauge_error))
}

// Returns the real stacks that can give a possible reading.
pub fn Assembly.stacks_at(self, reading: Fraction) -> Interval {
  claim result.value() == @job().stacks_at(reading.value())

  // It's no wider than it has to be, since each end can give the reading.
  claim if @job().readings().has(reading.value()) {
    @job().can_read(result.start.value(), reading.value())
      and @job().can_read(result.end.value(), reading.value())
  } by {
    shims.reach_by_extremes(@job(), @job().known, reading.value())
  }

  @known.meet(Interval.around(reading, @gauge_error))
}

// Returns a shim's reach, which is the possible readings that it suits. That's reversed if it suits
// none.
pub fn Assembly.reach(self, shim: Interval) -> Interval {
  claim result.value() == @job().reach(shim.value())

  // These are the stacks that every thickness of the shim brings within the target.
  stacks = @target.add(shim.opposite())

  // The gauge's error narrows the reach, except on a side where even the most extreme stack fits.
  start = if stacks.start.is_at_most(@known.start) {
    @known.start.sub(@gauge_error)
  } else {
    stacks.start.add(@gauge_error)
  }

  end = if @known.end.is_at_most(stacks.end) {
    @known.end.add(@gauge_error)
  } else {
    stacks.end.sub(@gauge_error)
  }

  Interval(start, end)
}
