// What it means for a shim to suit a reading, for claims to use. None of this is compiled.

import ./covers { covers }
import ./ends { Ends }
import ./rational { Rational }
import ./scale { clears }

// What a chart is for.
pub spec data Job { known: Ends, target: Ends, gauge_error: Rational }

pub spec fn Job.is_valid(self) -> Bool {
  @known.is_forward() and @target.is_forward() and @gauge_error.sign() >= 0
}

pub spec fn Job.readings(self) -> Ends {
  Ends { start: @known.start.add(@gauge_error.neg()), end: @known.end.add(@gauge_error) }
}

// Whether the gauge can give this reading for this real stack.
pub spec fn Job.can_read(self, stack: Rational, reading: Rational) -> Bool {
  gauged = Ends { start: reading.add(@gauge_error.neg()), end: reading.add(@gauge_error) }
  @known.has(stack) and gauged.has(stack)
}

// Whether the reading is possible, and no stack that gives it misses the target with any thickness
// of the shim.
pub spec fn Job.suits(self, shim: Ends, reading: Rational) -> Bool {
  opaque

  @readings().has(reading) and every stack: Rational {
    every thickness: Rational {
      if @can_read(stack, reading) and shim.has(thickness) { @target.has(stack.add(thickness)) }
    }
  }
}

// Whether a shim can be made.
pub spec fn is_real(shim: Ends) -> Bool { shim.start.sign() > 0 and shim.end.sign() > 0 }

// Whether every possible reading has one of these shims to suit it.
pub spec fn Job.can_use(self, shims: [Ends]) -> Bool {
  opaque

  every reading: Rational {
    if @readings().has(reading) {
      any shim in shims { @suits(shim, reading) }
    }
  }
}

// The lowest and the highest stack that can give a possible reading.
pub spec fn Job.stacks_at(self, reading: Rational) -> Ends {
  Ends {
    start: @known.start.max(reading.add(@gauge_error.neg())),
    end: @known.end.min(reading.add(@gauge_error)),
  }
}

// The readings that a shim suits, as `reach_is_what_suits` shows.
pub spec fn Job.reach(self, shim: Ends) -> Ends {
  opaque

  claim if @is_valid() { @readings().includes(result) }

  // Naming a common denominator lets the prover compare these ends as whole numbers.
  prove @scale_with(shim, shim.start) > 0

  (low, high) = (@target.start.add(shim.start.neg()), @target.end.add(shim.end.neg()))
  Ends {
    start: if low.is_at_most(@known.start) { @readings().start } else { low.add(@gauge_error) },
    end: if @known.end.is_at_most(high) { @readings().end } else { high.add(@gauge_error.neg()) },
  }
}

// Returns a scale that clears the job's numbers, and three more. A proof only has to mention it for
// the lemmas in scale.stet to apply.
pub spec fn Job.scale_with(self, range: Ends, number: Rational) -> Int {
  opaque

  claim clears(result, @known.start) and clears(result, @known.end)
  claim clears(result, @target.start) and clears(result, @target.end)
  claim clears(result, @gauge_error)
  claim clears(result, range.start) and clears(result, range.end) and clears(result, number)

  scale.common([
    @known.start,
    @known.end,
    @target.start,
    @target.end,
    @gauge_error,
    range.start,
    range.end,
    number,
  ])
}

pub proof fn readings_run_forward(job: Job) {
  require job.is_valid()
  claim job.readings().is_forward()

  // Naming a common denominator lets the prover compare the ends as whole numbers.
  prove job.scale_with(job.known, job.gauge_error) > 0
}

// A reading is possible if some stack gives it, and in a shim's reach if the extreme ones fit.
pub proof fn reach_by_extremes(job: Job, shim: Ends, reading: Rational) {
  require job.is_valid()
  claim job.readings().has(reading) == job.stacks_at(reading).is_forward()
  claim job.reach(shim).has(reading)
    == (job.readings().has(reading) and job.target.includes(job.stacks_at(reading).add(shim)))

  // Naming a common denominator lets the prover work both claims out in whole numbers.
  prove job.scale_with(shim, reading) > 0
}

pub proof fn reach_is_what_suits(job: Job, shim: Ends, reading: Rational) {
  about job.suits(shim, reading)
  claim if job.is_valid() and shim.is_forward() {
    job.suits(shim, reading) == job.reach(shim).has(reading)
  }

  if job.is_valid() and shim.is_forward() {
    stacks = job.stacks_at(reading)
    reach_by_extremes(job, shim, reading)
    unfold job.suits(shim, reading)
    if job.reach(shim).has(reading) {
      prove every stack: Rational {
        every thickness: Rational {
          if job.can_read(stack, reading) and shim.has(thickness) {
            job.target.has(stack.add(thickness))
          }
        }
      } by {
        ends.sums_keep_inclusion(stacks, ends.point(stack), shim, ends.point(thickness))
      }
    } else if job.suits(shim, reading) {
      prove job.can_read(stacks.start, reading) and shim.has(shim.start)
      prove job.can_read(stacks.end, reading) and shim.has(shim.end)
    }
  }
}

pub spec fn Job.reaches(self, shims: [Ends]) -> [Ends] { shims.map(shim => @reach(shim)) }

pub proof fn usable_shims_cover(job: Job, shims: [Ends]) {
  require job.is_valid(), every shim in shims { shim.is_forward() }
  claim job.can_use(shims) == covers(job.reaches(shims), job.readings())

  unfold job.can_use(shims)
  unfold covers(job.reaches(shims), job.readings())
}

// No part of a stock can do with fewer shims than there are pieces, if each is the longest.
pub proof fn no_fewer_would_do(job: Job, stock: [Ends], pieces: [Ends], others: [Ends]) {
  require job.is_valid(), every shim in stock { shim.is_forward() }
  require covers.are_longest_pieces(pieces, job.reaches(stock), job.readings())
  claim if (every shim in others { stock.has(shim) }) and job.can_use(others) {
    pieces.size <= others.size
  }

  if (every shim in others { stock.has(shim) }) and job.can_use(others) {
    readings_run_forward(job)
    usable_shims_cover(job, others)
    prove every reach in job.reaches(others) { job.reaches(stock).has(reach) }
    covers.longest_pieces_are_fewest(pieces, job.reaches(others), job.readings())
  }
}
