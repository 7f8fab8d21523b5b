import big { Integer }
import ./src/samples { Sample, small_forward_intervals }

test "what's left of a tolerance is an allowance" {
  solution = solve_sum(Interval.parse("30 ± 0.3"), Interval.parse("50 ± 0.5"))
  expect solution == :allowance(Interval.parse("[19.8, 20.2]"))
  expect "{solution}" == "may vary from 19.8 to 20.2"
}

test "a tolerance that's overspent needs an adjustment" {
  solution = solve_sum(Interval.parse("30 ± 0.3"), Interval.parse("50 ± 0.1"))
  expect solution == :adjustment(Interval.parse("[20.2, 19.8]"))
  expect "{solution}" == "must be adjustable from 19.8 to 20.2"
}

test "a tolerance that's exactly spent is an allowance, and any more is an adjustment" {
  known = Interval.parse("1 ± 0.1").add(Interval.parse("2 ± 0.2"))
  expect solve_sum(known, Interval.parse("5 ± 0.3")) == :allowance(Interval.parse("2"))
  expect solve_sum(known, Interval.parse("5 ± 0.2{"9".repeat(50)}")) is :adjustment(_)
}

test "each part of a stack spends some of the tolerance, until an adjustment is needed" {
  (washer, target) = (Interval.parse("2 ± 0.1"), Interval.parse("20 ± 0.5"))
  answers = [4, 5, 6].map(count => "{solve_sum(Interval.sum(List.filled(count, washer)), target)}")
  expect answers == [
    "may vary from 11.9 to 12.1",
    "may vary from 10 to 10",
    "must be adjustable from 7.9 to 8.1",
  ]
}

test "an allowance has the same words if a known part is adjustable" {
  known = Interval.parse("10 ± 0.3").add(Interval.parse("[20.2, 19.8]"))
  solution = solve_sum(known, Interval.parse("50 ± 0.2"))
  expect "{solution}" == "may vary from 19.9 to 20.1"
  expect solution.for_drawing(1) == "may vary from 19.9 to 20.1"
}

test "a product is solved for an allowance or an adjustment" {
  known = Interval.from_ints(2, 3)
  expect solve_product(known, Interval.from_ints(6, 10)) == :allowance(Interval.parse("[3, 10/3]"))
  expect solve_product(known, Interval.from_ints(6, 6)) == :adjustment(Interval.from_ints(3, 2))
  expect solve_product(known.neg(), Interval.from_ints(-3, 6))
    == :allowance(Interval.from_ints(-2, 1))
}

test "a known factor that touches zero is refused, and the failure names it" {
  known = Interval.parse(each("0", "[0, 1]", "[1, 0]", "[-1, 0]", "[0, -1]", "[-1, 2]", "[2, -1]"))
  message = "{solve_product(known, Interval.from_ints(-2, 4))}" catch e { "{e}" }
  expect message == "can't divide by \"{known}\", which touches zero"
}

test "putting a solution back gives exactly the target" (first: Sample, second: Sample) {
  (known, target) = (first.interval(), second.interval())
  expect known.add(solve_sum(known, target).interval()) == target
  if known.touches(Fraction.from_int(0)) { return }
  expect known.mul(solve_product(known, target).interval()) == target
}

test "ends with thousands of digits are solved for exactly" {
  known = Interval.parse("[1.{"37".repeat(3000)}, 2.{"518".repeat(2000)}]")
  target = Interval.parse("[-1/{"9".repeat(6000)}, {"123".repeat(2000)}/7]")
  expect known.add(solve_sum(known, target).interval()) == target
  expect known.mul(solve_product(known, target).interval()) == target
}

type Call = add | sub | mul | div | solve_sum | solve_product

fn Call.make(self, a: Interval, b: Interval) -> Interval {
  match self {
    :add => a.add(b)
    :sub => a.sub(b)
    :mul => a.mul(b)
    :div => a.div(b)
    :solve_sum => solve_sum(a, b).interval()
    :solve_product => solve_product(a, b).interval()
  }
}

// A running total grows long while each new part stays short. A call that took the gcd of two long
// numbers would run past the test runner's limit on work here.
test "any call is cheap if only one of its intervals is long" {
  (call, is_long_first) = (each(Call.all), each(true, false))
  ratio = Fraction.parse("{Integer.from_int(3).pow(80_000)}/{Integer.from_int(7).pow(45_000)}")
  long = Interval(ratio, ratio.add(Fraction.from_int(1)))

  for i in 1..=1000 {
    short = Interval.parse("[{i}/1001, {i}.03]")
    answer = if is_long_first { call.make(long, short) } else { call.make(short, long) }
    expect answer.start.denominator.magnitude.bit_length() > 126_000
  }
}

// The rest checks what an answer means on the bench, with single numbers and no interval
// arithmetic.

type Operation = sum | product

fn Operation.apply(self, a: Fraction, b: Fraction) -> Fraction {
  match self {
    :sum => a.add(b)
    :product => a.mul(b)
  }
}

fn Operation.undo(self, total: Fraction, part: Fraction) -> Fraction {
  match self {
    :sum => total.sub(part)
    :product => total.div(part) else panic("the part isn't zero")
  }
}

test "an allowance has just the parts that always fit, and an adjustment has a setting that fits" {
  operation = each(Operation.all)
  forward = small_forward_intervals(3)
  known = each(forward)
  if operation is :product and known.touches(Fraction.from_int(0)) { return }

  // Every answer's ends are sixths, from -6 to 6.
  sizes = List.filled_by(85, i => i - 42).filter_map(sixths => Fraction.from_ratio(sixths, 6))
  measurements = sizes.filter(size => known.touches(size))

  for target in forward {
    always_fit = sizes.filter(
      size => measurements.all(measured => target.touches(operation.apply(measured, size)))
    )
    solution = if operation is :sum {
      solve_sum(known, target)
    } else {
      solve_product(known, target)
    }

    offered = sizes.filter(size => solution.interval().touches(size))

    match solution {
      :allowance(_) => expect offered == always_fit
      :adjustment(range) => {
        expect always_fit.is_empty()

        // It asks for no more than is needed: short of either end, some measurement has no setting.
        for short in [
          sizes.filter(size => not range.high().is_at_most(size)),
          sizes.filter(size => not size.is_at_most(range.low())),
        ] {
          expect measurements.any(
            measured => not short.any(setting => target.touches(operation.apply(measured, setting)))
          )
        }

        for measured in measurements {
          // The settings that fit may all lie between two sixths, so try the exact one too.
          exact = operation.undo(target.start, measured)
          settings = if solution.interval().touches(exact) { [exact] + offered } else { offered }
          expect settings.any(setting => target.touches(operation.apply(measured, setting)))
        }
      }
    }
  }
}
