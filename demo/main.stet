// A program that uses the package. It sizes the last part on a gearbox shaft, charts real shims for
// it, and then finds the gain of an amplifier.

import kaucher { Fraction, Interval, ShimChart, solve_product, solve_sum }

fn size_a_spacer() {
  bearing = Interval.parse("[11.88, 12]")
  gear = Interval.parse("24 ± 0.05")
  stack = Interval.sum([bearing, gear, bearing])
  Console.print("Two bearings and a gear stack up to {stack} mm.")

  loose = Interval.parse("50 ± 0.25")
  Console.print("For a total of {loose}, the spacer {solve_sum(stack, loose)}.")

  subtracted = loose.sub(stack)
  Console.print("  Ordinary subtraction says {subtracted}, which totals {stack.add(subtracted)}.")

  tight = Interval.parse("50 ± 0.05")
  spacer = solve_sum(stack, tight)
  Console.print("For a total of {tight}, the spacer {spacer}.")
  Console.print("  Putting {spacer.interval()} back gives {stack.add(spacer.interval())}.")

  // Once a stack is measured, solving again says which of the adjustment's settings suit it.
  measured = Interval.parse("47.9")
  settings = solve_sum(measured, tight).interval().meet(spacer.interval().forward())
  Console.print("  If a stack measures {measured.start}, set its spacer within {settings}.")
}

fn chart_shims() {
  (stack, target) = (Interval.parse("[47.71, 48.05]"), Interval.parse("50 ± 0.05"))
  (gauge_error, tolerance) = (Fraction.parse("0.005"), Fraction.parse("0.01"))
  chart = ShimChart.to_order(stack, target, gauge_error, tolerance, max_sizes: 10)
  Console.print("With a gauge that's good to ± {gauge_error}, order these shims for that spacer:")
  Console.print("{chart}")

  reading = Fraction.parse("47.9")
  fit = chart.fit(reading)
  Console.print("  If the gauge reads {reading}, fit {fit.shim}, for a total within {fit.totals}.")

  stock = ["2.26", "2.19", "2.05", "1.98"].map(size => Interval.parse("{size} ± {tolerance}"))
  from_stock = ShimChart.from_stock(stack, target, gauge_error, stock) catch e {
    Console.print("  If the middle size runs out, {e}.")
    return
  }

  Console.print("{from_stock}")
}

fn choose_a_gain(signal: Interval, output: Interval) {
  gain = solve_product(signal, output) catch e {
    Console.print("From {signal} V to {output} V: {e}.")
    return
  }

  Console.print("From {signal} V to {output} V, the gain {gain}.")
  Console.print("  On a drawing, to 2 places, it {gain.for_drawing(2)}.")
}

fn main() {
  size_a_spacer()
  Console.print("")
  chart_shims()
  Console.print("")
  for signal in ["[0.3, 0.3125]", "[0.297, 0.313]", "0.3 ± 0.06", "[0, 0.3]"] {
    choose_a_gain(Interval.parse(signal), Interval.parse("3 ± 0.15"))
  }
}
