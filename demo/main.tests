import system { FakeLog, FakeStdout }

test "the demo sizes a spacer, its shims and a gain" {
  var stdout = FakeStdout.new()
  code = with Console = edit stdout, Log = FakeLog.new() { main() }
  expect code == 0
  expect stdout.out.utf8_lossy() == """
    Two bearings and a gear stack up to [47.71, 48.05] mm.
    For a total of [49.75, 50.25], the spacer may vary from 2.04 to 2.2.
      Ordinary subtraction says [1.7, 2.54], which totals [49.41, 50.59].
    For a total of [49.95, 50.05], the spacer must be adjustable from 2 to 2.24.
      Putting [2.24, 2] back gives [49.95, 50.05].
      If a stack measures 47.9, set its spacer within [2.05, 2.15].

    With a gauge that's good to ± 0.005, order these shims for that spacer:
    47.705 to 47.775: use [2.25, 2.27]
    47.775 to 47.845: use [2.18, 2.2]
    47.845 to 47.915: use [2.11, 2.13]
    47.915 to 47.985: use [2.04, 2.06]
    47.985 to 48.055: use [1.97, 1.99]
      If the gauge reads 47.9, fit [2.11, 2.13], for a total within [50.005, 50.035].
      If the middle size runs out, no shim suits the readings from 47.845 to 47.915.

    From [0.3, 0.3125] V to [2.85, 3.15] V, the gain may vary from 9.5 to 10.08.
      On a drawing, to 2 places, it may vary from 9.50 to 10.08.
    From [0.297, 0.313] V to [2.85, 3.15] V, the gain may vary from 950/99 to 3150/313.
      On a drawing, to 2 places, it may vary from 9.60 to 10.06.
    From [0.24, 0.36] V to [2.85, 3.15] V, the gain must be adjustable from 8.75 to 11.875.
      On a drawing, to 2 places, it must be adjustable from 8.75 to 11.88.
    From [0, 0.3] V to [2.85, 3.15] V: can't divide by "[0, 0.3]", which touches zero.

    """
}
