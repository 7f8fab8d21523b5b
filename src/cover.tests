import ./samples { span }

fn row(start: Int, end: Int, position: Size) -> Row { Row { readings: span(start, end), position } }

fn outcome(readings: Interval, reaches: [Interval]) -> Text {
  "{cover(readings, reaches)}" catch e { "{e}" }
}

test "each row takes the reach that goes highest, and a reversed one is ignored" {
  reaches = [span(5, 9), span(0, 2), span(9, 0), span(1, 3), span(0, 4), span(4, 6)]
  expect cover(span(0, 9), reaches) == [row(0, 4, 4), row(4, 6, 5), row(6, 9, 0)]
}

test "a tie goes to the earliest reach that has the row's start, wherever it starts" {
  expect cover(span(0, 9), [span(6, 9), span(5, 9), span(1, 9), span(0, 5), span(0, 5)])
    == [row(0, 5, 3), row(5, 9, 1)]
}

test "every gap is reported, and a reach of one reading splits a gap in two" {
  expect outcome(span(0, 9), []) == "no shim suits the readings from 0 to 9"
  expect outcome(span(0, 9), [span(0, 0), span(9, 9)]) == "no shim suits the readings from 0 to 9"
  expect outcome(span(0, 9), [span(7, 7), span(1, 5), span(2, 3), span(7, 7)])
    == "no shim suits the readings from 0 to 1, or from 5 to 7, or from 7 to 9"
}

test "a single possible reading has one row, or else one gap" {
  expect cover(span(3, 3), [span(4, 3), span(3, 3), span(3, 3)]) == [row(3, 3, 1)]
  expect outcome(span(3, 3), [span(4, 3)]) == "no shim suits the readings from 3 to 3"
}
