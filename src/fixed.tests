fn printed(units: Int, places: Size) -> Text {
  "{Fixed { units: Integer.from_int(units), places }}"
}

test "every place is printed, with at least one digit before the point" {
  expect printed(960, 2) == "9.60"
  expect printed(100_000, 3) == "100.000"
  expect printed(25, 2) == "0.25"
  expect printed(-5, 3) == "-0.005"
}

test "with no places, there's no point" {
  expect printed(100, 0) == "100"
  expect printed(-7, 0) == "-7"
}

test "zero has no sign" {
  expect printed(0, 0) == "0"
  expect printed(0, 2) == "0.00"
}
