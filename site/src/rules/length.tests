test "a length is shown in full, without trailing zeros" {
  expect Unit.millimeters.show(10_000) == "100 mm"
  expect Unit.millimeters.show(9705) == "97.05 mm"
  expect Unit.millimeters.show(-50) == "−0.5 mm"
  expect Unit.millimeters.show(0) == "0 mm"
  expect Unit.inches.show_size(36_875, 85_000) == "3.6875 × 8.5 in"
}

test "decimals, fractions and other units can be typed" {
  typed = each("8.5", " 8,5 ", "8 1/2", "17/2", "8.5in", "8 1/2\"", "215.9 MM", "21.59cm")
  expect Unit.inches.parse(typed) == 215_900_000
  expect Unit.millimeters.parse(".5") == 500_000
}

test "anything else is refused" {
  typed = each("", ".", "mm", "wide", "-3", "1e3", "nan", "1/0", "1/", "1 2 3/4", "1.2.3", "8 1")
  expect Unit.millimeters.parse(typed) is none
}

expect Unit.inches.parse("9".repeat(each(4, 11, 19, 400))) is none

test "what's shown reads back as the same length" (unit: Unit, ticks: u16) {
  expect unit.parse(unit.show(ticks)) == Int(ticks) * unit.tick
}
