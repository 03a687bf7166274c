test "a column holds numbers if most of what's filled in does" {
  expect notation_of(["1.5", "oops", "2", "", "NA", "?", "n/a"], :point)
    == Notation { mark: :point, unit: "" }
  expect notation_of(["Brie", "Feta", "7"], :point) is none
  expect notation_of(["1st", "2nd", "3rd"], :point) is none
  expect notation_of(["", ""], :point) is none
}

test "a column follows the table's decimal mark only if its own cells leave that open" {
  expect notation_of(["1,200", "7"], :comma)?.mark == :comma
  expect notation_of(["1,200", "7.5"], :comma)?.mark == :point
  expect notation_of(["1,200", "1,350", "7.5"], :comma)?.mark == :comma
  expect notation_of(["1,200", "1,350", "7.5", "8.5"], :comma)?.mark == :point
}

test "a number in another unit than its column's isn't read" {
  notation = notation_of(["1.3 cm", "12 mm", "14mm"], :point) else panic("these are numbers")
  expect notation.read("12 mm") is not none
  expect notation.read("1.3 cm") is none and notation.read("13") is none
}

test "a serial number is known by its name" {
  expect is_serial_number("ID") and is_serial_number("Shell_id")
  expect not is_serial_number("Acid") and not is_serial_number("No. of ribs")
}

test "half of what's filled in is enough" {
  expect notation_of(["1", "oops", "2", "lost"], :point) is not none
  expect notation_of(["1", "oops", "2", "lost", "torn"], :point) is none
}

test "units that only look like plurals are kept apart" {
  for (unit, other) in [("m", "ms"), ("", "s"), ("µ", "µs"), ("m/", "m/s"), ("mm", "cms")] {
    expect notation_of(["1 {unit}"], :point)?.read("2 {other}") is none
  }
}
