fn reading(cell: Str, mark: DecimalMark = :point) -> Text {
  number = read(cell, mark) else return "not a number"
  "{number.digits}e{number.exponent}{number.unit}"
}

test "a number is read exactly, however it's written" {
  expect reading(" 42 ") == "42e0"
  expect reading("-1,204.50") == "-120450e-2"
  expect reading("−.5") == "-5e-1"
  expect reading("+3.1E-7") == "31e-8"
  expect reading("12,00,000") == "1200000e0"
  expect reading("0.30000000000000000000001") == "30000000000000000000001e-23"
  expect reading("1.204,5", mark: :comma) == "12045e-1"
  expect reading("1\u{202f}204,5", mark: :comma) == "12045e-1"
}

test "a unit is kept beside its number" {
  expect reading("12.5 mm") == "125e-1mm"
  expect reading("3 eggs") == "3e0eggs"
  expect reading("-$4") == "-4e0$"
  expect reading("21°C") == "21e0°C"
  expect reading("1.1 g/cm3") == "11e-1g/cm3"
}

test "what only looks like a number isn't read as one" {
  for cell in ["", "-", ".", "NaN", "2026-03-09", "12:30", "1/2", "5 ft 3 in", "1.2.3", "<5"] {
    expect reading(cell) == "not a number"
  }

  for cell in ["9/Mar/2026", "5/", "--5", "+-5", "-$-5"] { expect reading(cell) == "not a number" }
  for cell in ["1,5", "0,125", "1 5", "1,2345", "1e999999999", "9".repeat(500)] {
    expect reading(cell) == "not a number"
  }
}

test "one cell that can be read only one way settles the decimal mark" {
  expect mark_of(["1,200", "2,5"]) == :comma
  expect mark_of(["1,200", "950.5"]) == :point
  expect mark_of(["1,200", "1,200,000"]) == :point
  expect mark_of(["1,200", "950", "cheddar, aged"]) is none
}

test "numbers with different places become whole numbers of the same unit" {
  numbers = ["1.5", "-0.25", "3e2"].filter_map(cell => read(cell, :point))
  expect as_whole_numbers(numbers).map(whole => "{whole}") == ["150", "-25", "30000"]
}

test "any whole number with any exponent reads back" (digits: Int, exponent: i8) {
  expect reading("{digits}e{exponent}") == "{digits}e{exponent}"
}

test "no text makes the reader panic" (cell: Text, mark: DecimalMark) { _ = read(cell, mark) }

test "the largest and smallest exponents are read exactly" {
  expect reading("7e400") == "7e400" and reading("7.5e-400") == "75e-401"
  expect reading("7e401") == "not a number" and reading("7e-401") == "not a number"
}

test "two numbers are spelled alike just if they're equal" (
  a: i8,
  b: i8,
  zeros: (Bool, Bool, Bool),
) {
  written = [
    "{a}{if zeros.0 { "0" } else { "" }}",
    "{b}{if zeros.1 { "00" } else { "" }}e{if zeros.2 { -1 } else { -2 }}",
  ]
  [x, y] = written.filter_map(cell => read(cell, :point)) else panic("both are numbers")
  expect (x.spelling() == y.spelling()) == x.equals(y)
}
