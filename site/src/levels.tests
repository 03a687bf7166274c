fn levels_of(values: [Int]) -> List<Int> { of(values.map(value => Integer.from_int(value))) }

test "a level says how far a value is from the lowest to the highest" {
  expect levels_of([10, -10, 30, 0]) == [top_level / 2, 0, top_level, top_level / 4]
  expect levels_of([7, 7]) == [0, 0]
  expect levels_of([]) == []
}

test "Celsius and Fahrenheit give the same levels" (celsius: List<i16>) {
  tenths_of_fahrenheit = celsius.map(degrees => Int(degrees) * 18 + 320)
  expect levels_of(tenths_of_fahrenheit) == levels_of(celsius.map(degrees => Int(degrees)))
}
