fn levels_of(values: [Int]) -> List<Int> { of(values.map(value => Integer.from_int(value))) }

test "a level says how far a value is from the lowest to the highest" {
  expect levels_of([10, -10, 30, 0]) == [top_level / 2, 0, top_level, top_level / 4]
  expect levels_of([7, 7]) == [0, 0]
  expect levels_of([]) == []
}

test "Celsius and Fahrenheit give the same levels" (celsius: List<i16>) {
  tenths_of_fahrenheit = celsius.map(degrees => Int(degrees) * 18 + 320)
  expect levels_of(tenths_of_fahrenheit) == levels_of(celsius.map(degrees => Int(degrees)))
}

type Steps = Int where 1 <= it <= 600_000

test "a column's steps are its range over the largest amount that divides every difference" (
  offsets: List<u32>,
  range: Steps,
  step: u16,
  lowest_value: i32,
) {
  counts = [0, Int(range)] + offsets.map(offset => Int(offset) % range)
  var shared = 0
  for count in counts { shared = shared.gcd(count) }
  values = counts.map(count => Integer.from_int(lowest_value + count * (Int(step) + 1)))
  expect steps_in(of(values)) == min(range / shared, most_steps)
}
