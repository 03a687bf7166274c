fn whole(values: [Int]) -> List<Integer> { values.map(value => Integer.from_int(value)) }

// How far each logarithm is from the lowest to the highest.
fn shares(values: [Integer]) -> List<F64> {
  levels.of(logarithms(values)).map(level => F64(level) / F64(levels.top_level))
}

fn are_near(found: [F64], expected: [F64]) -> Bool {
  found.size == expected.size
    and List.filled_by(found.size, at => (found[at] - expected[at]).abs()).all(gap => gap < 1e-9)
}

test "equal ratios are equal steps" {
  expect are_near(shares(whole([10, 20, 40, 80, 160])), [0.0, 0.25, 0.5, 0.75, 1.0])
  expect are_near(shares(whole([10, 1, 1000, 100, 10_000])), [0.25, 0.0, 0.75, 0.5, 1.0])
  expect shares([]).is_empty()
}

test "the steps are those of logarithms that are taken by hand" (drawn: List<u32>) {
  values = drawn.map(value => Int(value) + 1) + [3, 5]
  (low, high) = (F64(values.min() else 0).ln(), F64(values.max() else 0).ln())
  expected = values.map(value => (F64(value).ln() - low) / (high - low))
  expect are_near(shares(whole(values)), expected)
}

test "a ratio may be too large for a float, or too near 1" {
  ten = Integer.from_int(10)
  expect are_near(shares([0, 1, 300, 1200].map(n => ten.pow(n))), [0.0, 1.0 / 1200.0, 0.25, 1.0])
  large = ten.pow(each(12, 16, 17, 18, 30, 399))
  expect are_near(shares([0, 1, 4].map(n => large.add_int(n))), [0.0, 0.25, 1.0])
}

test "multiplying a column leaves the very same levels" (drawn: List<u32>, times: u32, zeros: u8) {
  values = whole(drawn.map(value => Int(value) + 1))
  factor = Integer.from_int(10).pow(zeros).mul_int(Int(times) + 1)
  expect shares(values.map(value => value.mul(factor))) == shares(values)
}
