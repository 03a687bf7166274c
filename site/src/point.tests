test "a step goes to the next dot in order, and stops at the ends" {
  dots = [3.0, 1.0, 2.0, 1.0].map(x => Point { x, y: 0.0 })
  for (start, steps, reached) in [(1, 1, 3), (3, 1, 2), (2, -2, 1), (2, 20, 0), (1, -1, 1)] {
    expect step_among(dots, start, steps, dot => dot.x) == reached
  }

  expect step_among(dots, none, 1, dot => dot.x) == 1
  expect step_among(dots, none, -1, dot => dot.x) == 0
}
