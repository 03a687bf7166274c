test "a direction is squared to the others, even if it lies among them" {
  expect square_to([[1.0, 0.0, 0.0]], [5.0, 0.0, -2.0]) == [0.0, 0.0, -1.0]
  expect square_to([[1.0, 0.0, 0.0], [0.0, 0.0, 1.0]], [5.0, 0.0, -2.0]) == [0.0, 1.0, 0.0]
}
