test "columns that point the same way sit side by side, and a hidden one has no mark" {
  placed = marks(Plane { across: [0.6, 0.0, 0.8, 0.0], up: [0.0, -1.0, 0.0, 0.0] })
  expect placed.map(mark => (mark.column, mark.bearing.to_fixed(2)))
    == [(0, "-0.04"), (1, "-1.57"), (2, "0.04")]
}
