import ./helpers { facing }
import ./vector { dot }

const held: Vector = [0.0, 0.0, 3.0, 0.0, -4.0, 0.0]

test "the point that's held goes the way that the hand does" {
  moved = on(held, facing(0, 1)).rolled(0.3, -0.4).plane
  expect dot(held, moved.across).is_near(5.0 * 0.5.sin() * 0.6, 1e-9)
  expect dot(held, moved.up).is_near(5.0 * 0.5.sin() * -0.8, 1e-9)
}

test "rolling back restores the view" (right: i8, up: i8) {
  (x, y) = (F64(right) / 50.0, F64(up) / 50.0)
  expect on(held, facing(0, 1)).rolled(x, y).rolled(-x, -y).plane.distance_to(facing(0, 1)) < 1e-6
}
