import random
import ./helpers { cloud_of_rows, facing, planted_rows }

test "the picture puts one column across and another up" {
  cloud = cloud_of_rows([[0.0, 5.0, 1.0], [8.0, 6.0, 2.0], [0.0, 9.0, 2.0], [8.0, 7.0, 1.0]])
  corner = 0.5.sqrt()
  for i, dot in picture(cloud, facing(0, 2, dimensions: 3)) {
    (x, y) = [(-1.0, -1.0), (1.0, 1.0), (-1.0, 1.0), (1.0, -1.0)][i]
    expect dot.distance_to(Point { x: x * corner, y: y * corner }) < 1e-6
  }
}

test "every dot is on the screen" (first: (i32, u8, Bool), rest: List<(i32, u8, Bool)>, seed: Int) {
  var rng = random.new(seed)
  rows: List<List<F64>> =
    ([first] + rest).map(((a, b, c)) => [F64(a), F64(b), if c { 1.0 } else { 0.0 }])
  dots = picture(cloud_of_rows(rows), plane.at_random(3, edit rng))
  expect dots.all(dot => dot.x.hypot(dot.y) <= 1.0 + 1e-9)
}

test "a far stray waits at the rim, and leaves room for the rest" {
  var rows = planted_rows()
  rows[7][0] = 100.0
  dots = picture(cloud_of_rows(rows), facing(0, 1))
  expect dots[7].x > 0.99
  expect dots.count(dot => 0.2 < dot.x.hypot(dot.y) < 0.4) == rows.size - 1
}
