import random

fn some_plane(seed: Int, dimensions: Size = 5) -> Plane {
  var rng = random.new(seed)
  at_random(dimensions, edit rng)
}

fn is_rigid(plane: Plane) -> Bool {
  vector.length(plane.across).is_near(1.0, 1e-9)
    and vector.length(plane.up).is_near(1.0, 1e-9)
    and dot(plane.across, plane.up).abs() < 1e-9
}

// The furthest that a point at distance 1 from the middle could move between the two pictures.
fn jump(a: Plane, b: Plane) -> F64 {
  vector.length(mix(a.across, 1.0, b.across, -1.0) + mix(a.up, 1.0, b.up, -1.0))
}

type Column = Int where 0 <= it < 5
type Degrees = Int where -90 <= it <= 90

test "a dial goes where it's put, and the object stays rigid" (
  seed: Int,
  moves: List<(Axis, Column, Degrees)>,
) {
  var plane = some_plane(seed)
  for (axis, column, degrees) in moves {
    plane = plane.with_dial(axis, column, F64(degrees))
    expect (plane.dial(axis, column) - F64(degrees)).abs() < 0.02
    expect is_rigid(plane)
    expect math.sum(List.filled_by(5, each => plane.share(each))).is_near(1.0, 1e-9)
  }
}

test "sliding a dial from end to end never jumps, and sliding it back restores the view" (
  seed: Int,
  axis: Axis,
  column: Column,
) {
  start = some_plane(seed)
  var plane = start.with_dial(axis, column, -90.0)
  for degrees in -89..=90 {
    next = plane.with_dial(axis, column, F64(degrees))
    expect jump(plane, next) < 0.025
    plane = next
  }

  expect jump(start, plane.with_dial(axis, column, start.dial(axis, column))) < 1e-6
}

fn expect_smooth_trip(start: Plane, goal: Plane) {
  var plane = start
  for _ in 0..100 {
    next = plane.toward(goal, 0.05)
    expect jump(plane, next) < 0.1 and is_rigid(next)
    plane = next
  }

  expect plane == goal
}

test "the view glides to any other in small steps" (from: Int, to: Int) {
  dimensions = each(3, 7)
  expect_smooth_trip(
    some_plane(from, dimensions: dimensions),
    some_plane(to, dimensions: dimensions),
  )
}

test "the view glides even to its own mirror image" {
  start = through([1.0, 0.0, 0.0], [0.0, 1.0, 0.0])
  (x, y) = (each(1.0, -1.0), each(1.0, -1.0))
  expect_smooth_trip(start, through([x, 0.0, 0.0], [0.0, y, 0.0]))
  expect_smooth_trip(start, through([0.0, y, 0.0], [x, 0.0, 0.0]))
}

test "drifting is slow, and brings hidden columns into view" {
  var plane = through(vector.axis(5, 0), vector.axis(5, 1))
  for _ in 0..200 {
    next = plane.drifted(0.1)
    expect jump(plane, next) < 0.04 and is_rigid(next)
    plane = next
  }

  expect plane.share(2) + plane.share(3) + plane.share(4) > 0.3
}
