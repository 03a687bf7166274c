// A place in a flat picture, and ways to pick one dot out of many.

pub data Point { x: F64, y: F64 }

pub fn Point.distance_to(self, other: Point) -> F64 { (@x - other.x).hypot(@y - other.y) }

// The position of the dot that's nearest to `spot`.
pub fn nearest(dots: [Point], spot: Point) -> Int? {
  var found: Int? = none, least = F64.infinity()
  for index, dot in dots {
    (dx, dy) = (dot.x - spot.x, dot.y - spot.y)
    if dx * dx + dy * dy < least { (found, least) = (index, dx * dx + dy * dy) }
  }

  found
}

// The dot that's so many steps on from `start`, with the dots in order of `key`. With no start, one
// step forward is the first dot, and one step back is the last.
pub fn step_among(dots: [Point], start: Int?, steps: Int, key: fn(Point) -> F64) -> Int? {
  var order = List.filled_by(dots.size, dot => dot)
  order.sort_with((a, b) => key(dots[a]) < key(dots[b]))
  from = order.find_where(dot => dot == start) else (if steps > 0 { -1 } else { order.size })
  order.get(max(min(from + steps, order.size - 1), 0))
}
