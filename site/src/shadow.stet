// The cloud's shadow on a plane, and how it's fitted to the round screen.
import ./cloud { Cloud }
import ./plane { Plane }
import ./vector { dot }

// A shadow that's thinner than this, where a column's spread is 1, may be only rounding.
const thin = 0.03

// The screen reaches at most this many spreads from the middle. Dots beyond that wait at its rim.
const widest_view = 4.5

pub data Point { x: F64, y: F64 }

pub fn Point.distance_to(self, other: Point) -> F64 { (@x - other.x).hypot(@y - other.y) }

// The position of the dot that's nearest to `spot`.
pub fn nearest(dots: [Point], spot: Point) -> Int? {
  var found: Int? = none, least = F64.infinity()
  for index, dot in dots {
    (dx, dy) = (dot.x - spot.x, dot.y - spot.y)
    if dx * dx + dy * dy < least { (found, least) = (index, dx * dx + dy * dy) }
  }

  found
}

// The dot that's so many steps on from `start`, with the dots in order of `key`. With no start, one
// step forward is the first dot, and one step back is the last.
pub fn step_among(dots: [Point], start: Int?, steps: Int, key: fn(Point) -> F64) -> Int? {
  var order = List.filled_by(dots.size, dot => dot)
  order.sort_with((a, b) => key(dots[a]) < key(dots[b]))
  from = order.find_where(dot => dot == start) else (if steps > 0 { -1 } else { order.size })
  order.get(max(min(from + steps, order.size - 1), 0))
}

pub fn cast(cloud: Cloud, plane: Plane) -> List<Point> {
  claim result.size == cloud.points.size
  claim every i, point in cloud.points { identical(result[i], shadow_of(point, plane)) }

  cloud.points.map(point => shadow_of(point, plane))
}

// A dot for each of the cloud's points, in order, inside a circle of radius 1.
pub fn picture(cloud: Cloud, plane: Plane) -> List<Point> {
  claim result.size == cloud.points.size

  // Each dot is its own point's shadow. The others only set the frame, which is the same for all.
  claim every i, point in cloud.points {
    identical(result[i], Frame(cloud, plane, cast(cloud, plane)).place(shadow_of(point, plane)))
  }

  points = cast(cloud, plane)
  frame = Frame(cloud, plane, points)
  points.map(point => frame.place(point))
}

// The dots as they glide from one picture to another. They start and stop gently.
pub fn on_the_way(from: [Point], to: [Point], time: F64) -> List<Point> {
  require from.size == to.size
  claim result.size == to.size

  part = time * time * (3.0 - 2.0 * time)
  List.filled_by(to.size, i => Point {
    x: from[i].x + part * (to[i].x - from[i].x),
    y: from[i].y + part * (to[i].y - from[i].y),
  })
}

fn shadow_of(point: [F64], plane: Plane) -> Point {
  Point { x: dot(point, plane.across), y: dot(point, plane.up) }
}

// Fits a shadow to the screen. As in any scatter plot, each axis is scaled to suit what's along it.
type Frame { middle: Point, width: F64, height: F64, radius: F64 = 1.0 }

fn Frame.new(cloud: Cloud, plane: Plane, points: [Point]) -> Frame {
  spread = spread_of(points)
  var frame = Frame {
    middle: spread.middle,
    width: scale_for(cloud, plane.across, spread.xx.sqrt()),
    height: scale_for(cloud, plane.up, spread.yy.sqrt()),
  }

  for point in points {
    scaled = frame.scaled(point)
    frame.radius = max(frame.radius, min(scaled.x.hypot(scaled.y), widest_view))
  }

  frame
}

// Rounding isn't magnified.
fn scale_for(cloud: Cloud, axis: [F64], spread: F64) -> F64 {
  max(spread, thin * (1.0 - solidity_along(cloud, axis, spread)))
}

fn Frame.scaled(self, point: Point) -> Point {
  Point { x: (point.x - @middle.x) / @width, y: (point.y - @middle.y) / @height }
}

fn Frame.place(self, point: Point) -> Point {
  scaled = @scaled(point)
  reach = max(@radius, scaled.x.hypot(scaled.y))
  Point { x: scaled.x / reach, y: scaled.y / reach }
}

// Where the points are centered, with their variances and their covariance.
pub data Spread { middle: Point, xx: F64, xy: F64, yy: F64 }

// Far strays hardly count, or one mistyped number would squash all the rest into a false clump.
pub fn spread_of(points: [Point]) -> Spread {
  var spread = weighted_spread(points, _ => 1.0)
  for _ in 0..2 {
    rounder = spread.rounder()
    spread = weighted_spread(points, point => trust_in(rounder.apply(point)))
  }

  spread
}

// The spread across the shadow's narrowest direction.
fn Spread.thickness(self) -> F64 {
  max((@xx + @yy) / 2.0 - ((@xx - @yy) / 2.0).hypot(@xy), 0.0).sqrt()
}

pub fn Spread.is_thin(self) -> Bool { @thickness() < 2.0 * thin }

// How far to spin the view so that its shadow is narrowest upward.
pub fn Spread.tilt(self) -> F64 { (2.0 * @xy).atan2(@xx - @yy) / 2.0 }

// It's 0 if the shadow is mere rounding in some direction, as between one measurement in two units,
// and rises to 1 where it's twice that.
pub fn solidity(cloud: Cloud, plane: Plane, spread: Spread) -> F64 {
  if not spread.is_thin() { return 1.0 }
  (level, thickness) = (plane.spun(spread.tilt()), spread.thickness())
  length = max(spread.xx + spread.yy - thickness * thickness, 0.0).sqrt()
  min(solidity_along(cloud, level.up, thickness), solidity_along(cloud, level.across, length))
}

// `spread` leaves out far strays. Where those are nearly all that a direction has, it's flat too.
fn solidity_along(cloud: Cloud, direction: [F64], spread: F64) -> F64 {
  if spread >= 2.0 * thin { return 1.0 }
  with_strays = max(cloud.covariance(direction, direction), 0.0).sqrt()
  flat = max(rounding_along(cloud, direction), thin * min(with_strays, 1.0))
  (spread / flat - 1.0).clamp(0.0, 1.0)
}

// A spread up to this much is put down to rounding, which itself gives under a third of a step. It
// has a limit, since the steps of a column such as a count of ribs are a shape.
pub fn rounding_along(cloud: Cloud, direction: [F64]) -> F64 {
  min(cloud.step_along(direction), thin * vector.length(direction))
}

// Stretches and shears a shadow until its spread is 1 in every direction.
pub type Rounder { middle: Point, shear: F64, x_scale: F64, y_scale: F64 }

pub fn Spread.rounder(self) -> Rounder {
  least = 1e-12
  shear = @xy / max(@xx, least)
  Rounder {
    middle: @middle,
    shear,
    x_scale: 1.0 / max(@xx, least).sqrt(),
    y_scale: 1.0 / max(@yy - shear * @xy, least).sqrt(),
  }
}

pub fn Rounder.apply(self, point: Point) -> Point {
  (x, y) = (point.x - @middle.x, point.y - @middle.y)
  Point { x: x * @x_scale, y: (y - @shear * x) * @y_scale }
}

// The points with a spread of 1 in every direction, counting strays like any other.
pub fn rounded(points: [Point]) -> List<Point> {
  rounder = weighted_spread(points, _ => 1.0).rounder()
  points.map(point => rounder.apply(point))
}

// This falls away gradually, so that the picture doesn't jump as a stray swings out.
fn trust_in(point: Point) -> F64 {
  excess = max(point.x * point.x + point.y * point.y - 25.0, 0.0) / 15.0
  1.0 / (1.0 + excess * excess)
}

fn weighted_spread(points: [Point], weight_of: fn(Point) -> F64) -> Spread {
  var total = 1e-12, x = 0.0, y = 0.0, xx = 0.0, xy = 0.0, yy = 0.0
  for point in points {
    weight = weight_of(point)
    total += weight
    x += weight * point.x
    y += weight * point.y
    xx += weight * point.x * point.x
    xy += weight * point.x * point.y
    yy += weight * point.y * point.y
  }

  middle = Point { x: x / total, y: y / total }
  Spread {
    middle,
    xx: max(xx / total - middle.x * middle.x, 0.0),
    xy: xy / total - middle.x * middle.y,
    yy: max(yy / total - middle.y * middle.y, 0.0),
  }
}
