// How a shadow's points are spread, and how to even that out.
import ./point { Point }

// Where the points are centered, with their variances and their covariance.
pub data Spread { middle: Point, xx: F64, xy: F64, yy: F64 }

// Far strays hardly count, or one mistyped number would squash all the rest into a false clump.
pub fn spread_of(points: [Point]) -> Spread {
  var spread = weighted_spread(points, _ => 1.0)
  for _ in 0..2 {
    evener = spread.evener()
    spread = weighted_spread(points, point => trust_in(evener.apply(point)))
  }

  spread
}

// The spread across the shadow's narrowest direction.
pub fn Spread.thickness(self) -> F64 {
  max((@xx + @yy) / 2.0 - ((@xx - @yy) / 2.0).hypot(@xy), 0.0).sqrt()
}

// The spread at right angles to that.
pub fn Spread.length(self) -> F64 {
  thickness = @thickness()
  max(@xx + @yy - thickness * thickness, 0.0).sqrt()
}

// How far to spin the view so that its shadow is narrowest upward.
pub fn Spread.tilt(self) -> F64 { (2.0 * @xy).atan2(@xx - @yy) / 2.0 }

// Stretches and shears a shadow until its spread is 1 in every direction.
pub type Evener { middle: Point, shear: F64, x_scale: F64, y_scale: F64 }

pub fn Spread.evener(self) -> Evener {
  least = 1e-12
  shear = @xy / max(@xx, least)
  Evener {
    middle: @middle,
    shear,
    x_scale: 1.0 / max(@xx, least).sqrt(),
    y_scale: 1.0 / max(@yy - shear * @xy, least).sqrt(),
  }
}

pub fn Evener.apply(self, point: Point) -> Point {
  (x, y) = (point.x - @middle.x, point.y - @middle.y)
  Point { x: x * @x_scale, y: (y - @shear * x) * @y_scale }
}

// The points with a spread of 1 in every direction, counting strays like any other.
pub fn evened(points: [Point]) -> List<Point> {
  evener = weighted_spread(points, _ => 1.0).evener()
  points.map(point => evener.apply(point))
}

// This falls away gradually, so that the picture doesn't jump as a stray swings out.
fn trust_in(point: Point) -> F64 {
  excess = max(point.x * point.x + point.y * point.y - 25.0, 0.0) / 15.0
  1.0 / (1.0 + excess * excess)
}

fn weighted_spread(points: [Point], weight_of: fn(Point) -> F64) -> Spread {
  var total = 1e-12, x = 0.0, y = 0.0, xx = 0.0, xy = 0.0, yy = 0.0
  for point in points {
    weight = weight_of(point)
    total += weight
    x += weight * point.x
    y += weight * point.y
    xx += weight * point.x * point.x
    xy += weight * point.x * point.y
    yy += weight * point.y * point.y
  }

  middle = Point { x: x / total, y: y / total }
  Spread {
    middle,
    xx: max(xx / total - middle.x * middle.x, 0.0),
    xy: xy / total - middle.x * middle.y,
    yy: max(yy / total - middle.y * middle.y, 0.0),
  }
}
