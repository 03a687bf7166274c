// The cloud's shadow on a plane, and how it's fitted to the round screen.
import ./cloud { Cloud }
import ./plane { Plane }
import ./point { Point }
import ./spread { spread_of }
import ./thinness
import ./vector { dot }

// The screen reaches at most this many spreads from the middle. Dots beyond that wait at its rim.
const widest_view = 4.5

pub fn cast(cloud: Cloud, plane: Plane) -> List<Point> {
  claim result.size == cloud.points.size
  claim every i, point in cloud.points { identical(result[i], shadow_of(point, plane)) }

  cloud.points.map(point => shadow_of(point, plane))
}

// A dot for each of the cloud's points, in order, inside a circle of radius 1.
pub fn picture(cloud: Cloud, plane: Plane) -> List<Point> {
  claim result.size == cloud.points.size

  // Each dot is its own point's shadow. The others only set the frame, which is the same for all.
  claim every i, point in cloud.points {
    identical(result[i], Frame(cloud, plane, cast(cloud, plane)).place(shadow_of(point, plane)))
  }

  points = cast(cloud, plane)
  frame = Frame(cloud, plane, points)
  points.map(point => frame.place(point))
}

// The dots as they glide from one picture to another. They start and stop gently.
pub fn on_the_way(from: [Point], to: [Point], time: F64) -> List<Point> {
  require from.size == to.size
  claim result.size == to.size

  part = time * time * (3.0 - 2.0 * time)
  List.filled_by(to.size, i => Point {
    x: from[i].x + part * (to[i].x - from[i].x),
    y: from[i].y + part * (to[i].y - from[i].y),
  })
}

fn shadow_of(point: [F64], plane: Plane) -> Point {
  Point { x: dot(point, plane.across), y: dot(point, plane.up) }
}

// Fits a shadow to the screen. As in any scatter plot, each axis is scaled to suit what's along it.
type Frame { middle: Point, width: F64, height: F64, radius: F64 = 1.0 }

fn Frame.new(cloud: Cloud, plane: Plane, points: [Point]) -> Frame {
  spread = spread_of(points)
  var frame = Frame {
    middle: spread.middle,
    width: thinness.scale_for(cloud, plane.across, spread.xx.sqrt()),
    height: thinness.scale_for(cloud, plane.up, spread.yy.sqrt()),
  }

  for point in points {
    scaled = frame.scaled(point)
    frame.radius = max(frame.radius, min(scaled.x.hypot(scaled.y), widest_view))
  }

  frame
}

fn Frame.scaled(self, point: Point) -> Point {
  Point { x: (point.x - @middle.x) / @width, y: (point.y - @middle.y) / @height }
}

fn Frame.place(self, point: Point) -> Point {
  scaled = @scaled(point)
  reach = max(@radius, scaled.x.hypot(scaled.y))
  Point { x: scaled.x / reach, y: scaled.y / reach }
}
