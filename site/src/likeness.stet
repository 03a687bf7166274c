// Compares two views by the pictures that they give. Comparing their planes wouldn't do, since
// columns that go together give one picture from many angles.
import random
import ./cloud { Cloud }
import ./clouds { Clouds }
import ./plane { Plane }
import ./point { Point }
import ./shadow
import ./signal
import ./spread { evened }
import ./thinness
import ./vector { Vector }

// Two pictures that share one axis, and have nothing else in common, are 0.5 alike.
const too_alike = 0.7

// This many dots show whether two pictures are the same.
const most_dots = 700

pub fn differ(cloud: Cloud, a: Plane, b: Plane) -> Bool {
  // README.md promises this figure.
  claim result == (likeness(cloud, a, b) < 0.7 and likeness_on_screen(cloud, a, b) < 0.7)

  likeness(cloud, a, b) < too_alike and likeness_on_screen(cloud, a, b) < too_alike
}

// Whether the view's only shape lies along a direction that one of the stations shows, with plain
// haze the other way. Such a view is only half like the station, and yet shows nothing new.
// `columns` is how many the hunt had to turn.
pub fn repeats_any(cloud: Cloud, view: Plane, stations: [Plane], columns: Size) -> Bool {
  if stations.is_empty() { return false }
  few = few_of(cloud)
  along = only_shape_in(on_screen(few, view), columns) else return false
  stations.any(station => predicted(along, on_screen(few, station)) >= too_alike)
}

// Where each dot is along the picture's shape, if there's only haze at right angles to that.
fn only_shape_in(dots: [Point], columns: Size) -> List<F64>? {
  // One mistyped number at the rim would make the rest of the haze seem narrow.
  var rest: List<Point> = dots
  _ = rest.remove(try dots.find(try dots.max_by(dot => dot.x.hypot(dot.y))))
  angles = List.filled_by(60, step => F64(3 * step).to_radians())
  upright = try angles.min_by(angle => signal.shape_upward(spun(rest, angle)))

  // This is a little above the lumps that hunts found in haze, with 20 to 3,000 rows and 4 to 24
  // columns.
  lumps = 1.2 * F64(columns).cbrt() / F64(dots.size).sqrt()
  if signal.shape_upward(spun(rest, upright)) >= lumps { return none }
  spun(dots, upright).map(dot => dot.x)
}

fn spun(dots: [Point], angle: F64) -> List<Point> {
  (cos, sin) = (angle.cos(), angle.sin())
  dots.map(dot => Point { x: cos * dot.x + sin * dot.y, y: cos * dot.y - sin * dot.x })
}

// It's 1 if one picture is the other spun, mirrored or stretched, and 0 if neither says anything
// about the other.
pub fn likeness(cloud: Cloud, a: Plane, b: Plane) -> F64 {
  (of_a, of_b) = (unrelated(cloud, [a.across, a.up]), unrelated(cloud, [b.across, b.up]))
  var shared = 0.0
  for x in of_a {
    for y in of_b { shared += cloud.covariance(x, y).powi(2) }
  }

  shared / F64(max(max(of_a.size, of_b.size), 1))
}

// A picture that a hunt steers by, which may have other switches than the cloud that's hunted.
pub type Landmark {
  pub readonly plane: Plane,
  pub readonly has_same_switches: Bool,
  // How each of its unrelated axes goes with each column of the hunted cloud.
  ties: List<Vector>,
}

pub fn Landmark.new(clouds: Clouds, plane: Plane, by_ratio: [Int], hunted: [Int]) -> Landmark {
  (both, wide) = (clouds.both.value, clouds.in_both(plane, by_ratio))
  ties = unrelated(both, [wide.across, wide.up])
    .map(axis => clouds.places_of(hunted).map(place => both.covariance_with(place, axis)))
  Landmark { plane, has_same_switches: by_ratio == hunted, ties }
}

// The same measure as `likeness`.
pub fn Landmark.likeness_to(self, hunted: Cloud, view: Plane) -> F64 {
  axes = unrelated(hunted, [view.across, view.up])
  var shared = 0.0
  for tie in @ties {
    for axis in axes { shared += vector.dot(tie, axis).powi(2) }
  }

  shared / F64(max(max(@ties.size, axes.size), 1))
}

// One mistyped number can be most of a shadow's spread, and so make a copy seem new. On the screen
// it's only one dot at the rim. This is slower than `likeness`, which the hunt steers by.
fn likeness_on_screen(cloud: Cloud, a: Plane, b: Plane) -> F64 {
  few = few_of(cloud)
  (of_a, of_b) = (on_screen(few, a), on_screen(few, b))
  (predicted(of_a.map(dot => dot.x), of_b) + predicted(of_a.map(dot => dot.y), of_b)) / 2.0
}

fn few_of(cloud: Cloud) -> Cloud {
  var rng = random.new(0)
  cloud.thinned(most_dots, edit rng)
}

fn on_screen(cloud: Cloud, view: Plane) -> List<Point> { evened(shadow.picture(cloud, view)) }

// How much of `values` can be predicted from where the dots are. Both have a spread of 1.
fn predicted(values: [F64], dots: [Point]) -> F64 {
  var x = 0.0, y = 0.0
  for i, value in values {
    x += value * dots[i].x
    y += value * dots[i].y
  }

  (x * x + y * y) / F64(values.size).powi(2)
}

// Takes out of each direction what the earlier ones say about it, and scales it to a spread of 1. A
// direction that has nothing left is dropped.
pub fn unrelated(cloud: Cloud, directions: [Vector]) -> List<Vector> {
  var found = List<Vector>()
  for direction in directions {
    var rest = direction
    for earlier in found {
      rest = vector.mix(rest, 1.0, earlier, -cloud.covariance(rest, earlier))
    }

    spread = max(cloud.covariance(rest, rest), 0.0).sqrt()
    if spread > 1e-6 and spread > thinness.rounding_along(cloud, rest) {
      found.push(vector.scaled(rest, 1.0 / spread))
    }
  }

  found
}
