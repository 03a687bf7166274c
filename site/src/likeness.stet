// Compares two views by the pictures that they give. Comparing their planes wouldn't do, since
// columns that go together give one picture from many angles.
import random
import ./cloud { Cloud }
import ./plane { Plane }
import ./shadow
import ./vector { Vector }

// Two pictures that share one axis, and have nothing else in common, are 0.5 alike.
const too_alike = 0.7

// This many dots show whether two pictures are the same.
const most_dots = 700

pub fn differ(cloud: Cloud, a: Plane, b: Plane) -> Bool {
  // README.md promises this figure.
  claim result == (likeness(cloud, a, b) < 0.7 and likeness_on_screen(cloud, a, b) < 0.7)

  likeness(cloud, a, b) < too_alike and likeness_on_screen(cloud, a, b) < too_alike
}

// It's 1 if one picture is the other spun, mirrored or stretched, and 0 if neither says anything
// about the other.
pub fn likeness(cloud: Cloud, a: Plane, b: Plane) -> F64 {
  (of_a, of_b) = (unrelated(cloud, [a.across, a.up]), unrelated(cloud, [b.across, b.up]))
  var shared = 0.0
  for x in of_a {
    for y in of_b { shared += cloud.covariance(x, y).powi(2) }
  }

  shared / F64(max(max(of_a.size, of_b.size), 1))
}

// One mistyped number can be most of a shadow's spread, and so make a copy seem new. On the screen
// it's only one dot at the rim. This is slower than `likeness`, which the hunt steers by.
fn likeness_on_screen(cloud: Cloud, a: Plane, b: Plane) -> F64 {
  var rng = random.new(0)
  few = cloud.thinned(most_dots, edit rng)
  (of_a, of_b) = (shadow.rounded(shadow.picture(few, a)), shadow.rounded(shadow.picture(few, b)))
  var xx = 0.0, xy = 0.0, yx = 0.0, yy = 0.0
  for i, dot in of_a {
    xx += dot.x * of_b[i].x
    xy += dot.x * of_b[i].y
    yx += dot.y * of_b[i].x
    yy += dot.y * of_b[i].y
  }

  (xx * xx + xy * xy + yx * yx + yy * yy) / (2.0 * F64(of_a.size).powi(2))
}

// Takes out of each direction what the earlier ones say about it, and scales it to a spread of 1. A
// direction that has nothing left is dropped.
pub fn unrelated(cloud: Cloud, directions: [Vector]) -> List<Vector> {
  var found = List<Vector>()
  for direction in directions {
    var rest = direction
    for earlier in found {
      rest = vector.mix(rest, 1.0, earlier, -cloud.covariance(rest, earlier))
    }

    spread = max(cloud.covariance(rest, rest), 0.0).sqrt()
    if spread > 1e-6 and spread > shadow.thinnest * vector.length(rest) {
      found.push(vector.scaled(rest, 1.0 / spread))
    }
  }

  found
}
