// Searches for views with a strong signal. It only proposes them, and the band decides what's
// saved.
//
// It climbs roughly from many random views, and then climbs the most promising of those to their
// very peaks. The rough climbs steer away from the saved stations. The fine ones don't, so a
// blurred copy of a station slides back onto it, and isn't mistaken for a new one.
import random { Rng }
import ./cloud { Cloud }
import ./likeness { Landmark, unrelated }
import ./plane { Plane }
import ./recipe
import ./signal { clarity }
import ./vector { Vector }

const random_starts = 18
const plain_starts = 3
const fine_climbs = 4
const rough_degrees: List<F64> = [45.0, 30.0, 30.0, 20.0, 12.0]
const fine_degrees: List<F64> = [20.0, 12.0, 8.0, 8.0, 5.0, 3.0, 2.0, 1.0]

// More rows than this would slow the search without making it surer.
const most_rows = 700

// The peaks that were found, with the most worthwhile first. The same seed gives the same peaks.
pub fn peaks(whole: Cloud, start: Plane, taken: [Landmark], seed: Int) -> List<Plane> {
  // A station with other switches may show a blur of the very shape that these bring out. So one
  // search ignores such stations, and they don't count against what's found.
  same = taken.filter(station => station.has_same_switches)
  var found = search(whole, start, taken, seed)
  if same.size < taken.size { found += search(whole, start, same, seed) }
  best_first(whole, found, same)
}

fn search(whole: Cloud, start: Plane, taken: [Landmark], seed: Int) -> List<Plane> {
  var rng = random.new(seed)
  cloud = whole.thinned(most_rows, edit rng)
  starts = starts_in(cloud, start, taken, edit rng)
  foothills = starts.filter_map(directions => climb(cloud, directions, rough_degrees, taken))
  var found = List<Plane>()
  for foothill in best_first(cloud, foothills, taken)[..min(fine_climbs, foothills.size)] {
    directions = directions_from(cloud, [foothill.across, foothill.up], edit rng)
    if climb(cloud, directions, fine_degrees, []) is some(peak) {
      found.push(recipe.tidied(whole, peak))
    }
  }

  found
}

// Search hard enough and even static has lumps, above all with few rows and many columns. This
// hunts in pure static of the cloud's size, and gives a score a little above the best that it finds
// there.
pub fn reach_of_chance(cloud: Cloud) -> Int {
  var rng = random.new(0)
  static = cloud.static_like(most_rows, edit rng)
  lumps = peaks(static, plane.at_random(static.dimensions(), edit rng), [], 0)
  best = lumps.map(lump => signal.score(static, lump)).max() else 0

  // The fewer the rows, the more one batch of static differs from the next.
  best + 3 + (70.0 / F64(static.points.size).sqrt()).to_int_clamped(0, 100)
}

// Whether a view owes little to any station, and doesn't just pair up axes that they have already.
pub fn is_fresh(cloud: Cloud, view: Plane, taken: [Landmark]) -> Bool {
  overlap(cloud, view, taken) < 0.3
}

// Where the rough climbs begin. With many columns, a random view is too faint to climb from, so
// several kinds of likely place are tried.
fn starts_in(cloud: Cloud, current: Plane, taken: [Landmark], edit rng: Rng) -> List<List<Vector>> {
  // The person may have tuned in most of a station already, or two columns alone may show one.
  likely = [current] + best_first(cloud, plain_plots(cloud.dimensions()), taken)[..plain_starts]
  var starts = likely.map(view => directions_from(cloud, [view.across, view.up], edit rng))
  used = unrelated(cloud, taken.flat_map(station => [station.plane.across, station.plane.up]))
  for attempt in 0..random_starts {
    if attempt % 3 == 0 {
      // Groups that differ in many columns at once stretch the cloud along their differences.
      long_ways = List.filled_by(2, _ => cloud.long_way(edit rng))
      starts.push(directions_from(cloud, long_ways, edit rng))
    } else {
      // Some climbs are kept to the directions that no station has used.
      avoided = if attempt % 3 == 1 and used.size + 2 <= cloud.dimensions() {
        copy used
      } else {
        []
      }

      directions = directions_from(cloud, avoided, edit rng)
      starts.push(directions[min(avoided.size, directions.size)..])
    }
  }

  starts
}

// Every plot of one column against another.
fn plain_plots(size: Size) -> List<Plane> {
  var plots = List<Plane>()
  for across in 0..size {
    for up in across + 1..size {
      plots.push(Plane { across: vector.axis(size, across), up: vector.axis(size, up) })
    }
  }

  plots
}

// A fair signal that's new is worth more than a strong one that borrows an axis from a station, and
// that's worth more than the faint lumps in static.
fn worth(cloud: Cloud, view: Plane, taken: [Landmark]) -> F64 {
  clarity(cloud, view) * (-2.5 * overlap(cloud, view, taken)).exp()
}

// How alike the view is to the station that it's most like.
fn overlap(cloud: Cloud, view: Plane, taken: [Landmark]) -> F64 {
  var most = 0.0
  for station in taken { most = max(most, station.likeness_to(cloud, view)) }
  most
}

fn best_first(cloud: Cloud, views: [Plane], taken: [Landmark]) -> List<Plane> {
  var rated = views.map(view => (worth(cloud, view, taken), view))
  rated.sort_with((a, b) => a.0 > b.0)
  rated.map(pair => pair.1)
}

// Every direction that the cloud has, beginning with these. They're unrelated to each other, so
// that tipping one toward another changes the picture equally however the columns go together.
fn directions_from(cloud: Cloud, first: List<Vector>, edit rng: Rng) -> List<Vector> {
  size = cloud.dimensions()
  unrelated(cloud, first + List.filled_by(size, _ => vector.at_random(size, edit rng)))
}

// The first two directions are the view's axes. This tips each toward each of the hidden ones in
// turn, and keeps the tips that help.
fn climb(cloud: Cloud, from: [Vector], steps: [F64], taken: [Landmark]) -> Plane? {
  if from.size < 2 { return none }
  var directions: List<Vector> = from
  var best = worth(cloud, plane.through(directions[0], directions[1]), taken)
  for degrees in steps {
    for hidden in 2..directions.size {
      for axis in 0..2 {
        for angle in [degrees.to_radians(), -degrees.to_radians()] {
          (cos, sin) = (angle.cos(), angle.sin())
          tipped = vector.mix(directions[axis], cos, directions[hidden], sin)
          reached = worth(cloud, plane.through(tipped, directions[1 - axis]), taken)
          if reached <= best { continue }
          best = reached
          directions[hidden] = vector.mix(directions[axis], -sin, directions[hidden], cos)
          directions[axis] = tipped
          break
        }
      }
    }
  }

  plane.through(directions[0], directions[1])
}
