// The object that the page turns: a point for each row, with a dimension for each column.
import big { Integer }
import codec
import math
import random { Rng }
import sha256
import ./levels
import ./vector { Vector, dot }

// A table in a new unit is still the same if its points have moved no further than this, in
// spreads. Rounding a column to steps of most of a spread moves them about so far.
const conversion_tolerance = 0.25

// Static is drawn as levels, with its mean in the middle and this many spreads to either end. No
// draw goes so far, so each is a true level, and its steps are as fine as any column's.
const static_reach = 8.0

// Each column is centered on its mean and divided by its spread, so none outweighs another.
pub type Cloud {
  pub readonly points: List<Vector>,
  // How strongly each column goes with each other one, from -1 to 1.
  correlations: List<Vector>,
  // The step that each column's numbers are rounded to, in spreads.
  pub readonly steps: Vector,
}

pub fn Cloud.new(rows: Size, columns: [List<Integer>]) -> Cloud {
  require columns.all(column => column.size == rows)
  claim result.points.size == rows and result.dimensions() == columns.size
  claim every row, point in result.points {
    point.size == columns.size and every at, column in columns {
      identical(point[at], position_of(column[row].value(), column))
    }
  }

  from_levels(rows, columns.map(column => levels.of(column)))
}

// Where a value goes along its column. The other rows only set the scale, which is the same for
// all.
pub spec fn position_of(value: Int, column: [Integer]) -> F64 {
  Scale(levels.of(column)).apply(levels.among(column, value))
}

// The picture, its signal and Seek are all worked out from the cloud, and never see the table.
pub proof fn depends_only_on_levels(rows: Size, before: [List<Integer>], after: [List<Integer>]) {
  require before.all(column => column.size == rows), after.all(column => column.size == rows)
  require after.size == before.size
  require every i in 0..before.size { levels.of(before[i]) == levels.of(after[i]) }
  claim identical(Cloud(rows, before), Cloud(rows, after))
}

pub fn Cloud.dimensions(self) -> Size { @correlations.size }

// Whether these could be the same measurements, rounded differently. Few changes of unit come out
// exact: a millimeter is 0.03937… inches.
pub fn Cloud.is_near(self, other: Cloud) -> Bool {
  if @points.size != other.points.size or @dimensions() != other.dimensions() { return false }
  var squares = List.filled(@dimensions(), 0.0)
  for row, point in @points {
    for column, position in point {
      squares[column] += (position - other.points[row][column]).powi(2)
    }
  }

  squares.all(total => total <= F64(@points.size) * conversion_tolerance.powi(2))
}

// The same for one point of two clouds that are near.
pub fn Cloud.is_near_at(self, row: Int, other: Cloud) -> Bool {
  vector.mix(@points[row], 1.0, other.points[row], -1.0)
    .all(gap => gap.abs() <= conversion_tolerance)
}

// How the points' positions along `a` go with their positions along `b`.
pub fn Cloud.covariance(self, a: [F64], b: [F64]) -> F64 {
  var total = 0.0
  for i, row in @correlations { total += a[i] * dot(row, b) }
  total
}

pub fn Cloud.covariance_with(self, column: Int, direction: [F64]) -> F64 {
  dot(@correlations[column], direction)
}

// For a cloud whose second half is the logarithms of its first. Those weren't rounded to steps of
// their own, so they get the first half's, as the logarithm stretches them.
pub fn Cloud.with_steps_by_ratio(take self) -> Cloud {
  claim identical(result.points, @points) and result.dimensions() == @dimensions()

  half = @dimensions() / 2
  stretched = List.filled_by(half, at => @steps[at] * stretch(@in_order(at), @in_order(half + at)))
  Cloud { ..self, steps: @steps[..half] + stretched }
}

fn Cloud.in_order(self, column: Int) -> Vector {
  var positions = @points.map(point => point[column])
  positions.sort_with((a, b) => a < b)
  positions
}

// The root mean square of the slope from each point to the next that's higher.
fn stretch(from: [F64], to: [F64]) -> F64 {
  var squares = 0.0, lower = 0
  for at in 1..from.size {
    if from[at] == from[lower] { continue }
    squares += F64(at - lower) * ((to[at] - to[lower]) / (from[at] - from[lower])).powi(2)
    lower = at
  }

  (squares / F64(max(lower, 1))).sqrt()
}

// A random direction that leans toward those in which the cloud is longest.
pub fn Cloud.long_way(self, edit rng: Rng) -> Vector {
  var direction = vector.at_random(@dimensions(), edit rng)
  for _ in 0..4 {
    direction = vector.square_to([], @correlations.map(row => dot(row, direction)))
  }

  direction
}

// The same points, in just these dimensions.
pub fn Cloud.only(self, places: [Int]) -> Cloud {
  claim result.points.size == @points.size and result.dimensions() == places.size
  claim every row, point in result.points {
    point.size == places.size
      and every at, place in places { identical(point[at], @points[row][place]) }
  }

  Cloud {
    points: @points.map(point => places.map(place => point[place])),
    correlations: places.map(row => places.map(place => @correlations[row][place])),
    steps: places.map(place => @steps[place]),
  }
}

// The same cloud with at most `count` of its points, picked at random.
pub fn Cloud.thinned(self, count: Size, edit rng: Rng) -> Cloud {
  Cloud { points: rng.sample(@points, count), correlations: @correlations, steps: @steps }
}

// A cloud with no shape in it, which has as many columns as this one, and as many rows up to a
// limit.
pub fn Cloud.static_like(self, most_rows: Size, edit rng: Rng) -> Cloud {
  rows = min(@points.size, most_rows)
  from_levels(
    rows,
    List.filled_by(@dimensions(), _ => List.filled_by(rows, _ => static_level(edit rng))),
  )
}

fn static_level(edit rng: Rng) -> Int {
  (F64(levels.top_level) * (0.5 + rng.normal() / (2.0 * static_reach))).to_int_clamped()
}

// Names the cloud, so that its stations are found again, whatever units it comes back in.
pub fn Cloud.fingerprint(self) -> Text {
  "{@dimensions()}-{codec.hex(sha256.sha256(bytes_of(@points))[..8])}"
}

fn bytes_of(points: [Vector]) -> List<u8> {
  // Every position of every point is in it.
  claim result == points.flat_map(point => point.flat_map(position => four_bytes(position)))

  var bytes = List<u8>()
  for point in points {
    for position in point { bytes.put_le32(millionths(position)) }
  }

  bytes
}

spec fn four_bytes(position: F64) -> [u8] {
  n = millionths(position)
  [u8.wrap(n), u8.wrap(n >> 8), u8.wrap(n >> 16), u8.wrap(n >> 24)]
}

fn millionths(position: F64) -> u32 { u32.wrap((1e6 * position).to_int_clamped()) }

fn from_levels(rows: Size, columns: [List<Int>]) -> Cloud {
  require columns.all(column => column.size == rows)
  claim result.points.size == rows and result.dimensions() == columns.size
  claim every row, point in result.points {
    point.size == columns.size
      and every at, column in columns { identical(point[at], Scale(column).apply(column[row])) }
  }

  standard = columns.map(column => standardized(column))
  Cloud {
    points: List.filled_by(rows, row => standard.map(column => column[row])),
    correlations: standard.map(a => standard.map(b => dot(a, b) / F64(rows))),
    steps: columns.map(column => step_of(column)),
  }
}

fn step_of(column: [Int]) -> F64 {
  Scale(column).factor * F64(levels.top_level) / F64(levels.steps_in(column))
}

fn standardized(column: [Int]) -> Vector {
  scale = Scale(column)
  column.map(level => scale.apply(level))
}

// Centers a column's levels on their mean, and gives them a spread of 1.
type Scale { mean: F64, factor: F64 }

fn Scale.new(column: [Int]) -> Scale {
  values = column.map(level => F64(level))
  mean = math.sum(values) / F64(values.size)
  centered = values.map(value => value - mean)
  spread = (dot(centered, centered) / F64(values.size)).sqrt()
  Scale { mean, factor: if spread > 0.0 { 1.0 / spread } else { 1.0 } }
}

fn Scale.apply(self, level: Int) -> F64 { (F64(level) - @mean) * @factor }
