// Scores a view by how much its dots clump or leave gaps.
//
// Of all the ways to spread dots equally widely, a bell-shaped haze has the most entropy, and it's
// also what nearly any shadow of a many-sided object looks like. So the score is how far the
// picture's entropy falls short of a haze's.
import math { tau }
import ./cloud { Cloud }
import ./plane { Plane }
import ./point { Point }
import ./shadow
import ./spread { Evener, spread_of }
import ./thinness

// The dots are counted in a square grid, whose cells are measured in spreads.
const grid_size = 30
const cell_width = 0.22

// This is the number on the meter, so a view that scores better also reads better.
pub type Score = Int where 0 <= it <= 100

pub fn score(cloud: Cloud, plane: Plane) -> Score {
  (100.0 * clarity(cloud, plane)).round().to_int_clamped(0, 100)
}

// The score before it's rounded, from 0 for static toward 1.
pub fn clarity(cloud: Cloud, plane: Plane) -> F64 {
  points = shadow.cast(cloud, plane)
  spread = spread_of(points)

  // Columns that repeat one another cast a thin line, which is no discovery.
  solidity = thinness.solidity(cloud, plane, spread)
  if solidity == 0.0 { return 0.0 }

  blur = blur_for(points.size)
  density = blurred(counted(points, spread.evener()), blur)
  haze = 1.0 + (tau * (1.0 + blur * blur)).ln()

  // Even a true haze is a little lumpy, and more so with few dots. Most of that is taken off.
  lumpiness = 0.7 / (F64(points.size) * blur * blur)
  shortfall = max(haze - entropy_of(density) - lumpiness, 0.0)
  solidity * (1.0 - (-2.0 * shortfall).exp())
}

// How much shape the dots have up the picture, beyond any that they have across it. It's the
// shortfall in entropy of each upright slice, so a ring has some and upright stripes have none.
pub fn shape_upward(points: [Point]) -> F64 {
  blur = blur_for(points.size)
  density = blurred(counted(points, spread_of(points).evener()), blur)
  var slices = List.filled(grid_size, 0.0)
  for cell, amount in density { slices[cell % grid_size] += amount }
  haze = (1.0 + (tau * (1.0 + blur * blur)).ln()) / 2.0
  haze - (entropy_of(density) - entropy_of(slices) + cell_width.ln())
}

// The fewer the dots, the more they're blurred, so that the gaps between single dots don't count.
fn blur_for(dots: Size) -> F64 { 0.7 * F64(dots).pow(-0.2) }

// Each dot is shared among the four cells round it, so the score changes smoothly as it moves.
fn counted(points: [Point], evener: Evener) -> List<F64> {
  var grid = List.filled(grid_size * grid_size, 0.0)
  for point in points {
    evened = evener.apply(point)
    (x, y) = (grid_position(evened.x), grid_position(evened.y))
    (column, row) = (x.to_int_clamped(0, grid_size - 2), y.to_int_clamped(0, grid_size - 2))
    (right, above) = (x - F64(column), y - F64(row))
    corner = row * grid_size + column
    grid[corner] += (1.0 - right) * (1.0 - above)
    grid[corner + 1] += right * (1.0 - above)
    grid[corner + grid_size] += (1.0 - right) * above
    grid[corner + grid_size + 1] += right * above
  }

  grid
}

fn grid_position(spreads: F64) -> F64 {
  last = F64(grid_size - 1)
  (spreads / cell_width + last / 2.0).clamp(0.0, last)
}

fn blurred(grid: [F64], blur: F64) -> List<F64> {
  reach = (2.5 * blur / cell_width).ceil().to_int_clamped(1, grid_size)
  bell =
    List.filled_by(2 * reach + 1, i => (-0.5 * (F64(i - reach) * cell_width / blur).powi(2)).exp())
  blur_rows_into_columns(blur_rows_into_columns(grid, bell), bell)
}

// Doing this twice blurs both ways, and leaves the grid the right way round.
fn blur_rows_into_columns(grid: [F64], bell: [F64]) -> List<F64> {
  reach = bell.size / 2
  var flipped = List.filled(grid.size, 0.0)
  for row in 0..grid_size {
    for column in 0..grid_size {
      amount = grid[row * grid_size + column]
      if amount == 0.0 { continue }
      for to in max(column - reach, 0)..min(column + reach + 1, grid_size) {
        flipped[to * grid_size + row] += amount * bell[to - column + reach]
      }
    }
  }

  flipped
}

fn entropy_of(density: [F64]) -> F64 {
  var total = 0.0, surprise = 0.0
  for amount in density {
    if amount <= 0.0 { continue }
    total += amount
    surprise -= amount * amount.ln()
  }

  surprise / total + (total * cell_width * cell_width).ln()
}
