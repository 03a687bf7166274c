// Clouds whose shapes are known, for the other tests.
import big { Integer }
import math { tau }
import random { Rng }
import ./cloud { Cloud }
import ./plane { Plane }
import ./vector

pub fn cloud_of(rows: [List<F64>]) -> Cloud {
  columns = List.filled_by(
    rows[0].size,
    column => rows.map(row => Integer.from_int((row[column] * 1e6).to_int_clamped())),
  )
  Cloud(rows.size, columns)
}

// Columns 0 and 1 make a ring, 2 and 3 make three clumps, and 4 and 5 are static.
pub fn planted_rows(count: Size = 300) -> List<List<F64>> {
  var rng = random.new(1)
  List.filled_by(count, i => {
    ring = on_circle(tau * rng.float(), 0.05, edit rng)
    clumps = on_circle(tau * F64(i % 3) / 3.0, 0.15, edit rng)
    ring + clumps + vector.at_random(2, edit rng)
  })
}

pub fn facing(across: Int, up: Int, dimensions: Size = 6) -> Plane {
  Plane { across: vector.axis(dimensions, across), up: vector.axis(dimensions, up) }
}

fn on_circle(angle: F64, noise: F64, edit rng: Rng) -> List<F64> {
  [angle.cos() + noise * rng.normal(), angle.sin() + noise * rng.normal()]
}
