// All the clouds that one table's switches can make.
import big { Integer }
import ./cloud { Cloud }
import ./dataset { Dataset }
import ./levels
import ./plane { Plane }
import ./ratio { Switches }

pub type Clouds {
  // With every switch off.
  pub readonly plain: Frozen<Cloud>,
  // The plain cloud's dimensions, and then each of them by ratio. Every picture is one of its
  // shadows, so this is where two with different switches are compared.
  pub readonly both: Frozen<Cloud>,
  allowed: Switches,
}

pub fn Clouds.new(table: Dataset) -> Clouds {
  claim identical(result.plain.value, table.cloud)
  claim every dial: Int { result.allowed.has(dial) == table.can_be_by_ratio(dial) }
  claim result.both.points.size == table.kept.size

  // A proof knows nothing of a call until it's told that the call returns.
  claim every dial in 0..table.dials.size {
    if table.can_be_by_ratio(dial) {
      has_logarithms(dataset.measurements_in(table.kept, table.dials)[dial])
    }
  }

  claim every row, point in result.both.points {
    every dial in 0..table.dials.size {
      identical(point[dial], table.cloud.points[row][dial])
        and if table.can_be_by_ratio(dial) {
          identical(point[table.dials.size + dial], position_by_ratio(table, row, dial))
        } else {
          true
        }
    }
  }

  columns = dataset.measurements_in(table.kept, table.dials)
  by_ratio = List.filled_by(columns.size, dial => {
    if table.can_be_by_ratio(dial) { ratio.logarithms(columns[dial]) } else { columns[dial] }
  })

  Clouds {
    plain: Frozen.of(table.cloud),
    both: Frozen.of(Cloud(table.kept.size, columns + by_ratio).with_steps_by_ratio()),
    allowed: table.all_by_ratio(),
  }
}

// Where a row goes along a dial that's by ratio. The other rows only set the scale.
pub spec fn position_by_ratio(table: Dataset, row: Int, dial: Int) -> F64 {
  logarithms = ratio.logarithms(dataset.measurements_in(table.kept, table.dials)[dial])
  cloud.position_of(logarithms[row].value(), logarithms)
}

pub spec fn has_logarithms(numbers: [Integer]) -> Bool {
  ratio.logarithms(numbers) returns _ and levels.of(ratio.logarithms(numbers)) returns _
}

// Whatever the switches, each complete row is one point, and a switch moves it only along its own
// column.
pub proof fn each_row_is_one_point(table: Dataset, by_ratio: [Int]) {
  require Clouds(table) returns _, Clouds(table).by(by_ratio) returns _
  require every dial in by_ratio { table.can_be_by_ratio(dial) }

  spec points = Clouds(table).by(by_ratio).points
  claim points.size == table.kept.size
  claim every row, point in points {
    point.size == table.dials.size and every dial in 0..table.dials.size {
      if by_ratio.has(dial) {
        identical(point[dial], position_by_ratio(table, row, dial))
      } else {
        identical(point[dial], table.cloud.points[row][dial])
      }
    }
  }
}

// Logarithms take a while in a long table, and this will do while nothing is by ratio.
pub fn Clouds.without_ratios(cloud: Cloud) -> Clouds {
  plain = Frozen.of(cloud)
  Clouds { plain, both: plain, allowed: [] }
}

pub fn Clouds.dials(self) -> Size { @plain.value.dimensions() }

pub fn Clouds.allow(self, by_ratio: [Int]) -> Bool { by_ratio.all(dial => @allowed.has(dial)) }

pub fn Clouds.by(self, by_ratio: [Int]) -> Frozen<Cloud> {
  claim if by_ratio.is_empty() { identical(result, @plain) }
  claim by_ratio.is_empty()
    or (result.points.size == @both.points.size and every row, point in result.points {
      point.size == @dials() and every dial in 0..@dials() {
        identical(
          point[dial],
          @both.points[row][if by_ratio.has(dial) { @dials() + dial } else { dial }],
        )
      }
    })

  if by_ratio.is_empty() { @plain } else { Frozen.of(@both.value.only(@places_of(by_ratio))) }
}

// Which dimension of `both` each dial turns.
pub fn Clouds.places_of(self, by_ratio: [Int]) -> List<Int> {
  List.filled_by(@dials(), dial => if by_ratio.has(dial) { @dials() + dial } else { dial })
}

// The angle from which `both` gives the picture that `view` gives with these switches.
pub fn Clouds.in_both(self, view: Plane, by_ratio: [Int]) -> Plane {
  nothing = List.filled(@both.value.dimensions(), 0.0)
  var wide = Plane { across: nothing, up: nothing }
  for dial, place in @places_of(by_ratio) {
    wide.across[place] = view.across[dial]
    wide.up[place] = view.up[dial]
  }

  wide
}
