// All the clouds that one table's switches can make.
import ./cloud { Cloud }
import ./dataset { Dataset }
import ./plane { Plane }
import ./ratio { Switches }

pub type Clouds {
  // With every switch off.
  pub readonly plain: Frozen<Cloud>,
  // The plain cloud's dimensions, and then each of them by ratio. Every picture is one of its
  // shadows, so this is where two with different switches are compared.
  pub readonly both: Frozen<Cloud>,
  allowed: Switches,
}

pub fn Clouds.new(table: Dataset) -> Clouds {
  columns = dataset.measurements_in(table.kept, table.dials)
  by_ratio = List.filled_by(columns.size, dial => {
    if table.can_be_by_ratio(dial) { ratio.logarithms(columns[dial]) } else { columns[dial] }
  })

  Clouds {
    plain: Frozen.of(table.cloud),
    both: Frozen.of(Cloud(table.kept.size, columns + by_ratio)),
    allowed: table.all_by_ratio(),
  }
}

// Logarithms take a while in a long table, and this will do while nothing is by ratio.
pub fn Clouds.without_ratios(cloud: Cloud) -> Clouds {
  plain = Frozen.of(cloud)
  Clouds { plain, both: plain, allowed: [] }
}

pub fn Clouds.dials(self) -> Size { @plain.value.dimensions() }

pub fn Clouds.allow(self, by_ratio: [Int]) -> Bool { by_ratio.all(dial => @allowed.has(dial)) }

pub fn Clouds.by(self, by_ratio: [Int]) -> Frozen<Cloud> {
  if by_ratio.is_empty() { @plain } else { Frozen.of(@both.value.only(@places_of(by_ratio))) }
}

// Which dimension of `both` each dial turns.
pub fn Clouds.places_of(self, by_ratio: [Int]) -> List<Int> {
  List.filled_by(@dials(), dial => if by_ratio.has(dial) { @dials() + dial } else { dial })
}

// The angle from which `both` gives the picture that `view` gives with these switches.
pub fn Clouds.in_both(self, view: Plane, by_ratio: [Int]) -> Plane {
  nothing = List.filled(@both.value.dimensions(), 0.0)
  var wide = Plane { across: nothing, up: nothing }
  for dial, place in @places_of(by_ratio) {
    wide.across[place] = view.across[dial]
    wide.up[place] = view.up[dial]
  }

  wide
}
