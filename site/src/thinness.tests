// Views between columns that nearly copy each other.
import random { Rng }
import test_tabs { BrowserTab, css }
import ./helpers { cloud_of_columns, clouds_of }
import ./hunt
import ./likeness
import ./page_helpers {
  edit_to, open_still, paste_table, picture_on, scores, seek, settle, station_count, strength,
  text_of,
}
import ./shadow
import ./signal

const difference = [0.5.sqrt(), -(0.5.sqrt())]

// The two columns are the same, and each goes from 0 to 999 in steps of 1.
test "a thin shadow counts for nothing up to one step, and in full from two" {
  column = List.filled_by(1000, n => n)
  cloud = cloud_of_columns([column, column])
  step = cloud.points[1][0] - cloud.points[0][0]
  for (steps, counts) in [(0.3, 0.0), (1.0, 0.0), (1.5, 0.5), (2.0, 1.0), (6.0, 1.0)] {
    expect (solidity_along(cloud, difference, steps * step) - counts).abs() < 1e-6
  }
}

test "a shadow that's 6% of a spread thick counts in full, however coarse the steps are" {
  cloud = cloud_of_columns([[0, 1, 0, 1], [0, 1, 0, 1]])
  for (thickness, counts) in [(0.03, 0.0), (0.045, 0.5), (0.06, 1.0)] {
    expect (solidity_along(cloud, difference, thickness) - counts).abs() < 1e-6
  }
}

fn bell(mean: F64, spread: F64, edit rng: Rng) -> F64 { mean + spread * rng.normal() }

fn fat_and_age(edit rng: Rng) -> Text {
  "{bell(30.0, 3.0, edit rng).to_fixed(2)},{bell(30.0, 3.0, edit rng).to_fixed(2)}"
}

// Gross is Net and one of two wrappers. `unit` goes after it, and may be a power of ten.
fn wrapped(seed: Int, unit: Str = "") -> List<Text> {
  var rng = random.new(seed)
  [Text("Wrap,Net,Gross,Fat,Age")] + List.filled_by(200, row => {
    (wrap, weight) = if row % 2 == 0 { ("Paper", 10.0) } else { ("Wax", 25.0) }
    net = bell(1000.0, 300.0, edit rng)
    gross = net + bell(weight, 0.5, edit rng)
    "{wrap},{net.to_fixed(2)},{gross.to_fixed(2)}{unit},{fat_and_age(edit rng)}"
  })
}

fn in_two_units(seed: Int) -> List<Text> {
  var rng = random.new(seed)
  [Text("Millimeters,Inches,Fat,Age")] + List.filled_by(200, _ => {
    length = bell(42.0, 7.0, edit rng)
    "{length.to_fixed(1)},{(length / 25.4).to_fixed(2)},{fat_and_age(edit rng)}"
  })
}

fn show_difference(tab: BrowserTab, of: Str, less: Str) {
  tab.type("{of}, across", "90")
  tab.type("Fat, up", "90")
  tab.type("{less}, across", "-45")
  settle()
}

test "two wrappers are one station, and the dials' view of them is kept, in any unit"
    with test_tabs {
  set_time_limit(120s)

  // With seed 1, Net happens to go with Wrap by 0.19, which smears the stripes at these dials.
  (tab, seed) = (open_still(), each(2, 3))
  paste_table(tab, wrapped(seed).join("\n"))
  seek(tab)
  expect station_count(tab) == 1 and scores(tab)[0].0 > 60
  expect text_of(tab, ".sorts") == "Sorts the dots by Wrap"
  show_difference(tab, "Net", "Gross")
  expect strength(tab) > 60
  tab.click("Keep this view as Station 1")
  expect text_of(tab, ".tuned .sorts") == "Sorts the dots by Wrap"
  before = (picture_on(tab, 8), strength(tab), text_of(tab, "article"))
  edit_to(tab, wrapped(seed, unit: "e-3"))
  expect (picture_on(tab, 8), strength(tab), text_of(tab, "article")) == before
}

test "one length in two units is no discovery" with test_tabs {
  set_time_limit(120s)
  tab = open_still()
  paste_table(tab, in_two_units(each(1, 2)).join("\n"))
  seek(tab)
  expect scores(tab).all(((score, _)) => score <= 30)
  show_difference(tab, "Millimeters", "Inches")
  expect strength(tab) == 0
}

type Rows = Int where 60 <= it <= 300
type Places = Int where 0 <= it <= 4

// In steps of the last decimal place.
type Gap = Int where 12 <= it <= 500
type Deviation = Int where 1000 <= it <= 40_000

// The first column less the second is across, and the third is up.
fn difference_in(text: Str, by_ratio: [Int]) -> (Cloud, Plane) {
  cloud = clouds_of(text).by(by_ratio).value
  (cloud, plane.through([1.0, -1.0, 0.0], [0.0, 0.0, 1.0]))
}

test "a gap of many steps of rounding shows and counts, however alike its two columns are" (
  rows: Rows,
  places: Places,
  gap: Gap,
  spread: Deviation,
  has_yes_or_no: Bool,
  seed: Int,
) {
  var rng = random.new(seed), lines = List<Text>()
  step = 0.1.powi(places)
  for _ in 0..rows / 2 {
    // Both kinds have each size, and both columns half the gap, so that the sizes cancel exactly.
    size = bell(9.0 * F64(spread), F64(spread), edit rng)
    for wrapper in [0, Int(gap)] {
      half = bell(F64(wrapper), F64(gap) / 30.0, edit rng) / 2.0
      (net, gross) = (size - half, size + half)
      other = if has_yes_or_no { F64(rng.below(2)) } else { rng.normal() }
      lines.push("{(step * net).to_fixed(places)},{(step * gross).to_fixed(places)},{other}")
    }
  }

  (cloud, view) = difference_in(lines.join("\n"), [])
  expect signal.score(cloud, view) > 50
  dots = shadow.picture(cloud, view)
  for at, dot in dots {
    expect if at % 2 == 0 { dot.x > 0.1 } else { dot.x < -0.1 }
  }

  expect not likeness.differ(cloud, view, view.spun(0.001))
  expect likeness.likeness(cloud, view, plane.through([1.0, 1.0, 0.0], view.up)) < 0.6
}

test "by ratio, a few percent between two kinds counts in things of all sizes" (seed: Int) {
  var rng = random.new(seed)
  lines = List.filled_by(200, row => {
    size = 30.0 * (rng.normal() / 2.0).exp()
    width = size * bell(if row % 2 == 0 { 0.6 } else { 0.618 }, 0.002, edit rng)
    "{size.to_fixed(2)},{width.to_fixed(2)},{rng.normal()}"
  })

  (cloud, view) = difference_in(lines.join("\n"), [0, 1])
  expect signal.score(cloud, view) > 40
}

table OtherUnit | times: F64 | plus: F64 {
  inches        | 0.03937    | 0.0
  ounces        | 0.035274   | 0.0
  tenths        | 0.1        | 0.0
  doubled       | 2.0        | 0.0
  fahrenheit    | 1.8        | 32.0
}

// Rounding that's coarser than this test's is as thick as a real shape, and is scored like one.
test "one measurement in two units reads 0, however each is rounded, and by ratio too" (
  rows: Rows,
  places: (Places, Places),
  unit: OtherUnit,
  is_by_ratio: Bool,
  seed: Int,
) {
  var rng = random.new(seed)
  lines = List.filled_by(rows, _ => {
    size = if is_by_ratio { 4000.0 * rng.normal().exp() } else { bell(4000.0, 700.0, edit rng) }
    converted = size * unit.times + (if is_by_ratio { 0.0 } else { unit.plus })
    "{size.to_fixed(places.0)},{converted.to_fixed(places.1)},{rng.normal()}"
  })

  (cloud, view) = difference_in(lines.join("\n"), if is_by_ratio { [0, 1] } else { [] })
  expect signal.score(cloud, view) == 0
  expect signal.score(cloud, plane.through([1.0, 0.0, 0.0], [0.0, 1.0, 0.0])) == 0
}

test "stripes count beside a yes-or-no column that mostly goes with them" {
  var rng = random.new(1)
  lines = List.filled_by(200, row => {
    net = bell(1000.0, 300.0, edit rng)
    gross = net + bell(F64(row % 2 * 15), 0.5, edit rng)
    "{net.to_fixed(2)},{gross.to_fixed(2)},{if row % 5 == 0 { 1 - row % 2 } else { row % 2 }}"
  })

  (cloud, view) = difference_in(lines.join("\n"), [])
  expect signal.score(cloud, view) > 60
}

test "a column that's flattened by a huge typo makes no false clump" (rows: Rows, seed: Int) {
  var rng = random.new(seed)
  lines = List.filled_by(rows + 40, row => {
    "{if row == 7 { each("1e4", "1e6") } else { rng.normal().to_fixed(3) }},{fat_and_age(edit rng)}"
  })

  view = plane.through([1.0, 0.0, 0.0], [0.0, 1.0, 0.0])
  expect signal.score(clouds_of(lines.join("\n")).plain.value, view) == 0
}

test "Seek sets stripes upright and full size, however thin they are" {
  var rng = random.new(each(1..=4))
  lines = List.filled_by(200, row => {
    net = bell(100_000.0, 20_000.0, edit rng)
    gross = net + bell(F64(row % 2 * 15), 0.5, edit rng)
    "{net.to_fixed(1)},{gross.to_fixed(1)},{fat_and_age(edit rng)}"
  })

  cloud = clouds_of(lines.join("\n")).plain.value
  peak = hunt.peaks(cloud, plane.at_random(4, edit rng), [], 1)[0]
  dots = shadow.picture(cloud, peak)
  expect signal.score(cloud, peak) > 60
  for row in 1..dots.size by 2 {
    expect dots.chunks(2).all(pair => dots[row].distance_to(pair[0]) > 0.2)
  }
}
