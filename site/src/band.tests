import random
import ./helpers {
  bell_rows, cloud_of_rows, clouds_of, clumps, csv_of, facing, find_of, grown_rows, planted_rows,
  ring, static, striped_rows, with_stripes,
}
import ./hunt
import ./ratio { Switches }
import ./shadow
import ./spread
import ./vector

fn plain_band(cloud: Cloud, finds: [Find]) -> Band { Band(Clouds.without_ratios(cloud), finds) }

test "a find is saved only if it beats its start and is new" {
  var band = plain_band(cloud_of_rows(planted_rows()), [])
  expect band.admit(find_of(1, ring, ring), :seek) == :no_better
  expect band.admit(find_of(2, ring, clumps), :seek) == :no_better
  expect band.admit(find_of(3, ring, static), :seek) == :saved
  expect band.admit(find_of(4, ring, static), :seek) == :already_saved
  expect band.admit(find_of(5, facing(1, 0), static), :seek) == :already_saved
  expect band.admit(find_of(6, clumps, ring), :seek) == :saved
  expect band.finds().map(find => find.id) == [3, 6]
}

test "stored finds are held to the same rules, and damaged ones are dropped" {
  band = plain_band(cloud_of_rows(planted_rows()), [
    find_of(2, facing(0, 1, dimensions: 3), static),
    find_of(3, Plane { ..ring, up: ring.across }, static),
    find_of(4, static, ring),
    find_of(1, ring, static),
    find_of(5, ring, static),
    find_of(1, clumps, static),
  ])
  expect band.finds() == [find_of(1, ring, static)]
  expect band.free_name() == "Station 2"
}

test "a stored find whose starting view is damaged is dropped" {
  start = each(facing(0, 1, dimensions: 3), Plane { ..static, up: static.across })
  expect plain_band(cloud_of_rows(planted_rows()), [find_of(1, ring, start)]).stations.is_empty()
}

// Groups that differ along one direction only.
type Gap = yes_or_no | mostly_no | three_steps | two_kinds | beside_a_typo

fn Gap.group_of(self, row: Int) -> Int {
  match self {
    :mostly_no => if row % 5 == 0 { 1 } else { 0 }
    :three_steps => row % 3
    else => row % 2
  }
}

fn Gap.rows(self, count: Size, columns: Size, seed: Int) -> List<List<F64>> {
  var rows = bell_rows(count, columns, seed, row => self == :two_kinds and @group_of(row) == 1)
  if self != :two_kinds {
    for at, edit row in rows { row[0] = F64(@group_of(at)) }
  }

  if self == :beside_a_typo { rows[7][1] = 1e4 }
  rows
}

// Whether most of a row's group can be told from where its dot is.
fn shows(gap: Gap, cloud: Cloud, view: Plane) -> Bool {
  dots = spread.evened(shadow.picture(cloud, view))
  groups = cloud_of_rows(List.filled_by(dots.size, row => [F64(gap.group_of(row))])).points
    .map(point => point[0])
  told =
    vector.dot(groups, dots.map(dot => dot.x)).hypot(vector.dot(groups, dots.map(dot => dot.y)))
  told > 0.8 * F64(dots.size)
}

type Rows = Int where 80 <= it <= 400
type Columns = Int where 4 <= it <= 8

// How many stations show the gap, once every peak of three hunts has been offered.
fn stations_for(gap: Gap, rows: Rows, columns: Columns, seed: Int) -> Int {
  var band = plain_band(cloud_of_rows(gap.rows(rows, columns, seed)), [])
  start = facing(2, 3, dimensions: columns)
  for press in 0..3 {
    for peak in hunt.peaks(band.clouds.plain.value, start, band.landmarks([]), press) {
      _ = band.admit(find_of(band.stations.size, peak, start), :seek)
    }
  }

  band.stations.count(station => shows(gap, station.cloud.value, station.find.plane))
}

test "whatever the hunts offer, one gap gets one station" (
  gap: Gap,
  rows: Rows,
  columns: Columns,
  seed: Int,
) {
  set_time_limit(120s)
  expect stations_for(gap, rows, columns, seed) == 1
}

test "a mistyped number at the rim isn't a shape of a view's own" {
  expect stations_for(:beside_a_typo, 80, 8, 458746) == 1
}

test "a view that shares a direction is new just if it has a shape of its own, however it's spun" (
  seed: Int,
  spin: u8,
) {
  var rng = random.new(seed)
  rows = planted_rows().map(row => row + vector.at_random(2, edit rng))
  var band = plain_band(cloud_of_rows(with_stripes(with_stripes(rows, 1), 2)), [])
  (haze, banded, ribbed) = (6, 8, 9)
  (saved, offered, verdict) = each(
    ((banded, haze), (banded, 7), Verdict.already_saved),
    ((banded, ribbed), (7, ribbed), Verdict.already_saved),
    ((0, 1), (0, haze), Verdict.already_saved),
    ((banded, haze), (banded, ribbed), Verdict.saved),
    ((banded, haze), (ribbed, haze), Verdict.saved),
    ((banded, 0), (0, 1), Verdict.saved),
    ((banded, 2), (2, 3), Verdict.saved),
  )
  start = facing(4, 5, dimensions: 10)
  expect band.admit(find_of(1, facing(saved.0, saved.1, dimensions: 10), start), :seek) == :saved
  view = facing(offered.0, offered.1, dimensions: 10).spun(F64(spin))
  expect band.admit(find_of(2, view, start), :seek) == verdict
}

test "stations that repeat a gap come back from storage and from Undo, as they were saved" {
  cloud = cloud_of_rows(with_stripes(planted_rows(), 1))
  start = facing(4, 5, dimensions: 7)
  (first, second) =
    (find_of(1, facing(6, 4, dimensions: 7), start), find_of(2, facing(6, 5, dimensions: 7), start))
  expect plain_band(cloud, [first, second]).stations.size == 2
  var band = plain_band(cloud, [first])
  expect band.judge(second, :seek) == :already_saved and band.admit(second, :storage) == :saved
}

test "a find that fails the rules is hidden and keeps its name, and a damaged one isn't counted" {
  finds = [
    find_of(1, static, ring),
    find_of(2, ring, static),
    find_of(3, ring, static),
    find_of(4, facing(0, 1, dimensions: 3), static),
  ]
  band = plain_band(cloud_of_rows(planted_rows()), finds)
  expect band.hidden == [finds[0], finds[2]] and band.free_name() == "Station 4"
}

const all_six: Switches = [0, 1, 2, 3, 4, 5]

fn find_by_ratio(by_ratio: Switches, id: Int, view: Plane, start: Plane) -> Find {
  Find { ..find_of(id, view, start), by_ratio }
}

test "a station and its start are scored with its own switches" {
  var band = Band(clouds_of(csv_of("a,b,c,d,e,f", grown_rows())), [])
  expect band.admit(find_of(1, ring, static), :seek) == :no_better
  expect band.admit(find_by_ratio(all_six, 2, ring, static), :seek) == :saved
  by_hand = cloud_of_rows(planted_rows())
  expect band.stations.map(station => (station.score, station.start_score))
    == [(score(by_hand, ring), score(by_hand, static))]
}

// The logarithm of a narrow column is much like the column, and that of a wide one isn't.
test "one angle with other switches is another station just if it's another picture" {
  narrow = clouds_of(csv_of("a,b,c,d,e,f", planted_rows().map(row => row.map(z => 30.0 + z))))
  wide =
    clouds_of(csv_of("a,b,c,d,e,f", planted_rows().map(row => row.map(z => 1e9 * (5.0 * z).exp()))))
  start = plane.through([1.0, 0.0, 1.0, 0.0, 1.0, 0.0], [0.0, 1.0, 0.0, 1.0, 0.0, 1.0])
  (plain, by_ratio) = (find_of(1, ring, start), find_by_ratio(all_six, 2, ring, static))
  finds = each([plain, by_ratio], [by_ratio, plain])
  expect Band(narrow, finds).finds() == finds[..1] and Band(narrow, finds).hidden == finds[1..]
  expect Band(wide, finds).finds() == finds
}

test "a gap isn't saved again with other switches" {
  (first, second) = each((all_six[..0], all_six[..5]), (all_six[..5], all_six[..0]))
  var band = Band(clouds_of(csv_of("a,b,c,d,e,Banded", striped_rows(1))), [])
  expect band.admit(find_by_ratio(first, 1, facing(5, 0), clumps), :seek) == :saved
  expect band.admit(find_by_ratio(second, 2, facing(5, 1), clumps), :seek) == :already_saved
}

test "whatever the hunts offer, and whichever switches each has, two stripes get one station" {
  set_time_limit(120s)
  seed = each(0..24)
  var rng = random.new(seed)
  var band = Band(clouds_of(csv_of("a,b,c,d,e,Banded", striped_rows(seed))), [])
  for press in 0..5 {
    by_ratio = all_six[..5].filter(_ => press > 0 and (press < 3 or rng.below(2) == 0))
    for peak in hunt.peaks(
      band.clouds.by(by_ratio).value,
      clumps,
      band.landmarks(by_ratio),
      press,
    ) {
      _ = band.admit(find_by_ratio(by_ratio, band.stations.size, peak, clumps), :seek)
    }
  }

  expect band.stations.count(station => shows(:yes_or_no, station.cloud.value, station.find.plane))
    == 1
}

test "a find with a column that can't be by ratio is hidden, and one with no such dial is dropped" {
  var rows = grown_rows()
  rows[7][5] = 0.0
  finds = [
    find_by_ratio(all_six, 1, ring, static),
    find_by_ratio([0, 1, 4], 2, ring, facing(4, 2)),
    find_by_ratio([each(-1, 6)], 3, clumps, static),
  ]
  var band = Band(clouds_of(csv_of("a,b,c,d,e,f", rows)), finds)
  expect band.hidden == finds[..1] and band.finds() == finds[1..2]
  expect band.admit(find_by_ratio(all_six, 4, clumps, static), :seek) == :barred
}

// The ring, with its second direction turned so many degrees toward static.
fn leaning(degrees: F64) -> Plane { ring.with_dial(:up, 4, degrees) }

test "a station may move to a lower score, but not to its start's, or onto another station" {
  cloud = cloud_of_rows(planted_rows())
  band = plain_band(cloud, [find_of(1, ring, static), find_of(2, clumps, static)])
  expect score(cloud, leaning(10.0)) < score(cloud, ring)
  expect band.objection_to(find_of(1, leaning(10.0), static)) is none
  expect band.objection_to(find_of(1, static, static)) == :no_better(score(cloud, static))
  expect band.objection_to(find_of(1, clumps.spun(1.0), static)) == :too_like("Station 2")
  expect band.objection_to(find_of(2, leaning(10.0), static)) == :too_like("Station 1")
}

test "a move isn't held to Seek's test for a repeat" {
  start = facing(4, 5, dimensions: 7)
  band = plain_band(cloud_of_rows(with_stripes(planted_rows(), 1)), [
    find_of(1, facing(6, 4, dimensions: 7), start),
    find_of(2, facing(0, 1, dimensions: 7), start),
  ])
  moved = find_of(2, facing(6, 5, dimensions: 7), start)
  expect band.judge(moved, :seek) == :already_saved and band.objection_to(moved) is none
}

test "a moved station's start is scored with its new switches" {
  band =
    Band(clouds_of(csv_of("a,b,c,d,e,f", grown_rows())), [find_by_ratio(all_six, 1, ring, static)])
  expect band.objection_to(find_of(1, ring, static))
    == :no_better(score(band.clouds.plain.value, static))
}

test "a hidden station that a move lets out doesn't push out one that's showing" {
  // The second is halfway between the first and the third, and so is too like both.
  between = facing(2, 3).with_dial(:up, 4, 45.0)
  shelf = [
    find_of(1, clumps, static),
    find_of(2, between, static),
    find_of(3, facing(2, 4), static),
  ]
  band = plain_band(cloud_of_rows(planted_rows()), shelf)
  expect band.hidden == shelf[1..2]
  moved = find_of(1, ring, static)
  after = Band(band.clouds, band.shelf_with(shelf, moved))
  expect after.finds() == [moved, shelf[2]] and after.hidden == shelf[1..2]
}

test "a move leaves a hidden station its place, for when it comes back" {
  shelf = [find_of(1, static, ring), find_of(2, ring, static)]
  moved = find_of(2, leaning(10.0), static)
  expect plain_band(cloud_of_rows(planted_rows()), shelf).shelf_with(shelf, moved)
    == [shelf[0], moved]
}

test "a move is refused just if it would hide a station, and otherwise changes no other" (
  seed: Int,
) {
  var rng = random.new(seed)
  views = List.filled_by(9, _ => {
    [ring, clumps, facing(2, 4)][rng.below(3)].with_dial(:up, rng.below(6), F64(rng.below(90)))
  })

  shelf = List.filled_by(8, id => find_of(id, views[id], static))
  band = plain_band(cloud_of_rows(planted_rows(count: 60)), shelf)
  if band.stations.is_empty() { return }
  var shown = band.finds()
  at = rng.below(shown.size)
  shown[at].plane = views[8]
  is_allowed = band.objection_to(shown[at]) is none
  expect is_allowed == Band(band.clouds, shown).hidden.is_empty()
  if not is_allowed { return }
  after = Band(band.clouds, band.shelf_with(shelf, shown[at]))
  expect after.finds().filter(find => band.shows(find.id)) == shown
  expect (after.finds() + after.hidden)
      .filter(find => not band.shows(find.id))
      .sorted_by(find => find.id)
    == band.hidden
}
