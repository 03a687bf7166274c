import ./clouds { Clouds }
import ./helpers { cloud_of_rows, clouds_of, csv_of, facing, planted_rows, shells_of_all_ages }
import ./likeness { likeness }

fn best_peak(cloud: Cloud, taken: [Plane]) -> Plane {
  landmarks = taken.map(view => Landmark(Clouds.without_ratios(cloud), view, [], []))
  peaks(cloud, facing(4, 5), landmarks, each(1, 2, 3))[0]
}

test "the hunt finds the clumps first" {
  cloud = cloud_of_rows(planted_rows())
  expect likeness(cloud, best_peak(cloud, []), facing(2, 3)) > 0.98
}

test "once the clumps are saved, the hunt finds the ring" {
  cloud = cloud_of_rows(planted_rows())
  expect likeness(cloud, best_peak(cloud, [facing(2, 3)]), facing(0, 1)) > 0.98
}

test "the hunt sees through a size that swamps every column" {
  cloud = cloud_of_rows(
    planted_rows()
      .map(row => List.filled_by(6, i => 5.0 * row[5] + (if i < 5 { row[i] } else { 0.0 })))
  )
  expect signal.score(cloud, best_peak(cloud, [])) > 70
}

test "the hunt copes with tiny tables and repeated columns" (rows: [(u8, Bool); 4], seed: Int) {
  cloud = cloud_of_rows(rows.map(((a, b)) => [F64(a), F64(a), if b { 1.0 } else { 0.0 }]))
  for peak in peaks(cloud, facing(0, 1, dimensions: 3), [], seed) {
    expect (peak.share(0) + peak.share(1) + peak.share(2)).is_near(1.0, 1e-9)
  }
}

test "the best lump in static is within the reach of chance" {
  var rng = random.new(each(1, 2, 3))
  cloud = cloud_of_rows(List.filled_by(each(12, 30, 100, 400), _ => vector.at_random(6, edit rng)))
  expect signal.score(cloud, peaks(cloud, facing(0, 1), [], 7)[0]) <= reach_of_chance(cloud)
}

test "a real ring is beyond the reach of chance" {
  cloud = cloud_of_rows(planted_rows(count: each(100, 300)))
  expect signal.score(cloud, facing(0, 1)) > reach_of_chance(cloud)
}

test "the hunt finds a ring in two of forty columns" {
  var rng = random.new(4)
  cloud = cloud_of_rows(planted_rows().map(row => vector.at_random(38, edit rng) + row[..2]))
  found = peaks(cloud, facing(0, 1, dimensions: 40), [], 1)[0]
  expect likeness(cloud, found, facing(38, 39, dimensions: 40)) > 0.95
}

test "the hunt finds clumps that are spread thinly over forty columns" {
  var rng = random.new(4)
  cloud =
    cloud_of_rows(planted_rows().map(row => List.filled_by(40, i => row[2 + i % 2] + rng.normal())))
  expect signal.score(cloud, peaks(cloud, facing(0, 1, dimensions: 40), [], 1)[0]) > 60
}

test "the hunt finds the clumps in a long table that's sorted by them" {
  rows = planted_rows(count: 3000)
  sorted = List.filled_by(rows.size, i => rows[i % 1000 * 3 + i / 1000])
  cloud = cloud_of_rows(sorted)
  expect likeness(cloud, peaks(cloud, facing(4, 5), [], 1)[0], facing(2, 3)) > 0.98
}

// The curve of weight against size is about 40% like the species' three clumps, which score over
// 70. A blur of them that's less like it scores about 55.
test "a station from before the switches doesn't steer the hunt off the species" {
  set_time_limit(120s)
  seed = each(1..=30)
  (clouds, start) = (clouds_of(shells_of_all_ages(seed)), facing(0, 1, dimensions: 5))
  (all, curve) = ([0, 1, 2, 3, 4], peaks(clouds.plain.value, start, [], seed)[0])
  cloud = clouds.by(all).value
  expect signal.score(cloud, peaks(cloud, start, [Landmark(clouds, curve, [], all)], seed)[0]) > 70
}

test "the hunt still gets past a shape that's saved with other switches" {
  clouds = clouds_of(csv_of("a,b,c,d,e,f", planted_rows().map(row => row.map(z => 30.0 + z))))
  cloud = clouds.by([2, 3]).value
  found = peaks(cloud, facing(4, 5), [Landmark(clouds, facing(2, 3), [], [2, 3])], each(1, 2, 3))
  expect found.any(peak => likeness(cloud, peak, facing(0, 1)) > 0.98)
}
