import random
import ./helpers { clouds_of, five_shells, switches_of }
import ./point { Point }
import ./shadow

fn are_near(a: [Point], b: [Point]) -> Bool {
  a.size == b.size and List.filled_by(a.size, at => a[at].distance_to(b[at])).all(gap => gap < 1e-7)
}

test "at any angle, the dots are where their logarithms would put them" (seed: Int) {
  var rng = random.new(seed)
  view = plane.at_random(3, edit rng)
  by_hand = clouds_of("Length,Width,Weight\n1,4,1\n2,9,0\n3,5,3\n4,12,2\n5,7,4").plain.value
  cloud = clouds_of(five_shells).by([0, 2]).value
  expect are_near(shadow.picture(cloud, view), shadow.picture(by_hand, view))
  expect cloud.covariance(view.across, view.up)
    .is_near(by_hand.covariance(view.across, view.up), 1e-9)
}

test "an offset moves the dots just if its column is by ratio" {
  converted =
    clouds_of("Length,Width,Weight\n254,36,.01\n508,41,.001\n1016,37,1\n2032,44,.1\n4064,39,10")
  expect converted.by([0, 2]).value == clouds_of(five_shells).by([0, 2]).value
  expect converted.by([1]).value != clouds_of(five_shells).by([1]).value
}

type Factor = Int where 1 <= it <= 100_000

test "multiplying the columns gives the very same cloud, whatever the switches" (
  rows: List<[Factor; 3]>,
  factors: [(Factor, i8); 3],
  switches: [Bool; 3],
) {
  all = rows.map(row => row.map(value => Int(value))) + [[1, 2, 3], [2, 3, 1]]
  before = all.map(row => row.map(value => "{value}").join(","))
  after = all.map(row => {
    List.filled_by(3, at => "{row[at] * factors[at].0}e{factors[at].1}").join(",")
  })

  by_ratio = switches_of(switches)
  cloud = clouds_of(before.join("\n")).by(by_ratio).value
  expect cloud.points.size == all.size and cloud == clouds_of(after.join("\n")).by(by_ratio).value
}

test "each picture is a shadow of the cloud that has both" (seed: Int, switches: [Bool; 3]) {
  var rng = random.new(seed)
  (clouds, view) = (clouds_of(five_shells), plane.at_random(3, edit rng))
  by_ratio = switches_of(switches)
  expect are_near(
    shadow.picture(clouds.both.value, clouds.in_both(view, by_ratio)),
    shadow.picture(clouds.by(by_ratio).value, view),
  )
}

test "only a dial that can be by ratio is allowed" {
  clouds = clouds_of(five_shells.replace(",9,", ",0,"))
  expect clouds.allow([]) and clouds.allow([0, 2]) and not clouds.allow([0, each(-1, 1, 3)])
}
