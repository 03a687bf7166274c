import ./helpers { cloud_of_rows, facing, planted_rows }

test "static scores low, and a ring or clumps score high" {
  cloud = cloud_of_rows(planted_rows())
  expect score(cloud, facing(4, 5)) < 12
  expect score(cloud, facing(0, 1)) > 55
  expect score(cloud, facing(2, 3)) > 70
}

test "the score rises all the way as a ring is tuned in" {
  cloud = cloud_of_rows(planted_rows())
  scores = [50.0, 30.0, 20.0, 10.0, 0.0].map(
    degrees => score(cloud, facing(0, 1).with_dial(:up, 4, degrees))
  )
  for i in 1..scores.size { expect scores[i - 1] < scores[i] }
}

test "spinning a picture hardly changes its score" {
  cloud = cloud_of_rows(planted_rows())
  spun = facing(2, 3).with_dial(:across, 3, F64(each(20, 45, 80)))
  expect (score(cloud, spun) - score(cloud, facing(2, 3))).abs() <= 1
}

test "a mistyped number doesn't make static look like a clump" {
  var rows = planted_rows()
  rows[7][4] = each(10.0, 30.0, 100.0, 1e5)
  expect score(cloud_of_rows(rows), facing(4, 5)) < 15
}

test "two columns that go together are no signal, even if one repeats the other" {
  independence = each(0.0, 0.01, 0.2)
  cloud = cloud_of_rows(planted_rows().map(row => [row[4], row[4] + independence * row[5], row[0]]))
  expect score(cloud, facing(0, 1, dimensions: 3)) < 12
}

test "every row counts toward the score, wherever it comes in a long table" {
  rows = planted_rows(count: 3000)
  first: List<List<F64>> = rows.map(row => [row[2], row[3], row[0]])
  second: List<List<F64>> = rows.map(row => [row[4], row[5], row[0]])
  view = facing(0, 1, dimensions: 3)
  (clumps_first, static_first) = (cloud_of_rows(first + second), cloud_of_rows(second + first))
  expect (clarity(clumps_first, view) - clarity(static_first, view)).abs() < 1e-6
}
