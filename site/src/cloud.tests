import ./helpers { cloud_of_columns }

test "each column is centered and has a spread of one" {
  cloud = cloud_of_columns([[10, 30, 10, 30], [5, 5, 9, 9], [7, 7, 7, 7]])
  expect cloud.points == [[-1.0, -1.0, 0.0], [1.0, -1.0, 0.0], [-1.0, 1.0, 0.0], [1.0, 1.0, 0.0]]
}

test "covariance follows how the columns go together" {
  cloud = cloud_of_columns([[0, 1, 0, 1], [9, 3, 9, 3], [0, 0, 1, 1]])
  expect cloud.covariance([1.0, 0.0, 0.0], [0.0, 1.0, 0.0]) == -1.0
  expect cloud.covariance([1.0, 0.0, 0.0], [0.0, 0.0, 1.0]) == 0.0
  expect cloud.covariance([1.0, -1.0, 1.0], [1.0, -1.0, 1.0]) == 5.0
}

// A swap leaves the column's mean and spread alone, so only those two points move.
test "swapping two numbers anywhere in a long table changes its fingerprint" {
  (row, column) = (each(0, 100, 517, 2998), each(0, 1, 11))
  before = List.filled_by(12, step => List.filled_by(3000, i => i * (step + 1) % 3001))
  var after = copy before
  after[column].swap(row, row + 1)
  (old_cloud, new_cloud) = (cloud_of_columns(before), cloud_of_columns(after))
  expect new_cloud.fingerprint() != old_cloud.fingerprint()
}

test "a fingerprint is the same in any unit, and differs after the smallest mend" {
  name = cloud_of_columns([[0, 500, 100_000], [3, 1, 2]]).fingerprint()
  expect cloud_of_columns([[320, 9320, 1_800_320], [3, 1, 2]]).fingerprint() == name
  expect cloud_of_columns([[0, 501, 100_000], [3, 1, 2]]).fingerprint() != name
}

test "a column goes fully with itself, however long it is" {
  cloud = cloud_of_columns([List.filled_by(each(2, 5000), i => i * i)])
  expect cloud.covariance([1.0], [1.0]).is_near(1.0, 1e-9)
}

test "a cloud is near itself rounded, and not near other measurements" {
  lengths = List.filled_by(100, i => i * 37 % 101)
  widths = List.filled_by(100, i => i * 11 % 103)
  cloud = cloud_of_columns([lengths, widths])

  // The spread of each is about 29.
  expect cloud.is_near(cloud_of_columns([lengths, widths.map(width => width / 20)]))
  expect not cloud.is_near(cloud_of_columns([lengths, widths.map(width => width / 40)]))
  expect not cloud.is_near(cloud_of_columns([widths, lengths]))
  expect not cloud.is_near(cloud_of_columns([lengths, widths, widths]))
  expect not cloud.is_near(cloud_of_columns([lengths + [50], widths + [50]]))
}
