fn cloud_of(columns: [List<Int>]) -> Cloud {
  Cloud(columns[0].size, columns.map(column => column.map(value => Integer.from_int(value))))
}

test "each column is centered and has a spread of one" {
  cloud = cloud_of([[10, 30, 10, 30], [5, 5, 9, 9], [7, 7, 7, 7]])
  expect cloud.points == [[-1.0, -1.0, 0.0], [1.0, -1.0, 0.0], [-1.0, 1.0, 0.0], [1.0, 1.0, 0.0]]
}

test "covariance follows how the columns go together" {
  cloud = cloud_of([[0, 1, 0, 1], [9, 3, 9, 3], [0, 0, 1, 1]])
  expect cloud.covariance([1.0, 0.0, 0.0], [0.0, 1.0, 0.0]) == -1.0
  expect cloud.covariance([1.0, 0.0, 0.0], [0.0, 0.0, 1.0]) == 0.0
  expect cloud.covariance([1.0, -1.0, 1.0], [1.0, -1.0, 1.0]) == 5.0
}
