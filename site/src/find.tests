import ./helpers { clumps, facing, find_of, ring, static }

test "a station that comes back has its old angle, and the name that it was given" {
  (plain, named) = (find_of(1, ring, static), Find { ..find_of(1, ring, static), name: "Year" })
  waiting = [find_of(2, clumps, static), Find { ..find_of(1, clumps, ring), name: "Old" }]
  expect merged([plain, named], waiting) == [Find { ..waiting[1], name: "Year" }, waiting[0]]
  expect merged([plain], waiting)[0].name == "Station 1"
}

test "a station that comes back has its latest touch-up, and the start that it had there" {
  first = find_of(1, ring, static)
  second = Find { ..find_of(1, clumps, ring), by_ratio: [2], touch_up: 4 }
  third = Find { ..find_of(1, facing(2, 4), clumps), touch_up: 9 }
  expect merged([second], [first]) == [Find { ..second, start: static }]
  expect merged([first], [second]) == [second]
  expect merged([first, third, second], []) == [Find { ..third, start: static }]

  // The same touch-up may have lost a column's weight on its way round.
  expect merged([Find { ..second, plane: ring }], [second]) == [second]
}
