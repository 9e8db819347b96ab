// It rises at first, and has a dip at 40 ft, so the lower row isn't always the farther one.
const uneven = Chart {
  rows: [
    Row { reach: 20, capacity: 90_000 },
    Row { reach: 30, capacity: 100_000 },
    Row { reach: 40, capacity: 60_000 },
    Row { reach: 50, capacity: 70_000 },
  ],
}

test "a reach on a row uses that row" {
  expect uneven.capacity_at(20) == 90_000
  expect uneven.capacity_at(30) == 100_000
  expect uneven.capacity_at(50) == 70_000
}

test "a reach between two rows uses the lower capacity, whichever row has it" {
  expect uneven.capacity_at(29.9) == 90_000
  expect uneven.capacity_at(30.1) == 60_000
  expect uneven.capacity_at(49.9) == 60_000
}

test "a reach past either end has no capacity" {
  expect uneven.capacity_at(19.9) is none
  expect uneven.capacity_at(50.1) is none
  expect Chart {}.capacity_at(30) is none
}

test "the weakest reach can be at either end, or between them" {
  expect uneven.weakest(30, 35) == Reading { reach: 35, capacity: 60_000 }
  expect uneven.weakest(25, 30) == Reading { reach: 25, capacity: 90_000 }
  expect uneven.weakest(30, 50) == Reading { reach: 40, capacity: 60_000 }
  expect uneven.weakest(30, 50.1) is none
}

test "rows set in any order end up sorted, and the last for a reach wins" (rows: List<Row>) {
  var chart = Chart {}
  for row in rows { chart.set(row) }
  latest = Map.of(rows, row => (row.reach, row)).values()
  expect chart.rows == latest.sorted_by(row => row.reach)
}

test "removing a row leaves the others" {
  var chart = copy uneven
  chart.remove(40)
  chart.remove(41)
  expect chart.rows.map(row => "{row.reach}") == ["20.0", "30.0", "50.0"]
}
