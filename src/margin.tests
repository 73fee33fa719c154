test "the margin is the stopping distance plus the reach" {
  expect required(speed: 2000, stopping_time: 300, reach: 200, floor: 100) == 800
}

test "any part of a millimeter counts as a whole one" {
  expect required(speed: 1, stopping_time: 1, reach: 0, floor: 0) == 1
  expect required(speed: 1000, stopping_time: 1, reach: 0, floor: 0) == 1
  expect required(speed: 1001, stopping_time: 1, reach: 0, floor: 0) == 2
  expect required(speed: 250, stopping_time: 333, reach: 10, floor: 0) == 94
}

test "the floor replaces a smaller margin, and isn't added to a larger one" {
  expect required(speed: 0, stopping_time: 0, reach: 0, floor: 100) == 100
  expect required(speed: 100, stopping_time: 500, reach: 49, floor: 100) == 100
  expect required(speed: 100, stopping_time: 500, reach: 51, floor: 100) == 101
}

test "the largest parameters fit" {
  expect required(1_000_000, 1_000_000, max_length, max_length) == 2_000_000_000
}
