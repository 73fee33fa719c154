import ./samples { floor_mm, snug_layout, square }

fn named(shortfalls: [Shortfall]) -> List<Text> {
  shortfalls.map(short => "{short.box} {short.shortfall_mm}")
}

test "each gap comes from the speed in the zone outside it" {
  expect snug_layout().parameters.margins(floor_mm) == Margins { slowdown_mm: 800, stop_mm: 275 }
}

test "a layout with exactly its margins holds" {
  expect snug_layout().shortfalls(floor_mm).is_empty()
}

test "a slower stop breaks both gaps, though no box has moved" {
  var slower = snug_layout()
  slower.parameters.stopping_time_ms = 301
  found = slower.shortfalls(floor_mm)
  expect named(found.slowdown) == ["fence 2"] and named(found.stop) == ["arm 1"]
}

test "a higher floor breaks only the gap that is under it" {
  found = snug_layout().shortfalls(300)
  expect found.slowdown.is_empty() and named(found.stop) == ["arm 25"]
}

test "every box that falls short is named, and no other" {
  var crowded = snug_layout()
  crowded.zones.stop = [square("feeder", 1040), square("arm", 1000), square("gripper", 1007)]
  expect named(crowded.shortfalls(floor_mm).stop) == ["feeder 40", "gripper 7"]
}

test "a stop box has to be in the slowdown zone, and not just in the warning zone" {
  var stray = snug_layout()
  stray.zones.warning = [square("aisle", 90_000)]
  stray.zones.stop = [Rect { name: "stray", min_x: 5000, min_y: 0, max_x: 5100, max_y: 100 }]
  expect named(stray.shortfalls(floor_mm).stop) == ["stray 4100"]
}
