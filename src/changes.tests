import ./samples { snug_layout, square }

test "a first revision adds every parameter and box" {
  changes = between(none, snug_layout())
  expect changes.parameters.map(change => "{change.name}={change.to}") == [
    "warning_speed_mm_per_s=2000", "slowdown_speed_mm_per_s=250", "stopping_time_ms=300",
    "reach_mm=200",
  ]
  expect changes.boxes.map(change => "{change.zone} {change.name}")
    == ["warning aisle", "slowdown fence", "stop arm"]
  expect changes.parameters.all(change => change.from is none)
    and changes.boxes.all(change => change.from is none)
}

test "only what was changed, added or removed is listed" {
  var before = snug_layout(), after = snug_layout()
  before.zones.stop = [square("arm", 1000), square("feeder", 10), square("table", 20)]
  after.zones.stop = [square("table", 20), square("arm", 900), square("fence", 30)]
  after.parameters.reach_mm = 150

  changes = between(before, after)
  expect changes.parameters == [ParameterChange { name: "reach_mm", from: 200, to: 150 }]
  expect changes.boxes == [
    BoxChange { zone: :stop, name: "arm", from: square("arm", 1000), to: square("arm", 900) },
    BoxChange { zone: :stop, name: "fence", from: none, to: square("fence", 30) },
    BoxChange { zone: :stop, name: "feeder", from: square("feeder", 10), to: none },
  ]
}

test "applying a zone's changes to its old boxes gives its new ones" (
  old_boxes: List<(u8, Bool)>,
  new_boxes: List<(u8, Bool)>,
) {
  (before, after) = (by_name(old_boxes), by_name(new_boxes))
  var replayed = copy before
  for change in box_changes(:stop, before.values(), after.values()) {
    expect replayed.swap_remove(change.name) == change.from and change.from != change.to
    if change.to is some(box) { replayed[change.name] = box }
  }

  expect replayed == after
}

// There are few names and sizes, so that two zones often share them.
fn by_name(boxes: [(u8, Bool)]) -> Map<Text, Rect> {
  Map.of(
    boxes,
    ((n, is_large)) => ("box {n % 8}", square("box {n % 8}", if is_large { 20 } else { 10 })),
  )
}
