fn rect(
  name: Name,
  min_x: Coordinate,
  min_y: Coordinate,
  max_x: Coordinate,
  max_y: Coordinate,
) -> Rect {
  Rect { name, min_x, min_y, max_x, max_y }
}

fn hall() -> Zone { [rect("hall", -1000, -1000, 1000, 1000)] }

test "a box with exactly the margin on every side fits" {
  expect shortfall_of(rect("arm", -900, -900, 900, 900), hall(), 100) is none
}

test "a millimeter too little on any one side is a shortfall" {
  (box, side) = each(
    (rect("arm", -901, -900, 900, 900), Side.min_x),
    (rect("arm", -900, -901, 900, 900), Side.min_y),
    (rect("arm", -900, -900, 901, 900), Side.max_x),
    (rect("arm", -900, -900, 900, 901), Side.max_y),
  )
  expect shortfall_of(box, hall(), 100)
    == Shortfall { box: "arm", nearest_box: "hall", side, margin_mm: 100, shortfall_mm: 1 }
}

test "a box that sticks out is short by that much more than the margin" {
  expect shortfall_of(rect("arm", 0, 0, 1250, 950), hall(), 100)?.shortfall_mm == 350
}

test "two boxes that only cover a box together don't enclose it" {
  halves: Zone = [rect("west", -1000, -1000, 0, 1000), rect("east", 0, -1000, 1000, 1000)]
  expect shortfall_of(rect("arm", -10, -10, 30, 10), halves, 100) == Shortfall {
    box: "arm",
    nearest_box: "east",
    side: :min_x,
    margin_mm: 100,
    shortfall_mm: 110,
  }
}

test "a tie names the first box and the first side" {
  twins: Zone = [rect("first", 0, 0, 100, 100), rect("second", 0, 0, 100, 100)]
  expect shortfall_of(rect("arm", 10, 10, 90, 90), twins, 15)
    == Shortfall { box: "arm", nearest_box: "first", side: :min_x, margin_mm: 15, shortfall_mm: 5 }
}

test "boxes at opposite ends of the plan don't overflow" {
  far: Zone = [rect("far", -max_length, -max_length, 1 - max_length, 1 - max_length)]
  box = rect("arm", max_length - 1, max_length - 1, max_length, max_length)
  expect shortfall_of(box, far, 2 * max_length)?.shortfall_mm == 4 * max_length - 1
}

test "a zone can't be empty, repeat a name, or have a box with no area" {
  box = `{"name":"a","min_x":0,"min_y":0,"max_x":5,"max_y":7}`
  expect json.try_decode<Zone>("[{box}]") is not none
  expect json.try_decode<Zone>(
    each(
      "[]",
      "[{box},{box}]",
      "[{box.replace("5", "0")}]",
      "[{box.replace("7", "-7")}]",
      "[{box.replace("7", "7.5")}]",
      "[{box.replace(`"a"`, `" "`)}]",
    )
  ) is none
}
