// Scenes of what the database itself refuses to do to cells and revisions. Its rules for signing
// off and for reverts are tested in proposals.tests and reverts.tests.
import json
import ./layout { Layout, Zones }
import ./samples { floor_mm, roomy_layout, snug_layout, square }
import ./site {
  can_insert, can_insert_json, controller_of, edit_cell, is_at, is_refused, receives,
  stored_numbers, with_cell,
}
import ./zone { Rect }

with site

test "the database itself refuses to rewrite history or to go back in it" {
  with_cell(engineer => {
    expect edit_cell(engineer, 1, 1, roomy_layout(1)).status() == 201

    expect is_refused("update revision set note = 'forged' where number = 1")
    expect is_refused("delete from revision where number = 1")
    expect is_refused("update cell set revision = 1")
    expect is_refused("update cell set revision = 3")
    expect is_refused("delete from cell")
    expect is_refused("truncate revision, cell") and is_refused("truncate cell cascade")
    expect is_refused("truncate st_member cascade") and is_refused("delete from st_member")
    expect not is_refused("update cell set name = 'Painting'")
    expect is_at(engineer, 2, roomy_layout(1))
  })
}

test "the database itself keeps a cell at its highest revision, and skips no number" {
  with_cell(engineer => {
    expect not can_insert([2], current: 1)
    expect not can_insert([2, 3], current: 2)
    expect not can_insert([3], current: 3)
    expect is_refused("insert into cell (name, revision) values ('Painting', 0)")
    expect stored_numbers() == ["1"]

    expect can_insert([2, 3], current: 3)
    expect edit_cell(engineer, 1, 3, roomy_layout(1)).int_at("revision") == 4
  })
}

// The snug layout, and each way of putting one of its inner boxes a millimeter too close on one
// side. They're all moved by `offset` along both axes.
fn snug_and_crowded(offset: Int) -> (Layout, List<Layout>) {
  var snug = snug_layout(), crowded = List<Layout>()
  (warning, slowdown, stop) = (snug.zones.warning[0], snug.zones.slowdown[0], snug.zones.stop[0])
  snug.zones = Zones {
    warning: [moved(warning, offset, offset)],
    slowdown: [moved(slowdown, offset, offset)],
    stop: [moved(stop, offset, offset)],
  }

  for (dx, dy) in [(-1, 0), (0, -1), (1, 0), (0, 1)] {
    (x, y) = (offset + dx, offset + dy)
    for zones in [
      Zones { ..snug.zones, warning: [moved(warning, x, y)] },
      Zones {
        ..snug.zones,
        stop: snug.zones.stop + [Rect { ..moved(stop, x, y), name: "gripper" }],
      },
    ] {
      crowded.push(Layout { ..snug, zones })
    }
  }

  (snug, crowded)
}

fn moved(box: Rect, dx: Int, dy: Int) -> Rect {
  Rect {
    name: box.name,
    min_x: box.min_x + dx,
    min_y: box.min_y + dy,
    max_x: box.max_x + dx,
    max_y: box.max_y + dy,
  }
}

test "the database itself refuses a revision that is a millimeter short, anywhere on the plan" {
  (snug, crowded) = snug_and_crowded(each(0, -999_990_000, 999_990_000))
  with_cell(_ => {
    for layout in crowded { expect not can_insert([2], current: 2, layout: layout) }
    expect can_insert([2], current: 2, layout: snug)
  })
}

test "the database's margin is rounded up, heeds the stored floor, and needs one outer box" {
  with_cell(_ => {
    var faster = snug_layout(), halved = snug_layout()
    faster.parameters.slowdown_speed_mm_per_s = 251
    aisle = square("aisle", 2075)
    halved.zones.warning = [Rect { ..aisle, name: "west", max_x: 0 }, Rect { ..aisle, min_x: 0 }]
    expect not can_insert([2], current: 2, layout: faster)
    expect not can_insert([2], current: 2, layout: halved)
    expect not can_insert([2], current: 2, floor: 276)

    halved.zones.warning.push(square("hall", 2075))
    expect can_insert([2], current: 2, layout: halved, floor: 275)
  })
}

test "the database refuses a revision that only seems to hold because a number is missing or odd" {
  var crowded = snug_layout()
  crowded.zones.stop = [square("arm", 1175)]
  without_reach = json.encode(crowded).replace(`,"reach_mm":200`, "")
  inside_out = json.encode(snug_layout())
    .replace(`"min_x":-2075`, `"min_x":2075`)
    .replace(`"max_x":2075`, `"max_x":-2075`)
  layout = each(without_reach, inside_out)
  with_cell(_ => {
    controller = controller_of(1)
    expect not can_insert_json([2], 2, layout)
    expect receives(controller, 1, snug_layout())
  })
}

// The layout's JSON with one number left out or replaced, for each number and each of several ways.
fn with_one_number_damaged(layout: Layout) -> List<Text> {
  good = json.encode(layout)
  zones = layout.zones
  var records = [zones.warning, zones.slowdown, zones.stop].map(boxes => json.encode(boxes[0]))
  records.push(json.encode(layout.parameters))

  var damaged = List<Text>()
  for record in records {
    for field in record.trim_prefix("\{").trim_suffix("}").split(',') {
      (key, value) = field.cut(':')
      n = value?.to_int() else continue
      damaged.push(good.replace(field, `"other":0`))

      limits: List<Int> = [0, 1, 1_000_000, 1_000_001, 1_000_000_000, 1_000_000_001]
      numbers = limits + limits.map(limit => -limit) + [-n, -n - 1, -n + 1]
      for wrong in ["null", "\"{n}\"", "[{n}]", "{n}.5"] + numbers.map(number => "{number}") {
        damaged.push(good.replace(field, "{key}:{wrong}"))
      }
    }
  }

  damaged
}

test "whichever number is damaged, the database takes a layout exactly if it could be pulled" {
  set_time_limit(2m)

  // Where a speed or the time is 0, no value of the other makes a box fall short.
  var layout = snug_layout()
  (
    layout.parameters.warning_speed_mm_per_s,
    layout.parameters.slowdown_speed_mm_per_s,
    layout.parameters.stopping_time_ms,
  ) = each((2000, 250, 300), (0, 0, 300), (2000, 250, 0))

  with_cell(_ => {
    var next = 2
    for text in with_one_number_damaged(layout) {
      holds = json.try_decode<Layout>(text) is some(read) and read.shortfalls(floor_mm).is_empty()
      expect (text, can_insert_json([next], next, text)) == (text, holds)
      if holds { next += 1 }
    }
  })
}

test "the database refuses a floor or a time that the history couldn't show" {
  with_cell(engineer => {
    for (floor, time, is_sound) in [
      (-1, "2027-01-01Z", false),
      (0, "infinity", false),
      (0, "-infinity", false),
      (0, "20270-01-01Z", false),
      (0, "2027-01-01Z", true),
    ] {
      expect is_sound != is_refused("""
        with added as (
          insert into revision (cell_id, number, author_id, made_at, note, floor_mm, layout)
          select 1, 2, author_id, {time}::text::timestamptz, '', {floor}, layout from revision)
        update cell set revision = 2
        """)
    }

    expect engineer.get("/cells/1/revisions").int_at("items.size") == 2
    expect engineer.get("/cells/1/revisions/2").int_at("floor_mm") == 0
  })
}
