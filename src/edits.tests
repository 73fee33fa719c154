// Scenes of editing a cell directly.
import json
import tasks
import server/scenarios { anonymous }
import ./layout { Layout }
import ./samples { example_layout, roomy_layout, snug_layout, with_reach, with_speeds }
import ./site {
  add_cell, add_engineer, controller_of, edit_cell, is_at, log_in, restart, stored_numbers,
  stored_rows, verdict, with_cell,
}

with site

test "zones and parameters that only hold together are accepted together, and outlast a restart" {
  with_cell(engineer => {
    var faster = roomy_layout(300)
    faster.parameters.warning_speed_mm_per_s = 3000
    expect edit_cell(engineer, 1, 1, Layout { ..snug_layout(), parameters: faster.parameters })
        .status()
      == 422
    expect edit_cell(engineer, 1, 1, faster).int_at("revision") == 2

    restart()
    expect is_at(engineer, 2, faster)
    expect engineer.get("/cells/1").int_at("margins.slowdown_mm") == 1100
  })
}

test "nothing of a refused edit is saved" {
  with_cell(engineer => {
    var partly_good = roomy_layout(500)
    partly_good.parameters.reach_mm = 201
    expect edit_cell(engineer, 1, 1, partly_good).text_at("shortfalls.stop.0.box") == "arm"
    expect is_at(engineer, 1, snug_layout())
  })
}

test "an edit has to start from the cell's current revision" {
  with_cell(engineer => {
    expect edit_cell(engineer, 1, 1, roomy_layout(1)).status() == 201
    for based_on in [0, 1, 3, Int.max_value() - 1] {
      expect edit_cell(engineer, 1, based_on, roomy_layout(2)).text_at("code") == "stale"
    }

    expect is_at(engineer, 2, roomy_layout(1))
    expect edit_cell(engineer, 2, 0, snug_layout()).status() == 404
    expect engineer.get("/cells/2").status() == 404
  })
}

test "of several edits at once, exactly one is saved" {
  with_cell(engineer => {
    statuses = tasks.map_index(4, i => edit_cell(engineer, 1, 1, roomy_layout(i + 1)).status())
    expect statuses.sorted() == [201, 409, 409, 409]
    winner = statuses.find(201) else panic("one was saved")
    expect is_at(engineer, 2, roomy_layout(winner + 1))
  })
}

test "edits of different cells at once are all saved" {
  with_cell(engineer => {
    for id in 2..=4 {
      expect add_cell(engineer, "Cell {id}", snug_layout()).int_at("id") == id
    }

    statuses = tasks.map_index(4, i => edit_cell(engineer, i + 1, 1, roomy_layout(i)).status())
    expect statuses == [201, 201, 201, 201]
    for i in 0..4 {
      expect engineer.get("/cells/{i + 1}/revisions/2").json_at("layout")
        == json.encode(roomy_layout(i))
    }
  })
}

test "a malformed layout gets 400" {
  with_cell(engineer => {
    good = json.encode(snug_layout())
    for (from, to) in [
      (`"stopping_time_ms":300`, `"stopping_time_ms":299.5`),
      (`"stopping_time_ms":300,`, ""),
      (`"reach_mm":200`, `"reach_mm":-200`),
      (`"reach_mm":200`, `"reach_mm":200,"floor_mm":0`),
      (`"max_x":1000`, `"max_x":-1001`),
      (`"max_x":2075`, `"max_x":9223372036854775807`),
      (json.encode(snug_layout().zones.stop), "[]"),
      (`"arm"`, `"arm\u0000"`),
    ] {
      body = json.object().put("based_on", 1).raw("layout", good.replace(from, to)).finish()
      expect engineer.post("/cells/1/revisions", body).status() == 400
    }

    expect edit_cell(engineer, 1, 1, snug_layout(), note: "\0").status() == 400
    expect is_at(engineer, 1, snug_layout())
  })
}

test "a slowdown speed above the warning speed gets 400, and an equal one is fine" {
  with_cell(engineer => {
    before = stored_rows()
    for swapped in [with_speeds(250, 2000), with_speeds(250, 251)] {
      for refused in [
        add_cell(engineer, "Painting", swapped),
        edit_cell(engineer, 1, 1, swapped),

        // Like any other bad field, it comes before a taken name or a stale edit.
        add_cell(engineer, "Welding", swapped),
        edit_cell(engineer, 1, 7, swapped),
      ] {
        expect refused.status() == 400
        expect refused.text_at("field") == "layout.parameters.slowdown_speed_mm_per_s"
      }
    }

    expect stored_rows() == before

    short = add_cell(engineer, "Painting", with_speeds(2000, 250))
    expect short.status() == 422 and short.text_at("shortfalls.slowdown.0.box") == "fence"
    expect short.int_at("shortfalls.slowdown.0.shortfall_mm") == 525

    equal = add_cell(engineer, "Painting", with_speeds(250, 250))
    expect equal.status() == 201
    expect equal.json_at("margins") == `{"slowdown_mm":275,"stop_mm":275}`
  })
}

test "whatever fails, an edit is saved whole or not at all, and its retry is saved once" {
  set_time_limit(5m)
  with_cell(engineer => {
    retrying = engineer.with_header("idempotency-key", "wider aisle")
    first = simulate(() => edit_cell(retrying, 1, 1, roomy_layout(1)))

    if first.end is :status(201) or not is_at(engineer, 1, snug_layout()) {
      expect is_at(engineer, 2, roomy_layout(1))
    }

    expect edit_cell(retrying, 1, 1, roomy_layout(1)).int_at("revision") == 2
    expect is_at(engineer, 2, roomy_layout(1))
    expect stored_numbers() == ["1", "2"]
  })
}

test "a refused edit is run again under its idempotency key, and a saved one isn't" {
  with_cell(example_layout(), engineer => {
    retrying = engineer.with_header("idempotency-key", "longer tool")
    restart(["MARGIN_FLOOR_MM=1500"])
    expect verdict(edit_cell(retrying, 1, 1, with_reach(205))) == "422 shortfall"

    restart(["MARGIN_FLOOR_MM=100", "LOWER_FLOOR_FROM_MM=1500"])
    for _ in 0..2 {
      saved = edit_cell(retrying, 1, 1, with_reach(205))
      expect saved.status() == 201
      expect saved.body == `{"id":1,"revision":2,"margins":{"slowdown_mm":805,"stop_mm":280}}`
    }

    expect stored_numbers() == ["1", "2"]
  })
}

// An edit only works once, so the access test can't look at the rows around one.
test "an edit that an engineer could save changes and shows nothing if anyone else sends it" {
  with_cell(admin => {
    ann_id = add_engineer(admin, "ann")
    (ann, controller) = (log_in("ann"), controller_of(1))
    expect edit_cell(ann, 1, 1, roomy_layout(1)).status() == 201
    expect admin.post("/engineers/{ann_id}/disable", "").status() == 204

    before = stored_rows()
    stranger = edit_cell(anonymous(), 1, 2, roomy_layout(2))
    expect stranger.status() == 401

    // They aren't told that an edit is stale or falls short, either.
    for caller in [controller, ann] {
      for (based_on, extra) in [(2, 2), (1, 2), (2, -1)] {
        refused = edit_cell(caller, 1, based_on, roomy_layout(extra))
        expect refused.status() == 401 and refused.body == stranger.body
        expect stored_rows() == before
      }
    }

    expect edit_cell(admin, 1, 2, roomy_layout(2)).status() == 201
    expect stored_rows() != before
  })
}
