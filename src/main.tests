import json
import server/access_test { Customer }
import server/request_search
import server/scenarios { anonymous }
import server/test_db
import server/two_worlds
import ./layout { Layout, Zones }
import ./layout_hash
import ./samples { example_layout, floor_mm, roomy_layout, snug_layout, spanning, with_speeds }
import ./site {
  add_cell, add_engineer, approve, commission, controller_of, controller_with, edit_cell, issue_key,
  log_in, old_author, old_cell, password_of, propose, pulled_hash, receives, reject, restart,
  revert, stored_numbers, with_cell, with_server, with_upgraded_server,
}

with site

// ## A layout's hash

test "a layout has one hash, wherever it's shown and however it was sent" {
  with_server(() => {
    engineer = log_in("admin")
    for name in ["Welding", "Painting"] { _ = add_cell(engineer, name, example_layout()) }
    controller = controller_of(1)

    // README.md gives this one. It must never change, since controllers keep it.
    example = "a7d3ba813f3c7f189957ceb2acbc566c45f3d94a60df4d05b91ca73068de30b7"
    expect engineer.get("/cells/1/revisions/1").text_at("layout_hash") == example

    var longer = example_layout()
    longer.parameters.reach_mm = 201
    expect edit_cell(engineer, 1, 1, longer).status() == 201
    expect engineer.get("/cells/1/revisions/2").text_at("layout_hash") != example

    reordered = json.sort_keys(json.encode(example_layout())) else panic("it's JSON")
    respelled = json.pretty(reordered).replace(`"arm"`, `"\u0061rm"`)
    body = json.object().put("note", "As it was").raw("layout", respelled).put("based_on", 2)
    expect engineer.post("/cells/1/revisions", body.finish()).status() == 201
    expect pulled_hash(controller) == example
    for path in ["/cells/1", "/cells/1/revisions/3", "/cells/2"] {
      expect engineer.get(path).text_at("layout_hash") == example
    }
  })
}

test "layouts that differ in any one number, name or order have different hashes" {
  var base = example_layout()
  base.zones = Zones {
    warning: [spanning("aisle", 0, 6000), spanning("hall", -9, 6009)],
    slowdown: [spanning("fence", 1000, 5000), spanning("gate", 1009, 4991)],
    stop: [spanning("arm", 2000, 4000), spanning("gripper", 2009, 3991)],
  }

  var layouts = [copy base] + with_one_field_changed(base)
  for zones in [
    Zones { ..base.zones, warning: base.zones.warning.reversed() },
    Zones { ..base.zones, slowdown: base.zones.slowdown.reversed() },
    Zones { ..base.zones, stop: base.zones.stop.reversed() },
  ] {
    layouts.push(Layout { ..base, zones })
  }

  with_cell(engineer => {
    controller = controller_of(1)
    var hashes = Set<Text>()
    for at, layout in layouts {
      expect edit_cell(engineer, 1, at + 1, layout).status() == 201
      hashes.add(pulled_hash(controller))
    }

    expect hashes.size == layouts.size and layouts.size == 1 + 4 + 6 * 5 + 3
  })
}

// The layout with a number made one larger or a name made longer, for each of its fields.
fn with_one_field_changed(layout: Layout) -> List<Layout> {
  lines = json.pretty(json.encode(layout)).lines().map(line => copy line)
  var changed = List<Layout>()
  for at, line in lines {
    (key, rest) = line.cut(':')
    value = (rest else continue).trim().trim_suffix(",")
    if value == "[" or value == "\{" { continue }

    other = if value.to_int() is some(n) { "{n + 1}" } else { "{value.trim_suffix("\"")} \"" }
    var edited = copy lines
    edited[at] = "{key}:{(rest else continue).replace(value, other)}"
    changed.push(json.decode<Layout>(edited.join("\n")))
  }

  changed
}

// ## Data from older builds

test "cells that would be refused today can still be read, pulled and edited" {
  cells = [
    ("Swapped", with_speeds(250, 2000)),
    ("Welding", snug_layout()),
    ("welding", roomy_layout(1)),
  ]
  with_upgraded_server([old_author] + cells.map(((name, layout)) => old_cell(name, layout)), () => {
    engineer = log_in("admin")
    for at, (name, layout) in cells {
      (id, controller) = (at + 1, controller_of(at + 1))
      cell = engineer.get("/cells/{id}")
      expect cell.text_at("name") == name and cell.json_at("layout") == json.encode(layout)
      expect receives(controller, 1, layout) and cell.json_at("is_commissioned") == "false"

      hash = layout_hash.of(layout)
      expect cell.text_at("layout_hash") == hash and pulled_hash(controller) == hash
      expect engineer.get("/cells/{id}/revisions/1").text_at("layout_hash") == hash

      // A stale edit loads the revision that's in its way.
      expect edit_cell(engineer, id, 0, example_layout()).text_at("code") == "stale"
      expect edit_cell(engineer, id, 1, example_layout()).status() == 201
      expect receives(controller, 2, example_layout())
      expect engineer.get("/cells/{id}/revisions/1").json_at("layout") == json.encode(layout)
      expect engineer.get("/cells/{id}/revisions/2").contains(`"changes"`)
    }

    for name in ["Welding", "welding", "WELDING ", "swapped"] {
      expect add_cell(engineer, name, example_layout()).text_at("code") == "name_taken"
    }
  })
}

test "an upgrade stores the first floor that it's given, and leaves each revision as it was" {
  with_upgraded_server(
    [old_author, old_cell("Welding", snug_layout()), old_cell("welding", snug_layout())],
    () => {
      restart(["MARGIN_FLOOR_MM=10"])
      expect log_in("admin").get("/cells/1").int_at("floor_mm") == floor_mm

      // The rows were added an hour before the scene.
      kept = test_db.rows("""
        select cell_id from revision
        where (number, author_id, note, floor_mm) = (1, 'old', '', 100)
          and made_at < now() - interval '59 minutes' and layout = {json.encode(snug_layout())}::text::jsonb
        """)
      expect kept.size == 2 and stored_numbers() == ["1", "1"]
    },
  )
}

// ## Every route
// These find the routes by themselves, including any that are added later.

fn set_up_team(name: Str) -> Customer {
  admin = log_in("admin")
  _ = add_engineer(admin, name)
  leaver_id = add_engineer(admin, "{name}-leaver")
  (engineer, leaver) = (log_in(name), log_in("{name}-leaver"))

  checked = add_cell(engineer, "{name} drilling", snug_layout()).int_at("id")
  seen = layout_hash.of(snug_layout())
  expect propose(engineer, checked, 1, roomy_layout(1), hash: seen).status() == 201
  expect edit_cell(engineer, checked, 1, snug_layout(), hash: seen).status() == 201

  id = add_cell(engineer, "{name} welding", snug_layout()).int_at("id")
  _ = add_cell(leaver, "{name} painting", snug_layout(), note: "{name} laid it out")
  _ = edit_cell(engineer, id, 1, roomy_layout(1), note: "{name} widened the aisle")
  for extra in 2..=3 {
    _ = propose(engineer, id, 2, roomy_layout(extra), note: "{name} wants more")
  }

  for path in ["/cells", "/cells/{id}/revisions", "/cells/{id}/proposals"] {
    _ = engineer.get("{path}?after={engineer.get("{path}?limit=1").text_at("next")}")
  }

  undone = add_cell(engineer, "{name} sanding", snug_layout()).int_at("id")
  expect revert(engineer, undone, 1, 1, note: "{name} went back").status() == 201

  live = add_cell(engineer, "{name} gluing", snug_layout()).int_at("id")
  expect commission(engineer, live, 1).status() == 204
  expect propose(engineer, live, 1, roomy_layout(1), note: "{name} asks for room").status() == 201
  expect reject(engineer, live, 1, "{name} thought again").status() == 204
  hash = propose(leaver, live, 1, roomy_layout(2)).text_at("layout_hash")
  expect approve(engineer, live, 2, password_of(name), hash).status() == 201

  controller = controller_with(issue_key(engineer, id, password_of(name), label: name))
  revoked = issue_key(engineer, id, password_of(name), label: "{name} retired")
  retired = controller_with(revoked)

  // These two are listed as `refused`, since `leavers` aren't tried on routes that are shared.
  expect retired.get("/controller/zones").status() == 200
  expect engineer.delete("/cells/{id}/keys/{revoked.text_at("id")}").status() == 204
  expect admin.post("/engineers/{leaver_id}/disable", "").status() == 204

  not_public = "/* except /login /join /healthz"
  Customer {
    people: [engineer, controller],
    staff: [admin],
    staff_only: ["/engineers/*"],
    refused: [
      (controller, "{not_public} /controller/zones"),
      (retired, not_public),
      (leaver, not_public),
    ],
    never_changes: [
      ([controller], "select * from revision"),
      ([controller], "select * from cell"),
      ([controller], "select * from commissioning"),
      ([controller], "select * from proposal"),
      ([controller], "select * from decision"),
    ],
    never_sees: [
      ([controller], "select note from revision"),
      ([controller], "select note from proposal"),
      ([controller], "select reason from decision"),
      ([admin, engineer, controller], "select stamp from st_member"),  // a password's hash
    ],
  }
}

test "each route lets in only those that it's for" {
  set_time_limit(5m)
  access_test.run(
    with_server,
    set_up_team,
    [
      :shared("/cells/*"),  // All of a site's engineers work on every cell.

      // Someone else's unused invitation works for whoever is handed its code. A scene above tests
      // that a leaver's own doesn't.
      :shared_input("POST /join", "code"),
    ],
    read_rows: test_db.rows,
  )
}

test "nothing that a controller or a stranger is sent depends on another cell" {
  set_time_limit(5m)
  two_worlds.run(with_server, worlds => {
    admin = log_in("admin")
    for name in ["Welding", "Painting"] { _ = add_cell(admin, name, snug_layout()) }
    outsiders = [controller_of(1), anonymous()]
    _ = worlds.secretly(owner: admin, outsiders: outsiders, () => {
      expect add_cell(admin, "Gluing", roomy_layout(9)).status() == 201
      edit_cell(admin, 2, 1, roomy_layout(9), note: "A wider aisle")
    })

    // To an engineer, these would be stale in one world and not in the other.
    for outsider in outsiders {
      _ = edit_cell(outsider, 2, 1, snug_layout())
      _ = propose(outsider, 2, 1, snug_layout())
      _ = revert(outsider, 2, 1, 1)
    }
  })
}

test "no sequence of requests gets a 500" (seed: request_search.Seed) {
  set_time_limit(5m)
  request_search.run(with_server, seed, set_up_team)
}
