import json
import tasks
import server/access_test { Customer }
import server/request_search
import server/scenarios {
  Reply, TestClient, anonymous, becomes_true, listen_at, run_command, set_peer, start,
  start_command, wait,
}
import server/test_db
import server/two_worlds
import ./layout { Layout, Zones }
import ./layout_hash
import ./samples {
  example_layout, floor_mm, roomy_layout, snug_layout, spanning, square, with_speeds,
}
import ./site {
  add_cell, add_engineer, approve, commission, controller_of, controller_with, edit_cell,
  is_refused, issue_key, log_in, old_author, old_cell, other_port, password_of, propose,
  pulled_hash, receives, reject, restart, revert, stored_numbers, with_cell, with_other_copy,
  with_server, with_stopped_server, with_upgraded_server,
}

with site

// ## Controllers

test "a key needs the engineer's password, is shown once, and is revoked under its own cell" {
  with_cell(admin => {
    _ = add_cell(admin, "Painting", snug_layout())
    expect issue_key(admin, 1, "a wrong guess").status() == 403
    expect issue_key(admin, 3, password_of("admin")).status() == 404
    expect admin.get("/cells/3/keys").status() == 404

    issued = issue_key(admin, 1, password_of("admin"))
    id = issued.text_at("id")
    listed = admin.get("/cells/1/keys")
    expect listed.text_at("items.0.id") == id and not listed.contains(issued.text_at("key"))
    expect admin.get("/cells/2/keys").int_at("items.size") == 0

    expect admin.delete("/cells/2/keys/{id}").status() == 404
    expect admin.delete("/cells/1/keys/{id}").status() == 204
    expect admin.get("/cells/1/keys").int_at("items.size") == 0
  })
}

test "each controller gets its own cell's latest accepted revision" {
  with_cell(engineer => {
    _ = add_cell(engineer, "Painting", roomy_layout(9))
    (welding, painting) = (controller_of(1), controller_of(2))
    expect painting.get("/controller/zones").text_at("cell_name") == "Painting"

    expect edit_cell(engineer, 1, 1, roomy_layout(-1)).status() == 422
    expect receives(welding, 1, snug_layout())
    expect edit_cell(engineer, 1, 1, roomy_layout(1)).status() == 201
    expect receives(welding, 2, roomy_layout(1)) and receives(painting, 1, roomy_layout(9))
  })
}

test "a key does nothing else, and nothing else pulls zones" {
  with_cell(engineer => {
    controller = controller_of(1)
    expect edit_cell(controller, 1, 1, roomy_layout(1)).status() == 401
    expect add_cell(controller, "Painting", snug_layout()).status() == 401
    expect issue_key(controller, 1, password_of("admin")).status() == 401
    expect controller.get("/cells/1").status() == 401

    for other in [
      engineer,
      anonymous(),
      anonymous().with_header("authorization", "Bearer key_madeup"),
    ] {
      expect other.get("/controller/zones").status() == 401
    }
  })
}

test "a key outlasts the engineer who made it, and works until it's revoked" {
  with_cell(admin => {
    ann_id = add_engineer(admin, "ann")
    issued = issue_key(log_in("ann"), 1, password_of("ann"))
    (first, second) = (controller_with(issued), controller_of(1))
    expect admin.post("/engineers/{ann_id}/disable", "").status() == 204
    expect receives(first, 1, snug_layout())

    expect admin.delete("/cells/1/keys/{issued.text_at("id")}").status() == 204
    expect first.get("/controller/zones").status() == 401
    expect receives(second, 1, snug_layout())
  })
}

test "once the floor is raised above a gap, the controller gets nothing until that is mended" {
  with_cell(engineer => {
    controller = controller_of(1)
    restart(["MARGIN_FLOOR_MM=300"])

    refused = controller.get("/controller/zones")
    expect refused.status() == 409 and refused.text_at("code") == "needs_revision"
    expect refused.int_at("shortfalls.stop.0.shortfall_mm") == 25
    expect engineer.get("/cells/1").json_at("shortfalls") == refused.json_at("shortfalls")
    expect engineer.get("/cells/1/revisions/1").int_at("floor_mm") == 100

    var mended = snug_layout()
    mended.zones.stop = [square("arm", 975)]
    expect edit_cell(engineer, 1, 1, mended).int_at("margins.stop_mm") == 300
    expect receives(controller, 2, mended)
  })
}

test "a controller that pulls during edits gets whole revisions, in order" {
  with_cell(engineer => {
    controller = controller_of(1)
    _ = tasks.map_index(3, task => {
      var latest = 1
      for round in 1..=5 {
        if task == 0 {
          expect edit_cell(engineer, 1, round, roomy_layout(round)).status() == 201
        } else {
          zones = controller.get("/controller/zones")
          expect zones.int_at("revision") >= latest
          latest = zones.int_at("revision")
          expect zones.json_at("layout") == json.encode(roomy_layout(latest - 1))
        }
      }
    })
  })
}

// ## The site's floor

// The floor is its only margin, and both of its gaps are `gap`.
fn still_layout(gap: Int) -> Layout {
  var layout = example_layout()
  layout.parameters.stopping_time_ms = 0
  layout.parameters.reach_mm = 0
  layout.zones.slowdown = [spanning("fence", gap, 6000 - gap)]
  layout.zones.stop = [spanning("arm", 2 * gap, 6000 - 2 * gap)]
  layout
}

fn are_both_short(refused: Reply, margin: Int, shortfall: Int) -> Bool {
  ["slowdown", "stop"].all(zone => {
    refused.int_at("shortfalls.{zone}.0.margin_mm") == margin
      and refused.int_at("shortfalls.{zone}.0.shortfall_mm") == shortfall
  })
}

test "a copy that's started with a lower floor warns, and runs at the site's" {
  with_cell(admin => with_other_copy("MARGIN_FLOOR_MM=10", other => {
    engineer = admin.with_port(other_port)
    expect engineer.get("/cells/1").int_at("floor_mm") == 100
    for refused in [
      add_cell(engineer, "Painting", still_layout(10)),
      edit_cell(engineer, 1, 1, still_layout(10)),
    ] {
      expect refused.status() == 422 and are_both_short(refused, 100, 90)
    }

    expect other.stderr().contains("MARGIN_FLOOR_MM is 10, which is under the site's floor of 100")
  }))
}

test "a raised floor binds a copy that's already running, until it's lowered on purpose" {
  with_cell(example_layout(), _ => {
    controller = controller_of(1)
    both = [controller, controller.with_port(other_port)]
    expect receives(controller, 1, example_layout())

    for settings in ["MARGIN_FLOOR_MM=1200", "MARGIN_FLOOR_MM=100 LOWER_FLOOR_FROM_MM=1100"] {
      with_other_copy(settings, _ => {
        for client in both {
          refused = client.get("/controller/zones")
          expect refused.status() == 409 and refused.text_at("code") == "needs_revision"
          expect are_both_short(refused, 1200, 200)
        }
      })
    }

    with_other_copy("MARGIN_FLOOR_MM=100 LOWER_FLOOR_FROM_MM=1200", _ => {
      for client in both { expect receives(client, 1, example_layout()) }
    })
  })
}

table Floor | mm: Int {
  zero      | 0
  low       | 10
  usual     | 100
  high      | 101
}

data Start { floor: Floor, lower_from: Floor? }
type Starts = List<Start> where it.size <= 4

fn Start.settings(self) -> Text {
  var settings = "MARGIN_FLOOR_MM={@floor.mm}"
  if @lower_from is some(from) { settings.add(" LOWER_FLOOR_FROM_MM={from.mm}") }
  settings
}

// Whether this copy shows, accepts and delivers by exactly this floor.
fn obeys(engineer: TestClient, controller: TestClient, floor: Int) -> Bool {
  cell = engineer.get("/cells/1")
  gap = json.parse(cell.body).at("layout").decode<Layout>().zones.slowdown[0].min_x
  revision = cell.int_at("revision")
  cell.int_at("floor_mm") == floor
    and controller.get("/controller/zones").status() == (if gap >= floor { 200 } else { 409 })
    and add_cell(engineer, "Painting", still_layout(floor - 1)).status() == 422
    and edit_cell(engineer, 1, revision, still_layout(floor - 1)).status() == 422
    and edit_cell(engineer, 1, revision, still_layout(floor)).status() == 201
    and engineer.get("/cells/1/revisions/{revision + 1}").int_at("floor_mm") == floor
    and receives(controller, revision + 1, still_layout(floor))
}

test "however copies are started, all obey one floor, which only falls if a start names it" (
  starts: Starts,
) {
  set_time_limit(5m)
  with_cell(still_layout(floor_mm), engineer => {
    controller = controller_of(1)

    var floor: Int = floor_mm
    for given in starts {
      if given.floor.mm > floor or given.lower_from?.mm == floor { floor = given.floor.mm }

      with_other_copy(given.settings(), other => {
        expect obeys(engineer, controller, floor)
        expect obeys(engineer.with_port(other_port), controller.with_port(other_port), floor)
        expect other.stderr().contains("under the site's floor") == (given.floor.mm < floor)
      })
    }
  })
}

test "of copies that start at once, the highest floor wins" {
  set_time_limit(5m)
  with_cell(engineer => {
    floors = each([150, 250, 200], [250, 10, 150])
    others = List.filled_by(3, i => {
      start_command("PORT={other_port + 100 * i} MARGIN_FLOOR_MM={floors[i]}")
    })

    expect becomes_true(30s, () => others.all(other => other.stdout().contains("ready")))
    expect engineer.get("/cells/1").int_at("floor_mm") == 250
    for other in others { other.signal(:kill) }
  })
}

// ## Starts that fail

const taken_port = 8300

test "a start that can't listen neither raises the floor nor lowers it" {
  with_cell(example_layout(), engineer => {
    controller = controller_of(1)

    listen_at("another program", taken_port)
    for settings in ["MARGIN_FLOOR_MM=1500", "MARGIN_FLOOR_MM=80 LOWER_FLOOR_FROM_MM=100"] {
      ended = run_command("PORT={taken_port} {settings}")
      expect ended.exit_code == 1 and ended.stderr.contains("can't listen")
      expect engineer.get("/cells/1").int_at("floor_mm") == 100
      expect receives(controller, 1, example_layout())
    }
  })
}

test "a first start that can't listen leaves the floor to the next one" {
  with_stopped_server(() => {
    listen_at("another program", taken_port)
    expect run_command("PORT={taken_port} MARGIN_FLOOR_MM=1500").exit_code == 1

    start([])
    expect becomes_true(30s, () => anonymous().get("/healthz").end is :status(200))
    engineer = log_in("admin")
    expect add_cell(engineer, "Welding", example_layout()).status() == 201
    expect engineer.get("/cells/1").int_at("floor_mm") == 100
  })
}

test "a start that loses its port while it waits for the database leaves the floor alone" {
  with_cell(engineer => {
    set_peer("sql", :down)
    other = start_command("PORT={taken_port} MARGIN_FLOOR_MM=1500")
    wait(5s)
    expect other.exit_code() is none
    expect anonymous().with_port(taken_port).get("/healthz").end is :refused

    listen_at("another program", taken_port)
    set_peer("sql", :ok)
    expect other.wait_for_exit(5m) == 1 and other.stderr().contains("can't listen")
    expect engineer.get("/cells/1").int_at("floor_mm") == 100
  })
}

// test/built_server.py tries those that only a real machine refuses.
table Mistake      | settings: Str {
  taken_port       | "PORT={taken_port}"
  first_copys_port | "PORT=8090"
  bad_port         | "PORT=65536"
  bad_host         | "PORT=8200 HOST=http://here"
  bad_hosts        | "PORT=8200 HOSTS=a/b"
  bad_proxy        | "PORT=8200 STET_BEHIND_PROXY=yes"
  bad_linger       | "PORT=8200 STET_LINGER=soon"
  bad_pool         | "PORT=8200 SQL_POOL=0"
}

test "whatever stops a start, and whatever it asked for, the floor and the accounts stay as they were" (
  given: Start,
) {
  set_time_limit(5m)
  with_server(() => {
    listen_at("another program", taken_port)
    admin = "ADMIN_NAME=bea ADMIN_PASSWORD='{password_of("bea")}'"
    for mistake in Mistake.all {
      expect run_command("{mistake.settings} {given.settings()} {admin}").exit_code != 0
      expect test_db.rows("select floor_mm from site") == [["100"]]
      expect test_db.rows("select name from st_member") == [["admin"]]
    }
  })
}

test "a copy that raises the floor accepts and delivers nothing under it while it starts" {
  with_cell(engineer => {
    controller = controller_of(1)
    set_peer("sql", :slow(50ms))
    other = start_command("PORT={other_port} MARGIN_FLOOR_MM=1500")

    // Each asks until it's answered, so the answer is the first that the copy gives.
    statuses = tasks.map_index(
      2,
      i => loop {
        reply = match i {
          0 => controller.with_port(other_port).get("/controller/zones")
          else => add_cell(engineer.with_port(other_port), "Painting", example_layout())
        }

        if reply.end is :status(status) { return status }
        wait(10ms)
      },
    )

    expect statuses == [409, 422] and controller.get("/controller/zones").status() == 409
    other.signal(:kill)
  })
}

// ## A layout's hash

test "after a restore, a controller can tell that a used number has other zones" {
  with_cell(engineer => {
    controller = controller_of(1)
    expect edit_cell(engineer, 1, 1, roomy_layout(1)).int_at("revision") == 2
    held = pulled_hash(controller)

    // This takes the cell back to revision 1, as restoring a backup would.
    expect not is_refused("alter table cell disable trigger user")
    expect not is_refused("alter table revision disable trigger user")
    expect not is_refused("update cell set revision = 1")
    expect not is_refused("delete from revision where number = 2")

    expect edit_cell(engineer, 1, 1, roomy_layout(2)).int_at("revision") == 2
    expect pulled_hash(controller) != held
  })
}

test "a layout has one hash, wherever it's shown and however it was sent" {
  with_server(() => {
    engineer = log_in("admin")
    for name in ["Welding", "Painting"] { _ = add_cell(engineer, name, example_layout()) }
    controller = controller_of(1)

    // README.md gives this one. It must never change, since controllers keep it.
    example = "a7d3ba813f3c7f189957ceb2acbc566c45f3d94a60df4d05b91ca73068de30b7"
    expect engineer.get("/cells/1/revisions/1").text_at("layout_hash") == example

    var longer = example_layout()
    longer.parameters.reach_mm = 201
    expect edit_cell(engineer, 1, 1, longer).status() == 201
    expect engineer.get("/cells/1/revisions/2").text_at("layout_hash") != example

    reordered = json.sort_keys(json.encode(example_layout())) else panic("it's JSON")
    respelled = json.pretty(reordered).replace(`"arm"`, `"\u0061rm"`)
    body = json.object().put("note", "As it was").raw("layout", respelled).put("based_on", 2)
    expect engineer.post("/cells/1/revisions", body.finish()).status() == 201
    expect pulled_hash(controller) == example
    for path in ["/cells/1", "/cells/1/revisions/3", "/cells/2"] {
      expect engineer.get(path).text_at("layout_hash") == example
    }
  })
}

test "layouts that differ in any one number, name or order have different hashes" {
  var base = example_layout()
  base.zones = Zones {
    warning: [spanning("aisle", 0, 6000), spanning("hall", -9, 6009)],
    slowdown: [spanning("fence", 1000, 5000), spanning("gate", 1009, 4991)],
    stop: [spanning("arm", 2000, 4000), spanning("gripper", 2009, 3991)],
  }

  var layouts = [copy base] + with_one_field_changed(base)
  for zones in [
    Zones { ..base.zones, warning: base.zones.warning.reversed() },
    Zones { ..base.zones, slowdown: base.zones.slowdown.reversed() },
    Zones { ..base.zones, stop: base.zones.stop.reversed() },
  ] {
    layouts.push(Layout { ..base, zones })
  }

  with_cell(engineer => {
    controller = controller_of(1)
    var hashes = Set<Text>()
    for at, layout in layouts {
      expect edit_cell(engineer, 1, at + 1, layout).status() == 201
      hashes.add(pulled_hash(controller))
    }

    expect hashes.size == layouts.size and layouts.size == 1 + 4 + 6 * 5 + 3
  })
}

// The layout with a number made one larger or a name made longer, for each of its fields.
fn with_one_field_changed(layout: Layout) -> List<Layout> {
  lines = json.pretty(json.encode(layout)).lines().map(line => copy line)
  var changed = List<Layout>()
  for at, line in lines {
    (key, rest) = line.cut(':')
    value = (rest else continue).trim().trim_suffix(",")
    if value == "[" or value == "\{" { continue }

    other = if value.to_int() is some(n) { "{n + 1}" } else { "{value.trim_suffix("\"")} \"" }
    var edited = copy lines
    edited[at] = "{key}:{(rest else continue).replace(value, other)}"
    changed.push(json.decode<Layout>(edited.join("\n")))
  }

  changed
}

// ## Data from older builds

test "cells that would be refused today can still be read, pulled and edited" {
  cells = [
    ("Swapped", with_speeds(250, 2000)),
    ("Welding", snug_layout()),
    ("welding", roomy_layout(1)),
  ]
  with_upgraded_server([old_author] + cells.map(((name, layout)) => old_cell(name, layout)), () => {
    engineer = log_in("admin")
    for at, (name, layout) in cells {
      (id, controller) = (at + 1, controller_of(at + 1))
      cell = engineer.get("/cells/{id}")
      expect cell.text_at("name") == name and cell.json_at("layout") == json.encode(layout)
      expect receives(controller, 1, layout) and cell.json_at("is_commissioned") == "false"

      hash = layout_hash.of(layout)
      expect cell.text_at("layout_hash") == hash and pulled_hash(controller) == hash
      expect engineer.get("/cells/{id}/revisions/1").text_at("layout_hash") == hash

      // A stale edit loads the revision that's in its way.
      expect edit_cell(engineer, id, 0, example_layout()).text_at("code") == "stale"
      expect edit_cell(engineer, id, 1, example_layout()).status() == 201
      expect receives(controller, 2, example_layout())
      expect engineer.get("/cells/{id}/revisions/1").json_at("layout") == json.encode(layout)
      expect engineer.get("/cells/{id}/revisions/2").contains(`"changes"`)
    }

    for name in ["Welding", "welding", "WELDING ", "swapped"] {
      expect add_cell(engineer, name, example_layout()).text_at("code") == "name_taken"
    }
  })
}

test "an upgrade stores the first floor that it's given, and leaves each revision as it was" {
  with_upgraded_server(
    [old_author, old_cell("Welding", snug_layout()), old_cell("welding", snug_layout())],
    () => {
      restart(["MARGIN_FLOOR_MM=10"])
      expect log_in("admin").get("/cells/1").int_at("floor_mm") == floor_mm

      // The rows were added an hour before the scene.
      kept = test_db.rows("""
        select cell_id from revision
        where (number, author_id, note, floor_mm) = (1, 'old', '', 100)
          and made_at < now() - interval '59 minutes' and layout = {json.encode(snug_layout())}::text::jsonb
        """)
      expect kept.size == 2 and stored_numbers() == ["1", "1"]
    },
  )
}

// ## Every route
// These find the routes by themselves, including any that are added later.

fn set_up_team(name: Str) -> Customer {
  admin = log_in("admin")
  _ = add_engineer(admin, name)
  leaver_id = add_engineer(admin, "{name}-leaver")
  (engineer, leaver) = (log_in(name), log_in("{name}-leaver"))

  checked = add_cell(engineer, "{name} drilling", snug_layout()).int_at("id")
  seen = layout_hash.of(snug_layout())
  expect propose(engineer, checked, 1, roomy_layout(1), hash: seen).status() == 201
  expect edit_cell(engineer, checked, 1, snug_layout(), hash: seen).status() == 201

  id = add_cell(engineer, "{name} welding", snug_layout()).int_at("id")
  _ = add_cell(leaver, "{name} painting", snug_layout(), note: "{name} laid it out")
  _ = edit_cell(engineer, id, 1, roomy_layout(1), note: "{name} widened the aisle")
  for extra in 2..=3 {
    _ = propose(engineer, id, 2, roomy_layout(extra), note: "{name} wants more")
  }

  for path in ["/cells", "/cells/{id}/revisions", "/cells/{id}/proposals"] {
    _ = engineer.get("{path}?after={engineer.get("{path}?limit=1").text_at("next")}")
  }

  undone = add_cell(engineer, "{name} sanding", snug_layout()).int_at("id")
  expect revert(engineer, undone, 1, 1, note: "{name} went back").status() == 201

  live = add_cell(engineer, "{name} gluing", snug_layout()).int_at("id")
  expect commission(engineer, live, 1).status() == 204
  expect propose(engineer, live, 1, roomy_layout(1), note: "{name} asks for room").status() == 201
  expect reject(engineer, live, 1, "{name} thought again").status() == 204
  hash = propose(leaver, live, 1, roomy_layout(2)).text_at("layout_hash")
  expect approve(engineer, live, 2, password_of(name), hash).status() == 201

  controller = controller_with(issue_key(engineer, id, password_of(name), label: name))
  revoked = issue_key(engineer, id, password_of(name), label: "{name} retired")
  retired = controller_with(revoked)

  // These two are listed as `refused`, since `leavers` aren't tried on routes that are shared.
  expect retired.get("/controller/zones").status() == 200
  expect engineer.delete("/cells/{id}/keys/{revoked.text_at("id")}").status() == 204
  expect admin.post("/engineers/{leaver_id}/disable", "").status() == 204

  not_public = "/* except /login /join /healthz"
  Customer {
    people: [engineer, controller],
    staff: [admin],
    staff_only: ["/engineers/*"],
    refused: [
      (controller, "{not_public} /controller/zones"),
      (retired, not_public),
      (leaver, not_public),
    ],
    never_changes: [
      ([controller], "select * from revision"),
      ([controller], "select * from cell"),
      ([controller], "select * from commissioning"),
      ([controller], "select * from proposal"),
      ([controller], "select * from decision"),
    ],
    never_sees: [
      ([controller], "select note from revision"),
      ([controller], "select note from proposal"),
      ([controller], "select reason from decision"),
      ([admin, engineer, controller], "select stamp from st_member"),  // a password's hash
    ],
  }
}

test "each route lets in only those that it's for" {
  set_time_limit(5m)
  access_test.run(
    with_server,
    set_up_team,
    [
      :shared("/cells/*"),  // All of a site's engineers work on every cell.

      // Someone else's unused invitation works for whoever is handed its code. A scene above tests
      // that a leaver's own doesn't.
      :shared_input("POST /join", "code"),
    ],
    read_rows: test_db.rows,
  )
}

test "nothing that a controller or a stranger is sent depends on another cell" {
  set_time_limit(5m)
  two_worlds.run(with_server, worlds => {
    admin = log_in("admin")
    for name in ["Welding", "Painting"] { _ = add_cell(admin, name, snug_layout()) }
    outsiders = [controller_of(1), anonymous()]
    _ = worlds.secretly(owner: admin, outsiders: outsiders, () => {
      expect add_cell(admin, "Gluing", roomy_layout(9)).status() == 201
      edit_cell(admin, 2, 1, roomy_layout(9), note: "A wider aisle")
    })

    // To an engineer, these would be stale in one world and not in the other.
    for outsider in outsiders {
      _ = edit_cell(outsider, 2, 1, snug_layout())
      _ = propose(outsider, 2, 1, snug_layout())
      _ = revert(outsider, 2, 1, 1)
    }
  })
}

test "no sequence of requests gets a 500" (seed: request_search.Seed) {
  set_time_limit(5m)
  request_search.run(with_server, seed, set_up_team)
}
