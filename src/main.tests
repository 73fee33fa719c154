// Tests of every route. They find the routes by themselves, including any that are added later.
import server/access_test { Customer }
import server/request_search
import server/scenarios { anonymous }
import server/test_db
import server/two_worlds
import ./layout_hash
import ./samples { roomy_layout, snug_layout }
import ./site {
  add_cell, add_engineer, approve, commission, controller_of, controller_with, edit_cell, issue_key,
  log_in, password_of, propose, reject, revert, with_server,
}

with site

fn set_up_team(name: Str) -> Customer {
  admin = log_in("admin")
  _ = add_engineer(admin, name)
  leaver_id = add_engineer(admin, "{name}-leaver")
  (engineer, leaver) = (log_in(name), log_in("{name}-leaver"))

  checked = add_cell(engineer, "{name} drilling", snug_layout()).int_at("id")
  seen = layout_hash.of(snug_layout())
  expect propose(engineer, checked, 1, roomy_layout(1), hash: seen).status() == 201
  expect edit_cell(engineer, checked, 1, snug_layout(), hash: seen).status() == 201

  id = add_cell(engineer, "{name} welding", snug_layout()).int_at("id")
  _ = add_cell(leaver, "{name} painting", snug_layout(), note: "{name} laid it out")
  _ = edit_cell(engineer, id, 1, roomy_layout(1), note: "{name} widened the aisle")
  for extra in 2..=3 {
    _ = propose(engineer, id, 2, roomy_layout(extra), note: "{name} wants more")
  }

  for path in ["/cells", "/cells/{id}/revisions", "/cells/{id}/proposals"] {
    _ = engineer.get("{path}?after={engineer.get("{path}?limit=1").text_at("next")}")
  }

  undone = add_cell(engineer, "{name} sanding", snug_layout()).int_at("id")
  expect revert(engineer, undone, 1, 1, note: "{name} went back").status() == 201

  live = add_cell(engineer, "{name} gluing", snug_layout()).int_at("id")
  expect commission(engineer, live, 1).status() == 204
  expect propose(engineer, live, 1, roomy_layout(1), note: "{name} asks for room").status() == 201
  expect reject(engineer, live, 1, "{name} thought again").status() == 204
  hash = propose(leaver, live, 1, roomy_layout(2)).text_at("layout_hash")
  expect approve(engineer, live, 2, password_of(name), hash).status() == 201

  controller = controller_with(issue_key(engineer, id, password_of(name), label: name))
  revoked = issue_key(engineer, id, password_of(name), label: "{name} retired")
  retired = controller_with(revoked)

  // These two are listed as `refused`, since `leavers` aren't tried on routes that are shared.
  expect retired.get("/controller/zones").status() == 200
  expect engineer.delete("/cells/{id}/keys/{revoked.text_at("id")}").status() == 204
  expect admin.post("/engineers/{leaver_id}/disable", "").status() == 204

  not_public = "/* except /login /join /healthz"
  Customer {
    people: [engineer, controller],
    staff: [admin],
    staff_only: ["/engineers/*"],
    refused: [
      (controller, "{not_public} /controller/zones"),
      (retired, not_public),
      (leaver, not_public),
    ],
    never_changes: [
      ([controller], "select * from revision"),
      ([controller], "select * from cell"),
      ([controller], "select * from commissioning"),
      ([controller], "select * from proposal"),
      ([controller], "select * from decision"),
    ],
    never_sees: [
      ([controller], "select note from revision"),
      ([controller], "select note from proposal"),
      ([controller], "select reason from decision"),
      ([admin, engineer, controller], "select stamp from st_member"),  // a password's hash
    ],
  }
}

test "each route lets in only those that it's for" {
  set_time_limit(5m)
  access_test.run(
    with_server,
    set_up_team,
    [
      :shared("/cells/*"),  // All of a site's engineers work on every cell.

      // Someone else's unused invitation works for whoever is handed its code. logins.tests shows
      // that a leaver's own doesn't.
      :shared_input("POST /join", "code"),
    ],
    read_rows: test_db.rows,
  )
}

test "nothing that a controller or a stranger is sent depends on another cell" {
  set_time_limit(5m)
  two_worlds.run(with_server, worlds => {
    admin = log_in("admin")
    for name in ["Welding", "Painting"] { _ = add_cell(admin, name, snug_layout()) }
    outsiders = [controller_of(1), anonymous()]
    _ = worlds.secretly(owner: admin, outsiders: outsiders, () => {
      expect add_cell(admin, "Gluing", roomy_layout(9)).status() == 201
      edit_cell(admin, 2, 1, roomy_layout(9), note: "A wider aisle")
    })

    // To an engineer, these would be stale in one world and not in the other.
    for outsider in outsiders {
      _ = edit_cell(outsider, 2, 1, snug_layout())
      _ = propose(outsider, 2, 1, snug_layout())
      _ = revert(outsider, 2, 1, 1)
    }
  })
}

test "no sequence of requests gets a 500" (seed: request_search.Seed) {
  set_time_limit(5m)
  request_search.run(with_server, seed, set_up_team)
}
