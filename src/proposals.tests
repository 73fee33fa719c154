// Scenes of commissioning a cell, and of signing off its changes.
import keys { FakeKeys }
import tasks
import server/scenarios { Reply, TestClient, kill, start, wait }
import ./samples { example_layout, with_reach }
import ./site {
  add_cell, add_engineer, commission, controller_of, edit_cell, is_at, is_refused, log_in, receives,
  stored_rows, with_server,
}

with scenarios

// The test database accepts any client, so its password is empty.
with Keys, KeyChecks = FakeKeys.with_keys([("DATABASE_URL", "".bytes)])

data Team { admin: TestClient, ann: TestClient, bob: TestClient, controller: TestClient }

// Starts a scene with the example as revision 1 of cell 1.
fn with_team(scene: fn(Team)) {
  with_server(() => {
    admin = log_in("admin")
    for name in ["ann", "bob"] { _ = add_engineer(admin, name) }
    expect add_cell(admin, "Welding", example_layout()).int_at("id") == 1
    scene(Team { admin, ann: log_in("ann"), bob: log_in("bob"), controller: controller_of(1) })
  })
}

// The status, with the code if it's a refusal, as in "409 stale".
fn verdict(reply: Reply) -> Text {
  if reply.status() < 400 { "{reply.status()}" } else { "{reply.status()} {reply.text_at("code")}" }
}

// ## Commissioning

test "a commissioned cell says who did that, and takes no direct edit from anyone" {
  with_team(team => {
    Team { admin, ann, bob, controller } = team
    expect verdict(commission(ann, 1, 2)) == "409 stale"
    expect commission(ann, 2, 1).status() == 404
    expect ann.get("/cells/1").json_at("is_commissioned") == "false"
    expect not ann.get("/cells/1").contains("commissioned_")

    wait(2h)
    expect verdict(commission(ann, 1, 1)) == "204"
    before = stored_rows()
    wait(1h)
    expect verdict(commission(bob, 1, 1)) == "204"
    expect verdict(commission(bob, 1, 0)) == "409 stale"

    kill()
    start([])
    cell = bob.get("/cells/1")
    expect cell.json_at("is_commissioned") == "true" and cell.text_at("commissioned_by") == "ann"
    expect cell.text_at("commissioned_at").starts_with("2027-03-01T11:00")
    expect cell.int_at("commissioned_revision") == 1

    for engineer in [ann, admin] {
      for (based_on, reach) in [(1, 201), (7, 201), (0, 201), (1, 401)] {
        expect verdict(edit_cell(engineer, 1, based_on, with_reach(reach))) == "409 needs_sign_off"
      }
    }

    var swapped = example_layout()
    swapped.parameters.slowdown_speed_mm_per_s = 2001
    expect edit_cell(ann, 1, 1, swapped).status() == 400
    expect stored_rows() == before and receives(controller, 1, example_layout())

    other = add_cell(ann, "Painting", example_layout()).int_at("id")
    expect verdict(edit_cell(ann, other, 1, with_reach(201))) == "201"
    listed = ann.get("/cells")
    expect listed.json_at("items.0.is_commissioned") == "true"
    expect listed.json_at("items.1.is_commissioned") == "false"
  })
}

test "a commissioning and a direct edit at once never both succeed" {
  set_time_limit(5m)
  with_team(team => {
    verdicts = simulate(only: [], () => tasks.map_index(2, i => {
      verdict(
        if i == 0 { commission(team.ann, 1, 1) } else { edit_cell(team.bob, 1, 1, with_reach(201)) }
      )
    }))

    if team.ann.get("/cells/1").json_at("is_commissioned") == "true" {
      expect verdicts == ["204", "409 needs_sign_off"] and is_at(team.ann, 1, example_layout())
    } else {
      expect verdicts == ["409 stale", "201"] and is_at(team.ann, 2, with_reach(201))
    }
  })
}

test "the database itself keeps a commissioning, which has to be at the current revision" {
  with_team(team => {
    expect edit_cell(team.ann, 1, 1, with_reach(201)).status() == 201
    for revision in [1, 3, 2] {
      expect (revision != 2) == is_refused("""
        insert into commissioning (cell_id, revision, engineer_id)
        select 1, {revision}, id from st_member where name = 'ann'
        """)
    }

    expect is_refused("update commissioning set revision = 9")
    expect is_refused("delete from commissioning") and is_refused("truncate commissioning")
    expect team.ann.get("/cells/1").int_at("commissioned_revision") == 2
  })
}
