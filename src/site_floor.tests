// Scenes of how starts of the server set the site's floor.
import json
import tasks
import server/scenarios {
  Reply, TestClient, anonymous, becomes_true, listen_at, run_command, set_peer, start,
  start_command, wait,
}
import server/test_db
import ./layout { Layout }
import ./samples { example_layout, floor_mm, spanning }
import ./site {
  add_cell, controller_of, edit_cell, log_in, other_port, password_of, receives, with_cell,
  with_other_copy, with_server, with_stopped_server,
}

with site

// ## Several copies

// The floor is its only margin, and both of its gaps are `gap`.
fn still_layout(gap: Int) -> Layout {
  var layout = example_layout()
  layout.parameters.stopping_time_ms = 0
  layout.parameters.reach_mm = 0
  layout.zones.slowdown = [spanning("fence", gap, 6000 - gap)]
  layout.zones.stop = [spanning("arm", 2 * gap, 6000 - 2 * gap)]
  layout
}

fn are_both_short(refused: Reply, margin: Int, shortfall: Int) -> Bool {
  ["slowdown", "stop"].all(zone => {
    refused.int_at("shortfalls.{zone}.0.margin_mm") == margin
      and refused.int_at("shortfalls.{zone}.0.shortfall_mm") == shortfall
  })
}

test "a copy that's started with a lower floor warns, and runs at the site's" {
  with_cell(admin => with_other_copy("MARGIN_FLOOR_MM=10", other => {
    engineer = admin.with_port(other_port)
    expect engineer.get("/cells/1").int_at("floor_mm") == 100
    for refused in [
      add_cell(engineer, "Painting", still_layout(10)),
      edit_cell(engineer, 1, 1, still_layout(10)),
    ] {
      expect refused.status() == 422 and are_both_short(refused, 100, 90)
    }

    expect other.stderr().contains("MARGIN_FLOOR_MM is 10, which is under the site's floor of 100")
  }))
}

test "a raised floor binds a copy that's already running, until it's lowered on purpose" {
  with_cell(example_layout(), _ => {
    controller = controller_of(1)
    both = [controller, controller.with_port(other_port)]
    expect receives(controller, 1, example_layout())

    for settings in ["MARGIN_FLOOR_MM=1200", "MARGIN_FLOOR_MM=100 LOWER_FLOOR_FROM_MM=1100"] {
      with_other_copy(settings, _ => {
        for client in both {
          refused = client.get("/controller/zones")
          expect refused.status() == 409 and refused.text_at("code") == "needs_revision"
          expect are_both_short(refused, 1200, 200)
        }
      })
    }

    with_other_copy("MARGIN_FLOOR_MM=100 LOWER_FLOOR_FROM_MM=1200", _ => {
      for client in both { expect receives(client, 1, example_layout()) }
    })
  })
}

table Floor | mm: Int {
  zero      | 0
  low       | 10
  usual     | 100
  high      | 101
}

data Start { floor: Floor, lower_from: Floor? }
type Starts = List<Start> where it.size <= 4

fn Start.settings(self) -> Text {
  var settings = "MARGIN_FLOOR_MM={@floor.mm}"
  if @lower_from is some(from) { settings.add(" LOWER_FLOOR_FROM_MM={from.mm}") }
  settings
}

// Whether this copy shows, accepts and delivers by exactly this floor.
fn obeys(engineer: TestClient, controller: TestClient, floor: Int) -> Bool {
  cell = engineer.get("/cells/1")
  gap = json.parse(cell.body).at("layout").decode<Layout>().zones.slowdown[0].min_x
  revision = cell.int_at("revision")
  cell.int_at("floor_mm") == floor
    and controller.get("/controller/zones").status() == (if gap >= floor { 200 } else { 409 })
    and add_cell(engineer, "Painting", still_layout(floor - 1)).status() == 422
    and edit_cell(engineer, 1, revision, still_layout(floor - 1)).status() == 422
    and edit_cell(engineer, 1, revision, still_layout(floor)).status() == 201
    and engineer.get("/cells/1/revisions/{revision + 1}").int_at("floor_mm") == floor
    and receives(controller, revision + 1, still_layout(floor))
}

test "however copies are started, all obey one floor, which only falls if a start names it" (
  starts: Starts,
) {
  set_time_limit(5m)
  with_cell(still_layout(floor_mm), engineer => {
    controller = controller_of(1)

    var floor: Int = floor_mm
    for given in starts {
      if given.floor.mm > floor or given.lower_from?.mm == floor { floor = given.floor.mm }

      with_other_copy(given.settings(), other => {
        expect obeys(engineer, controller, floor)
        expect obeys(engineer.with_port(other_port), controller.with_port(other_port), floor)
        expect other.stderr().contains("under the site's floor") == (given.floor.mm < floor)
      })
    }
  })
}

test "of copies that start at once, the highest floor wins" {
  set_time_limit(5m)
  with_cell(engineer => {
    floors = each([150, 250, 200], [250, 10, 150])
    others = List.filled_by(3, i => {
      start_command("PORT={other_port + 100 * i} MARGIN_FLOOR_MM={floors[i]}")
    })

    expect becomes_true(30s, () => others.all(other => other.stdout().contains("ready")))
    expect engineer.get("/cells/1").int_at("floor_mm") == 250
    for other in others { other.signal(:kill) }
  })
}

// ## Starts that fail

const taken_port = 8300

test "a start that can't listen neither raises the floor nor lowers it" {
  with_cell(example_layout(), engineer => {
    controller = controller_of(1)

    listen_at("another program", taken_port)
    for settings in ["MARGIN_FLOOR_MM=1500", "MARGIN_FLOOR_MM=80 LOWER_FLOOR_FROM_MM=100"] {
      ended = run_command("PORT={taken_port} {settings}")
      expect ended.exit_code == 1 and ended.stderr.contains("can't listen")
      expect engineer.get("/cells/1").int_at("floor_mm") == 100
      expect receives(controller, 1, example_layout())
    }
  })
}

test "a first start that can't listen leaves the floor to the next one" {
  with_stopped_server(() => {
    listen_at("another program", taken_port)
    expect run_command("PORT={taken_port} MARGIN_FLOOR_MM=1500").exit_code == 1

    start([])
    expect becomes_true(30s, () => anonymous().get("/healthz").end is :status(200))
    engineer = log_in("admin")
    expect add_cell(engineer, "Welding", example_layout()).status() == 201
    expect engineer.get("/cells/1").int_at("floor_mm") == 100
  })
}

test "a start that loses its port while it waits for the database leaves the floor alone" {
  with_cell(engineer => {
    set_peer("sql", :down)
    other = start_command("PORT={taken_port} MARGIN_FLOOR_MM=1500")
    wait(5s)
    expect other.exit_code() is none
    expect anonymous().with_port(taken_port).get("/healthz").end is :refused

    listen_at("another program", taken_port)
    set_peer("sql", :ok)
    expect other.wait_for_exit(5m) == 1 and other.stderr().contains("can't listen")
    expect engineer.get("/cells/1").int_at("floor_mm") == 100
  })
}

// test/built_server.py tries those that only a real machine refuses.
table Mistake      | settings: Str {
  taken_port       | "PORT={taken_port}"
  first_copys_port | "PORT=8090"
  bad_port         | "PORT=65536"
  bad_host         | "PORT=8200 HOST=http://here"
  bad_hosts        | "PORT=8200 HOSTS=a/b"
  bad_proxy        | "PORT=8200 STET_BEHIND_PROXY=yes"
  bad_linger       | "PORT=8200 STET_LINGER=soon"
  bad_pool         | "PORT=8200 SQL_POOL=0"
}

test "whatever stops a start, and whatever it asked for, the floor and the accounts stay as they were" (
  given: Start,
) {
  set_time_limit(5m)
  with_server(() => {
    listen_at("another program", taken_port)
    admin = "ADMIN_NAME=bea ADMIN_PASSWORD='{password_of("bea")}'"
    for mistake in Mistake.all {
      expect run_command("{mistake.settings} {given.settings()} {admin}").exit_code != 0
      expect test_db.rows("select floor_mm from site") == [["100"]]
      expect test_db.rows("select name from st_member") == [["admin"]]
    }
  })
}

test "a copy that raises the floor accepts and delivers nothing under it while it starts" {
  with_cell(engineer => {
    controller = controller_of(1)
    set_peer("sql", :slow(50ms))
    other = start_command("PORT={other_port} MARGIN_FLOOR_MM=1500")

    // Each asks until it's answered, so the answer is the first that the copy gives.
    statuses = tasks.map_index(
      2,
      i => loop {
        reply = match i {
          0 => controller.with_port(other_port).get("/controller/zones")
          else => add_cell(engineer.with_port(other_port), "Painting", example_layout())
        }

        if reply.end is :status(status) { return status }
        wait(10ms)
      },
    )

    expect statuses == [409, 422] and controller.get("/controller/zones").status() == 409
    other.signal(:kill)
  })
}
