// Runs the real server beside an empty database, on a simulated network and clock, and has the
// steps that its scenes share.
import json
import sql
import tasks
import server/db { Schema }
import server/scenarios {
  HostProcess, Reply, TestClient, anonymous, as_user, becomes_true, kill, start, start_command,
  wait,
}
import server/test_db
import ./database
import ./layout { Layout }
import ./layout_hash
import ./main
import ./samples { example_layout, floor_mm, snug_layout }

// ## Starting the server

const settings: List<Text> = admin_settings("admin") + ["MARGIN_FLOOR_MM={floor_mm}"]

pub fn admin_settings(name: Str) -> List<Text> {
  ["ADMIN_NAME={name}", "ADMIN_PASSWORD={password_of(name)}"]
}

pub fn with_server(scene: fn()) {
  test_db.run(main.main, database.Migrations.steps, settings: settings, scene)
}

// Starts a scene where the admin has saved `layout` as revision 1 of cell 1, and gives it the
// admin.
pub fn with_cell(layout: Layout = snug_layout(), scene: fn(TestClient)) {
  with_server(() => {
    admin = log_in("admin")
    expect add_cell(admin, "Welding", layout, note: "as built").int_at("id") == 1
    scene(admin)
  })
}

pub data Team { admin: TestClient, ann: TestClient, bob: TestClient, controller: TestClient }

// Like `with_cell` for README.md's example, with two more engineers and the cell's controller.
pub fn with_team(scene: fn(Team)) {
  with_cell(example_layout(), admin => {
    for name in ["ann", "bob"] { _ = add_engineer(admin, name) }
    scene(Team { admin, ann: log_in("ann"), bob: log_in("bob"), controller: controller_of(1) })
  })
}

// The database is empty until the scene calls `start`.
pub fn with_stopped_server(scene: fn()) {
  test_db.run(main.main, [], autostart: false, settings: settings, scene)
}

// The server starts on the tables of a build from before the floor was stored, which have these
// rows.
pub fn with_upgraded_server(inserts: [Sql], scene: fn()) {
  // That build's last migration was `check_revision_numbers`. A step doesn't show its name, so it's
  // found by a constraint that it adds.
  steps = database.Migrations.steps
  last = steps.find_where(
    step => step.statement().with_placeholders().contains("revision_has_time")
  ) else panic("a migration is never edited")
  test_db.run(main.main, steps[..last + 1], settings: settings, inserts: inserts, scene)
}

pub fn old_cell(name: Str, layout: Layout) -> Sql {
  """
    with added as (insert into cell (name, revision) values ({name}, 1) returning id)
    insert into revision (cell_id, number, author_id, note, floor_mm, layout)
    select id, 1, 'old', '', 100, {json.encode(layout)}::text::jsonb from added
    """
}

pub const old_author: Sql =
  "insert into st_member (id, name, login_name, stamp) values ('old', 'old', 'old', '')"

// Kills the server, and starts it again. The `changed` settings also apply to later starts.
pub fn restart(changed: [Text] = []) {
  kill()
  start(changed)
}

pub const other_port = 8200

// Runs `scene` while a second copy of the server shares the database.
pub fn with_other_copy(changed: Str, scene: fn(HostProcess)) {
  other = start_command("PORT={other_port} {changed}")
  expect becomes_true(30s, () => other.stdout().contains("ready"))
  scene(other)
  other.signal(:term)
  expect other.wait_for_exit(60s) == 0
}

// ## Requests

pub fn password_of(name: Str) -> Text { "the password of {name}" }

pub fn try_login(name: Str, password: Str) -> Reply {
  anonymous().post("/login", json.object().put("name", name).put("password", password).finish())
}

pub fn log_in(name: Str) -> TestClient {
  as_user(name).with_login(try_login(name, password_of(name)))
}

pub fn invite(admin: TestClient, name: Str) -> Reply {
  admin.post("/engineers", json.object().put("name", name).finish())
}

pub fn join(code: Str, password: Str) -> Reply {
  anonymous().post("/join", json.object().put("code", code).put("password", password).finish())
}

// Returns the new engineer's id.
pub fn add_engineer(admin: TestClient, name: Str) -> Text {
  invitation = invite(admin, name)
  expect join(invitation.text_at("code"), password_of(name)).status() == 204
  invitation.text_at("id")
}

pub fn add_cell(engineer: TestClient, name: Str, layout: Layout, note: Str = "") -> Reply {
  body = json.object().put("name", name).put("layout", layout).put("note", note)
  engineer.post("/cells", body.finish())
}

// Starts the body of a request that's based on a revision.
fn body_based_on(revision: Int, hash: Str?) -> json.Writer {
  body = json.object().put("based_on", revision)
  if hash is some(seen) { body.put("based_on_hash", seen) } else { body }
}

pub fn edit_cell(
  engineer: TestClient,
  id: Int,
  based_on: Int,
  layout: Layout,
  note: Str = "",
  hash: Str? = none,
) -> Reply {
  body = body_based_on(based_on, hash).put("layout", layout).put("note", note)
  engineer.post("/cells/{id}/revisions", body.finish())
}

pub fn revert(
  engineer: TestClient,
  id: Int,
  number: Int,
  based_on: Int,
  note: Str? = none,
  hash: Str? = none,
) -> Reply {
  var body = body_based_on(based_on, hash)
  if note is some(text) { body = body.put("note", text) }
  engineer.post("/cells/{id}/revisions/{number}/revert", body.finish())
}

pub fn commission(engineer: TestClient, id: Int, based_on: Int, hash: Str? = none) -> Reply {
  engineer.post("/cells/{id}/commission", body_based_on(based_on, hash).finish())
}

pub fn propose(
  engineer: TestClient,
  id: Int,
  based_on: Int,
  layout: Layout,
  note: Str = "",
  hash: Str? = none,
) -> Reply {
  body = body_based_on(based_on, hash).put("layout", layout).put("note", note)
  engineer.post("/cells/{id}/proposals", body.finish())
}

pub fn approve(engineer: TestClient, id: Int, number: Int, password: Str, hash: Str) -> Reply {
  body = json.object().put("password", password).put("layout_hash", hash)
  engineer.post("/cells/{id}/proposals/{number}/approve", body.finish())
}

pub fn reject(engineer: TestClient, id: Int, number: Int, reason: Str) -> Reply {
  body = json.object().put("reason", reason)
  engineer.post("/cells/{id}/proposals/{number}/reject", body.finish())
}

pub fn issue_key(engineer: TestClient, id: Int, password: Str, label: Str = "controller") -> Reply {
  engineer.post(
    "/cells/{id}/keys",
    json.object().put("label", label).put("password", password).finish(),
  )
}

pub fn controller_with(issued: Reply) -> TestClient {
  as_user("controller {issued.text_at("id")}")
    .with_header("authorization", "Bearer {issued.text_at("key")}")
}

pub fn id_of(admin: TestClient, name: Str) -> Text {
  listed = json.parse(admin.get("/engineers").body)
  for engineer in listed.at("items").items() {
    if engineer.at("name").text() == name { return engineer.at("id").text() }
  }

  panic("they have an account")
}

pub fn disable(admin: TestClient, name: Str) -> Int {
  admin.post("/engineers/{id_of(admin, name)}/disable", "").status()
}

pub fn enable(admin: TestClient, name: Str) -> Int {
  admin.post("/engineers/{id_of(admin, name)}/enable", "").status()
}

pub fn is_at(engineer: TestClient, revision: Int, layout: Layout) -> Bool {
  cell = engineer.get("/cells/1")
  cell.int_at("revision") == revision and cell.json_at("layout") == json.encode(layout)
}

pub fn controller_of(id: Int) -> TestClient {
  controller_with(issue_key(log_in("admin"), id, password_of("admin")))
}

pub fn receives(controller: TestClient, revision: Int, layout: Layout) -> Bool {
  zones = controller.get("/controller/zones")
  zones.int_at("revision") == revision and zones.json_at("layout") == json.encode(layout)
}

pub fn pulled_hash(controller: TestClient) -> Text {
  controller.get("/controller/zones").text_at("layout_hash")
}

// The status, with the code if it's a refusal, as in "409 stale". A 404 has no code.
pub fn verdict(reply: Reply) -> Text {
  status = reply.status()
  if status < 400 or status == 404 { "{status}" } else { "{status} {reply.text_at("code")}" }
}

// Approves one of cell 1's proposals with the right password, having reviewed `layout`.
pub fn sign_off(engineer: TestClient, name: Str, number: Int, layout: Layout) -> Reply {
  approve(engineer, 1, number, password_of(name), layout_hash.of(layout))
}

// The `reverted_to` of each of cell 1's revisions, from the oldest. Each has to show the same
// singly.
pub fn reverted_to(engineer: TestClient) -> List<Int?> {
  listed = json.parse(engineer.get("/cells/1/revisions").body)
  var found = List<Int?>()
  for entry in listed.at("items").items() {
    number = entry.at("reverted_to").opt_int()
    shown = engineer.get("/cells/1/revisions/{entry.at("revision").int()}")
    expect json.parse(shown.body).at("reverted_to").opt_int() == number
    expect shown.contains("reverted_to") == (number is not none)
    found.push(number)
  }

  found.reversed()
}

// ## Behind the server's back

pub fn stored_numbers() -> List<Text?> {
  test_db.rows("select number from revision order by number").map(row => row[0])
}

pub fn stored_rows() -> List<List<Text?>> {
  test_db.rows("select * from cell order by id")
    + test_db.rows("select * from revision order by cell_id, number")
    + test_db.rows("select * from commissioning order by cell_id")
    + test_db.rows("select * from proposal order by cell_id, number")
    + test_db.rows("select * from decision order by cell_id, proposal")
}

pub fn is_refused(statement: sql.Statement) -> Bool {
  with db.Pool = db.new_pool(), db.Db = test_db.of_scene() {
    db.transaction(tx => tx.execute(statement)) catch _ { return true }
  }

  false
}

// Tries to add revisions to cell 1 behind the server's back, and to make `current` its current one.
pub fn can_insert(
  numbers: [Int],
  current: Int,
  layout: Layout = snug_layout(),
  floor: Int = floor_mm,
) -> Bool {
  can_insert_json(numbers, current, json.encode(layout), floor)
}

pub fn can_insert_json(numbers: [Int], current: Int, layout: Str, floor: Int = floor_mm) -> Bool {
  not is_refused("""
    with added as (
      insert into revision (cell_id, number, author_id, note, floor_mm, layout)
      select 1, unnest({numbers}::bigint[]), id, '', {floor}, {layout}::text::jsonb
      from st_member where name = 'admin')
    update cell set revision = {current} where id = 1
    """)
}

// ## Races

// Sends two requests at once. That seldom has them meet at the worst moment, so they're also sent
// in each order while the cells' locks are held up, when both have read but neither can save yet.
pub fn race(send: concurrent fn(Int) -> Text) -> List<Text> {
  delays = each([0s, 0s, 0s], [100ms, 200ms, 300ms], [200ms, 100ms, 300ms])
  outcomes = simulate(only: [], () => tasks.map_index(3, i => {
    if i == 2 {
      hold_up_changes(delays[i])
      return ""
    }

    wait(delays[i])
    send(i)
  }))

  copy outcomes[..2]
}

fn hold_up_changes(time: Duration) {
  with db.Pool = db.new_pool(), db.Db = test_db.of_scene() {
    db.transaction_no_retry(tx => {
      _ = tx.execute_and_count(db.unchecked("lock table st_group"))
      wait(time)
    })
  }
}
