// Runs the real server beside an empty database, on a simulated network and clock, and has the
// steps that its scenes share.
import json
import sql
import server/db { Schema }
import server/scenarios { Reply, TestClient, anonymous, as_user }
import server/test_db
import ./database
import ./layout { Layout }
import ./main
import ./samples { floor_mm }

const settings: List<Text> = [
  "ADMIN_NAME=admin",
  "ADMIN_PASSWORD={password_of("admin")}",
  "MARGIN_FLOOR_MM={floor_mm}",
]

pub fn with_server(scene: fn()) {
  test_db.run(main.main, database.Migrations.steps, settings: settings, scene)
}

// The server starts on the tables as they were before the floor was stored, which have these rows.
pub fn with_upgraded_server(inserts: [Sql], scene: fn()) {
  test_db.run(
    main.main,
    database.Migrations.steps[..17],
    settings: settings,
    inserts: inserts,
    scene,
  )
}

pub fn password_of(name: Str) -> Text { "the password of {name}" }

pub fn try_login(name: Str, password: Str) -> Reply {
  anonymous().post("/login", json.object().put("name", name).put("password", password).finish())
}

pub fn log_in(name: Str) -> TestClient {
  as_user(name).with_login(try_login(name, password_of(name)))
}

pub fn invite(admin: TestClient, name: Str) -> Reply {
  admin.post("/engineers", json.object().put("name", name).finish())
}

pub fn join(code: Str, password: Str) -> Reply {
  anonymous().post("/join", json.object().put("code", code).put("password", password).finish())
}

// Returns the new engineer's id.
pub fn add_engineer(admin: TestClient, name: Str) -> Text {
  invitation = invite(admin, name)
  expect join(invitation.text_at("code"), password_of(name)).status() == 204
  invitation.text_at("id")
}

pub fn add_cell(engineer: TestClient, name: Str, layout: Layout, note: Str = "") -> Reply {
  body = json.object().put("name", name).put("layout", layout).put("note", note)
  engineer.post("/cells", body.finish())
}

pub fn edit_cell(
  engineer: TestClient,
  id: Int,
  based_on: Int,
  layout: Layout,
  note: Str = "",
) -> Reply {
  body = json.object().put("based_on", based_on).put("layout", layout).put("note", note)
  engineer.post("/cells/{id}/revisions", body.finish())
}

pub fn issue_key(engineer: TestClient, id: Int, password: Str, label: Str = "controller") -> Reply {
  engineer.post(
    "/cells/{id}/keys",
    json.object().put("label", label).put("password", password).finish(),
  )
}

pub fn controller_with(issued: Reply) -> TestClient {
  as_user("controller {issued.text_at("id")}")
    .with_header("authorization", "Bearer {issued.text_at("key")}")
}
