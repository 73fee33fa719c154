import json
import keys { FakeKeys }
import server/scenarios { anonymous }
import ./samples { snug_layout, square }
import ./site { add_cell, log_in, password_of, try_login, with_server }
import ./layout { Parameters }

with scenarios

// The test database accepts any client, so its password is empty.
with Keys, KeyChecks = FakeKeys.with_keys([("DATABASE_URL", "".bytes)])

// ## Accounts

test "cells are only shown between a login and a logout" {
  with_server(() => {
    expect anonymous().get("/cells").status() == 401
    expect try_login("admin", "a wrong guess").status() == 401

    admin = log_in("admin")
    expect admin.get("/cells").int_at("items.size") == 0
    expect admin.post("/logout", "").status() == 204
    expect admin.get("/cells").status() == 401
  })
}

test "a new password ends the old one and its sessions" {
  with_server(() => {
    admin = log_in("admin")
    expect admin.post("/password", `{"password":"a wrong guess","new_password":"a better secret"}`)
        .status()
      == 403
    form =
      json.object().put("password", password_of("admin")).put("new_password", "a better secret")
    expect admin.post("/password", form.finish()).status() == 200

    expect admin.get("/cells").status() == 401
    expect try_login("admin", password_of("admin")).status() == 401
    expect try_login("admin", "a better secret").status() == 200
  })
}

// ## Adding a cell

test "a cell starts at revision 1, under a name of its own" {
  with_server(() => {
    admin = log_in("admin")
    added = add_cell(admin, "Welding", snug_layout())
    expect added.status() == 201
    expect added.body == `{"id":1,"revision":1,"margins":{"slowdown_mm":800,"stop_mm":275}}`

    expect add_cell(admin, "Welding", snug_layout()).text_at("code") == "name_taken"
    expect admin.get("/cells").json_at("items") == `[{"id":1,"name":"Welding","revision":1}]`
  })
}

test "a refusal names the box and its shortfall, and leaves no cell behind" {
  with_server(() => {
    admin = log_in("admin")
    var layout = snug_layout()
    layout.zones.stop = [square("arm", 1000), square("gripper", 1025)]
    refused = add_cell(admin, "Welding", layout)

    expect refused.status() == 422 and refused.text_at("code") == "shortfall"
    expect refused.json_at("shortfalls.slowdown") == "[]"
    expect refused.json_at("shortfalls.stop")
      == `[{"box":"gripper","nearest_box":"fence","side":"min_x","margin_mm":275,"shortfall_mm":25}]`
    expect admin.get("/cells").int_at("items.size") == 0
  })
}

test "the site's floor holds even for a robot that is said to stand still" {
  with_server(() => {
    var layout = snug_layout()
    layout.parameters = Parameters {
      warning_speed_mm_per_s: 0,
      slowdown_speed_mm_per_s: 0,
      stopping_time_ms: 0,
      reach_mm: 0,
    }

    layout.zones.stop = [square("arm", 1176)]
    expect add_cell(log_in("admin"), "Welding", layout).int_at("shortfalls.stop.0.shortfall_mm")
      == 1
  })
}
