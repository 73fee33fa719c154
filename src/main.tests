import json
import keys { FakeKeys }
import server/scenarios { anonymous }
import ./site { log_in, password_of, try_login, with_server }

with scenarios

// The test database accepts any client, so its password is empty.
with Keys, KeyChecks = FakeKeys.with_keys([("DATABASE_URL", "".bytes)])

// ## Accounts

test "cells are only shown between a login and a logout" {
  with_server(() => {
    expect anonymous().get("/cells").status() == 401
    expect try_login("admin", "a wrong guess").status() == 401

    admin = log_in("admin")
    expect admin.get("/cells").int_at("items.size") == 0
    expect admin.post("/logout", "").status() == 204
    expect admin.get("/cells").status() == 401
  })
}

test "a new password ends the old one and its sessions" {
  with_server(() => {
    admin = log_in("admin")
    expect admin.post("/password", `{"password":"a wrong guess","new_password":"a better secret"}`)
        .status()
      == 403
    form =
      json.object().put("password", password_of("admin")).put("new_password", "a better secret")
    expect admin.post("/password", form.finish()).status() == 200

    expect admin.get("/cells").status() == 401
    expect try_login("admin", password_of("admin")).status() == 401
    expect try_login("admin", "a better secret").status() == 200
  })
}
