// Scenes of joining, logging in and being shut out.
import json
import server/scenarios { anonymous }
import ./samples { snug_layout }
import ./site { add_cell, add_engineer, invite, join, log_in, password_of, try_login, with_server }

with site

test "cells are only shown between a login and a logout" {
  with_server(() => {
    expect anonymous().get("/cells").status() == 401
    expect try_login("admin", "a wrong guess").status() == 401

    admin = log_in("admin")
    expect admin.get("/cells").int_at("items.size") == 0
    expect admin.post("/logout", "").status() == 204
    expect admin.get("/cells").status() == 401
  })
}

test "a new password ends the old one and its sessions" {
  with_server(() => {
    admin = log_in("admin")
    expect admin.post("/password", `{"password":"a wrong guess","new_password":"a better secret"}`)
        .status()
      == 403
    form =
      json.object().put("password", password_of("admin")).put("new_password", "a better secret")
    expect admin.post("/password", form.finish()).status() == 200

    expect admin.get("/cells").status() == 401
    expect try_login("admin", password_of("admin")).status() == 401
    expect try_login("admin", "a better secret").status() == 200
  })
}

test "an engineer chooses their own password, with a code that works once" {
  with_server(() => {
    admin = log_in("admin")
    (lost_code, code) = (invite(admin, "ann").text_at("code"), invite(admin, "ann").text_at("code"))
    expect admin.get("/engineers").json_at("items.1.is_invited") == "true"

    expect join(lost_code, "a thief's password").status() == 403
    expect join(code, password_of("ann")).status() == 204
    expect join(code, "a thief's password").status() == 403
    expect invite(admin, "ann").status() == 409

    ann = log_in("ann")
    expect ann.get("/cells").status() == 200
    expect invite(ann, "bo").status() == 403 and ann.get("/engineers").status() == 403
  })
}

test "only the admin shuts an engineer out, and lets them back in" {
  with_server(() => {
    admin = log_in("admin")
    id = add_engineer(admin, "ann")
    ann = log_in("ann")
    expect ann.post("/engineers/{id}/disable", "").status() == 403

    expect admin.post("/engineers/{id}/disable", "").status() == 204
    expect add_cell(ann, "Welding", snug_layout()).status() == 401
    expect try_login("ann", password_of("ann")).status() == 403

    expect admin.post("/engineers/{id}/enable", "").status() == 204
    expect add_cell(log_in("ann"), "Welding", snug_layout()).status() == 201
  })
}

test "disabling someone who hasn't joined yet ends their invitation" {
  with_server(() => {
    admin = log_in("admin")
    invitation = invite(admin, "ann")
    expect admin.post("/engineers/{invitation.text_at("id")}/disable", "").status() == 204
    expect join(invitation.text_at("code"), password_of("ann")).status() == 403
  })
}
