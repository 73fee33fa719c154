// Scenes of making and revoking a controller's key.
import ./samples { snug_layout }
import ./site {
  Team, add_cell, add_engineer, commission, controller_of, controller_with, issue_key, log_in,
  password_of, receives, with_cell, with_team,
}

with site

test "a key needs the engineer's password, is shown once, and is revoked under its own cell" {
  with_cell(admin => {
    _ = add_cell(admin, "Painting", snug_layout())
    expect issue_key(admin, 1, "a wrong guess").status() == 403
    expect issue_key(admin, 3, password_of("admin")).status() == 404
    expect admin.get("/cells/3/keys").status() == 404

    issued = issue_key(admin, 1, password_of("admin"))
    id = issued.text_at("id")
    listed = admin.get("/cells/1/keys")
    expect listed.text_at("items.0.id") == id and not listed.contains(issued.text_at("key"))
    expect admin.get("/cells/2/keys").int_at("items.size") == 0

    expect admin.delete("/cells/2/keys/{id}").status() == 404
    expect admin.delete("/cells/1/keys/{id}").status() == 204
    expect admin.get("/cells/1/keys").int_at("items.size") == 0
  })
}

test "a key outlasts the engineer who made it, and works until it's revoked" {
  with_cell(admin => {
    ann_id = add_engineer(admin, "ann")
    issued = issue_key(log_in("ann"), 1, password_of("ann"))
    (first, second) = (controller_with(issued), controller_of(1))
    expect admin.post("/engineers/{ann_id}/disable", "").status() == 204
    expect receives(first, 1, snug_layout())

    expect admin.delete("/cells/1/keys/{issued.text_at("id")}").status() == 204
    expect first.get("/controller/zones").status() == 401
    expect receives(second, 1, snug_layout())
  })
}

test "one engineer alone can replace a commissioned cell's key" {
  with_team(team => {
    Team { admin, bob, controller, .. } = team
    expect commission(admin, 1, 1).status() == 204
    old_id = bob.get("/cells/1/keys").text_at("items.0.id")

    issued = issue_key(bob, 1, password_of("bob"))
    expect issued.status() == 201
    expect bob.delete("/cells/1/keys/{old_id}").status() == 204
    expect controller.get("/controller/zones").status() == 401
    expect controller_with(issued).get("/controller/zones").status() == 200
  })
}
