// Scenes of adding and replacing admins, and of who can shut out whom.
import server/db
import server/scenarios { becomes_true, checkpoint, kill, move_clock, start, start_command }
import ./samples { example_layout, snug_layout }
import ./site {
  add_cell, add_engineer, admin_settings, disable, id_of, is_refused, log_in, other_port,
  password_of, restart, try_login, verdict, with_cell, with_other_copy, with_server,
}

with site

test "an admin who has left is shut out by the one who replaces them" {
  with_server(() => {
    leaver = log_in("admin")
    id = leaver.get("/engineers").text_at("items.0.id")
    restart(admin_settings("bea"))

    expect log_in("bea").post("/engineers/{id}/disable", "").status() == 204
    expect add_cell(leaver, "Welding", snug_layout()).status() == 401
    expect try_login("admin", password_of("admin")).status() == 403
  })
}

test "a restart only warns about ADMIN_NAME if that isn't an admin" {
  with_server(() => {
    _ = add_engineer(log_in("admin"), "ann")
    since = checkpoint()
    for name in ["admin", "bea", "bea", "admin"] { restart(admin_settings(name)) }
    expect not since.was_logged("no working admin")

    restart(admin_settings("ann"))
    expect since.was_logged("no working admin")
    expect log_in("ann").get("/engineers").status() == 403
  })
}

test "a start whose new admin's password is too short warns, and carries on without them" {
  with_cell(example_layout(), admin => {
    with_other_copy("ADMIN_NAME=new ADMIN_PASSWORD=x MARGIN_FLOOR_MM=150", other => {
      expect other.stderr()
        .lines()
        .any(line => line.contains("WARNING") and line.contains("ADMIN_PASSWORD"))
      expect admin.get("/cells/1").int_at("floor_mm") == 150

      listed = admin.get("/engineers")
      expect listed.int_at("items.size") == 1 and listed.text_at("items.0.name") == "admin"
      expect try_login("new", "x").status() == 401
    })
  })
}

type Admin = admin | bea | cy
type AdminStep = restart(Admin) | disable(Admin, Admin)
type AdminSteps = List<AdminStep> where it.size <= 8

test "whatever admins came before, the newest can shut out everyone else, and can't be shut out" (
  steps: AdminSteps,
) {
  set_time_limit(5m)
  with_server(() => {
    _ = add_engineer(log_in("admin"), "ann")
    var admins: List<Admin> = [:admin], disabled = Set<Admin>()
    for step in steps {
      match step {
        :restart(named) => {
          restart(admin_settings(named.name))
          admins.push_unique(named)
        }
        :disable(caller, target) => {
          if disabled.has(caller) { continue }
          (caller_at, target_at) =
            (admins.find(caller) else continue, admins.find(target) else continue)
          client = log_in(caller.name)
          status = client.post("/engineers/{id_of(client, target.name)}/disable", "").status()
          expect status == if target_at < caller_at { 204 } else { 403 }
          if status == 204 { disabled.add(target) }
        }
      }
    }

    newest = log_in((admins.pop() else panic("there was a first admin")).name)
    for name in admins.map(earlier => copy earlier.name) + ["ann"] {
      expect newest.post("/engineers/{id_of(newest, name)}/disable", "").status() == 204
      expect try_login(name, password_of(name)).status() == 403
    }
  })
}

fn admin_name(at: Int) -> Text {
  if at == 0 { "admin" } else { "admin{at + 1}" }
}

// Adds admins in order, and restarts with the roles that older builds would have given them.
fn upgrade_with_roles(roles: [Int]) {
  for at in 1..roles.size { restart(admin_settings(admin_name(at))) }
  kill()
  for at, role in roles {
    expect not is_refused(
      db.unchecked("update st_member set role = {role} where name = {admin_name(at)}")
    )
  }

  start([])
}

test "of two admins from the earliest builds, the newer can shut out the older" {
  with_server(() => {
    upgrade_with_roles([1, 1])
    admin = log_in("admin")
    expect verdict(admin.post("/engineers/{id_of(admin, "admin2")}/disable", "")) == "403 outranked"
    expect disable(log_in("admin2"), "admin") == 204
  })
}

test "a site that had already upgraded ranks its two oldest admins, under the one that it added" {
  with_server(() => {
    upgrade_with_roles([1, 1, 2])
    (second, third) = (log_in("admin2"), log_in("admin3"))
    expect disable(second, "admin") == 204 and disable(second, "admin3") == 403
    expect disable(third, "admin") == 204 and disable(third, "admin2") == 204
  })
}

// Whether each of these admins can shut out exactly those before them.
fn rank_in_order(names: [Text]) -> Bool {
  for caller_at, caller in names {
    client = log_in(caller)
    for target_at, target in names {
      if disable(client, target) != (if target_at < caller_at { 204 } else { 403 }) { return false }
    }
  }

  true
}

type Build = earliest | later
type Builds = List<Build> where it.size <= 2

test "whichever build added each admin, they rank in the order that they were added" (
  before: Builds,
  after: Builds,
) {
  set_time_limit(5m)
  var roles: List<Int> = [1]
  for build in before + [Build.earliest] + after {
    roles.push(if build == :earliest { 1 } else { (roles.max() else panic("it has one")) + 1 })
  }

  with_server(() => {
    _ = add_engineer(log_in("admin"), "ann")
    upgrade_with_roles(roles)
    restart(admin_settings(admin_name(roles.size)))
    expect rank_in_order(List.filled_by(roles.size + 1, admin_name))
    expect log_in("ann").get("/engineers").status() == 403
  })
}

test "a new admin outranks the old one even if the clock has gone back" {
  with_server(() => {
    move_clock(-24h)
    restart(admin_settings("bea"))
    expect rank_in_order(["admin", "bea"])
  })
}

test "admins whom copies add at once rank in the order that they're listed" {
  set_time_limit(5m)
  with_server(() => {
    others = List.filled_by(3, i => {
      name = admin_name(i + 1)
      start_command(
        "PORT={other_port + 100 * i} ADMIN_NAME={name} ADMIN_PASSWORD='{password_of(name)}'"
      )
    })

    expect becomes_true(30s, () => others.all(other => other.stdout().contains("ready")))
    listed = log_in("admin").get("/engineers")
    expect rank_in_order(List.filled_by(4, at => listed.text_at("items.{at}.name")))
    for other in others { other.signal(:kill) }
  })
}
