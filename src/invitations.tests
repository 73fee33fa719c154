// Scenes of ending the invitations that an admin may have seen.
import tasks
import server/db
import server/scenarios { kill, start }
import ./samples { snug_layout }
import ./site {
  add_engineer, admin_settings, controller_of, disable, enable, id_of, invite, is_refused, join,
  log_in, password_of, receives, restart, with_cell, with_server,
}

with site

fn is_unknown(code: Str) -> Bool {
  (tried, made_up) = (join(code, "a thief's password"), join("made up", "a thief's password"))
  tried.status() == 403 and tried.body == made_up.body
}

test "disabling an admin ends an unused invitation for good, and no controller's key" {
  with_cell(admin => {
    code = invite(admin, "carol").text_at("code")
    controller = controller_of(1)
    restart(admin_settings("boss"))
    boss = log_in("boss")

    expect disable(boss, "admin") == 204
    expect is_unknown(code) and receives(controller, 1, snug_layout())
    expect enable(boss, "admin") == 204
    expect is_unknown(code)

    again = invite(boss, "carol").text_at("code")
    expect is_unknown(code)
    expect join(again, password_of("carol")).status() == 204
  })
}

test "disabling an ordinary engineer ends nobody else's invitation" {
  with_server(() => {
    admin = log_in("admin")
    _ = add_engineer(admin, "erin")
    code = invite(admin, "dave").text_at("code")
    expect disable(admin, "erin") == 204
    expect join(code, password_of("dave")).status() == 204
  })
}

type Admin = admin | bea | cy
type Invitee = carol | dave
type Person = admin | bea | erin | carol | dave
type InvitationStep = invite(Admin, Invitee) | join(u8) | disable(Admin, Person) | enable(Person)
type InvitationSteps = List<InvitationStep> where it.size <= 10

test "a code works exactly until it's used or replaced, or its owner or any admin is disabled" (
  steps: InvitationSteps,
) {
  set_time_limit(5m)
  with_server(() => {
    _ = add_engineer(log_in("admin"), "erin")
    for name in ["bea", "cy"] { restart(admin_settings(name)) }
    newest = log_in("cy")

    // Every code that was ever issued, and the one that should work for each name.
    var codes = List<Text>(), working = Map<Text, Text>(), disabled = Set<Text>()
    for step in [InvitationStep.invite(:admin, :carol), :invite(:cy, :dave)] + steps {
      match step {
        :invite(caller, invitee) => {
          if disabled.has(caller.name) { continue }
          invitation = invite(log_in(caller.name), invitee.name)
          if invitation.status() == 409 { continue }
          codes.push(invitation.text_at("code"))
          working[invitee.name] = invitation.text_at("code")
        }
        :join(pick) => try_code(codes[Int(pick) % codes.size], edit working)
        :disable(caller, target) => {
          if disabled.has(caller.name) { continue }
          if disable(log_in(caller.name), target.name) == 403 { continue }
          disabled.add(target.name)
          working.retain((name, _) => name != target.name and target is not (:admin | :bea))
        }
        :enable(target) => {
          expect enable(newest, target.name) == 204
          _ = disabled.swap_remove(target.name)
        }
      }
    }

    for code in codes { try_code(code, edit working) }
  })
}

fn try_code(code: Str, edit working: Map<Text, Text>) {
  if working.any((_, theirs) => theirs == code) {
    expect join(code, "a newcomer's password").status() == 204
    working.retain((_, theirs) => theirs != code)
  } else {
    expect is_unknown(code)
  }
}

test "an admin who keeps inviting while they're being disabled is left with no code that works" {
  set_time_limit(5m)
  with_server(() => {
    leaver = log_in("admin")
    id = id_of(leaver, "admin")
    restart(admin_settings("boss"))
    boss = log_in("boss")

    replies = simulate(only: [], () => tasks.map_index(4, i => {
      if i == 2 { boss.post("/engineers/{id}/disable", "") } else { invite(leaver, "guest{i}") }
    }))

    expect replies[2].status() == 204
    for i in [0, 1, 3] {
      expect replies[i].status() == 401 or is_unknown(replies[i].text_at("code"))
    }
  })
}

test "an upgrade ends the invitations on a site where an admin has been disabled, and on no other" {
  // The first two leave the rows as an older build did when it disabled an admin, and enabled them.
  (name, is_disabled, sign_outs, is_ended) = each(
    ("admin", true, 1, true),
    ("admin", false, 1, true),
    ("admin", false, 0, false),
    ("boss", false, 1, false),
    ("erin", true, 1, false),
  )

  with_server(() => {
    admin = log_in("admin")
    _ = add_engineer(admin, "erin")
    code = invite(admin, "carol").text_at("code")
    restart(admin_settings("boss"))

    kill()
    expect not is_refused(db.unchecked("""
      with undone as (delete from st_step where name = 'end_invitations_that_outlived_an_admin')
      update st_member set disabled = {is_disabled}, sign_outs = {sign_outs} where name = {name}
      """))
    start([])
    expect join(code, password_of("carol")).status() == if is_ended { 403 } else { 204 }
  })
}
