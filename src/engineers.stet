// The admin invites engineers, and shuts out those who have left. Nobody sets another's password,
// since they could then make revisions in that person's name. And nobody is removed or renamed,
// since revisions refer to them.
import json { Json }
import settings
import server/account { Password }
import server/auth
import server/db { Tx }
import server/http { Anyone, NoLimit, Request, Response, Staff }
import server/members
import server/members_sql
import server/password_reset
import server/verbs { Verbs }
import ./access
import ./admin_ranks
import ./database { accounts }
import ./invitations

pub fn add_routes(edit router: http.Router<Text>) {
  router.read("GET /engineers", list_engineers)

  // A code is never stored, so a retry can't be sent the same one. It gets a new one.
  router.change("POST /engineers", invite, key: :ignored)
  router.with(members.slow, group => group.write("POST /join", join))

  router.change("POST /engineers/:id/disable", disable)
  router.change("POST /engineers/:id/enable", enable)
}

// Adds ADMIN_NAME, unless someone has that name. An admin can only shut out those with a lower
// role, so each new one outranks all before them, and can replace one who has left.
pub fn add_admin_from_settings() {
  // For a name that's taken, the library only warns if its owner is below `role`.
  is_taken = settings.text("ADMIN_NAME") is some(name) and members_sql.by_name(name) is not none
  role = if is_taken { access.admin_role } else { role_above_everyone() }
  members.add_admin_from_env("ADMIN_NAME", "ADMIN_PASSWORD", accounts, role)
  admin_ranks.break_ties()
}

fn role_above_everyone() -> Int {
  members_sql.list().items.map(member => member.role + 1).max() else access.admin_role
}

data Engineer is Json { id: Text, name: Text, is_invited: Bool, is_disabled: Bool }
data Engineers is Json { items: List<Engineer> }

fn list_engineers(_: Staff<Text>) -> Engineers {
  Engineers {
    items: members_sql.list().items.map(member => Engineer {
      id: member.id,
      name: member.name,
      is_invited: member.invited,
      is_disabled: member.disabled,
    }),
  }
}

data Invitation is Json { name: Text }

fn invite(admin: Staff<Text>, edit tx: Tx, invitation: Invitation) -> Response {
  code = auth.new_token()
  member =
    password_reset.invite_by_hand(edit tx, invitation.name, code, members.as_staff(admin), accounts)
  http.json(201, json.object().put("id", member.id).finish()).with_token("code", code)
}

data Joining is Json { code: Text, password: Password }

// A code is too long to guess, so this needs no limit.
fn join(_: Anyone<NoLimit>, request: Request, form: Joining) -> Response {
  password_reset.finish(request, form.code, form.password, accounts, (_, _) => http.empty(204))
}

fn disable(admin: Staff<Text>, edit tx: Tx, id: Text) {
  members.disable(edit tx, id, members.as_staff(admin), accounts)
  invitations.end_if_admin(edit tx, id)
}

fn enable(admin: Staff<Text>, edit tx: Tx, id: Text) {
  members.enable(edit tx, id, members.as_staff(admin), accounts)
}
