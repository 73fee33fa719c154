// Engineers issue and revoke the keys that controllers sign in with. A key belongs to a cell, and
// not to the engineer who made it, so a controller keeps working after they have left.
import error
import json { Json }
import server/account { Password }
import server/api_keys_sql { Key }
import server/auth
import server/db
import server/http { Request, Response, SignedIn }
import server/idempotency_sql
import server/members
import server/verbs { Verbs }
import ./access
import ./database { accounts }
import ./stored_text { StoredText }

pub fn add_routes(edit router: http.Router<Text>) {
  router.with(members.slow, group => group.write("POST /cells/:id/keys", issue))
  router.read("GET /cells/:id/keys", list_keys)
  router.write("DELETE /cells/:id/keys/:key_id", revoke)
}

data NewKey is Json { label: StoredText, password: Password }

// A key outlasts a session, so a stolen session mustn't be enough to make one.
fn issue(engineer: SignedIn<Text>, request: Request, id: Int, new: NewKey) -> Response {
  members.confirm_caller(request, engineer, new.password, accounts)
  idempotency_sql.write(request, engineer, tx => {
    access.check_cell_exists(edit tx, engineer, id)
    token = auth.new_prefixed_token("key_")
    options = api_keys_sql.Options { sessions: accounts.sessions() }
    rights = api_keys_sql.device_key_rights("{id}")
    key = api_keys_sql.add(edit tx, engineer, new.label, token, options, rights)
    http.json(201, json.encode(key)).with_token("key", token)
  })
}

data KeyList is Json { items: List<Key> }

fn list_keys(engineer: SignedIn<Text>, id: Int) -> KeyList {
  db.snapshot(tx => access.check_cell_exists(edit tx, engineer, id))
  KeyList { items: api_keys_sql.list_device_keys("{id}") }
}

// A mistyped id gets 404, so that nobody believes that a working key has been revoked.
fn revoke(_: SignedIn<Text>, id: Int, key_id: Text) {
  if not api_keys_sql.list_device_keys("{id}").any(key => key.id == key_id) {
    fail error.not_found()
  }

  db.transaction(tx => api_keys_sql.revoke_device_keys(edit tx, "{id}", key_id))
}
