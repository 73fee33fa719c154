// Why a request is refused, and how that's worded for the client.
import error
import json
import server/http
import ./layout { Shortfalls }

// Why an edit, a revert, a proposal or a commissioning is refused. An approval can fall short too.
// `stale` has the cell's latest revision.
pub type ChangeRefusal =
  | no_such_cell
  | needs_sign_off
  | stale(Int)
  | stale_hash
  | falls_short(Shortfalls)

// Why an approval or a rejection is refused.
pub type DecisionRefusal =
  | no_such_proposal
  | not_open
  | own_proposal
  | hash_mismatch
  | author_disabled

pub fn of_change(refusal: ChangeRefusal) -> error.Error {
  match refusal {
    :no_such_cell => error.not_found()
    :needs_sign_off => error.conflict(
      "The cell is commissioned. Propose the change instead.",
      code: "needs_sign_off",
    )
    :stale(current) =>
      error.conflict("The cell is at revision {current}. Base the edit on that.", code: "stale")
    :stale_hash => error.conflict(
      "The cell doesn't have the layout that this is based on. Read the cell again.",
      code: "stale",
    )
    :falls_short(shortfalls) => {
      listing(shortfalls, error.new(422, "A box falls short of its margin.", code: "shortfall"))
    }
  }
}

pub fn of_decision(refusal: DecisionRefusal) -> error.Error {
  match refusal {
    :no_such_proposal => error.not_found()
    :not_open => error.conflict("The proposal has been decided or superseded.", code: "not_open")
    :own_proposal => error.new(403, "Another engineer has to approve it.", code: "own_proposal")
    :hash_mismatch =>
      error.conflict("That isn't the proposal's layout_hash.", code: "hash_mismatch")
    :author_disabled =>
      error.conflict("The proposal's author is disabled.", code: "author_disabled")
  }
}

pub fn of_swapped_speeds() -> error.Error {
  e = error.bad_request("can't be above the warning speed")
  error.with_field(e, "layout.parameters.slowdown_speed_mm_per_s")
}

pub fn of_pull(shortfalls: Shortfalls) -> error.Error {
  e = error.conflict(
    "The cell's zones no longer hold. An engineer has to revise them.",
    code: "needs_revision",
  )
  listing(shortfalls, e)
}

// Boxes' names come from the client, so they travel beside the message, which is logged.
fn listing(shortfalls: Shortfalls, take e: error.Error) -> error.Error {
  error.with_attachment(e, "Shortfalls", json.encode(shortfalls).into_bytes())
}

// The library's format for a failure, with a field "shortfalls" if it lists any.
pub fn respond(request: http.Request, e: error.Error) -> http.Response {
  [("Shortfalls", shortfalls)] = e.attachments() else return http.json_errors(request, e)
  body = json.object()
    .put("error", e.public_message())
    .put("code", e.client_code())
    .raw("shortfalls", shortfalls.utf8() else panic("JSON is text"))
  http.json(e.status, body.finish())
}
