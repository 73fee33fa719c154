// Scenes of the hash that a request is based on. Those that restore a backup are in restores.tests.
import json
import server/scenarios { Reply, TestClient }
import ./samples { example_layout, swapped_layout, unreadable_json, with_reach }
import ./site {
  add_cell, can_insert_json, commission, edit_cell, is_at, propose, race, revert, stored_rows,
  verdict, with_cell, with_team,
}

with site

// Each kind of request that's based on a revision, and what an edit of that revision gets after it.
pub table Kind  | if_accepted: Str | rival_gets: Str {
  revert        | "201"            | "409 stale"
  direct        | "201"            | "409 stale"
  proposal      | "201"            | "201"
  commissioning | "204"            | "409 needs_sign_off"
}

// A revert goes back to revision 1, and an edit or a proposal has a reach of 210.
pub fn Kind.send(self, engineer: TestClient, based_on: Int, hash: Str?) -> Reply {
  match self {
    :revert => revert(engineer, 1, 1, based_on, hash: hash)
    :direct => edit_cell(engineer, 1, based_on, with_reach(210), hash: hash)
    :proposal => propose(engineer, 1, based_on, with_reach(210), hash: hash)
    :commissioning => commission(engineer, 1, based_on, hash)
  }
}

pub fn current_hash(engineer: TestClient) -> Text {
  engineer.get("/cells/1").text_at("layout_hash")
}

pub fn says_to_read_again(refused: Reply) -> Bool {
  verdict(refused) == "409 stale" and refused.text_at("error").contains("Read the cell again")
}

const unknown_hash: Text = "0".repeat(64)

test "a wrong hash is refused just where a wrong number is, and doesn't excuse one" {
  with_team(team => {
    (bob, first_hash) = (team.bob, current_hash(team.bob))
    for kind in Kind.all {
      refused = kind.send(bob, 2, first_hash)
      expect verdict(refused) == "409 stale" and refused.body == kind.send(bob, 2, none).body
      expect says_to_read_again(kind.send(bob, 2, unknown_hash))
    }

    // It comes after a bad field, a missing cell or a missing revision, and before a shortfall.
    expect edit_cell(bob, 1, 1, swapped_layout(), hash: unknown_hash).status() == 400
    expect edit_cell(bob, 2, 1, example_layout(), hash: unknown_hash).status() == 404
    expect propose(bob, 2, 1, example_layout(), hash: unknown_hash).status() == 404
    expect commission(bob, 2, 1, unknown_hash).status() == 404
    expect revert(bob, 1, 9, 1, hash: unknown_hash).status() == 404
    expect says_to_read_again(edit_cell(bob, 1, 1, with_reach(999), hash: unknown_hash))
    expect says_to_read_again(propose(bob, 1, 1, with_reach(999), hash: unknown_hash))

    // Neither an earlier revision's hash nor another cell's will do.
    expect edit_cell(bob, 1, 1, with_reach(205)).status() == 201
    expect add_cell(bob, "Paint", example_layout()).status() == 201
    for kind in Kind.all {
      for based_on in 1..=2 {
        expect says_to_read_again(kind.send(bob, based_on, first_hash))
      }
    }

    expect commission(bob, 1, 2).status() == 204
    expect verdict(Kind.direct.send(bob, 2, unknown_hash)) == "409 needs_sign_off"
    for kind in [Kind.revert, :proposal, :commissioning] {
      expect says_to_read_again(kind.send(bob, 2, unknown_hash))
    }
  })
}

test "anything but 64 lowercase hex digits gets 400, which names the field" {
  with_team(team => {
    (hash, before) = (current_hash(team.bob), stored_rows())
    layout = ",\"layout\":{json.encode(example_layout())}"
    texts: List<Text> = [
      "abc",
      "",
      hash.upper_ascii(),
      hash[1..],
      "{hash}0",
      "g".repeat(64),
      "é".repeat(32),
    ]
    for bad in texts.map(text => json.quote(text)) + ["null", "7"] {
      for (path, rest) in [
        ("revisions", layout[..]),
        ("proposals", layout),
        ("revisions/9/revert", ""),
        ("commission", ""),
      ] {
        refused =
          team.bob.post("/cells/1/{path}", "\{\"based_on\":1,\"based_on_hash\":{bad}{rest}}")
        expect refused.status() == 400 and refused.text_at("field") == "based_on_hash"
      }
    }

    expect stored_rows() == before
  })
}

test "of a bad base and another bad field, the 400 names whichever was sent first" {
  with_cell(engineer => {
    for path in ["revisions", "proposals", "revisions/1/revert"] {
      for (body, field) in [
        (`{"based_on":-1,"note":7}`, "based_on"),
        (`{"based_on":1,"based_on_hash":null,"note":7}`, "based_on_hash"),
        (`{"note":7,"based_on":-1}`, "note"),
      ] {
        refused = engineer.post("/cells/1/{path}", body)
        expect refused.status() == 400 and refused.text_at("field") == field
      }
    }
  })
}

test "a revision that can't be read has no hash, so it's mended without one" {
  with_team(team => {
    seen = current_hash(team.bob)
    expect can_insert_json([2], 2, unreadable_json())
    for kind in Kind.all { expect says_to_read_again(kind.send(team.bob, 2, seen)) }
    expect Kind.direct.send(team.bob, 2, none).status() == 201
  })
}

test "a request with a hash that races an edit only takes effect if it comes first" {
  set_time_limit(5m)
  (kind, based_on) = (each(Kind.all), each(1, 2))
  with_team(team => {
    seen = current_hash(team.bob)
    verdicts = race(i => verdict(match i {
      0 => kind.send(team.bob, based_on, seen)
      else => edit_cell(team.ann, 1, 1, with_reach(400))
    }))

    if based_on == 2 or verdicts[0] != kind.if_accepted {
      expect verdicts == ["409 stale", "201"] and is_at(team.ann, 2, with_reach(400))
    } else {
      expect verdicts[1] == kind.rival_gets
    }
  })
}
