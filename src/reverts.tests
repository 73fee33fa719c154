// Scenes of going back to an earlier revision.
import json
import server/scenarios { anonymous, wait }
import ./layout { Layout }
import ./samples { example_layout, swapped_layout, unreadable_json, with_arm_to, with_reach }
import ./site {
  Team, add_cell, can_insert_json, commission, controller_of, disable, edit_cell, id_of, is_at,
  is_refused, log_in, old_author, old_cell, propose, race, receives, restart, revert, reverted_to,
  sign_off, stored_numbers, stored_rows, verdict, with_team, with_upgraded_server,
}

with site

// Like `with_team`, after Ann has saved a reach of 205 as revision 2.
fn with_two_revisions(scene: fn(Team)) {
  with_team(team => {
    expect edit_cell(team.ann, 1, 1, with_reach(205)).int_at("revision") == 2
    scene(team)
  })
}

// ## Going back

test "a revert adds the old layout as the caller's own revision, and leaves the others alone" {
  with_two_revisions(team => {
    Team { admin, bob, controller, .. } = team
    before = [1, 2].map(number => bob.get("/cells/1/revisions/{number}").body)
    wait(2h)

    reverted = revert(bob, 1, 1, based_on: 2, note: "tool taken off")
    expect reverted.status() == 201
    expect reverted.body == `{"id":1,"revision":3,"margins":{"slowdown_mm":800,"stop_mm":275}}`
    expect controller.get("/controller/zones").body
      == json.object()
        .put("cell_id", 1)
        .put("cell_name", "Welding")
        .put("revision", 3)
        .put("layout", example_layout())
        .put("layout_hash", bob.get("/cells/1/revisions/1").text_at("layout_hash"))
        .finish()

    third = bob.get("/cells/1/revisions/3")
    expect third.text_at("author") == "bob" and third.text_at("author_id") == id_of(admin, "bob")
    expect third.text_at("note") == "tool taken off"
    expect third.text_at("made_at").starts_with("2027-03-01T11:00")
    expect third.json_at("changes")
      == `{"parameters":[{"name":"reach_mm","from":205,"to":200}],"boxes":[]}`
    expect [1, 2].map(number => bob.get("/cells/1/revisions/{number}").body) == before
    expect reverted_to(bob) == [none, none, 1]
  })
}

test "a revert may name a revert or the current revision, and an edit is never shown as one" {
  with_two_revisions(team => {
    Team { ann, bob, .. } = team
    expect revert(bob, 1, 1, based_on: 2).int_at("revision") == 3
    expect bob.get("/cells/1/revisions/3").text_at("note") == ""
    expect revert(bob, 1, 2, based_on: 3).json_at("margins") == `{"slowdown_mm":805,"stop_mm":280}`
    expect revert(bob, 1, 3, based_on: 4).status() == 201 and is_at(bob, 5, example_layout())
    expect revert(bob, 1, 5, based_on: 5).int_at("revision") == 6
    expect bob.get("/cells/1/revisions/6").json_at("changes") == `{"parameters":[],"boxes":[]}`
    expect edit_cell(ann, 1, 6, example_layout()).int_at("revision") == 7
    expect reverted_to(bob) == [none, none, 1, 2, 3, 5, none]
  })
}

test "a revert brings back both zones and parameters, from its own cell" {
  with_two_revisions(team => {
    expect add_cell(team.ann, "Painting", with_arm_to(4500)).int_at("id") == 2
    expect edit_cell(team.ann, 2, 1, with_reach(9)).status() == 201
    expect revert(team.bob, 2, 1, based_on: 2).int_at("id") == 2
    expect receives(controller_of(2), 3, with_arm_to(4500))
    expect receives(team.controller, 2, with_reach(205))
  })
}

test "a revert that's repeated under its idempotency key gets its first reply" {
  with_two_revisions(team => {
    retrying = team.bob.with_header("idempotency-key", "back to 1")
    (first, second) = (revert(retrying, 1, 1, based_on: 2), revert(retrying, 1, 1, based_on: 2))
    expect first.status() == 201 and first.int_at("revision") == 3
    expect second.status() == 201 and second.body == first.body
    expect verdict(revert(team.bob, 1, 1, based_on: 2)) == "409 stale"

    // Only the path differs, and it mustn't be told that the cell went back to 2.
    expect verdict(revert(retrying, 1, 2, based_on: 2)) == "409 key_reused"
    expect stored_numbers() == ["1", "2", "3"]
  })
}

test "a revert supersedes an open proposal" {
  with_two_revisions(team => {
    expect propose(team.ann, 1, 2, with_reach(210)).status() == 201
    expect revert(team.bob, 1, 1, based_on: 2).status() == 201
    expect team.ann.get("/cells/1/proposals/1").text_at("status") == "superseded"
    expect verdict(sign_off(team.bob, "bob", 1, with_reach(210))) == "409 not_open"
  })
}

// ## Refusals

test "a revert that's stale, malformed or to an unknown revision changes nothing" {
  with_two_revisions(team => {
    Team { ann, bob, .. } = team
    expect add_cell(ann, "Painting", example_layout()).int_at("id") == 2
    for based_on in 1..=2 {
      expect edit_cell(ann, 2, based_on, with_reach(9)).status() == 201
    }

    before = stored_rows()
    for based_on in [0, 1, 3, Int.max_value() - 1] {
      expect verdict(revert(bob, 1, 1, based_on)) == "409 stale"
    }

    for based_on in 1..=2 {
      for number in [0, 3, -1, Int.max_value()] {
        expect revert(bob, 1, number, based_on).status() == 404
      }

      expect revert(bob, 3, 1, based_on).status() == 404
    }

    for body in [`{}`, `{"based_on":-1}`, `{"based_on":2,"reverted_to":2}`] {
      expect bob.post("/cells/1/revisions/1/revert", body).status() == 400
    }

    for note in ["a".repeat(2001), "a".repeat(100_000), "\0"] {
      refused = revert(bob, 1, 1, 2, note)
      expect refused.status() == 400
        and refused.body == edit_cell(bob, 1, 2, with_reach(9), note).body
    }

    expect stored_rows() == before and is_at(bob, 2, with_reach(205))
    expect revert(bob, 1, 1, 2, "🤖".repeat(2000)).status() == 201
  })
}

// A revert only works once, so the access test can't look at the rows around one.
test "a revert changes and shows nothing for a key, a disabled engineer or a stranger" {
  with_two_revisions(team => {
    expect disable(team.admin, "bob") == 204
    (before, stranger) = (stored_rows(), anonymous().get("/cells"))
    for caller in [team.controller, team.bob, anonymous()] {
      for (number, based_on) in [(1, 2), (1, 1), (3, 2)] {
        refused = revert(caller, 1, number, based_on)
        expect refused.status() == 401 and refused.body == stranger.body
      }
    }

    expect stored_rows() == before
    expect revert(team.ann, 1, 1, based_on: 2).status() == 201
  })
}

test "a commissioned cell takes no revert from anyone, even to a revision that was signed off" {
  with_two_revisions(team => {
    Team { admin, ann, bob, controller } = team
    retrying = bob.with_header("idempotency-key", "back to 1")
    expect revert(retrying, 1, 1, based_on: 2).status() == 201
    expect commission(ann, 1, 3).status() == 204
    expect propose(ann, 1, 3, with_reach(205)).status() == 201
    expect verdict(sign_off(bob, "bob", 1, with_reach(205))) == "201"

    before = stored_rows()
    for engineer in [bob, admin] {
      for number in 1..=4 {
        expect verdict(revert(engineer, 1, number, based_on: 4)) == "409 needs_sign_off"
      }
    }

    expect verdict(revert(bob, 1, 1, based_on: 3)) == "409 stale"
    expect revert(bob, 1, 5, based_on: 4).status() == 404
    expect revert(retrying, 1, 1, based_on: 2).int_at("revision") == 3
    expect stored_rows() == before and receives(controller, 4, with_reach(205))
    expect reverted_to(bob) == [none, none, 1, none]
  })
}

test "a revert is checked and stored at today's floor" {
  with_two_revisions(team => {
    Team { bob, controller, .. } = team
    expect edit_cell(bob, 1, 2, with_arm_to(4725)).int_at("revision") == 3
    restart(["MARGIN_FLOOR_MM=300"])
    expect verdict(controller.get("/controller/zones")) == "409 needs_revision"

    expect revert(bob, 1, 1, based_on: 3).json_at("margins") == `{"slowdown_mm":800,"stop_mm":300}`
    expect bob.get("/cells/1/revisions/4").int_at("floor_mm") == 300

    before = stored_rows()
    refused = revert(bob, 1, 3, based_on: 4)
    expect verdict(refused) == "422 shortfall"
    expect refused.json_at("shortfalls.stop")
      == `[{"box":"arm","nearest_box":"fence","side":"max_x","margin_mm":300,"shortfall_mm":25}]`
    expect verdict(revert(bob, 1, 3, based_on: 3)) == "409 stale"
    expect stored_rows() == before and receives(controller, 4, example_layout())
  })
}

test "a revision from an older build can be gone back to, unless its speeds are swapped" {
  rows = [old_author, old_cell("Welding", example_layout()), old_cell("Swapped", swapped_layout())]
  with_upgraded_server(rows, () => {
    engineer = log_in("admin")
    for id in 1..=2 {
      expect edit_cell(engineer, id, 1, with_reach(205)).status() == 201
    }

    expect revert(engineer, 1, 1, based_on: 2).status() == 201
    expect is_at(engineer, 3, example_layout()) and reverted_to(engineer) == [none, none, 1]

    before = stored_rows()
    refused = revert(engineer, 2, 1, based_on: 2)
    expect refused.status() == 400
      and refused.body == edit_cell(engineer, 2, 2, swapped_layout()).body
    expect verdict(revert(engineer, 2, 1, based_on: 1)) == "409 stale"
    expect stored_rows() == before
  })
}

test "a revert can mend an unreadable revision, and never brings one back" {
  with_two_revisions(team => {
    expect can_insert_json([3], 3, unreadable_json())
    expect verdict(revert(team.bob, 1, 1, based_on: 2)) == "409 stale"
    expect revert(team.bob, 1, 1, based_on: 3).status() == 201

    expect verdict(revert(team.bob, 1, 3, based_on: 3)) == "409 stale"
    expect revert(team.bob, 1, 3, based_on: 4).status() == 500
    expect receives(team.controller, 4, example_layout())
  })
}

// ## Races and failures

// What's sent during Bob's revert, with its verdict if it comes first, and if it comes second.
// If it comes first, Bob gets `bob_gets`.
table Rival     | if_first: Str | if_second: Str | bob_gets: Str {
  direct        | "201"         | "409 stale"    | "409 stale"
  revert        | "201"         | "409 stale"    | "409 stale"
  approval      | "201"         | "409 not_open" | "409 stale"
  commissioning | "204"         | "409 stale"    | "409 needs_sign_off"
}

test "a revert that races another change either wins or changes nothing" {
  set_time_limit(5m)
  rival = each(Rival.all)
  with_two_revisions(team => {
    Team { admin, ann, bob, controller } = team
    expect propose(ann, 1, 2, with_reach(210)).status() == 201
    verdicts = race(i => verdict(match (i, rival) {
      (0, _) => revert(bob, 1, 1, based_on: 2)
      (_, :direct) => edit_cell(ann, 1, 2, with_reach(210))
      (_, :revert) => revert(ann, 1, 2, based_on: 2)
      (_, :approval) => sign_off(admin, "admin", 1, with_reach(210))
      (_, :commissioning) => commission(ann, 1, 2)
    }))

    if verdicts[0] == "201" {
      expect verdicts[1] == rival.if_second and receives(controller, 3, example_layout())
      expect reverted_to(bob) == [none, none, 1]
    } else {
      expect verdicts[0] == rival.bob_gets and verdicts[1] == rival.if_first
      expect match rival {
        :direct | :approval =>
          receives(controller, 3, with_reach(210)) and reverted_to(bob) == [none, none, none]
        :revert => receives(controller, 3, with_reach(205)) and reverted_to(bob) == [none, none, 2]
        :commissioning => receives(controller, 2, with_reach(205))
      }
    }
  })
}

test "whatever fails, a revert is saved whole or not at all, and its retry is saved once" {
  set_time_limit(5m)
  with_two_revisions(team => {
    retrying = team.bob.with_header("idempotency-key", "back to 1")
    first = simulate(() => revert(retrying, 1, 1, based_on: 2))

    if first.end is :status(201) or not is_at(team.bob, 2, with_reach(205)) {
      expect is_at(team.bob, 3, example_layout())
    }

    expect revert(retrying, 1, 1, based_on: 2).int_at("revision") == 3
    expect is_at(team.bob, 3, example_layout()) and reverted_to(team.bob) == [none, none, 1]
  })
}

// ## What the database refuses

// Tries to add a revert to cell 1 as its revision 3, behind the server's back.
fn can_forge(named: Int, layout: Layout) -> Bool {
  not is_refused("""
    with added as (
      insert into revision (cell_id, number, author_id, note, floor_mm, layout, reverted_to)
      select 1, 3, id, '', 100, {json.encode(layout)}::text::jsonb, {named} from st_member where name = 'bob')
    update cell set revision = 3 where id = 1
    """)
}

test "the database itself refuses a revert without the layout of an earlier revision of its cell" {
  with_two_revisions(team => {
    expect add_cell(team.ann, "Painting", with_arm_to(4500)).status() == 201
    for named in [0, 2, 3, 4] { expect not can_forge(named, example_layout()) }
    expect not can_forge(1, with_arm_to(4500))
    expect is_refused("update revision set reverted_to = 1 where number = 2")

    expect can_forge(1, example_layout())
    expect reverted_to(team.bob) == [none, none, 1]
  })
}

test "a revert isn't saved if it would drop a field that another program put in the layout" {
  with_two_revisions(team => {
    expect can_insert_json(
      [3],
      3,
      json.encode(example_layout()).replace(`"arm"`, `"arm","max_z":9`),
    )
    expect revert(team.bob, 1, 3, based_on: 3).status() == 500
    expect receives(team.controller, 3, example_layout())
  })
}
