// Scenes of commissioning a cell, and of signing off its changes.
import json
import tasks
import server/scenarios { TestClient, anonymous, wait }
import ./layout { Layout }
import ./layout_hash
import ./samples { example_layout, swapped_layout, unreadable_json, with_arm_to, with_reach }
import ./site {
  Team, add_cell, approve, can_insert_json, commission, disable, edit_cell, enable, id_of, is_at,
  is_refused, issue_key, log_in, password_of, propose, pulled_hash, race, receives, reject, restart,
  revert, reverted_to, sign_off, stored_rows, verdict, with_team,
}

with site

// ## Commissioning

test "a commissioned cell says who did that, and takes no direct edit from anyone" {
  with_team(team => {
    Team { admin, ann, bob, controller } = team
    expect verdict(commission(ann, 1, 2)) == "409 stale"
    expect commission(ann, 2, 1).status() == 404
    expect ann.get("/cells/1").json_at("is_commissioned") == "false"
    expect not ann.get("/cells/1").contains("commissioned_")

    wait(2h)
    expect verdict(commission(ann, 1, 1)) == "204"
    before = stored_rows()
    wait(1h)
    expect verdict(commission(bob, 1, 1)) == "204"
    expect verdict(commission(bob, 1, 0)) == "409 stale"

    restart()
    cell = bob.get("/cells/1")
    expect cell.json_at("is_commissioned") == "true" and cell.text_at("commissioned_by") == "ann"
    expect cell.text_at("commissioned_at").starts_with("2027-03-01T11:00")
    expect cell.int_at("commissioned_revision") == 1

    for engineer in [ann, admin] {
      for (based_on, reach) in [(1, 201), (7, 201), (0, 201), (1, 401)] {
        expect verdict(edit_cell(engineer, 1, based_on, with_reach(reach))) == "409 needs_sign_off"
      }
    }

    expect edit_cell(ann, 1, 1, swapped_layout()).status() == 400
    expect stored_rows() == before and receives(controller, 1, example_layout())

    other = add_cell(ann, "Painting", example_layout()).int_at("id")
    expect verdict(edit_cell(ann, other, 1, with_reach(201))) == "201"
    listed = ann.get("/cells")
    expect listed.json_at("items.0.is_commissioned") == "true"
    expect listed.json_at("items.1.is_commissioned") == "false"
  })
}

test "a cell that misses today's floor can be commissioned, and its pull is still refused" {
  with_team(team => {
    restart(["MARGIN_FLOOR_MM=1001"])
    expect verdict(commission(team.admin, 1, 1)) == "204"

    refused = team.controller.get("/controller/zones")
    expect verdict(refused) == "409 needs_revision"
    expect refused.json_at("shortfalls.slowdown")
      == `[{"box":"fence","nearest_box":"aisle","side":"min_x","margin_mm":1001,"shortfall_mm":1}]`
    expect refused.json_at("shortfalls.stop")
      == `[{"box":"arm","nearest_box":"fence","side":"min_x","margin_mm":1001,"shortfall_mm":1}]`
  })
}

test "a commissioning and a direct edit at once never both succeed" {
  set_time_limit(5m)
  with_team(team => {
    verdicts = race(i => verdict(match i {
      0 => commission(team.ann, 1, 1)
      else => edit_cell(team.bob, 1, 1, with_reach(201))
    }))

    if team.ann.get("/cells/1").json_at("is_commissioned") == "true" {
      expect verdicts == ["204", "409 needs_sign_off"] and is_at(team.ann, 1, example_layout())
    } else {
      expect verdicts == ["409 stale", "201"] and is_at(team.ann, 2, with_reach(201))
    }
  })
}

test "the database itself keeps a commissioning, which has to be at the current revision" {
  with_team(team => {
    expect edit_cell(team.ann, 1, 1, with_reach(201)).status() == 201
    for revision in [1, 3, 2] {
      expect (revision != 2) == is_refused("""
        insert into commissioning (cell_id, revision, engineer_id)
        select 1, {revision}, id from st_member where name = 'ann'
        """)
    }

    expect is_refused("update commissioning set revision = 9")
    expect is_refused("delete from commissioning") and is_refused("truncate commissioning")
    expect team.ann.get("/cells/1").int_at("commissioned_revision") == 2
  })
}

// ## Proposing

test "each cell's proposals are numbered from 1, and none reaches its controller" {
  with_team(team => {
    Team { ann, bob, controller, .. } = team
    expect commission(ann, 1, 1).status() == 204
    proposed = propose(ann, 1, 1, with_reach(201))
    expect proposed.status() == 201 and proposed.int_at("proposal") == 1
    expect proposed.text_at("layout_hash") == layout_hash.of(with_reach(201))
    expect proposed.json_at("margins") == `{"slowdown_mm":801,"stop_mm":276}`

    expect propose(bob, 1, 1, with_reach(401)).status() == 422
    expect propose(bob, 1, 1, with_reach(201)).int_at("proposal") == 2
    other = add_cell(ann, "Painting", example_layout()).int_at("id")
    expect propose(ann, other, 1, with_reach(202)).int_at("proposal") == 1
    expect receives(controller, 1, example_layout()) and is_at(ann, 1, example_layout())
  })
}

test "a proposal is refused just as an edit is" {
  with_team(team => {
    before = stored_rows()
    for (id, based_on, layout, note, status) in [
      (1, 1, with_arm_to(4750), "", 422),
      (1, 1, swapped_layout(), "", 400),
      (1, 2, swapped_layout(), "", 400),
      (1, 2, example_layout(), "", 409),
      (1, 0, with_arm_to(4750), "", 409),
      (1, -1, example_layout(), "", 400),
      (1, 1, example_layout(), "\0", 400),
      (1, 1, example_layout(), "a".repeat(2001), 400),
      (2, 1, example_layout(), "", 404),
    ] {
      refused = propose(team.ann, id, based_on, layout, note)
      expect refused.status() == status
      expect refused.body == edit_cell(team.ann, id, based_on, layout, note).body
    }

    short = propose(team.ann, 1, 1, with_arm_to(4750))
    expect short.text_at("shortfalls.stop.0.box") == "arm"
    expect short.int_at("shortfalls.stop.0.shortfall_mm") == 25
    expect verdict(propose(team.ann, 1, 2, example_layout())) == "409 stale"
    expect stored_rows() == before
  })
}

test "proposals at once are all saved, each under a number of its own" {
  set_time_limit(5m)
  with_team(team => {
    numbers = simulate(only: [], () => tasks.map_index(3, i => {
      propose(if i == 0 { team.ann } else { team.bob }, 1, 1, with_reach(i)).int_at("proposal")
    }))

    expect numbers.sorted() == [1, 2, 3]
  })
}

test "whatever fails, a proposal and its retry are saved once" {
  set_time_limit(5m)
  with_team(team => {
    retrying = team.ann.with_header("idempotency-key", "longer tool")
    _ = simulate(() => propose(retrying, 1, 1, with_reach(201)))
    expect propose(retrying, 1, 1, with_reach(201)).int_at("proposal") == 1
    expect propose(team.ann, 1, 1, with_reach(201)).int_at("proposal") == 2
  })
}

// Tries to add a proposal of Ann's to cell 1 behind the server's back.
fn can_insert_proposal(number: Int, based_on: Int, layout: Layout = with_reach(201)) -> Bool {
  not is_refused("""
    insert into proposal (cell_id, number, based_on, author_id, note, layout)
    select 1, {number}, {based_on}, id, '', {json.encode(layout)}::text::jsonb
    from st_member where name = 'ann'
    """)
}

test "the database itself keeps each proposal as it was, and skips no number" {
  with_team(_ => {
    expect not can_insert_proposal(2, based_on: 1) and not can_insert_proposal(1, based_on: 2)
    expect can_insert_proposal(1, based_on: 1) and can_insert_proposal(2, based_on: 1)
    expect is_refused("update proposal set note = 'forged'")
    expect is_refused("delete from proposal where number = 2")
    expect is_refused("truncate proposal cascade")
  })
}

// ## Reading

// The statuses of cell 1's proposals, from the oldest.
fn statuses(engineer: TestClient) -> List<Text> {
  listed = engineer.get("/cells/1/proposals")
  List.filled_by(listed.int_at("items.size"), at => listed.text_at("items.{at}.status")).reversed()
}

fn open_count(engineer: TestClient) -> Int {
  count = engineer.get("/cells").int_at("items.0.open_proposals")
  expect engineer.get("/cells/1/proposals?status=open").int_at("items.size") == count
  count
}

const longer_reach = `{"parameters":[{"name":"reach_mm","from":200,"to":201}],"boxes":[]}`

test "a direct edit supersedes a proposal, which still shows its own change" {
  with_team(team => {
    Team { ann, bob, .. } = team
    _ = propose(ann, 1, 1, with_reach(201))
    expect statuses(bob) == ["open"] and open_count(bob) == 1

    expect edit_cell(bob, 1, 1, with_reach(205)).int_at("revision") == 2
    shown = bob.get("/cells/1/proposals/1")
    expect shown.text_at("status") == "superseded" and shown.json_at("changes") == longer_reach
    expect shown.int_at("margins_before.stop_mm") == 275 and open_count(bob) == 0
    expect verdict(sign_off(bob, "bob", 1, with_reach(201))) == "409 not_open"
    expect not bob.get("/cells/1/revisions/2").contains("approved_by")

    expect propose(ann, 1, 2, with_reach(201)).int_at("proposal") == 2
    expect commission(ann, 1, 2).status() == 204
    expect statuses(bob) == ["superseded", "open"] and open_count(bob) == 1
  })
}

test "a cell's proposals are listed newest first, a page at a time, and apart from another's" {
  with_team(team => {
    Team { ann, bob, .. } = team
    _ = add_cell(ann, "Painting", with_reach(9))
    _ = propose(bob, 2, 1, with_reach(10))
    _ = propose(bob, 1, 1, with_reach(201))
    _ = edit_cell(bob, 1, 1, with_reach(205))
    wait(2h)
    for reach in 0..101 {
      _ = propose(ann, 1, 2, with_reach(reach), note: "try {reach}")
    }

    for (filter, left) in [("", 2), ("status=open&", 1)] {
      page = bob.get("/cells/1/proposals?{filter}")
      expect page.int_at("items.size") == 100 and page.int_at("items.0.proposal") == 102
      rest = bob.get("/cells/1/proposals?{filter}after={page.text_at("next")}")
      expect rest.int_at("items.size") == left and rest.int_at("items.0.proposal") == 2
      expect rest.text_at("items.0.author") == "ann" and rest.text_at("items.0.note") == "try 0"
      expect rest.text_at("items.0.made_at").starts_with("2027-03-01T11:00")
      expect rest.int_at("items.0.based_on") == 2
    }

    expect bob.get("/cells/1/proposals?status=superseded").int_at("items.0.proposal") == 1
    expect bob.get("/cells/1/proposals?status=shut").status() == 400
    cells = bob.get("/cells")
    expect cells.int_at("items.0.open_proposals") == 101
    expect cells.int_at("items.1.open_proposals") == 1

    other = bob.get("/cells/2/proposals/1")
    expect other.json_at("layout") == json.encode(with_reach(10))
    expect other.int_at("changes.parameters.0.from") == 9
    for path in ["3/proposals", "3/proposals/1", "2/proposals/2", "1/proposals/0"] {
      expect bob.get("/cells/{path}").status() == 404
    }
  })
}

test "a proposal is shown at today's floor" {
  with_team(team => {
    _ = propose(team.ann, 1, 1, with_arm_to(4725))
    expect team.bob.get("/cells/1/proposals/1").json_at("shortfalls") == `{"slowdown":[],"stop":[]}`

    restart(["MARGIN_FLOOR_MM=300"])
    shown = team.bob.get("/cells/1/proposals/1")
    expect shown.json_at("shortfalls.stop")
      == `[{"box":"arm","nearest_box":"fence","side":"max_x","margin_mm":300,"shortfall_mm":25}]`
    for margins in ["margins", "margins_before"] {
      expect shown.json_at(margins) == `{"slowdown_mm":800,"stop_mm":300}`
    }
  })
}

test "a proposal to replace an unreadable revision can be shown and approved" {
  with_team(team => {
    expect can_insert_json([2], 2, unreadable_json())
    expect commission(team.ann, 1, 2).status() == 204
    expect propose(team.ann, 1, 2, example_layout()).status() == 201

    shown = team.bob.get("/cells/1/proposals/1")
    expect shown.json_at("layout") == json.encode(example_layout())
    expect not shown.contains("changes") and not shown.contains("margins_before")
    expect verdict(sign_off(team.bob, "bob", 1, example_layout())) == "201"
    expect receives(team.controller, 3, example_layout())
  })
}

// ## Rejecting

test "a rejected proposal says who rejected it and why, and stays rejected" {
  with_team(team => {
    Team { ann, bob, .. } = team
    var instant = example_layout()
    instant.parameters.stopping_time_ms = 0
    for _ in 0..2 {
      proposed = propose(ann.with_header("idempotency-key", "instant"), 1, 1, instant)
      expect proposed.status() == 201 and proposed.int_at("proposal") == 1
      expect proposed.json_at("margins") == `{"slowdown_mm":200,"stop_mm":200}`
    }

    for reason in ["", "a".repeat(2001), "\0"] { expect reject(bob, 1, 1, reason).status() == 400 }
    expect reject(bob, 1, 2, "no").status() == 404 and reject(bob, 2, 1, "no").status() == 404
    expect open_count(bob) == 1 and not bob.get("/cells/1/proposals/1").contains("decided_")

    wait(2h)
    expect verdict(reject(bob, 1, 1, "measured 300 ms")) == "204"
    expect verdict(reject(ann, 1, 1, "withdrawn")) == "409 not_open"
    expect verdict(sign_off(bob, "bob", 1, instant)) == "409 not_open"
    expect open_count(bob) == 0 and is_at(bob, 1, example_layout())

    expect edit_cell(bob, 1, 1, with_reach(205)).status() == 201
    for (path, at) in [("/cells/1/proposals/1", ""), ("/cells/1/proposals", "items.0.")] {
      shown = ann.get(path)
      expect shown.text_at("{at}status") == "rejected" and shown.text_at("{at}decided_by") == "bob"
      expect shown.text_at("{at}decided_at").starts_with("2027-03-01T11:00")
      expect shown.text_at("{at}reason") == "measured 300 ms" and not shown.contains(`"revision"`)
    }
  })
}

test "an author can reject their own proposal, and nobody a superseded one" {
  with_team(team => {
    for reach in [201, 202] { _ = propose(team.ann, 1, 1, with_reach(reach)) }
    expect verdict(reject(team.ann, 1, 1, "🤖".repeat(2000))) == "204"
    expect statuses(team.ann) == ["rejected", "open"] and open_count(team.ann) == 1

    expect edit_cell(team.bob, 1, 1, example_layout()).status() == 201
    expect verdict(reject(team.bob, 1, 2, "too late")) == "409 not_open"
    expect statuses(team.ann) == ["rejected", "superseded"]
  })
}

test "a proposal can be rejected though its author is disabled and it misses today's floor" {
  with_team(team => {
    expect propose(team.ann, 1, 1, with_reach(205)).status() == 201
    expect disable(team.admin, "ann") == 204
    restart(["MARGIN_FLOOR_MM=1001"])
    expect verdict(reject(team.admin, 1, 1, "no")) == "204"

    listed = team.admin.get("/cells/1/proposals")
    expect listed.text_at("items.0.status") == "rejected"
    expect listed.text_at("items.0.author") == "ann"
    expect listed.text_at("items.0.decided_by") == "admin"
  })
}

// ## Approving

test "one engineer's proposal reaches the controller once another has approved it" {
  with_team(team => {
    Team { ann, bob, controller, .. } = team
    expect commission(ann, 1, 1).status() == 204
    hash = propose(ann, 1, 1, with_reach(201), note: "longer tool").text_at("layout_hash")
    expect receives(controller, 1, example_layout()) and open_count(bob) == 1

    shown = bob.get("/cells/1/proposals/1")
    expect shown.json_at("margins") == `{"slowdown_mm":801,"stop_mm":276}`
    expect shown.json_at("margins_before") == `{"slowdown_mm":800,"stop_mm":275}`
    expect shown.json_at("changes") == longer_reach and shown.text_at("layout_hash") == hash

    before = stored_rows()
    expect verdict(approve(ann, 1, 1, password_of("ann"), hash)) == "403 own_proposal"
    expect verdict(approve(bob, 1, 1, password_of("ann"), hash)) == "403 bad_password"
    expect verdict(sign_off(bob, "bob", 1, example_layout())) == "409 hash_mismatch"
    for (id, number) in [(1, 2), (2, 1)] {
      expect approve(bob, id, number, password_of("bob"), hash).status() == 404
    }

    expect stored_rows() == before

    wait(2h)
    approved = approve(bob, 1, 1, password_of("bob"), hash)
    expect approved.status() == 201
    expect approved.body == `{"id":1,"revision":2,"margins":{"slowdown_mm":801,"stop_mm":276}}`
    expect pulled_hash(controller) == hash and receives(controller, 2, with_reach(201))
    expect controller.get("/controller/zones").body
      == json.object()
        .put("cell_id", 1)
        .put("cell_name", "Welding")
        .put("revision", 2)
        .put("layout", with_reach(201))
        .put("layout_hash", hash)
        .finish()

    decided = ann.get("/cells/1/proposals/1")
    expect decided.text_at("status") == "approved" and decided.text_at("decided_by") == "bob"
    expect decided.int_at("revision") == 2 and not decided.contains("reason")
    expect decided.text_at("decided_at").starts_with("2027-03-01T11:00")
    for (path, at) in [("/cells/1/revisions/2", ""), ("/cells/1/revisions", "items.0.")] {
      saved = ann.get(path)
      expect saved.text_at("{at}author") == "ann" and saved.text_at("{at}note") == "longer tool"
      expect saved.text_at("{at}approved_by") == "bob" and saved.int_at("{at}proposal") == 1
      expect saved.text_at("{at}made_at") == decided.text_at("decided_at")
    }

    for first in [
      ann.get("/cells/1/revisions/1").body,
      ann.get("/cells/1/revisions").json_at("items.1"),
    ] {
      expect not first.contains("approved_by") and not first.contains("proposal")
    }

    expect verdict(sign_off(bob, "bob", 1, with_reach(201))) == "409 not_open"
    expect verdict(reject(bob, 1, 1, "on second thoughts")) == "409 not_open"
    expect verdict(commission(bob, 1, 2)) == "204"
    expect bob.get("/cells/1").int_at("commissioned_revision") == 1
    expect verdict(edit_cell(bob, 1, 2, with_reach(202))) == "409 needs_sign_off"
  })
}

test "a proposal that misses a raised floor stays open, and is approved once that is lowered" {
  with_team(team => {
    expect commission(team.ann, 1, 1).status() == 204
    expect propose(team.ann, 1, 1, with_arm_to(4725)).status() == 201
    restart(["MARGIN_FLOOR_MM=300"])
    expect receives(team.controller, 1, example_layout())

    refused = sign_off(team.bob, "bob", 1, with_arm_to(4725))
    expect verdict(refused) == "422 shortfall" and statuses(team.bob) == ["open"]
    expect refused.json_at("shortfalls")
      == team.bob.get("/cells/1/proposals/1").json_at("shortfalls")
    expect refused.int_at("shortfalls.stop.0.shortfall_mm") == 25

    restart(["MARGIN_FLOOR_MM=100", "LOWER_FLOOR_FROM_MM=300"])
    expect verdict(sign_off(team.bob, "bob", 1, with_arm_to(4725))) == "201"
  })
}

test "a controller that a raised floor has refused waits for a sign-off too" {
  with_team(team => {
    expect edit_cell(team.ann, 1, 1, with_arm_to(4725)).status() == 201
    expect commission(team.ann, 1, 2).status() == 204
    expect propose(team.ann, 1, 2, example_layout()).status() == 201
    restart(["MARGIN_FLOOR_MM=300"])

    expect verdict(edit_cell(team.admin, 1, 2, example_layout())) == "409 needs_sign_off"
    expect verdict(team.controller.get("/controller/zones")) == "409 needs_revision"
    expect sign_off(team.bob, "bob", 1, example_layout()).int_at("margins.stop_mm") == 300
    expect receives(team.controller, 3, example_layout())
    expect team.bob.get("/cells/1/revisions/3").int_at("floor_mm") == 300
  })
}

test "a proposal can't be approved while its author is disabled" {
  with_team(team => {
    _ = propose(team.ann, 1, 1, with_reach(201))
    expect disable(team.admin, "ann") == 204
    expect verdict(sign_off(team.bob, "bob", 1, with_reach(201))) == "409 author_disabled"
    expect statuses(team.bob) == ["open"]

    expect enable(team.admin, "ann") == 204
    expect verdict(sign_off(team.bob, "bob", 1, with_reach(201))) == "201"
  })
}

test "an approval gets the first refusal that applies, and an admin is no exception" {
  with_team(team => {
    Team { admin, ann, bob, .. } = team
    (tight, other) = (with_arm_to(4725), example_layout())
    for author in [admin, admin, ann] { _ = propose(author, 1, 1, tight) }
    expect reject(bob, 1, 1, "no").status() == 204 and disable(admin, "ann") == 204
    restart(["MARGIN_FLOOR_MM=300"])

    before = stored_rows()
    expect verdict(sign_off(admin, "bob", 1, other)) == "403 bad_password"
    expect verdict(sign_off(admin, "admin", 1, other)) == "409 not_open"
    expect verdict(sign_off(admin, "admin", 2, other)) == "403 own_proposal"
    expect verdict(sign_off(admin, "admin", 3, other)) == "409 hash_mismatch"
    expect verdict(sign_off(admin, "admin", 3, tight)) == "409 author_disabled"
    expect verdict(sign_off(bob, "bob", 2, tight)) == "422 shortfall"
    expect stored_rows() == before
  })
}

test "the password for an approval or a key is checked before the cell is looked for" {
  with_team(team => {
    hash = layout_hash.of(example_layout())
    for (password, expected) in [
      ("a wrong guess", "403 bad_password"),
      (password_of("bob")[..], "404"),
    ] {
      expect verdict(approve(team.bob, 9, 1, password, hash)) == expected
      expect verdict(issue_key(team.bob, 9, password)) == expected
    }
  })
}

test "an approval's malformed hash is a mismatch, and only a null is a bad field" {
  with_team(team => {
    hash = propose(team.admin, 1, 1, with_reach(205)).text_at("layout_hash")
    for malformed in ["abc", "", hash.upper_ascii()] {
      expect verdict(approve(team.bob, 1, 1, password_of("bob"), malformed)) == "409 hash_mismatch"
    }

    body = json.object().put("password", password_of("bob")).raw("layout_hash", "null")
    refused = team.bob.post("/cells/1/proposals/1/approve", body.finish())
    expect refused.status() == 400 and refused.text_at("field") == "layout_hash"
  })
}

// ## A plain model
// It follows the rules in README.md and NOTES.md, and stores each status where the server works it
// out.

type Who = ann | bob

// What a request says that it's based on.
table Base              | is_stale: Bool {
  current               | false
  current_with_its_hash | false
  older                 | true
  older_with_new_hash   | true
  other_hash            | true
}

type Step =
  | commission(Who, Base)
  | edit_directly(Who, Base)
  | revert(Who, pick: u8, Base)
  | propose(Who, Base)
  | approve(Who, pick: u8, has_wrong_hash: Bool)
  | reject(Who, pick: u8)
  | toggle_ann

type Steps = List<Step> where it.size <= 12

data ModelProposal { author: Who, reach: Int, status: Text = "open" }

data ModelRevision { reach: Int, reverted_to: Int? = none }

data Model {
  revisions: List<ModelRevision> = [ModelRevision { reach: 200 }],
  is_commissioned: Bool = false,
  is_ann_disabled: Bool = false,
  proposals: List<ModelProposal> = [],
}

fn Model.add_revision(edit self, reach: Int, named: Int? = none) -> Text {
  @revisions.push(ModelRevision { reach, reverted_to: named })
  for edit proposal in @proposals {
    if proposal.status == "open" { proposal.status = "superseded" }
  }

  "201"
}

// Returns the verdict. `reach` is that of the layout which an edit or a proposal sends.
fn Model.apply(edit self, step: Step, reach: Int) -> Text {
  match step {
    :edit_directly(_, _) if @is_commissioned => "409 needs_sign_off"
    :commission(_, base) | :edit_directly(_, base) | :propose(_, base) if base.is_stale =>
      "409 stale"
    :commission(_, _) => {
      @is_commissioned = true
      "204"
    }
    :edit_directly(_, _) => @add_revision(reach)
    :revert(_, pick, base) => {
      number = @number_of(pick)
      named = @revisions.get(number - 1) else return "404"
      if base.is_stale { return "409 stale" }
      if @is_commissioned { return "409 needs_sign_off" }
      @add_revision(named.reach, number)
    }
    :propose(author, _) => {
      @proposals.push(ModelProposal { author, reach })
      "201"
    }
    :approve(who, pick, has_wrong_hash) => {
      edit proposal = @proposals[@place_of(pick)]
      if proposal.status != "open" { return "409 not_open" }
      if proposal.author == who { return "403 own_proposal" }
      if has_wrong_hash { return "409 hash_mismatch" }
      if proposal.author == :ann and @is_ann_disabled { return "409 author_disabled" }
      proposal.status = "approved"
      @add_revision(proposal.reach)
    }
    :reject(_, pick) => {
      edit proposal = @proposals[@place_of(pick)]
      if proposal.status != "open" { return "409 not_open" }
      proposal.status = "rejected"
      "204"
    }
    :toggle_ann => {
      @is_ann_disabled = not @is_ann_disabled
      "204"
    }
  }
}

// A small pick is a recent proposal, which is likelier to be open.
fn Model.place_of(self, pick: u8) -> Int { @proposals.size - 1 - Int(pick) % @proposals.size }

// The revision that a revert names. It may be one past the current one.
fn Model.number_of(self, pick: u8) -> Int { 1 + Int(pick) % (@revisions.size + 1) }

// Sends the step to a server that's in the model's state, and returns its verdict.
fn Model.send(self, admin: TestClient, step: Step, reach: Int) -> Text {
  base = match step {
    :commission(_, given) | :edit_directly(_, given) | :revert(_, _, given) | :propose(_, given) =>
      given
    else => Base.current
  }

  latest = @revisions.size
  latest_hash = layout_hash.of(with_reach(@revisions[latest - 1].reach))
  based_on = if base is (:older | :older_with_new_hash) { latest - 1 } else { latest }
  hash: Str? = match base {
    :current | :older => none
    :current_with_its_hash | :older_with_new_hash => latest_hash
    :other_hash => "0000000000000000000000000000000000000000000000000000000000000000"
  }

  match step {
    :commission(who, _) => verdict(commission(log_in(who.name), 1, based_on, hash))
    :edit_directly(who, _) =>
      verdict(edit_cell(log_in(who.name), 1, based_on, with_reach(reach), hash: hash))
    :revert(who, pick, _) =>
      verdict(revert(log_in(who.name), 1, @number_of(pick), based_on, hash: hash))
    :propose(who, _) =>
      verdict(propose(log_in(who.name), 1, based_on, with_reach(reach), hash: hash))
    :approve(who, pick, has_wrong_hash) => {
      reviewed = if has_wrong_hash { 200 } else { @proposals[@place_of(pick)].reach }
      verdict(sign_off(log_in(who.name), who.name, @place_of(pick) + 1, with_reach(reviewed)))
    }
    :reject(who, pick) => verdict(reject(log_in(who.name), 1, @place_of(pick) + 1, "no"))
    :toggle_ann => "{if @is_ann_disabled { enable(admin, "ann") } else { disable(admin, "ann") }}"
  }
}

test "whatever engineers do, the server agrees with a plain model" (steps: Steps) {
  set_time_limit(5m)
  with_team(team => {
    var model = Model {}
    for reach, step in [Step.propose(:ann, :current), :propose(:bob, :current_with_its_hash)]
        + steps {
      is_by_ann = step is (:commission(:ann, _)
        | :edit_directly(:ann, _)
        | :revert(:ann, _, _)
        | :propose(:ann, _)
        | :approve(:ann, _, _)
        | :reject(:ann, _))
      if is_by_ann and model.is_ann_disabled { continue }

      found = model.send(team.admin, step, reach)
      expect found == model.apply(step, reach)
      latest = model.revisions.size
      expect receives(team.controller, latest, with_reach(model.revisions[latest - 1].reach))
      expect statuses(team.admin) == model.proposals.map(proposal => copy proposal.status)
      expect open_count(team.admin) == model.proposals.count(proposal => proposal.status == "open")
    }

    expect reverted_to(team.admin) == model.revisions.map(revision => revision.reverted_to)
  })
}

// ## Races and failures

test "of two engineers who approve each other's proposals at once, exactly one succeeds" {
  set_time_limit(5m)
  with_team(team => {
    expect commission(team.ann, 1, 1).status() == 204
    _ = propose(team.ann, 1, 1, with_reach(201))
    _ = propose(team.bob, 1, 1, with_reach(202))
    verdicts = race(i => verdict(match i {
      0 => sign_off(team.bob, "bob", 1, with_reach(201))
      else => sign_off(team.ann, "ann", 2, with_reach(202))
    }))

    expect verdicts.sorted() == ["201", "409 not_open"] and open_count(team.ann) == 0
    if verdicts[0] == "201" {
      expect is_at(team.ann, 2, with_reach(201))
        and statuses(team.ann) == ["approved", "superseded"]
    } else {
      expect is_at(team.ann, 2, with_reach(202))
        and statuses(team.ann) == ["superseded", "approved"]
    }
  })
}

// What's sent during Bob's approval, with its verdict if it comes first, and if it comes second.
table Rival | if_first: Str | if_second: Str | leaves: Str {
  approval  | "201"         | "409 not_open" | "approved"
  rejection | "204"         | "409 not_open" | "rejected"
  direct    | "201"         | "409 stale"    | "superseded"
}

test "an approval that races another decision or a direct edit either wins or changes nothing" {
  set_time_limit(5m)
  rival = each(Rival.all)
  with_team(team => {
    _ = propose(team.ann, 1, 1, with_reach(201))
    verdicts = race(i => verdict(match (i, rival) {
      (0, _) => sign_off(team.bob, "bob", 1, with_reach(201))
      (_, :approval) => sign_off(team.admin, "admin", 1, with_reach(201))
      (_, :rejection) => reject(team.ann, 1, 1, "withdrawn")
      (_, :direct) => edit_cell(team.ann, 1, 1, with_reach(205))
    }))

    if verdicts[0] == "201" {
      expect verdicts[1] == rival.if_second and is_at(team.ann, 2, with_reach(201))
      expect team.ann.get("/cells/1/revisions/2").text_at("approved_by") == "bob"
    } else {
      expect verdicts[0] == "409 not_open" and verdicts[1] == rival.if_first
      expect statuses(team.ann) == [rival.leaves] and match rival {
        :approval => is_at(team.ann, 2, with_reach(201))
        :rejection => is_at(team.ann, 1, example_layout())
        :direct => is_at(team.ann, 2, with_reach(205))
      }
    }
  })
}

test "no approval is saved after the admin has been told that its author is disabled" {
  set_time_limit(5m)
  with_team(team => {
    _ = propose(team.ann, 1, 1, with_reach(201))
    ann_id = id_of(team.admin, "ann")
    outcomes = race(i => {
      if i == 0 {
        return verdict(sign_off(team.bob, "bob", 1, with_reach(201)))
      }

      expect team.admin.post("/engineers/{ann_id}/disable", "").status() == 204
      team.admin.get("/cells/1/proposals/1").text_at("status")
    })

    expect outcomes == ["201", "approved"] or outcomes == ["409 author_disabled", "open"]
  })
}

test "whatever fails, an approval and its revision are saved together, and only once" {
  set_time_limit(5m)
  with_team(team => {
    expect commission(team.ann, 1, 1).status() == 204
    _ = propose(team.ann, 1, 1, with_reach(201))
    first = simulate(() => sign_off(team.bob, "bob", 1, with_reach(201)))

    was_saved = first.end is :status(201) or statuses(team.bob) != ["open"]
    if not was_saved {
      expect receives(team.controller, 1, example_layout())
      expect verdict(sign_off(team.bob, "bob", 1, with_reach(201))) == "201"
    }

    expect verdict(sign_off(team.bob, "bob", 1, with_reach(201))) == "409 not_open"
    expect statuses(team.bob) == ["approved"] and receives(team.controller, 2, with_reach(201))
  })
}

test "an approval that's repeated under its idempotency key is told that it's done" {
  with_team(team => {
    _ = propose(team.ann, 1, 1, with_reach(201))
    retrying = team.bob.with_header("idempotency-key", "looks right")
    expect verdict(sign_off(retrying, "bob", 1, example_layout())) == "409 hash_mismatch"
    expect verdict(sign_off(retrying, "bob", 1, with_reach(201))) == "201"
    expect verdict(sign_off(retrying, "bob", 1, with_reach(201))) == "409 already_done"
  })
}

// ## What the database refuses

// A revision of cell 1 and the approval that goes with it, as another program might write them.
data Forgery {
  proposal: Int = 2,
  layout: Layout = with_reach(202),
  note: Text = "longer tool",
  author: Text = "ann",
  approver: Text = "bob",
}

fn can_forge(forgery: Forgery) -> Bool {
  Forgery { proposal, layout, note, author, approver } = forgery
  not is_refused("""
    with added as (
      insert into revision (cell_id, number, author_id, note, floor_mm, layout)
      select 1, 3, id, {note}, 100, {json.encode(layout)}::text::jsonb from st_member where name = {author}),
    decided as (
      insert into decision (cell_id, proposal, engineer_id, revision)
      select 1, {proposal}, id, 3 from st_member where name = {approver})
    update cell set revision = 3 where id = 1
    """)
}

test "the database itself gives a commissioned cell only what one proposed and another approved" {
  with_team(team => {
    _ = propose(team.ann, 1, 1, with_reach(202), note: "longer tool")
    expect edit_cell(team.bob, 1, 1, with_reach(201)).status() == 201
    for _ in 2..=3 {
      _ = propose(team.ann, 1, 2, with_reach(202), note: "longer tool")
    }

    expect reject(team.bob, 1, 3, "twice").status() == 204
    expect commission(team.ann, 1, 2).status() == 204

    expect not can_insert_json([3], 3, json.encode(with_reach(202)))
    for forgery in [
      Forgery { proposal: 1 },  // superseded
      Forgery { proposal: 3 },  // rejected
      Forgery { proposal: 4 },
      Forgery { layout: with_reach(203) },
      Forgery { note: "shorter tool" },
      Forgery { author: "admin" },
      Forgery { approver: "ann" },
    ] {
      expect not can_forge(forgery)
    }

    expect is_refused("""
      insert into decision (cell_id, proposal, engineer_id, revision)
      select 1, 2, id, 3 from st_member where name = 'bob'
      """)

    expect can_forge(Forgery {})
    expect statuses(team.bob) == ["superseded", "approved", "rejected"]
    expect is_refused("update decision set reason = 'forged' where proposal = 3")
    expect is_refused("delete from decision where proposal = 3") and is_refused("truncate decision")
  })
}

test "another program's proposal isn't approved if it falls short or has swapped speeds" {
  with_team(team => {
    expect can_insert_proposal(1, based_on: 1, layout: with_arm_to(4726))
    expect can_insert_proposal(2, based_on: 1, layout: swapped_layout())

    expect verdict(sign_off(team.bob, "bob", 1, with_arm_to(4726))) == "422 shortfall"
    expect sign_off(team.bob, "bob", 2, swapped_layout()).status() == 500
    expect reject(team.bob, 1, 2, "swapped").status() == 500
    expect receives(team.controller, 1, example_layout())

    expect propose(team.ann, 1, 1, with_reach(201)).int_at("proposal") == 3
    expect verdict(sign_off(team.bob, "bob", 3, with_reach(201))) == "201"
    expect open_count(team.bob) == 0
  })
}

// ## Who may call

// A decision only works once, so the access test can't look at the rows around one.
test "signing off changes and shows nothing for a key, a disabled engineer or a stranger" {
  with_team(team => {
    _ = propose(team.admin, 1, 1, with_reach(201))
    expect disable(team.admin, "bob") == 204

    before = stored_rows()
    stranger = anonymous().get("/cells")
    for (caller, name) in [(team.controller, "admin"), (team.bob, "bob"), (anonymous(), "ann")] {
      for refused in [
        commission(caller, 1, 1),
        propose(caller, 1, 1, with_reach(202)),
        caller.get("/cells/1/proposals"),
        caller.get("/cells/1/proposals/1"),
        sign_off(caller, name, 1, with_reach(201)),
        reject(caller, 1, 1, "no"),
      ] {
        expect refused.status() == 401 and refused.body == stranger.body
      }
    }

    expect stored_rows() == before
    expect verdict(sign_off(team.ann, "ann", 1, with_reach(201))) == "201"
  })
}
