// Scenes of restoring a backup. test/built_server.py does it with Postgres's own tools.
import sql
import server/db
import server/scenarios { kill, move_clock, start }
import server/test_db
import ./base { Kind, current_hash, says_to_read_again }
import ./samples { example_layout, roomy_layout, with_reach }
import ./site {
  add_cell, controller_of, edit_cell, log_in, pulled_hash, receives, revert, stored_rows, verdict,
  with_cell, with_server, with_team,
}

with site

// Each comes after those that it refers to.
const tables: List<Sql> = ["cell", "revision", "commissioning", "proposal", "decision"]

// `rows` has the JSON of each of `tables`.
data Backup { rows: List<Text>, last_id: Text, has_used_id: Text }

fn value_of(query: Sql) -> Text { test_db.rows(query)[0][0] else panic("it isn't null") }

fn back_up() -> Backup {
  Backup {
    rows: tables.map(name => value_of("select coalesce(json_agg(saved), '[]') from {name} saved")),
    last_id: value_of("select last_value from cell_id_seq"),
    has_used_id: value_of("select is_called from cell_id_seq"),
  }
}

// Follows README.md's steps, but only takes the cells back, and not the accounts or the keys.
fn restore(backup: Backup) {
  var steps = List<Sql>()
  for name in tables { steps.push("alter table {name} disable trigger user") }
  steps.push("truncate cell cascade")
  for at, name in tables {
    steps.push("""
      insert into {name} select * from json_populate_recordset(null::{name}, {backup.rows[at]}::text::json)
      """)
  }

  steps.push("set constraints all immediate")
  for name in tables { steps.push("alter table {name} enable trigger user") }
  steps.push(
    "select setval('cell_id_seq', {backup.last_id}::text::int8, {backup.has_used_id}::text::bool)"
  )
  steps.push("update st_origin set is_copy = true")

  kill()
  with db.Pool = db.new_pool(), db.Db = test_db.of_scene() {
    db.transaction(tx => for step in steps { _ = tx.execute_and_count(db.unchecked(step)) })
  }

  start([])
}

// ## Cells' ids

fn new_id(name: Str) -> Int {
  add_cell(log_in("admin"), name, with_reach(400)).int_at("id")
}

test "an edit to a cell that a restore has undone gets 404, and changes no other cell" {
  with_cell(example_layout(), _ => {
    (welding, backup) = (controller_of(1), back_up())
    paint = new_id("Paint")

    restore(backup)
    grind = new_id("Grind")
    expect edit_cell(log_in("admin"), paint, 1, with_reach(205)).status() == 404
    expect grind != paint and receives(controller_of(grind), 1, with_reach(400))
    expect log_in("admin").get("/cells/1").text_at("name") == "Welding"
    expect receives(welding, 1, example_layout())

    restore(backup)
    expect not [paint, grind].has(new_id("Press"))
    expect log_in("admin").get("/cells/1").text_at("name") == "Welding"
    expect receives(welding, 1, example_layout())
  })
}

test "no id is used again if the clock is behind the backup's ids" {
  with_server(() => {
    restore(back_up())
    (welding, backup) = (new_id("Welding"), back_up())
    paint = new_id("Paint")

    move_clock(-24h)
    restore(backup)
    expect new_id("Grind") < welding < paint
  })
}

type IdStep = add_cell | back_up | restore(pick: u8) | move_clock(days: i8)
type IdSteps = List<IdStep> where it.size <= 10

test "whichever backups are restored, and whatever the clock says, an id only ever means one cell" (
  steps: IdSteps,
) {
  set_time_limit(5m)
  with_server(() => {
    // The name that each id was ever given for, and the ids that are there now.
    var names = Map<Int, Text>(), present = List<Int>()
    var backups: List<(Backup, List<Int>)> = [(back_up(), [])]
    for at, step in [IdStep.add_cell] + steps + [IdStep.add_cell, :restore(0), :add_cell] {
      match step {
        :add_cell => {
          id = new_id("Cell {at}")
          expect not names.has(id) and 1 <= id < 1 << 53
          names[id] = "Cell {at}"
          present.push(id)
        }
        :back_up => backups.push((back_up(), copy present))
        :restore(pick) => {
          (backup, ids) = backups[backups.size - 1 - Int(pick) % backups.size]
          restore(backup)
          present = copy ids
        }
        :move_clock(days) => move_clock(24h * Int(days))
      }
    }

    engineer = log_in("admin")
    for id, name in names {
      cell = engineer.get("/cells/{id}")
      expect if present.has(id) { cell.text_at("name") == name } else { cell.status() == 404 }
    }
  })
}

// ## Revisions' numbers

test "after a restore, a controller can tell that a used number has other zones" {
  with_cell(engineer => {
    (controller, backup) = (controller_of(1), back_up())
    expect edit_cell(engineer, 1, 1, roomy_layout(1)).int_at("revision") == 2
    held = pulled_hash(controller)

    restore(backup)
    expect edit_cell(log_in("admin"), 1, 1, roomy_layout(2)).int_at("revision") == 2
    expect pulled_hash(controller) != held
  })
}

test "after a restore, nothing that's based on a lost revision's hash takes effect" {
  with_team(team => {
    backup = back_up()
    expect edit_cell(team.bob, 1, 1, with_reach(205)).int_at("revision") == 2
    seen = current_hash(team.bob)

    restore(backup)
    (ann, bob) = (log_in("ann"), log_in("bob"))
    expect edit_cell(ann, 1, 1, with_reach(400)).int_at("revision") == 2

    before = stored_rows()
    for kind in Kind.all { expect says_to_read_again(kind.send(bob, 2, seen)) }
    expect stored_rows() == before and receives(team.controller, 2, with_reach(400))

    reverted = revert(bob, 1, 1, based_on: 2, hash: current_hash(bob))
    expect reverted.status() == 201
    expect reverted.body == `{"id":1,"revision":3,"margins":{"slowdown_mm":800,"stop_mm":275}}`
  })
}

// Ann saves one of two layouts, so that one often comes back, under its old number or another.
type SightStep = ann_saves(is_long: Bool) | bob_reads | bob_sends(Kind) | restore
type SightSteps = List<SightStep> where it.size <= 8

test "whatever a restore undoes, a request with a hash only takes effect on what its sender saw" (
  steps: SightSteps,
  last: Kind,
) {
  set_time_limit(5m)
  with_team(team => {
    backup = back_up()
    expect edit_cell(team.ann, 1, 1, with_reach(205)).status() == 201
    var ann = log_in("ann"), bob = log_in("bob"), seen = team.bob.get("/cells/1")
    for step in [SightStep.restore, :ann_saves(true)] + steps + [SightStep.bob_sends(last)] {
      cell = ann.get("/cells/1")
      is_commissioned = cell.json_at("is_commissioned") == "true"
      match step {
        :ann_saves(is_long) => if not is_commissioned {
          layout = with_reach(if is_long { 400 } else { 205 })
          expect edit_cell(ann, 1, cell.int_at("revision"), layout).status() == 201
        }
        :bob_reads => seen = bob.get("/cells/1")
        :bob_sends(kind) => {
          before = stored_rows()
          reply = kind.send(bob, seen.int_at("revision"), seen.text_at("layout_hash"))
          is_as_seen =
            ["revision", "layout"].all(field => cell.json_at(field) == seen.json_at(field))
          if is_as_seen and not (is_commissioned and kind is (:direct | :revert)) {
            expect verdict(reply) == kind.if_accepted
          } else {
            expect reply.status() == 409 and stored_rows() == before
          }
        }
        :restore => {
          restore(backup)
          (ann, bob) = (log_in("ann"), log_in("bob"))
        }
      }
    }
  })
}
