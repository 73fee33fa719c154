// Saves cells and their revisions. Nothing else writes to those tables.
//
// Each kind of change has a record of the rows that it locks, such as `EditRows`. A method on that
// record has the rule, and a function beside it loads the rows, calls the method and saves them.
part locked_rows, sign_off

import error
import json
import sql { Row }
import server/db { Tx }
import server/db_group { Groups }
import server/http { SignedIn }
import server/row
import ./access
import ./base { Base, BaseCheck, RevisionNumber }
import ./edits { Edit }
import ./layout { Layout, Margins, Shortfalls }
import ./layout_hash
import ./margin { Length }
import ./refusals { ChangeRefusal, DecisionRefusal }

data Cell is Row { revision: Int }

// `number` is also part of the row's key. db_group reads the row back by its key after saving, and
// rolls back unless it gets this record, so a revision can't be stored under any other number.
type Revision is Row {
  number: Int,
  author_id: Text,
  note: Text,
  floor_mm: Length,
  layout: json.AsText<Layout>,
  reverted_to: Int? = none,
}
  // No code can make a revision to save unless it holds at the floor that is saved with it.
  claim layout.holds(@layout.value, @floor_mm)

// The rows that an edit locks and saves together: the cell's own, its commissioning, and that of
// the revision after `based_on`. The earlier revisions aren't loaded, so an edit can't touch them.
data EditRows { cell: Cell? = none, commissioning: Commissioning? = none, next: Revision? = none }

// Returns the new revision's number.
fn EditRows.accept(edit self, seen: BaseCheck, change: Edit, floor: Length) -> Int {
  // An edit is accepted exactly if the cell isn't commissioned, the edit starts from the current
  // revision, and its layout holds.
  claim succeeds
    == ((old self).commissioning is none
      and (old self).cell?.revision == seen.base.revision
      and seen.hash_matches()
      and layout.holds(change.layout, floor))

  claim if fails { identical(self, old self) }
  claim @commissioning == old @commissioning

  // A refusal gives the true reason.
  claim if fails ChangeRefusal.no_such_cell { @cell is none }
  claim (fails ChangeRefusal.needs_sign_off) == (@cell is not none and @commissioning is not none)
  claim if fails ChangeRefusal.stale(latest) {
    @cell?.revision == latest and latest != seen.base.revision
  }

  claim if fails ChangeRefusal.stale_hash { not seen.hash_matches() }
  claim if fails ChangeRefusal.falls_short(found) {
    not layout.holds(change.layout, floor) and layout.explains(found, change.layout, floor)
  }

  // The number goes up by one, and the new revision has that number and the whole edit.
  claim if succeeds {
    result == seen.base.revision + 1 and @cell?.revision == result
  }

  claim if succeeds {
    @next is some(saved)
      and saved.number == result
      and saved.layout.value == change.layout
      and saved.floor_mm == floor
      and saved.author_id == change.author.id
      and saved.note == change.note
      and saved.reverted_to == change.reverted_to
  }

  latest = @cell?.revision else fail ChangeRefusal.no_such_cell
  if @commissioning is not none { fail ChangeRefusal.needs_sign_off }
  seen.refuse_if_stale(latest)
  check_holds(change.layout, floor)

  number = latest + 1
  @cell = Cell { revision: number }
  @next = Revision {
    number,
    author_id: change.author.id,
    note: change.note,
    floor_mm: floor,
    layout: json.AsText(change.layout),
    reverted_to: change.reverted_to,
  }

  number
}

fn check_holds(layout: Layout, floor: Length) {
  shortfalls = layout.shortfalls(floor)
  if not shortfalls.is_empty() { fail ChangeRefusal.falls_short(shortfalls) }
}

// Saves the edit as the cell's next revision, and returns that revision's number.
pub fn revise(edit tx: Tx, cell_id: Int, base: Base, change: Edit, floor: Length) -> Int {
  claim if succeeds {
    result == base.revision + 1 and layout.holds(change.layout, floor)
  }

  // Swapping the speeds can't have shrunk the outer gap. This isn't a claim of `Revision`, which
  // also has to read rows that were saved with swapped speeds.
  claim if succeeds { layout.is_clear_at_either_speed(change.layout, floor) }

  // It has no shortcut: it only reports what came of the locked update.
  claim if succeeds {
    db_group.update_several returned _ and EditRows.accept returned result
  }

  claim if fails { Base.look_up failed _ or db_group.update_several failed _ }

  claim before EditRows.accept(_, found, checked, checked_at) {
    identical(checked, change)
      and Base.look_up(base, _, _, cell_id) returned found
      and checked_at == floor
  }

  // The only rows that it names are this cell's, and this cell's revision with that number.
  claim before db_group.key(values) {
    values == ["{cell_id}"] or values == ["{cell_id}", "{base.revision + 1}"]
  }

  seen = base.look_up(edit tx, change.author, cell_id)
  (number, _) = db_group.update_several(
    edit tx,
    EditRows {},
    (rows, groups) => {
      lock_cell(edit groups, edit rows.cell, cell_id)
      lock_commissioning(edit groups, edit rows.commissioning, cell_id)
      lock_revision(edit groups, edit rows.next, cell_id, base.revision + 1)
    },
    rows => rows.accept(seen, change, floor),
  )

  number
}

// Adds a cell at revision 0, and returns its id. The transaction can't commit until `revise` has
// given the cell its first revision. A unique index decides which names look alike.
pub fn add_cell(edit tx: Tx, engineer: SignedIn<Text>, name: Str) -> Int {
  tx.execute_one<Int>("""
    insert into {access.writable_cells(engineer)} (name, revision) values ({name}, 0)
    on conflict do nothing returning id
    """)
    else fail error.conflict("Another cell has that name.", code: "name_taken")
}

// `floor_mm` is the site's floor now, and not the one that the revision was saved at.
pub data Current is Row {
  id: Int,
  name: Text,
  revision: Int,
  layout: json.AsText<Layout>,
  floor_mm: Length,
}

// Reads the one cell in `cell` with its current layout, or fails with 404. The number and the
// layout come from the same row, so they can't belong to different revisions.
pub fn current(cell: sql.Rows<access.Cells>, revisions: sql.Rows<access.Revisions>) -> Current {
  claim succeeds == any db.one<Current> returned row { row is not none }
  claim if succeeds {
    any db.one<Current> returned row { row == result }
  }

  error.found(db.one<Current>("""
    select revision.cell_id as id, cell.name, revision.number as revision, revision.layout,
      (select site.floor_mm from {access.site()}) as floor_mm
    from {cell} join {revisions} on revision.cell_id = cell.id and revision.number = cell.revision
    """))
}
