// Saves cells and their revisions. Nothing else writes to those tables.
part sign_off

import error
import json
import sql { Row }
import server/db { Tx }
import server/db_group
import server/http { SignedIn }
import server/row
import ./access
import ./layout { Layout, Margins, Shortfalls }
import ./layout_hash { LayoutHash }
import ./margin { Length }
import ./refusals { ChangeRefusal, DecisionRefusal }
import ./stored_layouts

// There's always room for the next one.
pub type RevisionNumber = Int where 0 <= it < Int.max_value()

// `based_on` is the revision that the engineer started from, or 0 for a cell's first. Only
// signing in makes a `SignedIn`, so no route can name another `author` than its caller.
pub data Edit {
  based_on: RevisionNumber,
  based_on_hash: LayoutHash?,  // That revision's, if the engineer gave it.
  author: SignedIn<Text>,
  note: Text,
  layout: Layout,
  reverted_to: Int? = none,  // The revision that a revert took the layout from.
}

// A restore can give a used number to another layout, so a request may also name the hash.
pub spec fn hash_matches(based_on_hash: LayoutHash?, latest_hash: Text?) -> Bool {
  if based_on_hash is some(seen) { latest_hash is some(found) and found == seen } else { true }
}

// Refuses a request that isn't based on the cell's latest revision. A wrong hash comes first, since
// its sender mustn't be told just to use another number.
pub fn check_base(based_on: Int, based_on_hash: LayoutHash?, latest: Int, latest_hash: Text?) {
  claim succeeds == (based_on == latest and hash_matches(based_on_hash, latest_hash))
  claim (fails ChangeRefusal.stale_hash) == not hash_matches(based_on_hash, latest_hash)

  if based_on_hash is some(seen) and latest_hash != seen { fail ChangeRefusal.stale_hash }
  if latest != based_on { fail ChangeRefusal.stale(latest) }
}

// Returns the hash of the cell's latest revision, or none if that can't be read. It's also none if
// the request has no hash to compare, so that one without doesn't pay for reading a layout. The
// transaction is serializable, so this is the revision that it finds under the cell's lock.
pub fn hash_to_compare(
  edit tx: Tx,
  engineer: SignedIn<Text>,
  cell_id: Int,
  based_on_hash: LayoutHash?,
) -> Text? {
  if based_on_hash is none { return none }
  stored = try stored_layouts.of_latest(edit tx, engineer, cell_id)
  :readable(layout) = stored else return none
  layout_hash.of(layout)
}

data Cell is Row { revision: Int }

// `number` is also part of the row's key. db_group reads the row back by its key after saving, and
// rolls back unless it gets this record, so a revision can't be stored under any other number.
type Revision is Row {
  number: Int,
  author_id: Text,
  note: Text,
  floor_mm: Length,
  layout: json.AsText<Layout>,
  reverted_to: Int? = none,
}
  // No code can make a revision to save unless it holds at the floor that is saved with it.
  claim layout.holds(@layout.value, @floor_mm)

// The rows that an edit locks and saves together: the cell's own, its commissioning, and that of
// the revision after `based_on`. The earlier revisions aren't loaded, so an edit can't touch them.
data EditRows { cell: Cell? = none, commissioning: Commissioning? = none, next: Revision? = none }

// Returns the new revision's number.
fn EditRows.accept(edit self, change: Edit, latest_hash: Text?, floor: Length) -> Int {
  // An edit is accepted exactly if the cell isn't commissioned, the edit starts from the current
  // revision, and its layout holds.
  claim succeeds
    == ((old self).commissioning is none
      and (old self).cell?.revision == change.based_on
      and hash_matches(change.based_on_hash, latest_hash)
      and layout.holds(change.layout, floor))

  claim if fails { identical(self, old self) }
  claim @commissioning == old @commissioning

  // A refusal gives the true reason.
  claim if fails ChangeRefusal.no_such_cell { @cell is none }
  claim (fails ChangeRefusal.needs_sign_off) == (@cell is not none and @commissioning is not none)
  claim if fails ChangeRefusal.stale(latest) {
    @cell?.revision == latest and latest != change.based_on
  }

  claim if fails ChangeRefusal.stale_hash { not hash_matches(change.based_on_hash, latest_hash) }
  claim if fails ChangeRefusal.falls_short(found) {
    not layout.holds(change.layout, floor) and layout.explains(found, change.layout, floor)
  }

  // The number goes up by one, and the new revision has that number and the whole edit.
  claim if succeeds { result == change.based_on + 1 and @cell?.revision == result }
  claim if succeeds {
    @next is some(saved)
      and saved.number == result
      and saved.layout.value == change.layout
      and saved.floor_mm == floor
      and saved.author_id == change.author.id
      and saved.note == change.note
      and saved.reverted_to == change.reverted_to
  }

  latest = @cell?.revision else fail ChangeRefusal.no_such_cell
  if @commissioning is not none { fail ChangeRefusal.needs_sign_off }
  check_base(change.based_on, change.based_on_hash, latest, latest_hash)
  check_holds(change.layout, floor)

  number = latest + 1
  @cell = Cell { revision: number }
  @next = Revision {
    number,
    author_id: change.author.id,
    note: change.note,
    floor_mm: floor,
    layout: json.AsText(change.layout),
    reverted_to: change.reverted_to,
  }

  number
}

fn check_holds(layout: Layout, floor: Length) {
  shortfalls = layout.shortfalls(floor)
  if not shortfalls.is_empty() { fail ChangeRefusal.falls_short(shortfalls) }
}

fn cell_table(edit cell: Cell?, edit tables: db_group.Tables) { tables.row("cell (id)", edit cell) }

fn revision_table(edit revision: Revision?, edit tables: db_group.Tables) {
  tables.lock_by(["cell_id"])
  tables.row("revision (cell_id, number)", edit revision)
}

// Saves the edit as the cell's next revision, and returns that revision's number.
pub fn revise(edit tx: Tx, cell_id: Int, change: Edit, floor: Length) -> Int {
  proved require not change.layout.parameters.has_swapped_speeds()

  claim if succeeds {
    result == change.based_on + 1 and layout.holds(change.layout, floor)
  }

  // Swapping the speeds can't have shrunk the outer gap. This isn't a claim of `Revision`, which
  // also has to read rows that were saved with swapped speeds.
  claim if succeeds { layout.is_clear_at_either_speed(change.layout, floor) }

  // It has no shortcut: it only reports what came of the locked update.
  claim if succeeds {
    db_group.update_several returned _ and EditRows.accept returned result
  }

  claim if fails { hash_to_compare failed _ or db_group.update_several failed _ }

  claim before EditRows.accept(_, checked, found_hash, checked_at) {
    identical(checked, change)
      and hash_to_compare(_, _, cell_id, change.based_on_hash) returned found_hash
      and checked_at == floor
  }

  // The only rows that it names are this cell's, and this cell's revision with that number.
  claim before db_group.key(values) {
    values == ["{cell_id}"] or values == ["{cell_id}", "{change.based_on + 1}"]
  }

  latest_hash = hash_to_compare(edit tx, change.author, cell_id, change.based_on_hash)
  (number, _) = db_group.update_several(
    edit tx,
    EditRows {},
    (rows, groups) => {
      cell_key = db_group.key(["{cell_id}"])
      next_key = db_group.key(["{cell_id}", "{change.based_on + 1}"])
      groups.add(cell_key, edit rows.cell, cell_table, _ => true)
      groups.add(cell_key, edit rows.commissioning, commissioning_table, _ => true)
      groups.add(next_key, edit rows.next, revision_table, _ => true)
    },
    rows => rows.accept(change, latest_hash, floor),
  )

  number
}

// Adds a cell at revision 0, and returns its id. The transaction can't commit until `revise` has
// given the cell its first revision. A unique index decides which names look alike.
pub fn add_cell(edit tx: Tx, engineer: SignedIn<Text>, name: Str) -> Int {
  tx.execute_one<Int>("""
    insert into {access.writable_cells(engineer)} (name, revision) values ({name}, 0)
    on conflict do nothing returning id
    """)
    else fail error.conflict("Another cell has that name.", code: "name_taken")
}

// `floor_mm` is the site's floor now, and not the one that the revision was saved at.
pub data Current is Row {
  id: Int,
  name: Text,
  revision: Int,
  layout: json.AsText<Layout>,
  floor_mm: Length,
}

// Reads the one cell in `cell` with its current layout, or fails with 404. The number and the
// layout come from the same row, so they can't belong to different revisions.
pub fn current(cell: sql.Rows<access.Cells>, revisions: sql.Rows<access.Revisions>) -> Current {
  claim succeeds == any db.one<Current> returned row { row is not none }
  claim if succeeds {
    any db.one<Current> returned row { row == result }
  }

  error.found(db.one<Current>("""
    select revision.cell_id as id, cell.name, revision.number as revision, revision.layout,
      (select site.floor_mm from {access.site()}) as floor_mm
    from {cell} join {revisions} on revision.cell_id = cell.id and revision.number = cell.revision
    """))
}
