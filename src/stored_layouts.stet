// Reads a revision's layout. Another program may have stored one that the server can't read, and a
// revision is never changed, so each caller has to choose between carrying on and failing.
import json
import sql { Row }
import server/db { Tx }
import server/http { SignedIn }
import ./access
import ./layout { Layout }
import ./margin { Length }

// ## For callers that carry on without it

pub type StoredLayout = readable(Layout) | unreadable

// Returns none if there's no such revision.
pub fn of_revision(
  edit tx: Tx,
  engineer: SignedIn<Text>,
  cell_id: Int,
  number: Int,
) -> StoredLayout? {
  decode(try tx.one<Text>("""
    select layout from {access.revisions(engineer)} where cell_id = {cell_id} and number = {number}
    """))
}

// Returns none if there's no such cell.
pub fn of_latest(edit tx: Tx, engineer: SignedIn<Text>, cell_id: Int) -> StoredLayout? {
  decode(try tx.one<Text>("""
    select layout
    from {access.cells(engineer)} join {access.revisions(engineer)} on cell_id = cell.id and number = cell.revision
    where cell.id = {cell_id}
    """))
}

fn decode(stored: Str) -> StoredLayout {
  layout = json.try_decode<Layout>(stored) else return :unreadable
  :readable(layout)
}

// ## For callers that need it

// `floor_mm` is the floor that the revision was saved at.
pub data Content is Row { floor_mm: Length, layout: json.AsText<Layout> }

// Fails with 500 if the layout is unreadable. Returns none if there's no such revision.
pub fn read_or_fail(edit tx: Tx, engineer: SignedIn<Text>, cell_id: Int, number: Int) -> Content? {
  tx.one<Content>("""
    select floor_mm, layout from {access.revisions(engineer)} where cell_id = {cell_id} and number = {number}
    """)
}
