// The routes that show who changed a cell, and what they changed.
import error
import format
import json { Json }
import sql { Row }
import server/db { Page, Tx }
import server/http { SignedIn }
import server/owned
import server/verbs { Verbs }
import ./access
import ./changes { Changes }
import ./layout { Layout, Margins }
import ./layout_hash
import ./stored_layouts

pub fn add_routes(edit router: http.Router<Text>) {
  router.query("GET /cells/:id/revisions", list_revisions)
  router.query("GET /cells/:id/revisions/:number", show_revision)
}

data Entry is Json, Row {
  revision: Int,
  author_id: Text,
  author: Text,
  made_at: Moment,
  note: Text,
  approved_by: Text?,
  proposal: Int?,
  reverted_to: Int?,
}

fn entries(engineer: SignedIn<Text>, cell_id: Int) -> sql.Rows<Entry> {
  """
    select revision.number as revision, author_id, author.name as author, revision.made_at, note,
      approver.name as approved_by, decision.proposal, reverted_to
    from {access.revisions(engineer)}
      join {access.engineer_names(engineer)} author on author.id = author_id
      left join {access.decisions(engineer)}
        on decision.cell_id = revision.cell_id and decision.revision = revision.number
      left join {access.engineer_names(engineer)} approver on approver.id = decision.engineer_id
    where revision.cell_id = {cell_id}
    """
}

// The newest comes first.
fn list_revisions(
  engineer: SignedIn<Text>,
  edit tx: Tx,
  id: Int,
  paging: owned.Wanted<100>,
) -> Page<Entry> {
  access.check_cell_exists(edit tx, engineer, id)
  tx.page<Entry>(entries(engineer, id), "revision desc", paging.page())
}

// Returns none if the revision before can't be read. Another program may have stored that one, and
// it can never be mended, so it mustn't hide this one.
fn changes_in(
  edit tx: Tx,
  engineer: SignedIn<Text>,
  cell_id: Int,
  number: Int,
  layout: Layout,
) -> Changes? {
  match stored_layouts.of_revision(edit tx, engineer, cell_id, number - 1) {
    none => changes.between(none, layout)
    some(:readable(previous)) => changes.between(previous, layout)
    some(:unreadable) => none
  }
}

// `floor_mm` and `margins` are those that it was checked against when it was accepted.
data RevisionView is Json {
  entry: format.Flat<Entry>,
  layout: Layout,
  layout_hash: Text,
  floor_mm: Int,
  margins: Margins,
  changes: Changes?,
}

fn show_revision(engineer: SignedIn<Text>, edit tx: Tx, id: Int, number: Int) -> RevisionView {
  entry = error.found(
    tx.one<Entry>("select * from {entries(engineer, id)} entry where revision = {number}")
  )
  saved = error.found(stored_layouts.read_or_fail(edit tx, engineer, id, number))
  layout = saved.layout.value
  RevisionView {
    entry: format.Flat(entry),
    layout,
    layout_hash: layout_hash.of(layout),
    floor_mm: saved.floor_mm,
    margins: layout.parameters.margins(saved.floor_mm),
    changes: changes_in(edit tx, engineer, id, number, layout),
  }
}
