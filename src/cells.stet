// The routes for a site's cells.
import json { Json }
import sql { Row }
import server/db { Page, Tx }
import server/http { Created, SignedIn }
import server/owned
import server/verbs { Verbs }
import ./access
import ./base
import ./bodies { CommissioningBody, EditBody }
import ./edits { Edit }
import ./layout { Layout, Margins, Shortfalls }
import ./layout_hash
import ./refusals { ChangeRefusal }
import ./registry
import ./saving { Saved }
import ./stored_text { Note, StoredName }

pub fn add_routes(edit router: http.Router<Text>) {
  router.read("GET /cells", list_cells)
  router.read("GET /cells/:id", show_cell)
  router.change("POST /cells/:id/commission", commission)

  router.with(http.Options { max_body: bodies.max_bytes }, group => {
    group.change("POST /cells", add_cell)
    group.change("POST /cells/:id/revisions", edit_cell)
  })
}

data CellSummary is Json, Row {
  id: Int,
  name: Text,
  revision: Int,
  is_commissioned: Bool,
  open_proposals: Int,
}

fn list_cells(engineer: SignedIn<Text>, paging: owned.Wanted<100>) -> Page<CellSummary> {
  summaries: sql.Rows<CellSummary> = """
    select id, name, revision,
      exists (select 1 from {access.commissionings(engineer)} where cell_id = cell.id) as is_commissioned,
      (select count(*) from {access.proposals(engineer)}
        where cell_id = cell.id and based_on = cell.revision and not exists (
          select 1 from {access.decisions(engineer)}
          where decision.cell_id = proposal.cell_id and decision.proposal = proposal.number)
      ) as open_proposals
    from {access.cells(engineer)}
    """
  db.page<CellSummary>(summaries, "id", paging.page())
}

data Commissioning is Row { name: Text, made_at: Moment, revision: Int }

// One that was made since the cell was read at `revision`, and at a later one, is left out.
fn commissioning_of(engineer: SignedIn<Text>, id: Int, revision: Int) -> Commissioning? {
  db.one<Commissioning>("""
    select engineer.name, made_at, revision
    from {access.commissionings(engineer)} join {access.engineer_names(engineer)} engineer on engineer.id = engineer_id
    where cell_id = {id} and revision <= {revision}
    """)
}

// `margins` and `shortfalls` go by today's floor. There are no shortfalls unless that has been
// raised since the revision was saved.
data CellView is Json {
  id: Int,
  name: Text,
  revision: Int,
  layout: Layout,
  layout_hash: Text,
  floor_mm: Int,
  margins: Margins,
  shortfalls: Shortfalls,
  is_commissioned: Bool,
  commissioned_by: Text?,
  commissioned_at: Moment?,
  commissioned_revision: Int?,
}

fn show_cell(engineer: SignedIn<Text>, id: Int) -> CellView {
  cell = registry.current(access.cells(engineer).where("id = {id}"), access.revisions(engineer))
  (layout, floor) = (cell.layout.value, cell.floor_mm)
  commissioning = commissioning_of(engineer, id, cell.revision)
  CellView {
    id,
    name: cell.name,
    revision: cell.revision,
    layout,
    layout_hash: layout_hash.of(layout),
    floor_mm: floor,
    margins: layout.parameters.margins(floor),
    shortfalls: layout.shortfalls(floor),
    is_commissioned: commissioning is not none,
    commissioned_by: commissioning?.name,
    commissioned_at: commissioning?.made_at,
    commissioned_revision: commissioning?.revision,
  }
}

fn commission(engineer: SignedIn<Text>, edit tx: Tx, id: Int, body: CommissioningBody) {
  registry.commission(edit tx, id, body.base(), engineer) catch ChangeRefusal(refusal) {
    fail refusals.of_change(refusal)
  }
}

data NewCellBody is Json { name: StoredName, layout: Layout, note: Note = "" }

fn add_cell(engineer: SignedIn<Text>, edit tx: Tx, body: NewCellBody) -> Created<Saved> {
  claim before registry.revise(_, cell_id, base, change, _) {
    registry.add_cell(_, _, body.name) returned cell_id
      and base.revision == 0
      and change.layout == body.layout
      and change.note == body.note
      and change.reverted_to is none
  }

  claim if succeeds {
    registry.revise(_, result.value.id, _, _) returned 1 and result.value.revision == 1
  }

  change = Edit(engineer, body.layout, body.note)
  id = registry.add_cell(edit tx, engineer, body.name)
  saving.save_edit(edit tx, id, base.of_new_cell, change)
}

fn edit_cell(engineer: SignedIn<Text>, edit tx: Tx, id: Int, body: EditBody) -> Created<Saved> {
  // It saves what was sent, to the cell that was named, and only says so if that worked.
  claim before registry.revise(_, cell_id, base, change, _) {
    cell_id == id
      and base.revision == body.based_on
      and base.hash == body.based_on_hash
      and change.layout == body.layout
      and change.note == body.note
      and change.reverted_to is none
  }

  claim succeeds == (registry.revise returned _)
  claim if succeeds {
    result.value.id == id and result.value.revision == body.based_on + 1
  }

  saving.save_edit(edit tx, id, body.base(), Edit(engineer, body.layout, body.note))
}
