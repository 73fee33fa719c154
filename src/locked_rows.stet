// Tells db_group where each row is stored, so that it can lock it, load it and save it. All of a
// cell's rows share that cell's lock.
part of registry

fn lock_cell(edit groups: Groups, edit cell: Cell?, cell_id: Int) {
  add_row(edit groups, cell_key(cell_id), edit cell, (found, tables) => {
    tables.row("cell (id)", edit found)
  })
}

fn lock_commissioning(edit groups: Groups, edit commissioning: Commissioning?, cell_id: Int) {
  add_row(edit groups, cell_key(cell_id), edit commissioning, (found, tables) => {
    tables.lock_by(["cell_id"])
    tables.row("commissioning (cell_id)", edit found)
  })
}

fn lock_revision(edit groups: Groups, edit revision: Revision?, cell_id: Int, number: Int) {
  add_row(edit groups, numbered_key(cell_id, number), edit revision, (found, tables) => {
    tables.lock_by(["cell_id"])
    tables.row("revision (cell_id, number)", edit found)
  })
}

fn lock_proposal(edit groups: Groups, edit proposal: Proposal?, cell_id: Int, number: Int) {
  add_row(edit groups, numbered_key(cell_id, number), edit proposal, (found, tables) => {
    tables.lock_by(["cell_id"])
    tables.row("proposal (cell_id, number)", edit found)
  })
}

fn lock_decision(edit groups: Groups, edit decision: Decision?, cell_id: Int, proposal: Int) {
  add_row(edit groups, numbered_key(cell_id, proposal), edit decision, (found, tables) => {
    tables.lock_by(["cell_id"])
    tables.row("decision (cell_id, proposal)", edit found)
  })
}

fn cell_key(cell_id: Int) -> db_group.Key { db_group.key(["{cell_id}"]) }

fn numbered_key(cell_id: Int, number: Int) -> db_group.Key {
  db_group.key(["{cell_id}", "{number}"])
}

// Each row is a group of its own, so that a change doesn't load a cell's whole history.
fn add_row<R: Owned>(
  edit groups: Groups,
  key: db_group.Key,
  edit found: R,
  table: pure fn(edit R, edit db_group.Tables),
) {
  // db_group asks for a rule to test each group by, and a lone row needs none. Its own rules are
  // claims on its type, and those between rows are claims on the methods that change them.
  groups.add(key, edit found, table, _ => true)
}
