// Commissions cells. Each change takes the cell's lock, as an edit does, so they all take turns.
part of registry

// ## Commissioning

data Commissioning is Row { revision: Int, engineer_id: Text }

fn commissioning_table(edit commissioning: Commissioning?, edit tables: db_group.Tables) {
  tables.lock_by(["cell_id"])
  tables.row("commissioning (cell_id)", edit commissioning)
}

data CommissioningRows { cell: Cell? = none, commissioning: Commissioning? = none }

fn CommissioningRows.commission(edit self, engineer: SignedIn<Text>, based_on: Int) {
  latest = @cell?.revision else fail Refusal.no_such_cell
  if latest != based_on { fail Refusal.stale(latest) }
  if @commissioning is none {
    @commissioning = Commissioning { revision: latest, engineer_id: engineer.id }
  }
}

// From now on, the cell takes no direct edit.
pub fn commission(edit tx: Tx, cell_id: Int, engineer: SignedIn<Text>, based_on: Int) {
  _ = db_group.update_several(
    edit tx,
    CommissioningRows {},
    (rows, groups) => {
      cell_key = db_group.key(["{cell_id}"])
      groups.add(cell_key, edit rows.cell, cell_table, _ => true)
      groups.add(cell_key, edit rows.commissioning, commissioning_table, _ => true)
    },
    rows => rows.commission(engineer, based_on),
  )
}
