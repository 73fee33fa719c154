// The routes by which one engineer proposes a change to a cell, and another decides on it.
import json { Json }
import server/db { Tx }
import server/http { Created, SignedIn }
import server/row_ids
import server/verbs { Verbs }
import ./cells { NewRevision }
import ./layout { Margins }
import ./layout_hash
import ./refusals
import ./registry { Edit, Refusal }
import ./site_floor

pub fn add_routes(edit router: http.Router<Text>) {
  router.with(http.Options { max_body: cells.max_edit_bytes }, group => {
    group.change("POST /cells/:id/proposals", add_proposal)
  })
}

data Proposed is Json { proposal: Int, layout_hash: Text, margins: Margins }

// A proposal is never deleted, so a repeat may always show its hash.
Proposed is row_ids.Searchable { skip layout_hash }

fn add_proposal(
  engineer: SignedIn<Text>,
  edit tx: Tx,
  id: Int,
  new: NewRevision,
) -> Created<Proposed> {
  cells.check_speeds(new.layout)
  change = Edit { based_on: new.based_on, author: engineer, note: new.note, layout: new.layout }
  floor = site_floor.mm(edit tx)
  number = registry.propose(edit tx, id, change, floor) catch Refusal(refusal) {
    fail refusals.of_edit(refusal)
  }

  Created(Proposed {
    proposal: number,
    layout_hash: layout_hash.of(new.layout),
    margins: new.layout.parameters.margins(floor),
  })
}
