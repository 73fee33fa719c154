// The last step of each route that adds a revision, and its reply.
import error
import json { Json }
import server/db { Tx }
import server/http { Created }
import ./base { Base }
import ./edits { Edit }
import ./layout { Margins }
import ./refusals { ChangeRefusal, DecisionRefusal }
import ./registry { Approval }
import ./site_floor

pub data Saved is Json { id: Int, revision: Int, margins: Margins }

pub fn save_edit(edit tx: Tx, id: Int, base: Base, change: Edit) -> Created<Saved> {
  floor = site_floor.mm(edit tx)
  revision = registry.revise(edit tx, id, base, change, floor) catch ChangeRefusal(refusal) {
    fail refusals.of_change(refusal)
  }

  Created(Saved { id, revision, margins: change.layout.parameters.margins(floor) })
}

pub fn save_approval(edit tx: Tx, id: Int, number: Int, approval: Approval) -> Saved {
  floor = site_floor.mm(edit tx)
  approved = registry.approve(edit tx, id, number, approval, floor) catch e {
    match e {
      DecisionRefusal(refusal) => fail refusals.of_decision(refusal)
      ChangeRefusal(refusal) => fail refusals.of_change(refusal)
      error.Error(other) => fail other
    }
  }

  Saved { id, revision: approved.revision, margins: approved.margins }
}
