// The route that takes a cell back to an earlier layout, by saving that as its next revision.
import error
import json { Json }
import server/db { Tx }
import server/http { Created, SignedIn }
import server/verbs { Verbs }
import ./access
import ./cells { Note, Saved }
import ./layout_hash { LayoutHash }
import ./refusals { ChangeRefusal }
import ./registry { Edit, RevisionNumber }
import ./stored_layouts

pub fn add_routes(edit router: http.Router<Text>) {
  router.with(http.Options { max_body: cells.max_edit_bytes }, group => {
    group.change("POST /cells/:id/revisions/:number/revert", revert_cell)
  })
}

data RevertBody { based_on: RevisionNumber, based_on_hash: LayoutHash?, note: Note = "" }
RevertBody is Json { null_is_none = false }

// An old layout has to pass all of an edit's checks again. Since it was accepted, the cell may have
// been commissioned, the floor raised, or swapped speeds ruled out.
fn revert_cell(
  engineer: SignedIn<Text>,
  edit tx: Tx,
  id: Int,
  number: Int,
  body: RevertBody,
) -> Created<Saved> {
  // It saves the layout that it read for this cell and number, with its caller and their note.
  claim before registry.revise(_, cell_id, change, _) {
    cell_id == id
      and change.based_on == body.based_on
      and change.based_on_hash == body.based_on_hash
      and change.author.id == engineer.id
      and change.note == body.note
      and change.reverted_to == number
      and any stored_layouts.read_or_fail(_, _, read_cell, read_number) returned found {
        read_cell == id and read_number == number and found?.layout.value == change.layout
      }
  }

  claim succeeds == (registry.revise returned _)
  claim if succeeds {
    result.value.id == id and result.value.revision == body.based_on + 1
  }

  // It's only refused for its numbers or its hash, for a layout that can't be read, or as an edit
  // would be.
  claim if fails {
    latest_revision failed _
      or any latest_revision returned current {
        number < 1 or number > current or body.based_on != current
      }
      or registry.hash_to_compare failed _
      or any registry.hash_to_compare returned found {
        not registry.hash_matches(body.based_on_hash, found)
      }
      or stored_layouts.read_or_fail failed _
      or stored_layouts.read_or_fail returned none
      or cells.check_speeds failed _
      or cells.save failed _
  }

  // The harms: a revision that's replaced unseen, and a revert to one that doesn't exist yet.
  claim if succeeds {
    latest_revision(_, _, id) returned body.based_on and number < result.value.revision
  }

  // These refusals come before an edit's. `save` checks its base again, under the cell's lock.
  latest = latest_revision(edit tx, engineer, id)
  if not 1 <= number <= latest { fail error.not_found() }
  latest_hash = registry.hash_to_compare(edit tx, engineer, id, body.based_on_hash)
  registry.check_base(
    body.based_on, body.based_on_hash, latest, latest_hash,
  ) catch ChangeRefusal(refusal) {
    fail refusals.of_change(refusal)
  }

  layout = error.found(stored_layouts.read_or_fail(edit tx, engineer, id, number)).layout.value
  cells.check_speeds(layout)
  cells.save(edit tx, id, Edit {
    based_on: body.based_on,
    based_on_hash: body.based_on_hash,
    author: engineer,
    note: body.note,
    layout,
    reverted_to: number,
  })
}

fn latest_revision(edit tx: Tx, engineer: SignedIn<Text>, id: Int) -> Int {
  error.found(tx.one<Int>("select revision from {access.cells(engineer)} where id = {id}"))
}
