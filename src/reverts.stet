// The route that takes a cell back to an earlier layout, by saving that as its next revision.
import error
import server/db { Tx }
import server/http { Created, SignedIn }
import server/verbs { Verbs }
import ./access
import ./base { Base }
import ./bodies { RevertBody }
import ./edits { Edit }
import ./refusals { ChangeRefusal }
import ./registry
import ./saving { Saved }
import ./stored_layouts

pub fn add_routes(edit router: http.Router<Text>) {
  router.with(http.Options { max_body: bodies.max_bytes }, group => {
    group.change("POST /cells/:id/revisions/:number/revert", revert_cell)
  })
}

// An old layout has to pass all of an edit's checks again. Since it was accepted, the cell may have
// been commissioned, the floor raised, or swapped speeds ruled out.
fn revert_cell(
  engineer: SignedIn<Text>,
  edit tx: Tx,
  id: Int,
  number: Int,
  body: RevertBody,
) -> Created<Saved> {
  // It saves the layout that it read for this cell and number, with its caller and their note.
  claim before registry.revise(_, cell_id, base, change, _) {
    cell_id == id
      and base.revision == body.based_on
      and base.hash == body.based_on_hash
      and change.author.id == engineer.id
      and change.note == body.note
      and change.reverted_to == number
      and any stored_layouts.read_or_fail(_, _, read_cell, read_number) returned found {
        read_cell == id and read_number == number and found?.layout.value == change.layout
      }
  }

  claim succeeds == (registry.revise returned _)
  claim if succeeds {
    result.value.id == id and result.value.revision == body.based_on + 1
  }

  // It's only refused for its numbers or its hash, for a layout that can't be read, or as an edit
  // would be.
  claim if fails {
    latest_revision failed _
      or any latest_revision returned current {
        number < 1 or number > current or body.based_on != current
      }
      or Base.look_up failed _
      or any Base.look_up returned found {
        found.base.hash == body.based_on_hash and not found.hash_matches()
      }
      or stored_layouts.read_or_fail failed _
      or stored_layouts.read_or_fail returned none
      or Edit.new failed _
      or saving.save_edit failed _
  }

  // The harms: a revision that's replaced unseen, and a revert to one that doesn't exist yet.
  claim if succeeds {
    latest_revision(_, _, id) returned body.based_on and number < result.value.revision
  }

  // These refusals come before an edit's. Saving checks the base again, under the cell's lock.
  latest = latest_revision(edit tx, engineer, id)
  if not 1 <= number <= latest { fail error.not_found() }
  base = body.base()
  base.look_up(edit tx, engineer, id).refuse_if_stale(latest) catch ChangeRefusal(refusal) {
    fail refusals.of_change(refusal)
  }

  layout = error.found(stored_layouts.read_or_fail(edit tx, engineer, id, number)).layout.value
  saving.save_edit(edit tx, id, base, Edit(engineer, layout, body.note, reverted_to: number))
}

fn latest_revision(edit tx: Tx, engineer: SignedIn<Text>, id: Int) -> Int {
  error.found(tx.one<Int>("select revision from {access.cells(engineer)} where id = {id}"))
}
