// The route that takes a cell back to an earlier layout, by saving that as its next revision.
import error
import json { Json }
import server/db { Tx }
import server/http { Created, SignedIn }
import server/verbs { Verbs }
import ./access
import ./cells { Note, Saved }
import ./history
import ./refusals
import ./registry { Edit, RevisionNumber }

pub fn add_routes(edit router: http.Router<Text>) {
  router.with(http.Options { max_body: cells.max_edit_bytes }, group => {
    group.change("POST /cells/:id/revisions/:number/revert", revert_cell)
  })
}

data Revert is Json { based_on: RevisionNumber, note: Note = "" }

// An old layout has to pass all of an edit's checks again. Since it was accepted, the cell may have
// been commissioned, the floor raised, or swapped speeds ruled out.
fn revert_cell(
  engineer: SignedIn<Text>,
  edit tx: Tx,
  id: Int,
  number: Int,
  form: Revert,
) -> Created<Saved> {
  // These refusals come before an edit's. `save` checks `based_on` again, under the cell's lock.
  latest = latest_revision(edit tx, engineer, id)
  if not 1 <= number <= latest { fail error.not_found() }
  if form.based_on != latest { fail refusals.of_edit(:stale(latest)) }

  layout = error.found(history.content(edit tx, engineer, id, number)).layout.value
  cells.check_speeds(layout)
  cells.save(edit tx, id, Edit {
    based_on: form.based_on,
    author: engineer,
    note: form.note,
    layout,
    reverted_to: number,
  })
}

fn latest_revision(edit tx: Tx, engineer: SignedIn<Text>, id: Int) -> Int {
  error.found(tx.one<Int>("select revision from {access.cells(engineer)} where id = {id}"))
}
