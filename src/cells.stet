// The routes for a site's cells.
import json { Json }
import sql { Row }
import server/db { Page }
import server/http { SignedIn }
import server/owned
import server/verbs { Verbs }
import ./access

pub fn add_routes(edit router: http.Router<Text>) { router.read("GET /cells", list_cells) }

data CellSummary is Json, Row { id: Int, name: Text, revision: Int }

fn list_cells(engineer: SignedIn<Text>, paging: owned.Wanted<100>) -> Page<CellSummary> {
  db.page<CellSummary>(access.cells(engineer), "id", paging.page())
}
