// The one route that a controller's key opens.
import json { Json }
import server/http { SignedIn }
import server/verbs { Verbs }
import ./access
import ./layout { Layout }
import ./refusals
import ./registry
import ./site_floor

pub fn add_routes(edit router: http.Router<Text>) {
  router.with(http.Options { caller_kinds: ["device"] }, group => {
    group.read("GET /controller/zones", pull)
  })
}

data Delivery is Json { cell_id: Int, cell_name: Text, revision: Int, layout: Layout }

// The key says which cell this is, so a controller has no way to ask for another's.
fn pull(controller: SignedIn<Text>) -> Delivery {
  claim if succeeds {
    any site_floor.mm returned floor { layout.holds(result.layout, floor) }
  }

  (own_cell, own_revisions) = access.rows_of_controller(controller)
  cell = registry.current(own_cell, own_revisions)

  // It held when it was saved, but the floor may have been raised since.
  shortfalls = cell.layout.value.shortfalls(site_floor.mm())
  if not shortfalls.is_empty() { fail refusals.of_pull(shortfalls) }

  Delivery {
    cell_id: cell.id,
    cell_name: cell.name,
    revision: cell.revision,
    layout: cell.layout.value,
  }
}
