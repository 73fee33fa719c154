// The one route that a controller's key opens.
import json { Json }
import server/http { SignedIn }
import server/verbs { Verbs }
import ./access
import ./layout { Layout }
import ./layout_hash
import ./refusals
import ./registry

pub fn add_routes(edit router: http.Router<Text>) {
  router.with(http.Options { caller_kinds: ["device"] }, group => {
    group.read("GET /controller/zones", pull)
  })
}

data Delivery is Json {
  cell_id: Int,
  cell_name: Text,
  revision: Int,
  layout: Layout,
  layout_hash: Text,
}

// The key says which cell this is, so a controller has no way to ask for another's.
fn pull(controller: SignedIn<Text>) -> Delivery {
  claim if succeeds {
    any registry.current returned saved { layout.holds(result.layout, saved.floor_mm) }
  }

  // It reads once, among this controller's own rows, and the whole reply comes from that read.
  claim registry.current.calls.size <= 1
  claim before registry.current(cell, revisions) {
    any access.rows_of_controller(caller) returned own {
      identical(caller, controller) and identical(own, (cell, revisions))
    }
  }

  claim if succeeds {
    any registry.current returned saved {
      result.cell_id == saved.id
        and result.cell_name == saved.name
        and result.revision == saved.revision
        and result.layout == saved.layout.value
    }
  }

  claim if succeeds { layout_hash.of(result.layout) returned result.layout_hash }

  // A controller is only left without zones if they can't be read, or they don't hold.
  claim if fails {
    access.rows_of_controller failed _
      or registry.current failed _
      or any registry.current returned saved {
        not layout.holds(saved.layout.value, saved.floor_mm)
      }
  }

  claim before refusals.of_pull(found) {
    any registry.current returned saved {
      layout.explains(found, saved.layout.value, saved.floor_mm)
    }
  }

  (own_cell, own_revisions) = access.rows_of_controller(controller)
  cell = registry.current(own_cell, own_revisions)

  // It held when it was saved, but the floor may have been raised since.
  shortfalls = cell.layout.value.shortfalls(cell.floor_mm)
  if not shortfalls.is_empty() { fail refusals.of_pull(shortfalls) }

  Delivery {
    cell_id: cell.id,
    cell_name: cell.name,
    revision: cell.revision,
    layout: cell.layout.value,
    layout_hash: layout_hash.of(cell.layout.value),
  }
}
