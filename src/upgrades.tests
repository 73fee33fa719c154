// Scenes of starting on cells that an older build saved.
import json
import server/test_db
import ./layout_hash
import ./samples { example_layout, floor_mm, roomy_layout, snug_layout, with_speeds }
import ./site {
  add_cell, controller_of, edit_cell, log_in, old_author, old_cell, pulled_hash, receives, restart,
  stored_numbers, with_upgraded_server,
}

with site

test "cells that would be refused today can still be read, pulled and edited" {
  cells = [
    ("Swapped", with_speeds(250, 2000)),
    ("Welding", snug_layout()),
    ("welding", roomy_layout(1)),
  ]
  with_upgraded_server([old_author] + cells.map(((name, layout)) => old_cell(name, layout)), () => {
    engineer = log_in("admin")
    for at, (name, layout) in cells {
      (id, controller) = (at + 1, controller_of(at + 1))
      cell = engineer.get("/cells/{id}")
      expect cell.text_at("name") == name and cell.json_at("layout") == json.encode(layout)
      expect receives(controller, 1, layout) and cell.json_at("is_commissioned") == "false"

      hash = layout_hash.of(layout)
      expect cell.text_at("layout_hash") == hash and pulled_hash(controller) == hash
      expect engineer.get("/cells/{id}/revisions/1").text_at("layout_hash") == hash

      // A stale edit loads the revision that's in its way.
      expect edit_cell(engineer, id, 0, example_layout()).text_at("code") == "stale"
      expect edit_cell(engineer, id, 1, example_layout()).status() == 201
      expect receives(controller, 2, example_layout())
      expect engineer.get("/cells/{id}/revisions/1").json_at("layout") == json.encode(layout)
      expect engineer.get("/cells/{id}/revisions/2").contains(`"changes"`)
    }

    for name in ["Welding", "welding", "WELDING ", "swapped"] {
      expect add_cell(engineer, name, example_layout()).text_at("code") == "name_taken"
    }
  })
}

test "an upgrade stores the first floor that it's given, and leaves each revision as it was" {
  with_upgraded_server(
    [old_author, old_cell("Welding", snug_layout()), old_cell("welding", snug_layout())],
    () => {
      restart(["MARGIN_FLOOR_MM=10"])
      expect log_in("admin").get("/cells/1").int_at("floor_mm") == floor_mm

      // The rows were added an hour before the scene.
      kept = test_db.rows("""
        select cell_id from revision
        where (number, author_id, note, floor_mm) = (1, 'old', '', 100)
          and made_at < now() - interval '59 minutes' and layout = {json.encode(snug_layout())}::text::jsonb
        """)
      expect kept.size == 2 and stored_numbers() == ["1", "1"]
    },
  )
}
