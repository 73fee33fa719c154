// Scenes of a controller pulling its zones.
import json
import tasks
import server/scenarios { anonymous }
import ./samples { roomy_layout, snug_layout, square }
import ./site {
  add_cell, controller_of, edit_cell, issue_key, password_of, receives, restart, with_cell,
}

with site

test "each controller gets its own cell's latest accepted revision" {
  with_cell(engineer => {
    _ = add_cell(engineer, "Painting", roomy_layout(9))
    (welding, painting) = (controller_of(1), controller_of(2))
    expect painting.get("/controller/zones").text_at("cell_name") == "Painting"

    expect edit_cell(engineer, 1, 1, roomy_layout(-1)).status() == 422
    expect receives(welding, 1, snug_layout())
    expect edit_cell(engineer, 1, 1, roomy_layout(1)).status() == 201
    expect receives(welding, 2, roomy_layout(1)) and receives(painting, 1, roomy_layout(9))
  })
}

test "a key does nothing else, and nothing else pulls zones" {
  with_cell(engineer => {
    controller = controller_of(1)
    expect edit_cell(controller, 1, 1, roomy_layout(1)).status() == 401
    expect add_cell(controller, "Painting", snug_layout()).status() == 401
    expect issue_key(controller, 1, password_of("admin")).status() == 401
    expect controller.get("/cells/1").status() == 401

    for other in [
      engineer,
      anonymous(),
      anonymous().with_header("authorization", "Bearer key_madeup"),
    ] {
      expect other.get("/controller/zones").status() == 401
    }
  })
}

test "once the floor is raised above a gap, the controller gets nothing until that is mended" {
  with_cell(engineer => {
    controller = controller_of(1)
    restart(["MARGIN_FLOOR_MM=300"])

    refused = controller.get("/controller/zones")
    expect refused.status() == 409 and refused.text_at("code") == "needs_revision"
    expect refused.int_at("shortfalls.stop.0.shortfall_mm") == 25
    expect engineer.get("/cells/1").json_at("shortfalls") == refused.json_at("shortfalls")
    expect engineer.get("/cells/1/revisions/1").int_at("floor_mm") == 100

    var mended = snug_layout()
    mended.zones.stop = [square("arm", 975)]
    expect edit_cell(engineer, 1, 1, mended).int_at("margins.stop_mm") == 300
    expect receives(controller, 2, mended)
  })
}

test "a controller that pulls during edits gets whole revisions, in order" {
  with_cell(engineer => {
    controller = controller_of(1)
    _ = tasks.map_index(3, task => {
      var latest = 1
      for round in 1..=5 {
        if task == 0 {
          expect edit_cell(engineer, 1, round, roomy_layout(round)).status() == 201
        } else {
          zones = controller.get("/controller/zones")
          expect zones.int_at("revision") >= latest
          latest = zones.int_at("revision")
          expect zones.json_at("layout") == json.encode(roomy_layout(latest - 1))
        }
      }
    })
  })
}
