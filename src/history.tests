// Scenes of reading a cell's revisions.
import json
import server/scenarios { wait }
import ./samples { roomy_layout, snug_layout, square, unreadable_json }
import ./site {
  add_cell, add_engineer, can_insert_json, controller_of, edit_cell, log_in, receives, with_cell,
}

with site

test "each revision says who changed what and when, even after they have left" {
  with_cell(admin => {
    ann_id = add_engineer(admin, "ann")
    wait(2h)
    var layout = snug_layout()
    layout.parameters.reach_mm = 150
    expect edit_cell(log_in("ann"), 1, 1, layout, note: "A shorter gripper").status() == 201
    expect admin.post("/engineers/{ann_id}/disable", "").status() == 204

    second = admin.get("/cells/1/revisions/2")
    expect second.text_at("author") == "ann" and second.text_at("author_id") == ann_id
    expect second.text_at("made_at").starts_with("2027-03-01T11:00")
    expect second.text_at("note") == "A shorter gripper" and second.int_at("margins.stop_mm") == 225
    expect second.json_at("changes")
      == `{"parameters":[{"name":"reach_mm","from":200,"to":150}],"boxes":[]}`

    first = admin.get("/cells/1/revisions/1")
    expect first.text_at("author") == "admin"
      and first.json_at("layout") == json.encode(snug_layout())
  })
}

test "a cell's revisions are listed newest first, a page at a time, and apart from another's" {
  with_cell(engineer => {
    expect add_cell(engineer, "Painting", roomy_layout(9)).int_at("revision") == 1
    for based_on in 1..=2 { _ = edit_cell(engineer, 1, based_on, roomy_layout(based_on)) }

    page = engineer.get("/cells/1/revisions?limit=2")
    expect page.int_at("items.0.revision") == 3 and page.int_at("items.1.revision") == 2
    rest = engineer.get("/cells/1/revisions?after={page.text_at("next")}")
    expect rest.int_at("items.size") == 1 and rest.int_at("items.0.revision") == 1

    expect engineer.get("/cells/2/revisions").int_at("items.size") == 1
    expect engineer.get("/cells/2/revisions/1").json_at("layout") == json.encode(roomy_layout(9))
    for path in ["3/revisions", "2/revisions/2", "1/revisions/0", "1/revisions/{Int.min_value()}"] {
      expect engineer.get("/cells/{path}").status() == 404
    }
  })
}

test "the revision that replaces an unreadable one can be shown" {
  with_cell(engineer => {
    expect can_insert_json([2], 2, unreadable_json())
    expect edit_cell(engineer, 1, 2, roomy_layout(1)).status() == 201

    shown = engineer.get("/cells/1/revisions/3")
    expect shown.status() == 200 and shown.json_at("layout") == json.encode(roomy_layout(1))
  })
}

test "however a stored layout is malformed, it's never delivered, and every good revision is shown" {
  good = json.encode(snug_layout())
  arm = json.encode(square("arm", 1000))
  malformed = each(
    good.replace(`"name":"arm",`, ""),
    good.replace(`"arm"`, each("null", "7", `" "`, json.quote("a".repeat(101)))),
    good.replace(arm, "{arm},{arm}"),
    good.replace(arm, List.filled_by(1001, n => json.encode(square("arm {n}", 1000))).join(",")),
  )

  with_cell(engineer => {
    controller = controller_of(1)
    expect can_insert_json([2], 2, malformed)
    expect controller.get("/controller/zones").status() == 500
    expect engineer.get("/cells").int_at("items.0.revision") == 2

    for based_on in 2..=3 {
      expect edit_cell(engineer, 1, based_on, roomy_layout(based_on)).status() == 201
      expect receives(controller, based_on + 1, roomy_layout(based_on))
    }

    expect engineer.get("/cells/1/revisions").int_at("items.size") == 4
    for (number, extra) in [(1, 0), (3, 2), (4, 3)] {
      shown = engineer.get("/cells/1/revisions/{number}")
      expect shown.status() == 200 and shown.json_at("layout") == json.encode(roomy_layout(extra))

      // Nobody can tell what revision 3 changed, and it mustn't seem to have added everything.
      expect shown.contains(`"changes"`) == (number != 3)
    }
  })
}
