// Scenes of text that can't be stored.
import json
import server/scenarios { Reply }
import ./samples { example_layout, spanning, swapped_layout }
import ./site {
  add_cell, commission, edit_cell, password_of, propose, reject, revert, stored_rows, with_cell,
  with_team,
}

with site

fn names_field(refused: Reply, field: Str) -> Bool {
  refused.status() == 400 and refused.text_at("field") == field
}

// A new cell's JSON, with any text as its name and as its stop box's.
fn new_cell(name: Str, box: Str) -> Text {
  layout = json.encode(example_layout()).replace(`"arm"`, json.quote(box))
  json.object().put("name", name).raw("layout", layout).finish()
}

test "a NUL gets 400 before any other refusal, and its field is named" {
  with_team(team => {
    ann = team.ann
    expect commission(ann, 1, 1).status() == 204
    before = stored_rows()

    expect names_field(edit_cell(ann, 1, 1, example_layout(), "a\0"), "note")
    expect names_field(propose(ann, 1, 1, example_layout(), "a\0"), "note")
    expect names_field(revert(ann, 1, 9, 1, "a\0"), "note")
    expect names_field(reject(ann, 1, 9, "a\0"), "reason")
    expect names_field(ann.post("/cells", new_cell("a\0", "arm")), "name")
    expect names_field(ann.post("/cells", new_cell("Paint", "a\0")), "layout.zones.stop[0].name")
    expect stored_rows() == before
  })
}

test "a NUL in a box's name is refused before swapped speeds, a taken name or a stale base" {
  with_cell(example_layout(), engineer => {
    var layout = swapped_layout()
    layout.zones.stop = [spanning("a\0", 2000, 4000)]
    for refused in [
      add_cell(engineer, "Welding", layout),
      edit_cell(engineer, 1, 7, layout),
      propose(engineer, 1, 7, layout),
    ] {
      expect names_field(refused, "layout.zones.stop[0].name")
    }
  })
}

test "of 3,000 boxes, the refusal names the one with a NUL, as it does one whose name is too long" {
  with_team(team => {
    var layout = example_layout()
    layout.zones.warning = List.filled_by(1000, n => spanning("aisle {n}", 0, 6000))
    layout.zones.slowdown = List.filled_by(1000, n => spanning("fence {n}", 1000, 5000))
    layout.zones.stop = List.filled_by(1000, n => spanning("arm {n}", 2000, 4000))
    body = json.object().put("based_on", 1).put("layout", layout).finish()

    for (name, reason) in [
      ("a\0", "can't have a NUL"),
      ("a".repeat(101)[..], "must have 1 to 100 characters"),
    ] {
      refused = team.ann.post("/cells/1/revisions", body.replace(`"fence 731"`, json.quote(name)))
      field = "layout.zones.slowdown[731].name"
      expect refused.status() == 400
      expect refused.body
        == json.object().put("error", "{field}: {reason}").put("field", field).finish()
    }
  })
}

// A request to each route that stores text. Some would be saved, and some refused for other
// reasons.
fn requests() -> List<(Text, Text)> {
  layout = example_layout()
  var all: List<(Text, Text)> = [
    (
      "/cells",
      json.object().put("name", "Paint").put("layout", layout).put("note", "new").finish(),
    ),
  ]

  for id in [1, 9] {
    change = json.object().put("based_on", 1).put("layout", layout).put("note", "again").finish()
    all.push(("/cells/{id}/revisions", change))
    all.push(("/cells/{id}/proposals", change))
    all.push(("/cells/{id}/revisions/1/revert", `{"based_on":1,"note":"back"}`))
    all.push(("/cells/{id}/proposals/1/reject", `{"reason":"no"}`))
    all.push(
      (
        "/cells/{id}/keys",
        json.object().put("label", "PLC").put("password", password_of("ann")).finish(),
      )
    )
  }

  all
}

// The path and the value of each text in the JSON, apart from a password, which is only hashed.
fn texts_in(node: json.Node, path: Str) -> List<(Text, Text)> {
  if node.as_text() is some(text) {
    return if path == "password" { [] } else { [(path, text)] }
  }

  var found = List<(Text, Text)>()
  if node.as_list() is some(items) {
    for at, item in items { found += texts_in(item, "{path}[{at}]") }
  } else if node.as_object() is some(members) {
    for member in members {
      found += texts_in(member.value, "{path}.{member.name}".trim_prefix("."))
    }
  }

  found
}

type Scrap = Text where it.char_count() <= 20

test "wherever a NUL is, in any text of any request, the reply is a 400 that names that field" (
  start: Scrap,
  end: Scrap,
) {
  set_time_limit(5m)
  with_team(team => {
    expect propose(team.bob, 1, 1, example_layout()).status() == 201
    before = stored_rows()
    for (path, body) in requests() {
      texts = texts_in(json.parse(body).root(), "")
      expect not texts.is_empty()
      for (field, text) in texts {
        refused = team.ann.post(path, body.replace(json.quote(text), json.quote("{start}\0{end}")))
        expect (path, refused.status()) == (path, 400) and refused.text_at("field") == field
      }
    }

    expect stored_rows() == before
  })
}
