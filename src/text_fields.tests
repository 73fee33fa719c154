// Scenes of text that can't be stored.
import json
import keys { FakeKeys }
import server/scenarios { Reply }
import ./samples { example_layout }
import ./site { commission, edit_cell, propose, reject, revert, stored_rows, with_team }

with scenarios

// The test database accepts any client, so its password is empty.
with Keys, KeyChecks = FakeKeys.with_keys([("DATABASE_URL", "".bytes)])

fn names_field(refused: Reply, field: Str) -> Bool {
  refused.status() == 400 and refused.text_at("field") == field
}

// A new cell's JSON, with any text as its name and as its stop box's.
fn new_cell(name: Str, box: Str) -> Text {
  layout = json.encode(example_layout()).replace(`"arm"`, json.quote(box))
  json.object().put("name", name).raw("layout", layout).finish()
}

test "a NUL gets 400 before any other refusal, and its field is named" {
  with_team(team => {
    ann = team.ann
    expect commission(ann, 1, 1).status() == 204
    before = stored_rows()

    expect names_field(edit_cell(ann, 1, 1, example_layout(), "a\0"), "note")
    expect names_field(propose(ann, 1, 1, example_layout(), "a\0"), "note")
    expect names_field(revert(ann, 1, 9, 1, "a\0"), "note")
    expect names_field(reject(ann, 1, 9, "a\0"), "reason")
    expect names_field(ann.post("/cells", new_cell("a\0", "arm")), "name")
    expect names_field(ann.post("/cells", new_cell("Paint", "a\0")), "layout.zones.stop[0].name")
    expect stored_rows() == before
  })
}
