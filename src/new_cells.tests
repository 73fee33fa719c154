// Scenes of adding a cell, and of which names it may have.
import tasks
import ./layout { Parameters }
import ./samples { snug_layout, square }
import ./site { add_cell, log_in, with_server }

with site

test "a cell starts at revision 1, under a name of its own" {
  with_server(() => {
    admin = log_in("admin")
    added = add_cell(admin, "Welding", snug_layout())
    expect added.status() == 201
    expect added.body == `{"id":1,"revision":1,"margins":{"slowdown_mm":800,"stop_mm":275}}`

    expect add_cell(admin, "Welding", snug_layout()).text_at("code") == "name_taken"
    expect admin.get("/cells").json_at("items")
      == `[{"id":1,"name":"Welding","revision":1,"is_commissioned":false,"open_proposals":0}]`
  })
}

test "a name that differs from a cell's only in case or spacing is taken" {
  with_server(() => {
    admin = log_in("admin")
    expect add_cell(admin, "Weld 1", snug_layout()).status() == 201
    for name in ["weld 1", " Weld 1 ", "WELD   1"] {
      refused = add_cell(admin, name, snug_layout())
      expect refused.status() == 409 and refused.text_at("code") == "name_taken"
    }

    for name in ["Weld1", "Weld 2"] { expect add_cell(admin, name, snug_layout()).status() == 201 }
  })
}

// Only the first three are ever dropped or folded. The rest look as if they might be.
table Piece   | text: Str {
  space       | " "
  upper_z     | "Z"
  lower_z     | "z"
  tab         | "\t"
  hard_space  | "\u{a0}"
  upper_acute | "É"
  lower_acute | "é"
}

type Pieces = List<Piece> where it.size <= 2
type Spellings = List<(Pieces, Pieces)> where it.size <= 12

fn plain_form(name: Str) -> Text {
  name.lower_ascii().split(' ').filter(word => not word.is_empty()).join(" ")
}

test "a name is taken exactly if it looks like another, and is kept as it was sent" (
  spellings: Spellings,
) {
  set_time_limit(5m)
  with_server(() => {
    admin = log_in("admin")
    var taken = Set<Text>()
    for (start, end) in spellings {
      drawn = "{start.map(piece => piece.text).join("")}a{end.map(piece => piece.text).join("")}"
      for name in [drawn, " {drawn.replace(" ", "  ").upper_ascii()} ", drawn.replace("É", "é")] {
        added = add_cell(admin, name, snug_layout())
        if taken.has(plain_form(name)) {
          expect added.status() == 409 and added.text_at("code") == "name_taken"
        } else {
          expect admin.get("/cells/{added.int_at("id")}").text_at("name") == name
          taken.add(plain_form(name))
        }
      }
    }
  })
}

test "of several look-alike names at once, exactly one is saved" {
  set_time_limit(5m)
  with_server(() => {
    admin = log_in("admin")
    names = ["Weld 1", "weld 1", "Weld  1 ", "Weld 1"]
    statuses = simulate(only: [], () => {
      tasks.map_index(4, i => add_cell(admin, names[i], snug_layout()).status())
    })

    expect statuses.sorted() == [201, 409, 409, 409]
    expect admin.get("/cells").int_at("items.size") == 1
  })
}

test "a refusal names the box and its shortfall, and leaves no cell behind" {
  with_server(() => {
    admin = log_in("admin")
    var layout = snug_layout()
    layout.zones.stop = [square("arm", 1000), square("gripper", 1025)]
    refused = add_cell(admin, "Welding", layout)

    expect refused.status() == 422 and refused.text_at("code") == "shortfall"
    expect refused.json_at("shortfalls.slowdown") == "[]"
    expect refused.json_at("shortfalls.stop")
      == `[{"box":"gripper","nearest_box":"fence","side":"min_x","margin_mm":275,"shortfall_mm":25}]`
    expect admin.get("/cells").int_at("items.size") == 0
  })
}

test "the site's floor holds even for a robot that is said to stand still" {
  with_server(() => {
    var layout = snug_layout()
    layout.parameters = Parameters {
      warning_speed_mm_per_s: 0,
      slowdown_speed_mm_per_s: 0,
      stopping_time_ms: 0,
      reach_mm: 0,
    }

    layout.zones.stop = [square("arm", 1176)]
    expect add_cell(log_in("admin"), "Welding", layout).int_at("shortfalls.stop.0.shortfall_mm")
      == 1
  })
}
