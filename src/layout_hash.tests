// Scenes of a layout's hash, as controllers and engineers are shown it.
import json
import ./layout { Layout, Zones }
import ./samples { example_layout, spanning }
import ./site { add_cell, controller_of, edit_cell, log_in, pulled_hash, with_cell, with_server }

with site

test "a layout has one hash, wherever it's shown and however it was sent" {
  with_server(() => {
    engineer = log_in("admin")
    for name in ["Welding", "Painting"] { _ = add_cell(engineer, name, example_layout()) }
    controller = controller_of(1)

    // README.md gives this one. It must never change, since controllers keep it.
    example = "a7d3ba813f3c7f189957ceb2acbc566c45f3d94a60df4d05b91ca73068de30b7"
    expect engineer.get("/cells/1/revisions/1").text_at("layout_hash") == example

    var longer = example_layout()
    longer.parameters.reach_mm = 201
    expect edit_cell(engineer, 1, 1, longer).status() == 201
    expect engineer.get("/cells/1/revisions/2").text_at("layout_hash") != example

    reordered = json.sort_keys(json.encode(example_layout())) else panic("it's JSON")
    respelled = json.pretty(reordered).replace(`"arm"`, `"\u0061rm"`)
    body = json.object().put("note", "As it was").raw("layout", respelled).put("based_on", 2)
    expect engineer.post("/cells/1/revisions", body.finish()).status() == 201
    expect pulled_hash(controller) == example
    for path in ["/cells/1", "/cells/1/revisions/3", "/cells/2"] {
      expect engineer.get(path).text_at("layout_hash") == example
    }
  })
}

test "layouts that differ in any one number, name or order have different hashes" {
  var base = example_layout()
  base.zones = Zones {
    warning: [spanning("aisle", 0, 6000), spanning("hall", -9, 6009)],
    slowdown: [spanning("fence", 1000, 5000), spanning("gate", 1009, 4991)],
    stop: [spanning("arm", 2000, 4000), spanning("gripper", 2009, 3991)],
  }

  var layouts = [copy base] + with_one_field_changed(base)
  for zones in [
    Zones { ..base.zones, warning: base.zones.warning.reversed() },
    Zones { ..base.zones, slowdown: base.zones.slowdown.reversed() },
    Zones { ..base.zones, stop: base.zones.stop.reversed() },
  ] {
    layouts.push(Layout { ..base, zones })
  }

  with_cell(engineer => {
    controller = controller_of(1)
    var hashes = Set<Text>()
    for at, layout in layouts {
      expect edit_cell(engineer, 1, at + 1, layout).status() == 201
      hashes.add(pulled_hash(controller))
    }

    expect hashes.size == layouts.size and layouts.size == 1 + 4 + 6 * 5 + 3
  })
}

// The layout with a number made one larger or a name made longer, for each of its fields.
fn with_one_field_changed(layout: Layout) -> List<Layout> {
  lines = json.pretty(json.encode(layout)).lines().map(line => copy line)
  var changed = List<Layout>()
  for at, line in lines {
    (key, rest) = line.cut(':')
    value = (rest else continue).trim().trim_suffix(",")
    if value == "[" or value == "\{" { continue }

    other = if value.to_int() is some(n) { "{n + 1}" } else { "{value.trim_suffix("\"")} \"" }
    var edited = copy lines
    edited[at] = "{key}:{(rest else continue).replace(value, other)}"
    changed.push(json.decode<Layout>(edited.join("\n")))
  }

  changed
}
