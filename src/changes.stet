// What one revision changed from the one before it.
import json { Json }
import ./layout { Layout, Parameters, Zones }
import ./zone { Rect }

// `from` is left out for what was added, and `to` for what was removed.
pub data ParameterChange is Json { name: Text, from: Int?, to: Int }
pub data BoxChange is Json { zone: ZoneKind, name: Text, from: Rect?, to: Rect? }
pub data Changes is Json { parameters: List<ParameterChange>, boxes: List<BoxChange> }

pub type ZoneKind = warning | slowdown | stop

// A cell's first revision has no `before`, and adds everything.
pub fn between(before: Layout?, after: Layout) -> Changes {
  var changes = Changes { parameters: [], boxes: [] }
  for parameter in Parameter.all {
    from = before.map(layout => parameter.value_in(layout.parameters))
    to = parameter.value_in(after.parameters)
    if from != to {
      changes.parameters.push(ParameterChange { name: parameter.name, from, to })
    }
  }

  for kind in ZoneKind.all {
    was = before.map(layout => kind.boxes_in(layout.zones)) else []
    changes.boxes.append(box_changes(kind, was, kind.boxes_in(after.zones)))
  }

  changes
}

// A box is known by its name, so a new order is no change, and a new name is a new box.
fn box_changes(zone: ZoneKind, before: [Rect], after: [Rect]) -> List<BoxChange> {
  var unmatched = Map.of(before, box => (copy box.name, copy box)), changes = List<BoxChange>()
  for box in after {
    from = unmatched.swap_remove(box.name)
    if from != box {
      changes.push(BoxChange { zone, name: box.name, from, to: box })
    }
  }

  for box in before {
    if unmatched.has(box.name) {
      changes.push(BoxChange { zone, name: box.name, from: box, to: none })
    }
  }

  changes
}

type Parameter = warning_speed_mm_per_s | slowdown_speed_mm_per_s | stopping_time_ms | reach_mm

fn Parameter.value_in(self, parameters: Parameters) -> Int {
  // A new parameter won't compile until it's listed here.
  Parameters { warning_speed_mm_per_s, slowdown_speed_mm_per_s, stopping_time_ms, reach_mm } =
    parameters
  match self {
    :warning_speed_mm_per_s => warning_speed_mm_per_s
    :slowdown_speed_mm_per_s => slowdown_speed_mm_per_s
    :stopping_time_ms => stopping_time_ms
    :reach_mm => reach_mm
  }
}

fn ZoneKind.boxes_in(self, zones: Zones) -> List<Rect> {
  match self {
    :warning => zones.warning
    :slowdown => zones.slowdown
    :stop => zones.stop
  }
}
