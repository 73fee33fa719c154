// Layouts for the other tests to start from.
import json
import ./layout { Layout, Parameters, Zones }
import ./margin { Length, Speed }
import ./zone { Coordinate, Name, Rect }

pub const floor_mm = 100

// A square around the origin.
pub fn square(name: Name, half_width: Coordinate) -> Rect {
  Rect { name, min_x: -half_width, min_y: -half_width, max_x: half_width, max_y: half_width }
}

// Its margins are 800 mm around the slowdown zone and 275 mm around the stop zone, and it has no
// room to spare.
pub fn snug_layout() -> Layout {
  Layout {
    parameters: Parameters {
      warning_speed_mm_per_s: 2000,
      slowdown_speed_mm_per_s: 250,
      stopping_time_ms: 300,
      reach_mm: 200,
    },
    zones: Zones {
      warning: [square("aisle", 2075)],
      slowdown: [square("fence", 1275)],
      stop: [square("arm", 1000)],
    },
  }
}

// The snug layout with a warning zone that's wider by `extra` on every side.
pub fn roomy_layout(extra: Int) -> Layout {
  var layout = snug_layout()
  layout.zones.warning = [square("aisle", 2075 + extra)]
  layout
}

// A square that runs from `low` to `high` on both axes.
pub fn spanning(name: Name, low: Coordinate, high: Coordinate) -> Rect {
  Rect { name, min_x: low, min_y: low, max_x: high, max_y: high }
}

// The one in README.md. It has the snug layout's margins, and both of its gaps are 1000 mm.
pub fn example_layout() -> Layout {
  Layout {
    parameters: snug_layout().parameters,
    zones: Zones {
      warning: [spanning("aisle", 0, 6000)],
      slowdown: [spanning("fence", 1000, 5000)],
      stop: [spanning("arm", 2000, 4000)],
    },
  }
}

// The example with another reach. It holds up to 400 mm.
pub fn with_reach(reach: Length) -> Layout {
  var layout = example_layout()
  layout.parameters.reach_mm = reach
  layout
}

// The example with its arm's box stretched. It holds up to 4725.
pub fn with_arm_to(max_x: Coordinate) -> Layout {
  var layout = example_layout()
  layout.zones.stop = [Rect { ..layout.zones.stop[0], max_x }]
  layout
}

// The example with these speeds, and with only 275 mm around its slowdown zone.
pub fn with_speeds(warning: Speed, slowdown: Speed) -> Layout {
  var layout = example_layout()
  layout.zones.warning = [spanning("aisle", 725, 5275)]
  layout.parameters.warning_speed_mm_per_s = warning
  layout.parameters.slowdown_speed_mm_per_s = slowdown
  layout
}

// The example with a slowdown speed that's just above its warning speed. Its boxes still hold.
pub fn swapped_layout() -> Layout {
  var layout = example_layout()
  layout.parameters.slowdown_speed_mm_per_s = 2001
  layout
}

// The example's JSON with an empty name for a box. The database takes it, and the server can't read
// it.
pub fn unreadable_json() -> Text { json.encode(example_layout()).replace(`"arm"`, `""`) }
