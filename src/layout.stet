// A cell's three zones with the parameters that space them, and the check that they hold together.
must not panic

import json { Json }
import ./margin { Length, Margin, Speed, StoppingTime }
import ./zone { Rect, Shortfall, Zone }

pub data Parameters is Json {
  warning_speed_mm_per_s: Speed,
  slowdown_speed_mm_per_s: Speed,
  stopping_time_ms: StoppingTime,
  reach_mm: Length,
}

pub data Zones is Json { warning: Zone, slowdown: Zone, stop: Zone }
pub data Layout { parameters: Parameters, zones: Zones }
pub Layout is Json { is_saved = true }

// ## The rule
// It's worded apart from the code below, and calls none of it.

pub spec fn holds(layout: Layout, floor: Int) -> Bool {
  (zones, given) = (layout.zones, layout.parameters)
  is_nested(zones.slowdown, zones.warning, given.warning_speed_mm_per_s, given, floor)
    and is_nested(zones.stop, zones.slowdown, given.slowdown_speed_mm_per_s, given, floor)
}

// Whether the slowdown zone would be nested whichever of the two speeds is the robot's full one.
pub spec fn is_clear_at_either_speed(layout: Layout, floor: Int) -> Bool {
  (zones, given) = (layout.zones, layout.parameters)
  fastest = max(given.warning_speed_mm_per_s, given.slowdown_speed_mm_per_s)
  is_nested(zones.slowdown, zones.warning, fastest, given, floor)
}

spec fn is_nested(inner: [Rect], outer: [Rect], speed: Int, given: Parameters, floor: Int) -> Bool {
  every box in inner { fits(box, outer, speed, given, floor) }
}

spec fn fits(box: Rect, outer: [Rect], speed: Int, given: Parameters, floor: Int) -> Bool {
  any around in outer {
    leaves_room(box.min_x - around.min_x, speed, given, floor)
      and leaves_room(box.min_y - around.min_y, speed, given, floor)
      and leaves_room(around.max_x - box.max_x, speed, given, floor)
      and leaves_room(around.max_y - box.max_y, speed, given, floor)
  }
}

spec fn leaves_room(gap: Int, speed: Int, given: Parameters, floor: Int) -> Bool {
  margin.is_enough(gap, speed, given.stopping_time_ms, given.reach_mm, floor)
}

spec fn covers(boxes: [Rect], x: Int, y: Int) -> Bool {
  any box in boxes { box.min_x <= x <= box.max_x and box.min_y <= y <= box.max_y }
}

// The harm that the rule is for. Someone who is close enough to the stop zone for the slowed arm to
// get to them is already in the slowdown zone, and so on outward.
pub proof fn nobody_gets_close_unnoticed(
  layout: Layout,
  floor: Length,
  x: Int,
  y: Int,
  dx: Int,
  dy: Int,
) {
  require holds(layout, floor)

  spec given = layout.parameters
  spec distance = max(dx.abs(), dy.abs())
  claim if covers(layout.zones.stop, x, y)
      and is_within_danger(distance, given.slowdown_speed_mm_per_s, given, floor) {
    covers(layout.zones.slowdown, x + dx, y + dy)
  }

  claim if covers(layout.zones.slowdown, x, y)
      and is_within_danger(distance, given.warning_speed_mm_per_s, given, floor) {
    covers(layout.zones.warning, x + dx, y + dy)
  }
}

spec fn is_within_danger(distance: Int, speed: Int, given: Parameters, floor: Int) -> Bool {
  distance <= floor or (distance - given.reach_mm) * 1000 <= speed * given.stopping_time_ms
}

// ## What a refusal has to say

// Whether each inner zone's list is right for that zone, the one around it and the speed there.
pub spec fn explains(found: Shortfalls, layout: Layout, floor: Int) -> Bool {
  (zones, given) = (layout.zones, layout.parameters)
  lists(found.slowdown, zones.slowdown, zones.warning, given.warning_speed_mm_per_s, given, floor)
    and lists(found.stop, zones.stop, zones.slowdown, given.slowdown_speed_mm_per_s, given, floor)
}

// It names the boxes that don't fit, once each and in order, and measures each against the least
// gap that would leave room.
spec fn lists(
  found: [Shortfall],
  inner: [Rect],
  outer: [Rect],
  speed: Int,
  given: Parameters,
  floor: Int,
) -> Bool {
  misfits = inner.filter(box => not fits(box, outer, speed, given, floor))
  found.size == misfits.size and every at, short in found {
    zone.describes(short, misfits[at], outer) and is_margin(short.margin_mm, speed, given, floor)
  }
}

spec fn is_margin(gap: Int, speed: Int, given: Parameters, floor: Int) -> Bool {
  leaves_room(gap, speed, given, floor) and not leaves_room(gap - 1, speed, given, floor)
}

// ## The check

// New layouts are refused for this. It isn't a rule of the type, since older ones have to be read.
pub fn Parameters.has_swapped_speeds(self) -> Bool {
  @slowdown_speed_mm_per_s > @warning_speed_mm_per_s
}

// The gap that each inner zone has to keep from the edge of the zone around it.
pub data Margins is Json { slowdown_mm: Margin, stop_mm: Margin }

pub fn Parameters.margins(self, floor: Length) -> Margins {
  claim is_margin(result.slowdown_mm, @warning_speed_mm_per_s, self, floor)
  claim is_margin(result.stop_mm, @slowdown_speed_mm_per_s, self, floor)

  Margins {
    slowdown_mm: margin.required(@warning_speed_mm_per_s, @stopping_time_ms, @reach_mm, floor),
    stop_mm: margin.required(@slowdown_speed_mm_per_s, @stopping_time_ms, @reach_mm, floor),
  }
}

// The boxes of each inner zone that miss their margin, in the order that the zone lists them.
pub data Shortfalls is Json { slowdown: List<Shortfall>, stop: List<Shortfall> }

pub fn Shortfalls.is_empty(self) -> Bool { @slowdown.is_empty() and @stop.is_empty() }

pub fn Layout.shortfalls(self, floor: Length) -> Shortfalls {
  claim result.is_empty() == holds(self, floor)
  claim explains(result, self, floor)

  margins = @parameters.margins(floor)
  Shortfalls {
    slowdown: zone.shortfalls(@zones.slowdown, @zones.warning, margins.slowdown_mm),
    stop: zone.shortfalls(@zones.stop, @zones.slowdown, margins.stop_mm),
  }
}
