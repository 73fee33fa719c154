// A zone is a set of boxes on the floor plan. This measures how well one zone lies inside another.
must not panic

import json { Json }
import ./margin { Margin, max_length }

pub type Coordinate = Int where -max_length <= it <= max_length  // in millimeters

pub type Name = Text
  where 1 <= it.char_count() <= 100, "must have 1 to 100 characters",
    not it.is_blank(), "can't be blank"

// A box that was inside out would seem to fit anywhere, so there's no such value.
pub data Rect is Json {
  name: Name,
  min_x: Coordinate,
  min_y: Coordinate,
  max_x: Coordinate,
  max_y: Coordinate,
}
  where min_x < max_x, "must have a min_x that is less than its max_x",
    min_y < max_y, "must have a min_y that is less than its max_y"

// An empty stop zone would be nested in anything, and would never halt the arm.
pub type Zone = List<Rect>
  where 1 <= it.size <= 1000, "must have 1 to 1000 boxes",
    has_unique_names(it), "can't have two boxes with the same name"

fn has_unique_names(boxes: [Rect]) -> Bool {
  Set.of(boxes.map(box => copy box.name)).size == boxes.size
}

pub spec fn encloses(outer: Rect, inner: Rect, gap: Int) -> Bool {
  outer.min_x + gap <= inner.min_x
    and outer.min_y + gap <= inner.min_y
    and inner.max_x + gap <= outer.max_x
    and inner.max_y + gap <= outer.max_y
}

spec fn is_enclosed(box: Rect, outer_zone: [Rect], gap: Int) -> Bool {
  any outer in outer_zone { encloses(outer, box, gap) }
}

pub type Side = min_x | min_y | max_x | max_y

// It's negative if the inner box sticks out on that side.
fn gap_at(side: Side, outer: Rect, inner: Rect) -> Int {
  match side {
    :min_x => inner.min_x - outer.min_x
    :min_y => inner.min_y - outer.min_y
    :max_x => outer.max_x - inner.max_x
    :max_y => outer.max_y - inner.max_y
  }
}

fn tightest_side(outer: Rect, inner: Rect) -> Side {
  var tightest = Side.min_x
  for side in Side.all {
    if gap_at(side, outer, inner) < gap_at(tightest, outer, inner) { tightest = side }
  }

  tightest
}

fn clearance(outer: Rect, inner: Rect) -> Int {
  min(
    min(inner.min_x - outer.min_x, inner.min_y - outer.min_y),
    min(outer.max_x - inner.max_x, outer.max_y - inner.max_y),
  )
}

// How a box misses its margin. `nearest_box` is the box of the outer zone that comes closest to
// enclosing it, and `side` is where that one is tightest.
pub data Shortfall is Json {
  box: Text,
  nearest_box: Text,
  side: Side,
  margin_mm: Int,
  shortfall_mm: Int,
}

// Whether `short` tells an engineer the truth about `box`. The shortfall is exact: the nearest box
// would do if the margin were that much less, and no box would do if it were a millimeter more than
// that. The side is one that lacks all of it.
pub spec fn describes(short: Shortfall, box: Rect, outer_zone: [Rect]) -> Bool {
  gap = short.margin_mm - short.shortfall_mm
  short.box == box.name
    and short.shortfall_mm > 0
    and not is_enclosed(box, outer_zone, gap + 1)
    and any outer in outer_zone {
      outer.name == short.nearest_box
        and encloses(outer, box, gap)
        and has_gap_at(short.side, outer, box, gap)
    }
}

spec fn has_gap_at(side: Side, outer: Rect, inner: Rect, gap: Int) -> Bool {
  match side {
    :min_x => outer.min_x + gap == inner.min_x
    :min_y => outer.min_y + gap == inner.min_y
    :max_x => inner.max_x + gap == outer.max_x
    :max_y => inner.max_y + gap == outer.max_y
  }
}

// Returns none if one of the outer zone's boxes encloses `box` with the margin on every side.
pub fn shortfall_of(box: Rect, outer_zone: Zone, margin: Margin) -> Shortfall? {
  claim (result is none) == is_enclosed(box, outer_zone, margin)
  claim if result is some(short) {
    short.margin_mm == margin and describes(short, box, outer_zone)
  }

  nearest = outer_zone.max_by(outer => clearance(outer, box)) else panic("a zone has a box")
  shortfall_mm = margin - clearance(nearest, box)
  if shortfall_mm <= 0 { return none }

  Shortfall {
    box: box.name,
    nearest_box: nearest.name,
    side: tightest_side(nearest, box),
    margin_mm: margin,
    shortfall_mm,
  }
}

// Returns the shortfall of each box of `inner_zone` that has one.
pub fn shortfalls(inner_zone: Zone, outer_zone: Zone, margin: Margin) -> List<Shortfall> {
  claim result.is_empty() == every box in inner_zone { is_enclosed(box, outer_zone, margin) }

  claim every box in inner_zone {
    if shortfall_of(box, outer_zone, margin) is some(short) { result.has(short) }
  }

  claim every short in result {
    any box in inner_zone { shortfall_of(box, outer_zone, margin) == short }
  }

  // Each comes once, in the zone's order.
  spec misfits = inner_zone.filter(box => not is_enclosed(box, outer_zone, margin))
  claim result.size == misfits.size
  claim every at, short in result {
    short.margin_mm == margin and describes(short, misfits[at], outer_zone)
  }

  inner_zone.filter_map(box => shortfall_of(box, outer_zone, margin))
}
