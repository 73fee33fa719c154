// Postgres can't store a NUL, and its refusal doesn't say where that was. So a request's text is
// checked for one before anything else is done.
import error
import ./layout { Zones }
import ./zone { Name, Rect }

fn can_store(text: Str) -> Bool { not text.has('\0') }

pub type StoredText = Text where can_store(it), "can't have a NUL"
pub type StoredName = Name where can_store(it), "can't have a NUL"
pub type Note = StoredText where it.char_count() <= 2000, "can't have over 2000 characters"

pub spec fn has_nul(zones: Zones) -> Bool {
  any box in zones.warning + zones.slowdown + zones.stop { box.name.has('\0') }
}

// A box's name is part of a saved type, whose rules can't be narrowed, so it's checked apart.
pub fn check_box_names(zones: Zones) {
  check_zone("warning", zones.warning)
  check_zone("slowdown", zones.slowdown)
  check_zone("stop", zones.stop)
}

fn check_zone(zone_name: Str, boxes: [Rect]) {
  at = boxes.find_where(box => not can_store(box.name)) else return
  fail error.with_field(
    error.bad_request("can't have a NUL"),
    "layout.zones.{zone_name}[{at}].name",
  )
}
