// Postgres can't store a NUL, and its refusal doesn't say where that was. So a request's text is
// checked for one before anything else is done.
import error
import ./layout { Zones }
import ./zone { Rect }

pub type StoredText = Text where not it.has('\0'), "can't have a NUL"
pub type Note = StoredText where it.char_count() <= 2000, "can't have over 2000 characters"

// A box's name is part of a saved type, whose rules can't be narrowed, so it's checked apart.
pub fn check_box_names(zones: Zones) {
  check_zone("warning", zones.warning)
  check_zone("slowdown", zones.slowdown)
  check_zone("stop", zones.stop)
}

fn check_zone(zone_name: Str, boxes: [Rect]) {
  at = boxes.find_where(box => box.name.has('\0')) else return
  fail error.with_field(
    error.bad_request("can't have a NUL"),
    "layout.zones.{zone_name}[{at}].name",
  )
}
