// What a controller compares, since a restore can give a used revision number to other zones.
import codec
import json
import sha256
import ./layout { Layout }

pub type LayoutHash = Text
  where it.size == 64 and it.bytes.all(digit => digit is '0'..='9' | 'a'..='f'),
    "must be 64 lowercase hex digits"

// README.md says how to work it out. Controllers keep it, so it must never change for a layout.
pub fn of(layout: Layout) -> Text { codec.hex(sha256.sha256(hashed_text(layout))) }

fn hashed_text(layout: Layout) -> Text { json.encode(layout) }

// Nothing is left out of the text, so two layouts could only share a hash by a collision in
// SHA-256.
pub proof fn text_differs_if_the_layout_does(a: Layout, b: Layout) {
  claim if hashed_text(a) == hashed_text(b) {
    json.try_decode<Layout>(hashed_text(a)) == a and a == b
  }
}
