// A layout that an engineer wants to save or propose.
import server/http { SignedIn }
import ./layout { Layout }
import ./refusals
import ./stored_text { Note }

// Only `Edit.new` makes one, so no route can skip its checks. And only signing in makes a
// `SignedIn`, so no route can name another `author` than its caller.
pub type Edit {
  pub readonly author: SignedIn<Text>,
  pub readonly layout: Layout,
  pub readonly note: Note,
  pub readonly reverted_to: Int?,  // The revision that a revert took the layout from.
}
  claim not @layout.parameters.has_swapped_speeds()

// Fails with 400 for a fault that a layout's type doesn't rule out. Whether its boxes hold is
// checked later, since a stale edit is told that first.
pub fn Edit.new(
  author: SignedIn<Text>,
  layout: Layout,
  note: Note,
  reverted_to: Int? = none,
) -> Edit {
  spec given = layout.parameters
  claim fails
    == (stored_text.has_nul(layout.zones)
      or given.slowdown_speed_mm_per_s > given.warning_speed_mm_per_s)

  stored_text.check_box_names(layout.zones)
  if layout.parameters.has_swapped_speeds() { fail refusals.of_swapped_speeds() }
  Edit { author, layout, note, reverted_to }
}
