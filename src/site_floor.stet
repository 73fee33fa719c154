// The site's floor, which no margin falls below. It's kept in the database, and read again for each
// request, so every copy of the server has the same one.
import logging
import settings
import server/db { Tx }
import server/row
import ./access
import ./margin { Length, max_length }

// What one start of the server asks for. The fields are private, so no route can go by them.
pub type Wanted { mm: Length, lower_from: Length? }

// It has no default, since only the site can say what is safe there.
pub fn from_settings() -> Wanted {
  mm = settings.int("MARGIN_FLOOR_MM", 0, max_length)
    else fail settings.invalid("MARGIN_FLOOR_MM", "it isn't set")
  Wanted { mm, lower_from: settings.int("LOWER_FLOOR_FROM_MM", 0, max_length) }
}

fn after_start(stored: Length?, wanted: Wanted) -> Length {
  // The floor is never less than the setting, and only falls if the start names the stored one.
  claim result >= wanted.mm
  claim if stored is some(was) and result < was { wanted.lower_from == was }

  // Anything else that's asked for is done.
  claim result == wanted.mm or (result == stored and wanted.lower_from != stored)

  was = stored else return wanted.mm
  if wanted.lower_from == was { wanted.mm } else { max(was, wanted.mm) }
}

// Stores, raises or lowers the floor, as this start asks.
pub fn settle(wanted: Wanted) {
  (stored, floor) = db.transaction(tx => {
    found = tx.one<Length>("select floor_mm from {access.site()}")
    settled = after_start(found, wanted)
    if settled != found { store(edit tx, settled) }
    (found, settled)
  })

  if floor > wanted.mm {
    logging.warn(
      "MARGIN_FLOOR_MM is {wanted.mm}, which is under the site's floor of {floor}, so it's ignored"
    )
  } else if stored is some(was) and was != floor {
    logging.info("the site's floor has changed from {was} to {floor}")
  }
}

fn store(edit tx: Tx, floor: Length) {
  tx.execute("""
    insert into {access.writable_site()} (floor_mm) values ({floor})
    on conflict (is_only_row) do update set floor_mm = excluded.floor_mm
    """)
}

pub fn mm(edit tx: Tx) -> Length {
  row.required(tx.one<Length>("select floor_mm from {access.site()}"))
}
