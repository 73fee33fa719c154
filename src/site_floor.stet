// The site's floor, which no margin falls below.
import settings
import ./margin { Length, max_length }

pub data SiteFloor { mm: Length }

// It has no default, since only the site can say what is safe there.
pub fn from_settings() -> SiteFloor {
  mm = settings.int("MARGIN_FLOOR_MM", 0, max_length)
    else fail settings.invalid("MARGIN_FLOOR_MM", "it isn't set")
  SiteFloor { mm }
}

pub fn mm() -> Length { settings.Given<SiteFloor>.get().mm }
