// A humidity reading, and what counts as a clear artwork and a believable humidity.
import unicode

const max_artwork_size = 256

// Identifiers are compared byte for byte. So one with a control character or with a space at either
// end is refused, since it would start a second history that looks like the first.
pub type Artwork = Text where is_clear_identifier(it)

fn is_clear_identifier(text: Str) -> Bool {
  1 <= text.size <= max_artwork_size
    and unicode.trim(text) == text
    and not text.chars.any(char => char.is_unsafe_to_print())
}

pub type Percent = Decimal(2)

// Relative humidity.
pub type Humidity = Percent where 0 <= it <= 100

pub data Reading {
  artwork: Artwork,
  humidity: Humidity,
  taken_at: Moment,  // by the sensor's clock
  sensor: Text?,     // its host name, if it gave one
}
