// A listing's cursors. The store answers a cursor that it can't use with the first page, so each is
// given out with a checksum that ties it to its listing. That catches slips, and not forgeries.
import crc
import ./inputs

// `listing` is a name that no other listing has, and `place` is the store's own cursor.
pub fn next_of(listing: Str, place: Text?) -> Text? { with_checksum(listing, try place) }

// Returns the place that the listing gave this cursor for. An empty one is the first page's.
pub fn place_of(listing: Str, cursor: Str) -> Text {
  claim if cursor == "" { succeeds and result == "" }
  claim if fails e { e.status == 400 }

  place = cursor.cut_last('.').0
  if cursor != "" and cursor != with_checksum(listing, place) {
    fail inputs.bad_field("cursor", "it isn't a `next` that this listing gave")
  }

  place
}

fn with_checksum(listing: Str, place: Str) -> Text {
  checksum = crc.crc32(0, "{listing} {place}")
  "{place}.{checksum.hex(8)}"
}
