// Writes what a sensor would send, for the tests. It calls none of the code that they check.

// The pieces of a value that are most likely to confuse a parser.
pub table Piece    | text: Str {
  quote            | `"`
  backslash        | `\`
  close            | "]"
  open             | "["
  space            | " "
  letter           | "n"
  accent           | "é"
  forged_parameter | `" artwork="other`
  forged_element   | `"][chamber@32473 artwork="other" humidity="1"]`
}

pub fn joined(pieces: [Piece]) -> Text { pieces.map(piece => piece.text).join("") }

pub fn quoted(value: Str) -> Text {
  "\"" + value.replace(`\`, `\\`).replace(`"`, `\"`).replace("]", `\]`) + "\""
}

pub fn framed(message: Str) -> Text { "{message.size} {message}" }

pub fn unframed(frame: Str) -> Text { frame.cut(' ').1 else panic("a frame has a space") }

// That time of day in UTC, on 2027-01-04.
pub fn timestamp(clock: Str) -> Text { "2027-01-04T{clock}Z" }

// A sensor's message with one reading, after its length.
pub fn reading_frame(
  artwork: Str,
  humidity: Str,
  taken_at: Str = "2027-01-04T10:00:00Z",
  host: Str = "case-4",
  app: Str = "hygro",
) -> Text {
  header = "<134>1 {taken_at} {host} {app} - -"
  framed("{header} [chamber@32473 artwork={quoted(artwork)} humidity={quoted(humidity)}]")
}

expect reading_frame(`"A\]`, "48.5")
  == `94 <134>1 2027-01-04T10:00:00Z case-4 hygro - - [chamber@32473 artwork="\"A\\\]" humidity="48.5"]`

// The first bytes of other protocols.
pub const tls_greeting: List<u8> = [22, 3, 1, 2, 0, 1, 0, 1, 252, 3, 3]
pub const stun_request: List<u8> = concat([[0, 1, 0, 0, 0x21, 0x12, 0xa4, 0x42], "twelve bytes"])
