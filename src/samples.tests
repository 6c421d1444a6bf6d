// Writes what a sensor would send, for the tests. It calls none of the code that they check.

// The pieces of a value that are most likely to confuse a parser.
pub table Piece    | text: Str {
  quote            | `"`
  backslash        | `\`
  close            | "]"
  open             | "["
  space            | " "
  letter           | "n"
  accent           | "é"
  forged_parameter | `" artwork="other`
  forged_element   | `"][chamber@32473 artwork="other" humidity="1"]`
}

pub fn joined(pieces: [Piece]) -> Text { pieces.map(piece => piece.text).join("") }

pub fn quoted(value: Str) -> Text {
  "\"" + value.replace(`\`, `\\`).replace(`"`, `\"`).replace("]", `\]`) + "\""
}

pub fn framed(message: Str) -> Text { "{message.size} {message}" }

pub fn unframed(frame: Str) -> Text { frame.cut(' ').1 else panic("a frame has a space") }

// A whole frame, with a timestamp at that second after 10:00.
pub fn report(artwork: Str, humidity: Str, second: Int = 0) -> Text {
  header = "<134>1 2027-01-06T10:00:{second.zero_pad(2)}Z case-4 hygro - -"
  framed("{header} [chamber@32473 artwork={quoted(artwork)} humidity={quoted(humidity)}]")
}
