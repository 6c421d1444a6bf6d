// Writes what a sensor would send, for the tests. It calls none of the code that they check.

// The pieces of a value that are most likely to confuse a parser.
pub table Piece    | text: Str {
  quote            | `"`
  backslash        | `\`
  close            | "]"
  open             | "["
  space            | " "
  letter           | "n"
  accent           | "é"
  forged_parameter | `" artwork="other`
  forged_element   | `"][chamber@32473 artwork="other" humidity="1"]`
}

pub fn joined(pieces: [Piece]) -> Text { pieces.map(piece => piece.text).join("") }

pub fn quoted(value: Str) -> Text {
  "\"" + value.replace(`\`, `\\`).replace(`"`, `\"`).replace("]", `\]`) + "\""
}
