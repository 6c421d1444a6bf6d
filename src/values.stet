// The quoted values in structured data (RFC 5424, section 6.3.3).
must not panic

import ./reasons { Reason }

// How a sensor writes a value between its quotes.
pub spec fn escaped(value: [u8]) -> [u8] {
  value.flat_map(byte => if byte is '"' | '\\' | ']' { ['\\', byte] } else { [byte] })
}

// A sensor needn't escape every backslash, so a value may have several spellings. They're the same
// without their backslashes.
pub spec fn bare(bytes: [u8]) -> [u8] { bytes.filter(byte => byte != '\\') }

// Reads the value that `input` begins with, just after its opening quote. Returns the value without
// its escapes, and the position after its closing quote.
pub fn read_value(input: [u8]) -> (List<u8>, Size) {
  claim if succeeds { 1 <= result.1 <= input.size and input[result.1 - 1] == '"' }
  claim if succeeds { bare(input[..result.1]) == bare(result.0) + ['"'] }

  // **Escapes.** Whatever a value holds, and whatever comes after it, it's read back as the sensor
  // meant it, and it ends at its own closing quote.
  claim every meant: List<u8> {
    if input.starts_with(escaped(meant) + ['"']) {
      succeeds and result.0 == meant and result.1 == escaped(meant).size + 1
    }
  }

  spec whole = unquoted(input)

  claim if whole is some((value, size)) { succeeds and result.0 == value and result.1 == size }

  prove every meant: List<u8> {
    if input.starts_with(escaped(meant) + ['"']) {
      whole is some((found, size)) and found == meant and size == escaped(meant).size + 1
    }
  } by {
    unquoted_undoes_escaped(meant, input[escaped(meant).size + 1..])
  }

  var value = List<u8>(), at = 0
  while at < input.size {
    invariant at <= input.size and bare(input[..at]) == bare(value)
    invariant if whole is some((all, size)) {
      unquoted(input[at..]) is some((rest, rest_size))
        and all == value + rest
        and size == at + rest_size
    }

    byte = input[at]
    if byte == '"' { return (value, at + 1) }
    if byte == ']' { fail Reason.unescaped_bracket }

    // Before any other byte, a backslash stands for itself.
    if byte == '\\' and input.get(at + 1) is some('"' | '\\' | ']') { at += 1 }
    value.push(input[at])
    at += 1
  }

  fail Reason.unclosed_value
}

pub proof fn escaping_adds_only_backslashes(value: [u8]) {
  claim bare(escaped(value)) == bare(value)

  if value.size > 0 { escaping_adds_only_backslashes(value[1..]) }
}

// The value that `input` begins with, and how many bytes it takes with its closing quote.
spec fn unquoted(input: [u8]) -> ([u8], Int)? {
  first = try input.first()
  if first == '"' { return ([], 1) }
  if first == ']' { return none }
  size = if first == '\\' and input.size > 1 and input[1] is '"' | '\\' | ']' { 2 } else { 1 }
  (rest, rest_size) = try unquoted(input[size..])
  ([input[size - 1]] + rest, size + rest_size)
}

proof fn unquoted_undoes_escaped(value: [u8], rest: [u8]) {
  claim unquoted(escaped(value) + ['"'] + rest) is some((found, size))
    and found == value
    and size == escaped(value).size + 1

  if value.size > 0 {
    prove escaped(value) == escaped(value[..1]) + escaped(value[1..])
    unquoted_undoes_escaped(value[1..], rest)
  }
}

expect read_value(`a\"b\\c\]d" next`) == (copy `a"b\c]d`.bytes, 11)
expect read_value(`C:\new\\" next`) == (copy `C:\new\`.bytes, 9)
expect read_value(`"`) == ([], 1)
expect read_value(each("", `a`, `a\`, `a\"`, `a\\\"`)) fails :unclosed_value
expect read_value(each(`a]"`, `a\\]"`)) fails :unescaped_bracket
