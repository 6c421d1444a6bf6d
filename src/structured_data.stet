// A message's bracketed section of named, quoted values (RFC 5424, section 6.3).
must not panic

import ./reasons { Reason }
import ./values

const max_name_size = 32
const name_bytes = ascii_set_where(byte => byte is '!'..='~' and byte is not '=' | ']' | '"')

pub data Parameter { name: Text, value: Text }
pub data Element { id: Text, parameters: List<Parameter> }

// Parses the structured data that `input` begins with. Free text may follow it after a space, and
// is never looked at, whatever brackets it has.
pub fn parse(input: [u8]) -> List<Element> {
  var elements = List<Element>(), rest = input
  if input.starts_with("-") {
    rest = input[1..]
  } else {
    loop {
      (element, after) = read_element(rest)
      elements.push(element)
      rest = after
      if not rest.starts_with("[") { break }
    }
  }

  if not rest.is_empty() and not rest.starts_with(" ") { fail Reason.bad_structured_data }
  elements
}

// Each of these readers also returns the input that's left.

fn read_element(input: [u8]) -> (Element, [u8]) {
  (id, after_id) = read_name(skip_mark(input, "["))
  var parameters = List<Parameter>(), rest = after_id
  while rest.starts_with(" ") {
    (parameter, after) = read_parameter(rest[1..])
    parameters.push(parameter)
    rest = after
  }

  (Element { id, parameters }, skip_mark(rest, "]"))
}

fn read_parameter(input: [u8]) -> (Parameter, [u8]) {
  (name, after_name) = read_name(input)
  quoted = skip_mark(after_name, `="`)
  (bytes, size) = values.read_value(quoted)
  value = bytes.into_text() else fail Reason.value_not_utf8
  (Parameter { name, value }, quoted[size..])
}

fn read_name(input: [u8]) -> (Text, [u8]) {
  size = input.skip(0, name_bytes)
  if not (1 <= size <= max_name_size) { fail Reason.bad_structured_data }
  (input[..size].utf8_lossy(), input[size..])
}

fn skip_mark(input: [u8], mark: Str) -> [u8] {
  input.strip_prefix(mark) else fail Reason.bad_structured_data
}
