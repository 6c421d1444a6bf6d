// A message's bracketed section of named, quoted values (RFC 5424, section 6.3).
must not panic

part proofs/structured_data

import ./reasons { Reason }
import ./values { bare }

const max_name_size = 32
const name_bytes = ascii_set_where(byte => byte is '!'..='~' and byte is not '=' | ']' | '"')

pub data Parameter { name: Text, value: Text }
pub data Element { id: Text, parameters: List<Parameter> }

// ## How a sensor writes it

pub spec fn written(elements: [Element]) -> [u8] {
  if elements.size == 0 { "-" } else { elements.flat_map(written_element) }
}

spec fn written_element(element: Element) -> [u8] {
  "[" + element.id + element.parameters.flat_map(written_parameter) + "]"
}

spec fn written_parameter(parameter: Parameter) -> [u8] {
  " " + parameter.name + `="` + values.escaped(parameter.value) + `"`
}

// The RFC limits the names, and a value may be any text.
pub spec fn has_valid_names(element: Element) -> Bool {
  is_name(element.id) and every parameter in element.parameters { is_name(parameter.name) }
}

spec fn is_name(name: [u8]) -> Bool {
  1 <= name.size <= 32 and every byte in name { '!' <= byte <= '~' and byte is not '=' | ']' | '"' }
}

// The RFC lets the structured data end the message, or have a space and any free text after it.
// A sensor may also end the message there with one line ending.
pub spec fn is_tail(tail: [u8]) -> Bool {
  tail.size == 0 or tail.starts_with(" ") or tail == "\n" or tail == "\r\n"
}

// Whether `input` is these elements and a tail.
pub spec fn spells(input: [u8], elements: [Element]) -> Bool {
  (every element in elements { has_valid_names(element) })
    and input.starts_with(written(elements))
    and is_tail(input[written(elements).size..])
}

// The same, but apart from any backslashes.
pub spec fn loosely_spells(input: [u8], elements: [Element]) -> Bool {
  bare(input).starts_with(bare(written(elements)))
    and is_tail(bare(input)[bare(written(elements)).size..])
}

// ## Reading it

// Parses the structured data that `input` begins with. Free text may follow it after a space, and
// is never looked at, whatever brackets it has. Or one line ending may follow it, and end the
// input.
pub fn parse(input: [u8]) -> List<Element> {
  // **Elements.** They're read back as the sensor meant them, whatever their values hold.
  claim every meant: List<Element> {
    if spells(input, meant) { succeeds and result == meant }
  }

  // In any input at all, nothing is skipped or made up.
  claim if succeeds { loosely_spells(input, result) }

  prove every meant: List<Element> {
    if spells(input, meant) { input.starts_with("-") == (meant.size == 0) }
  }

  var elements = List<Element>(), rest = input
  if input.starts_with("-") {
    rest = input[1..]
  } else {
    loop {
      invariant bare(input) == bare(elements.flat_map(written_element)) + bare(rest)
      invariant every meant: List<Element> {
        if spells(input, meant) {
          elements.size < meant.size
            and elements == meant[..elements.size]
            and rest
              == meant[elements.size..].flat_map(written_element) + input[written(meant).size..]
        }
      }

      (element, after) = read_element(rest)
      elements.push(element)
      rest = after
      prove every meant: List<Element> {
        if spells(input, meant) {
          elements.size <= meant.size
            and elements == meant[..elements.size]
            and rest
              == meant[elements.size..].flat_map(written_element) + input[written(meant).size..]
        }
      }

      prove every meant: List<Element> {
        if spells(input, meant) { rest.starts_with("[") == (elements.size < meant.size) }
      } by {
        first_mark(meant[elements.size..])
      }

      if not rest.starts_with("[") { break }
    }
  }

  prove bare(input) == bare(written(elements)) + bare(rest)
  is_at_end = rest.is_empty() or rest == "\n" or rest == "\r\n"
  if not is_at_end and not rest.starts_with(" ") { fail Reason.bad_structured_data }
  elements
}

// Each of these readers also returns the input that's left.

fn read_element(input: [u8]) -> (Element, [u8]) {
  claim if succeeds { result.1.size < input.size }
  claim if succeeds {
    bare(input) == bare(written_element(result.0)) + bare(result.1)
  }

  claim every meant: Element {
    if has_valid_names(meant) and input.starts_with(written_element(meant)) {
      succeeds and result.0 == meant and input == written_element(meant) + result.1
    }
  }

  prove every meant: Element {
    if input.starts_with(written_element(meant)) {
      input[1..].starts_with(meant.id) and input[1..].get(meant.id.size) is some(' ' | ']')
    }
  } by {
    id_comes_first(input, meant)
  }

  (id, after_id) = read_name(skip_mark(input, "["))
  var parameters = List<Parameter>(), rest = after_id
  while rest.starts_with(" ") {
    invariant bare(input)
      == bare("[" + id) + bare(parameters.flat_map(written_parameter)) + bare(rest)
    invariant every meant: Element {
      if has_valid_names(meant) and input.starts_with(written_element(meant)) {
        id == meant.id
          and parameters.size <= meant.parameters.size
          and parameters == meant.parameters[..parameters.size]
          and rest
            == meant.parameters[parameters.size..].flat_map(written_parameter)
              + "]"
              + input[written_element(meant).size..]
      }
    }

    prove every meant: Element {
      if has_valid_names(meant) and input.starts_with(written_element(meant)) {
        parameters.size < meant.parameters.size
          and rest
            == written_parameter(meant.parameters[parameters.size])
              + meant.parameters[parameters.size + 1..].flat_map(written_parameter)
              + "]"
              + input[written_element(meant).size..]
      }
    } by {
      next_parameter(meant.parameters, parameters.size)
    }

    (parameter, after) = read_parameter(rest)
    prove every meant: Element {
      if has_valid_names(meant) and input.starts_with(written_element(meant)) {
        parameter == meant.parameters[parameters.size]
      }
    }

    parameters.push(parameter)
    rest = after
  }

  prove every meant: Element {
    if has_valid_names(meant) and input.starts_with(written_element(meant)) {
      parameters.size == meant.parameters.size
    }
  } by {
    next_parameter(meant.parameters, parameters.size)
  }

  (Element { id, parameters }, skip_mark(rest, "]"))
}

fn read_parameter(input: [u8]) -> (Parameter, [u8]) {
  claim if succeeds { result.1.size < input.size }
  claim if succeeds {
    bare(input) == bare(written_parameter(result.0)) + bare(result.1)
  }

  claim every meant: Parameter {
    if is_name(meant.name) and input.starts_with(written_parameter(meant)) {
      succeeds and result.0 == meant and input == written_parameter(meant) + result.1
    }
  }

  (name, after_name) = read_name(skip_mark(input, " "))
  quoted = skip_mark(after_name, `="`)
  (bytes, size) = values.read_value(quoted)
  value = bytes.into_text() else fail Reason.value_not_utf8
  proof values.escaping_adds_only_backslashes(value)
  prove input == " " + name + `="` + quoted[..size] + quoted[size..]
  (Parameter { name, value }, quoted[size..])
}

fn read_name(input: [u8]) -> (Text, [u8]) {
  claim if succeeds { is_name(result.0) and input == result.0 + result.1 }
  claim every meant: Text {
    if is_name(meant)
        and input.starts_with(meant)
        and input.get(meant.size) is some(' ' | '=' | ']') {
      succeeds and result.0 == meant and input == meant + result.1
    }
  }

  size = input.skip(0, name_bytes)
  if not (1 <= size <= max_name_size) { fail Reason.bad_structured_data }
  (input[..size].utf8_lossy(), input[size..])
}

fn skip_mark(input: [u8], mark: Str) -> [u8] {
  input.strip_prefix(mark) else fail Reason.bad_structured_data
}
