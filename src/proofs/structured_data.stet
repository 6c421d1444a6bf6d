// Lemmas about how written structured data begins.
part of structured_data

proof fn first_mark(elements: [Element]) {
  claim if elements.size > 0 { elements.flat_map(written_element).starts_with("[") }
}

proof fn id_comes_first(input: [u8], element: Element) {
  require input.starts_with(written_element(element))

  claim input[1..].starts_with(element.id) and input[1..].get(element.id.size) is some(' ' | ']')

  next_parameter(element.parameters, 0)
}

proof fn next_parameter(parameters: [Parameter], at: Int) {
  require 0 <= at <= parameters.size

  spec left = parameters[at..].flat_map(written_parameter)

  claim if at < parameters.size {
    left == written_parameter(parameters[at]) + parameters[at + 1..].flat_map(written_parameter)
  }

  claim left.starts_with(" ") == (at < parameters.size)
}
