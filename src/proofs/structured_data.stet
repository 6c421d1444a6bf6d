// Lemmas about how written structured data begins.
part of structured_data

proof fn first_mark(elements: [Element]) {
  claim if elements.size > 0 { elements.flat_map(written_element).starts_with("[") }
}

proof fn id_comes_first(input: [u8], element: Element) {
  require input.starts_with(written_element(element))

  claim input[1..].starts_with(element.id) and input[1..].get(element.id.size) is some(' ' | ']')

  spec parameters = element.parameters
  if parameters.size > 0 {
    prove parameters.flat_map(written_parameter)
      == written_parameter(parameters[0]) + parameters[1..].flat_map(written_parameter)
    prove written_parameter(parameters[0]).starts_with(" ")
  }
}
