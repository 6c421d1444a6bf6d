import ./samples { Piece, joined, quoted }

// Shows what was parsed, as in `id(name=value, name=value)`.
fn parsed(input: [u8]) -> Text {
  parse(input)
    .map(element => {
      pairs = element.parameters.map(parameter => "{parameter.name}={parameter.value}")
      "{element.id}({pairs.join(", ")})"
    })
    .join(" ")
}

test "the examples in RFC 5424, section 6.3.5" {
  first = `[exampleSDID@32473 iut="3" eventSource="Application" eventID="1011"]`
  second = `[examplePriority@32473 class="high"]`
  shown = "exampleSDID@32473(iut=3, eventSource=Application, eventID=1011)"
  expect parsed(first) == shown
  expect parsed(first + second) == "{shown} examplePriority@32473(class=high)"
  expect parsed("{first} {second}") == shown
  expect parsed(`[ exampleSDID@32473 iut="3"]`) fails :bad_structured_data
}

test "there may be no elements, no parameters, an empty value or a repeated name" {
  expect parsed(each("-", "- ", `- [a b="c"]`)) == ""
  expect parsed(`[a][b c="" c="d"]`) == "a() b(c=, c=d)"
}

test "malformed structured data is refused" {
  input = each(
    "",
    " ",
    "a",
    "-a",
    "-[a]",
    "[",
    "[]",
    "[a",
    "[a]b",
    "[a][",
    "[a ]",
    "[a b]",
    "[a b=c]",
    "[é]",
    `[a ="c"]`,
    `[a b ="c"]`,
    `[a  b="c"]`,
    `[a b="c"`,
    `[a b="c"d="e"]`,
    `[a b="c" ]`,
  )
  expect parsed(input) fails :bad_structured_data
}

test "only free text or one line ending may follow the structured data" {
  (start, shown) = each(("-", ""), ("[a]", "a()"), (`[a][b c="d"]`, "a() b(c=d)"))
  tail = List.filled_by(each(0..=3), _ => each("\r", "\n", " ", "\t", "\0", "x", `\`, "[")).join("")
  if tail is "" | "\n" | "\r\n" or tail.starts_with(" ") {
    expect parsed(start + tail) == shown
  } else {
    expect parsed(start + tail) fails :bad_structured_data
  }
}

test "a name has at most 32 bytes" {
  name = "n".repeat(32)
  expect parsed("[{name} {name}=\"\"]") == "{name}({name}=)"
  expect parsed(each("[{name}n]", "[a {name}n=\"\"]")) fails :bad_structured_data
}

test "a value has to be UTF-8, but the free text doesn't" {
  not_utf8: [u8] = [0xff]
  expect parsed(concat([`[a b="`, not_utf8, `"]`])) fails :value_not_utf8
  expect parsed(concat([`[a b="é"] `, not_utf8])) == "a(b=é)"
}

test "a sensor that forgets an escape can't have its value run on into the next" {
  expect parsed(`[a b="c\" d="e"]`) fails :bad_structured_data
  expect parsed(`[a b="c\"][d e="f"]`) fails :unescaped_bracket
}

test "elements read back as written, whatever their values and the free text hold" (
  drawn: List<List<List<Piece>>>,
  free_text: List<Piece>,
) {
  var elements = List<Element>(), input = ""
  for i, drawn_values in drawn {
    var element = Element { id: "e{i}", parameters: [] }
    input.add("[e{i}")
    for j, pieces in drawn_values {
      element.parameters.push(Parameter { name: "p{j}", value: joined(pieces) })
      input.add(" p{j}={quoted(joined(pieces))}")
    }

    input.add("]")
    elements.push(element)
  }

  if drawn.is_empty() { input.add("-") }
  expect parse("{input} {joined(free_text)}") == elements
}
