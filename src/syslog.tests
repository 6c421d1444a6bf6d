fn timestamp_of(field: Str) -> Text {
  time.format(parse("<1>1 {field} - - - - -").timestamp else return "none")
}

test "the examples in RFC 5424, section 6.5" {
  host = "mymachine.example.com"
  su = parse("<34>1 2003-10-11T22:14:15.003Z {host} su - ID47 - \u{feff}'su root' failed")
  expect su == Message { timestamp: time.parse("2003-10-11T22:14:15.003Z"), host, elements: [] }

  nuts = parse("<165>1 2003-08-24T05:14:15.000003-07:00 192.0.2.1 myproc 8710 - - %% It's time")
  expect nuts.timestamp == time.parse("2003-08-24T12:14:15.000003Z")

  elements = `[exampleSDID@32473 iut="3"][examplePriority@32473 class="high"]`
  event = parse("<165>1 2003-10-11T22:14:15.003Z {host} evntslog - ID47 {elements}")
  expect event.elements.map(element => element.id) == ["exampleSDID@32473", "examplePriority@32473"]
}

test "every field but the priority and the version may be nil" {
  opening = each("<0>1", "<191>1")
  expect parse("{opening} - - - - - -") == Message { timestamp: none, host: none, elements: [] }
}

test "a wrong priority or version is refused" {
  opening = each("<192>1", "<0001>1", "<>1", "<-1>1", "<+1>1", "<1>", "<1>2", "<1>11", "1>1", "")
  expect parse("{opening} - - - - - -") fails :bad_header
}

test "a missing or malformed field is refused, and so is the older format" {
  input = each("", "<1>1 - - - - -", "<1>1 -  - - - - -", "<1>1 - é - - - -", "<1>1 -\t- - - - -")
  expect parse(input) fails :bad_header
  expect parse("<34>Oct 11 22:14:15 mymachine su: 'su root' failed") fails :bad_header
}

test "each name in the header has its own limit" {
  (position, limit) = each((0, 255), (1, 48), (2, 128), (3, 32))
  var names = List.filled_by(4, i => "n".repeat(if i == position { limit } else { 1 }))
  expect parse("<1>1 - {names.join(" ")} -").host == names[0]

  names[position].add("n")
  expect parse("<1>1 - {names.join(" ")} -") fails :bad_header
}

test "what looks like structured data in the header isn't taken for it" {
  expect parse(`<1>1 - [a b="c"] [d] [e] [f]`).elements.map(element => element.id) == ["f"]
}

test "a timestamp is kept to the microsecond, whatever its offset" {
  expect timestamp_of("1985-04-12T23:20:50.52Z") == "1985-04-12T23:20:50.520Z"
  expect timestamp_of("1985-04-12T19:20:50.52-04:00") == "1985-04-12T23:20:50.520Z"
  expect timestamp_of("2028-03-01T00:00:00.000001+05:45") == "2028-02-29T18:15:00.000001Z"
  expect timestamp_of("9999-12-31T23:59:59.999999Z") == "9999-12-31T23:59:59.999999Z"
  expect timestamp_of("-") == "none"
}

test "a timestamp that the RFC rules out is refused" {
  field = each(
    "2003-08-24T05:14:15.000000003-07:00",
    "2003-08-24T05:14:15.0000003Z",
    "2003-08-24T05:14:15.Z",
    "2003-08-24t05:14:15Z",
    "2003-08-24T05:14:15z",
    "2003-08-24T05:14:15",
    "2003-08-24T05:14:15Z0",
    "2003-08-24T05:14:15+0700",
    "2003-08-24T05:14:15+07",
    "2003-08-24T05:14:15+24:00",
    "2016-12-31T23:59:60Z",
    "2027-02-29T00:00:00Z",
    "2027-01-01T24:00:00Z",
    "2027-01-01",
  )
  expect timestamp_of(field) fails :bad_timestamp
}
