// The steps that the scenes share. A scene is a test that runs the real main on a simulated
// network, disk and clock.
import server/scenarios { anonymous, connect_to, write_bytes }
import ../main
import ../samples { timestamp }

pub fn with_server(scenario: fn()) {
  scenarios.run(
    main.main,
    settings: ["--syslog", "127.0.0.1:6601", "--http", "127.0.0.1:8090"],
    scenario,
  )
}

// ## Sensors

pub fn connect(sensor: Str) { connect_to(sensor, 6601) }

// Returns whether the connection is still open afterward.
pub fn send(sensor: Str, bytes: [u8]) -> Bool {
  reply = write_bytes(sensor, bytes, 200ms)
  expect reply.bytes() == ""
  not reply.is_closed()
}

pub type Pace = whole | byte_by_byte

// Opens a connection and sends the stream, or as much of it as the server takes before it closes.
pub fn connect_and_send(sensor: Str, stream: [u8], pace: Pace) -> Bool {
  connect(sensor)
  stream.chunks(if pace == :whole { stream.size } else { 1 }).all(piece => send(sensor, piece))
}

// ## Listings

// One field of each item in a listing, from the earliest to the latest.
pub fn column(path: Str, list: Str, field: Str) -> List<Text> {
  reply = anonymous().get(path)
  List.filled_by(reply.int_at("{list}.size"), i => reply.text_at("{list}.{i}.{field}")).reversed()
}

pub fn humidities(artwork: Str) -> List<Text> {
  column("/readings?artwork={artwork.percent_encode()}", "readings", "humidity")
}

pub fn reasons() -> List<Text> { column("/set-aside", "messages", "reason") }

pub fn kept_messages() -> List<Text> { column("/set-aside", "messages", "message") }

pub fn counts() -> List<Text> { column("/artworks", "artworks", "reading_count") }

// ## Reports

pub const morning_query =
  "artwork=vase&from=2027-01-04T10:00:00Z&before=2027-01-04T12:00:00Z&low=45&high=55"

// Asks for the morning's report, with these parameters in place of its own. One with no `=` is left
// out.
pub fn report_with(changes: Str) -> scenarios.Reply {
  changed = changes.split('&').list()
  kept = morning_query.split('&').filter(pair => {
    not changed.any(change => change.cut('=').0 == pair.cut('=').0)
  })

  anonymous().get("/report?" + (kept + changed.filter(change => change.has('='))).join("&"))
}

// ## Forms

// A form for the vase, at that time on 2027-01-04.
pub fn form_at(clock: Str, humidity: Str) -> Text {
  "artwork=vase&humidity={humidity}&taken_at={timestamp(clock)}"
}

pub const good_form = form_at("11:10:00", "48.5")

pub fn enter(form: Str) -> scenarios.Reply { anonymous().post("/readings", form, :form) }

// ## Any request

pub fn expect_refusal(reply: scenarios.Reply, field: Str) {
  expect reply.status() == 400 and reply.text_at("field") == field
}

// A text to draw, for a parameter's name or a body.
pub type ShortText = Text where it.size <= 20
