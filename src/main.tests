// These tests run the real main on a simulated network, disk and clock.
import sim
import server/scenarios {
  anonymous, checkpoint, kill, main_host, power_loss, send_sigterm, set_disk_fault, start, wait,
  write_bytes,
}
import ./samples { Piece, framed, joined, reading_frame, timestamp }
import ./scenes/steps {
  ShortText, column, connect, connect_and_send, counts, enter, expect_refusal, form_at, good_form,
  humidities, kept_messages, morning_query, reasons, report_with, send, with_server,
}

with scenarios

// This asks the server for its routes, so it covers any that's added later.
test "every route takes its own parameters, and refuses any other" (
  drawn: ShortText,
  is_first: Bool,
) {
  known = ["artwork", "from", "before", "limit", "cursor", "low", "high", "hold"]
  names = known[..] + ["Limit", "limit[]", "limi", "", drawn]
  with_server(() => {
    expect scenarios.served_routes().size >= 4
    for (method, path) in scenarios.served_routes() {
      (good, form, status) = match "{method} {path}" {
        "POST /readings" => ("", good_form, 201)
        "GET /readings" => ("artwork=vase&from=&before=&limit=5&cursor=", "", 200)
        "GET /report" => ("{morning_query}&hold=", "", 200)
        else => ("limit=5&cursor=", "", 200)
      }

      expect anonymous().call(method, "{path}?{good}", form, :form).status() == status

      for name in names {
        if good.split('&').any(pair => pair.starts_with("{name}=")) { continue }
        for value in ["=1", "=", ""] {
          extra = name.percent_encode() + value
          if extra.is_empty() { continue }
          query = if is_first { "{extra}&{good}" } else { "{good}&{extra}" }
          reply = anonymous().call(method, "{path}?{query}", form, :form)
          expect reply.status() == 400
          if not name.is_empty() { expect reply.text_at("field") == name }
        }
      }
    }
  })
}

// ## Readings taken by hand

test "a form's reading is shown as it will be listed, and outlasts a kill or a power failure" {
  cuts_power = each(false, true)
  with_server(() => {
    reply = enter(good_form)
    if cuts_power { power_loss() } else { kill() }
    start([])

    received_at = reply.text_at("received_at")
    fields = `"taken_at":"2027-01-04T11:10:00.000Z","humidity":48.50,"sensor":"by hand",`
      + "\"received_at\":\"{received_at}\""
    expect reply.status() == 201 and reply.body == `{"artwork":"vase",` + fields + "}"
    expect received_at.starts_with("2027-03-01T09:")
    expect anonymous().get("/readings?artwork=vase").body
      == `{"artwork":"vase","readings":[{` + fields + "}]}"
    expect counts() == ["1"] and reasons() == []
  })
}

// A report's verdict, three times and mean, from 10:00 to that time.
fn summary_until(clock: Str) -> Text {
  reply = report_with("before=2027-01-04T{clock}Z")
  ["verdict", "seconds_in_range", "seconds_out_of_range", "seconds_unknown", "mean"]
    .map(name => reply.text_at(name))
    .join(" ")
}

test "a reading that's entered by hand fills a report's gap" {
  stream = reading_frame("vase", "50", timestamp("10:00:00"))
    + reading_frame("vase", "52", timestamp("11:00:00"))
  with_server(() => {
    expect connect_and_send("sensor", stream, :whole)
    expect summary_until("11:30:00") == "unknown 3600 0 1800 51.00"

    expect enter(form_at("10:30:00", "47")).status() == 201
    expect summary_until("11:30:00") == "in_range 5400 0 0 49.67"
    reply = report_with("before=2027-01-04T11:30:00Z")
    expect reply.text_at("lowest") == "47.00" and reply.int_at("gap_count") == 0
    expect humidities("vase") == ["50.00", "47.00", "52.00"]
  })
}

test "the readings that were taken by hand count as one sensor's" {
  with_server(() => {
    expect connect_and_send("sensor", reading_frame("vase", "50", timestamp("10:00:00")), :whole)
    expect enter(form_at("10:20:00", "52")).status() == 201
    expect enter(form_at("10:10:00", "58")).status() == 201

    expect summary_until("10:30:00") == "out_of_range 1200 600 0 51.67"
    expect report_with("before=2027-01-04T10:30:00Z").json_at("spells")
      == `[{"from":"2027-01-04T10:10:00.000Z","before":"2027-01-04T10:20:00.000Z",`
        + `"seconds":600,"lowest":50.00,"highest":58.00}]`
  })
}

test "a form and a message name the same artwork, each with its own escapes" {
  form = "artwork=Caf%C3%A9+%22A%22+%5B1%5D%5C%5C2+%26+co&humidity=55.005"
    + "&taken_at=2027-01-04T12:10:00.000001%2B01:00"
  with_server(() => {
    reply = enter(form)
    expect reply.status() == 201 and reply.text_at("artwork") == `Café "A" [1]\\2 & co`
    expect reply.text_at("humidity") == "55.01"
    expect reply.text_at("taken_at") == "2027-01-04T11:10:00.000001Z"

    message = reading_frame(`Café "A" [1]\\2 & co`, "50")
    expect connect_and_send("sensor", message, :whole)
    expect column("/artworks", "artworks", "artwork") == [`Café "A" [1]\\2 & co`]
    expect counts() == ["2"]
  })
}

test "a form that's sent twice is filed twice, even with an idempotency key" {
  with_server(() => {
    client = anonymous().with_header("idempotency-key", "0123456789abcdef0123456789abcdef")
    for _ in 0..2 {
      expect client.post("/readings", good_form, :form).status() == 201
    }

    expect humidities("vase") == ["48.50", "48.50"]
  })
}

test "forms that are sent at once are all filed, while a sensor sends too" {
  with_server(() => {
    _ = tasks.all(
      () => connect_and_send(
        "sensor",
        reading_frame("vase", "48.5", timestamp("11:10:00")).repeat(1000),
        :whole,
      ),
      () => tasks.map_index(20, _ => { expect enter(good_form).status() == 201 }),
    )

    expect counts() == ["1020"]
  })
}

// The good form, with this in place of one field.
fn form_with(field: Str, pairs: Str) -> Text {
  good_form.split('&').map(pair => if pair.cut('=').0 == field { pairs } else { pair }).join("&")
}

test "a form names a field that's missing, empty, bad, repeated or unknown, and changes nothing" {
  refused: List<(Str, List<Str>)> = [
    ("artwork", ["vase+", "va%E2%80%8Bse", "vase%00", "caf%E9", "50%", "n".repeat(257)]),
    ("humidity", ["100.001", "4.85e1", "-0.001", "%2B48", "+48", ".5", "48.", "48,5", "48%25"]),
    (
      "taken_at",
      [
        "-",
        "2027-01-04T11:10:00",
        "2027-02-30T11:10:00Z",
        "2027-01-04T12:10:00+01:00",
        "2027-01-04T12:10:00%2B0100",
        "2027-01-04T11:10:00.0000001Z",
        "2027-01-04t11:10:00z",
        "2016-12-31T23:59:60Z",
        "9999-12-31T23:59:59-23:59",
      ],
    ),
  ]
  with_server(() => {
    for (field, values) in refused {
      for value in values {
        expect_refusal(enter(form_with(field, "{field}={value}")), field)
      }
    }

    for pair in good_form.split('&') {
      field = pair.cut('=').0
      for pairs in ["", field, "{field}=", "{pair}&{pair}", "{field}=&{pair}", "{pair}&{field}="] {
        expect_refusal(enter(form_with(field, pairs)), field)
      }
    }

    for extra in ["sensor=a", "sensor=", "sensor", "Humidity=1", "_method=GET"] {
      expect_refusal(enter("{good_form}&{extra}"), extra.cut('=').0)
    }

    expect_refusal(enter(form_with("artwork", "artwrk=vase")), "artwrk")
    expect_refusal(enter(""), "artwork")
    expect_refusal(anonymous().post("/readings?limit=5", good_form, :form), "limit")
    expect_refusal(anonymous().post("/readings?{good_form}", "", :form), "artwork")
    expect enter("{good_form}&=1").status() == 400
    expect counts() == [] and reasons() == []

    for humidity in ["0", "100"] { expect enter(form_at("11:10:00", humidity)).status() == 201 }
    expect humidities("vase") == ["0.00", "100.00"]
  })
}

type Pieces = List<Piece> where it.size <= 5

test "a form is taken just if a message with the same values is, and gives the same reading" (
  pieces: Pieces,
  thousandths: u16,
  second: u8,
) {
  artwork = joined(pieces)
  humidity = "{thousandths / 500}.{(thousandths % 1000).zero_pad(3)}"
  taken_at = timestamp("10:00:{(second % 64).zero_pad(2)}")
  form = "artwork={artwork.percent_encode()}&humidity={humidity}&taken_at={taken_at}"
  with_server(() => {
    expect connect_and_send("sensor", reading_frame(artwork, humidity, taken_at), :whole)
    is_good = reasons() == []
    expect enter(form).status() == if is_good { 201 } else { 400 }
    expect counts() == if is_good { ["2"] } else { [] }
    if not is_good { return }

    for field in ["humidity", "taken_at"] {
      expect column("/readings?artwork={artwork.percent_encode()}", "readings", field)
          is [one, other]
        and one == other
    }
  })
}

fn multipart_of(form: Str) -> Text {
  parts = form.split('&').map(pair => {
    (name, value) = pair.cut('=')
    "--b\r\nContent-Disposition: form-data; name=\"{name}\"\r\n\r\n{value else ""}\r\n"
  })

  parts.join("") + "--b--\r\n"
}

const multipart_label = "multipart/form-data; boundary=b"
const mp_form = "artwork=mp&humidity=48.5&taken_at=2027-01-04T10:00:00Z"
const mp_json = `{"artwork":"mp","humidity":"48.5","taken_at":"2027-01-04T10:00:00Z"}`

// As a URL-encoded form, this has just an artwork. As multipart, it has an unknown field.
const two_faced_body = "artwork=\r\n" + multipart_of("{mp_form}&sensor=a")

fn labelled(label: Str) -> scenarios.TestClient { anonymous().with_header("content-type", label) }

fn expect_wrong_kind(reply: scenarios.Reply) {
  expect reply.status() == 400 and not reply.contains(`"field"`)
  expect reply.text_at("error").contains("URL-encoded form") and not reply.contains("multipart")
}

test "a multipart or JSON body is told to send a URL-encoded form, and changes nothing" {
  refused: List<(Str, Text)> = [
    (multipart_label, two_faced_body),
    ("Multipart/Form-Data; boundary=b", two_faced_body),
    (multipart_label, multipart_of(mp_form)),
    ("application/json", mp_json),
    ("application/json", mp_form),
  ]
  with_server(() => {
    for (label, body) in refused { expect_wrong_kind(labelled(label).post("/readings", body)) }

    browser = labelled(multipart_label).with_header("origin", "http://127.0.0.1:8090")
    expect browser.post("/readings", two_faced_body).status() == 403
    expect_refusal(labelled(multipart_label).post("/readings?limit=5", two_faced_body), "limit")
    expect counts() == [] and reasons() == []

    client = labelled("application/x-www-form-urlencoded; charset=UTF-8")
    expect client.post("/readings", mp_form).status() == 201
  })
}

// A body with no label, or as plain text, is read as a URL-encoded form too.
table Label  | text: Str                            | is_form: Bool {
  form       | "application/x-www-form-urlencoded"  | true
  plain      | "text/plain"                         | true
  unlabelled | ""                                   | true
  multipart  | "multipart/form-data"                | false
  mixed      | "multipart/mixed"                    | false
  json       | "application/json"                   | false
  linked     | "application/ld+json"                | false
  bytes      | "application/octet-stream"           | false
  longer     | "application/x-www-form-urlencoded2" | false
  junk       | "junk"                               | false
}

table LabelEnd | text: Str {
  bare         | ""
  boundary     | "; boundary=b"
  spaced       | " ;charset=UTF-8; boundary=\"b\""
  misleading   | "; boundary=b; a=application/x-www-form-urlencoded; c=multipart/form-data"
}

table Encoding | text: Str        | is_plain: Bool {
  unstated     | ""               | true
  identity     | "Identity"       | true
  gzip         | "gzip"           | false
  listed       | "identity, gzip" | false
}

test "whatever a body holds, it's only read if it's labelled as a plain URL-encoded form" (
  label: Label,
  is_upper: Bool,
  end: LabelEnd,
  encoding: Encoding,
  drawn: ShortText,
) {
  kind: Text = if is_upper { label.text.upper_ascii() } else { label.text }
  with_server(() => {
    client = labelled(kind + end.text).with_header("content-encoding", encoding.text)
    is_read = label.is_form and encoding.is_plain
    for body in [mp_form, mp_json, multipart_of(mp_form), two_faced_body, "", drawn] {
      reply = client.post("/readings", body, :form)
      if is_read {
        expect reply.status() == if body == mp_form { 201 } else { 400 }
      } else {
        expect_wrong_kind(reply)
      }
    }

    expect counts() == (if is_read { ["1"] } else { [] }) and reasons() == []
  })
}

test "a web page can't have its visitor's browser send a form, wherever the page is" {
  with_server(() => {
    for (name, value) in [
      ("origin", "https://elsewhere.example"),
      ("origin", "null"),
      ("origin", "http://localhost:3000"),
      ("origin", "http://192.168.1.20"),
      ("origin", "http://127.0.0.1:8090"),
      ("referer", "http://elsewhere.example/page"),
      ("sec-fetch-site", "cross-site"),
      ("sec-fetch-site", "same-origin"),
    ] {
      expect anonymous().with_header(name, value).post("/readings", good_form, :form).status()
        == 403
    }

    expect counts() == [] and reasons() == []
  })
}

// ## Failures

test "the history survives a power failure, and goes on from there" {
  with_server(() => {
    connect("sensor")
    expect send("sensor", reading_frame("vase", "41") + framed("junk"))
    expect humidities("vase") == ["41.00"]

    power_loss()
    start([])
    connect("sensor")
    expect send("sensor", reading_frame("vase", "42") + reading_frame("", "1"))
    expect humidities("vase") == ["41.00", "42.00"]
      and reasons() == ["bad_header", "unclear_artwork"]
  })
}

test "messages wait while the disk is full or failing, and are then saved once each" {
  fault = each(scenarios.DiskFault.full, :error)
  with_server(() => {
    connect("sensor")
    set_disk_fault(fault)
    expect send("sensor", reading_frame("vase", "41") + framed("junk"))
    expect send("sensor", reading_frame("vase", "42"))
    wait(10m)
    expect humidities("vase") == []

    set_disk_fault(:ok)
    wait(2m)
    expect humidities("vase") == ["41.00", "42.00"] and reasons() == ["bad_header"]
  })
}

test "a shutdown saves what has arrived, and doesn't wait for a quiet sensor" {
  with_server(() => {
    for sensor in ["quiet", "busy"] { connect(sensor) }
    expect send("quiet", reading_frame("vase", "40"))
    set_disk_fault(:slow(500ms))
    expect send("busy", reading_frame("vase", "41"))
    expect send("busy", reading_frame("vase", "42"))

    since = checkpoint()
    send_sigterm()
    expect since.exit_codes() == [0] and checkpoint().at - since.at < 5000

    set_disk_fault(:ok)
    start([])
    expect humidities("vase") == ["40.00", "41.00", "42.00"] and reasons() == []
  })
}

test "a shutdown waits for the rest of a message, and sets it aside if that never comes" {
  message = reading_frame("vase", "41")
  with_server(() => {
    for sensor in ["slow", "stalled"] {
      connect(sensor)
      expect send(sensor, message[..20])
    }

    _ = tasks.all(
      () => send_sigterm(),
      () => {
        wait(1s)
        send("slow", message[20..])
      },
    )

    start([])
    expect humidities("vase") == ["41.00"] and reasons() == ["cut_off"]
  })
}

test "a shutdown that can't save says so" {
  with_server(() => {
    connect("sensor")
    set_disk_fault(:full)
    expect send("sensor", reading_frame("vase", "41"))

    since = checkpoint()
    send_sigterm()
    expect since.was_logged("that batch of 1 may be lost")
  })
}

// Sends three messages under faults. `replay` picks one run of the simulation.
fn send_through_faults(replay: Str = "") {
  sent = [
    reading_frame("vase", "41", timestamp("10:00:01")),
    framed("junk"),
    reading_frame("vase", "42", timestamp("10:00:02")),
  ]
  with_server(() => {
    connect("before")
    expect send("before", reading_frame("vase", "40"))
    seen = simulate(replay: replay, () => {
      connect("during")
      _ = write_bytes("during", sent.join(""), 1s)
      reply = anonymous().get("/readings?artwork=vase")
      reply.end is :status(200) and reply.contains("42.00")
    })

    wait(1m)
    power_loss()
    start([])

    // A reset may cut a message off. What's kept is then the start of the first that wasn't saved.
    var set_aside = reasons()
    if set_aside.last() is some("cut_off") {
      _ = set_aside.pop()
      next = sent[humidities("vase").size - 1 + set_aside.size]
      expect kept_messages().last() is some(part)
        and 0 < part.size < next.size
        and next.starts_with(part)
    }

    // A crash may lose the messages that weren't saved yet, which are always the last ones.
    saved = "{humidities("vase").join(" ")}; {set_aside.join(" ")}"
    is_whole = saved == "40.00 41.00 42.00; bad_header"
    is_start = saved is "40.00; " | "40.00 41.00; " | "40.00 41.00; bad_header"
    expect is_whole or (is_start and not seen)
    expect counts() == ["{humidities("vase").size}"]
  })
}

// This runs many times, with a crash, a power failure, a full disk or a failed sync at each step.
test "whatever fails, a reading that was seen is kept, and none is filed twice or skipped" {
  send_through_faults()
}

test "a reset after a short read sets aside the part of a message that was read" {
  steps =
    "random_fault(step, 1), random_fault(step, 2), random_fault(step, 3), random_fault(step, 5)"
  send_through_faults("{steps}, order(3285097824), dice(552839)")
}

test "a form gets a server error while the disk is full or failing, and works again afterward" {
  fault = each(scenarios.DiskFault.full, :error)
  with_server(() => {
    set_disk_fault(fault)
    expect enter(form_at("10:00:00", "41")).status() >= 500
    expect humidities("vase") == []

    set_disk_fault(:ok)
    wait(2m)
    expect enter(form_at("10:10:00", "42")).status() == 201
    power_loss()
    start([])
    expect humidities("vase") == ["42.00"] and reasons() == []
  })
}

test "a form isn't answered until a slow disk has its reading" {
  with_server(() => {
    set_disk_fault(:slow(2s))
    expect enter(good_form).status() == 201
    power_loss()
    set_disk_fault(:ok)
    start([])
    expect humidities("vase") == ["48.50"]
  })
}

test "whatever fails, a form that got 201 is kept, and none is filed twice or set aside" {
  set_time_limit(120s)
  with_server(() => {
    replies = simulate(() => tasks.map_index(2, i => enter(form_at("10:00:00", "4{i}"))))
    power_loss()
    start([])

    filed = humidities("vase")
    for i, reply in replies {
      copies = filed.count(humidity => humidity == "4{i}.00")
      if reply.end is :status(status) { expect status == 201 or status >= 500 }
      expect if reply.end is :status(201) { copies == 1 } else { copies <= 1 }
    }

    expect counts() == if filed.is_empty() { [] } else { ["{filed.size}"] }
    expect reasons() == []
  })
}

// ## A history that can't be read

const chambers = ["icon", "urn", "vase"]
const junk_count = 16

// Each artwork gets a reading of 0, and enough junk follows to move those from memory to a file.
// After a restart, a save has to read that file.
fn store_a_history() {
  stream = chambers.map(artwork => reading_frame(artwork, "0")).join("")
    + List.filled_by(200, i => reading_frame("a{i}".pad_end(200, 'a'), "0")).join("")
    + framed("j".repeat(65_536)).repeat(junk_count)
  expect connect_and_send("earlier", stream, :whole)
  send_sigterm()
  start([])
}

type DiskState = good | full | failing | slow | hung | emptied | cut_short | garbled

// Runs `during` with the disk in that state, and then mends it.
fn with_disk(state: DiskState, during: fn()) {
  files = main_host().edit_disk(disk => disk.files.entry_list())
  tables = files.filter(file => file.key.ends_with(".table"))
  match state {
    :good => {}
    :full => set_disk_fault(:full, optional: true)
    :failing => set_disk_fault(:error, optional: true)
    :slow => set_disk_fault(:slow(4s), optional: true)
    :hung => set_disk_fault(:stalled(tables[0].key), optional: true)
    :emptied => for file in tables { overwrite(file.key, []) }
    :cut_short => for file in tables { overwrite(file.key, file.value[..10]) }
    :garbled => for file in tables { overwrite(file.key, file.value.map(byte => byte ^ 1)) }
  }

  during()
  set_disk_fault(:ok)
  for file in tables { overwrite(file.key, file.value) }
}

// The store may have merged the file into another, and removed it.
fn overwrite(path: Str, contents: [u8]) {
  main_host().edit_disk(disk => if disk.files.has(path) { disk.files[path] = contents })
}

// While the disk is in that state, that many of the sensors send, and then that many seconds pass.
data Spell { disk: DiskState, sensor_count: SensorCount, seconds: u8 }
type SensorCount = Int where 0 <= it <= 3
type Spells = List<Spell> where it.size <= 4

fn send_through(spells: [Spell]) {
  sim.allow_panics(1000)  // That's how the store reports a failed read.
  with_server(() => {
    store_a_history()
    var sent: List<List<Text>> = chambers.map(_ => ["0.00"])
    for artwork in chambers { connect(artwork) }
    for number, spell in spells {
      with_disk(spell.disk, () => {
        for i, artwork in chambers[..spell.sensor_count] {
          taken_at = timestamp("10:00:0{number + 1}")
          expect send(artwork, reading_frame(artwork, "{number + 1}", taken_at))
          sent[i].push("{number + 1}.00")
        }

        wait(1s * Int(spell.seconds))
      })
    }

    wait(2m)
    for i, artwork in chambers { expect send(artwork, "") and humidities(artwork) == sent[i] }
    expect reasons().size == junk_count
  })
}

test "sensors outlast each way that the disk can fail, and each reading is filed once" {
  send_through([Spell { disk: each(DiskState.all), sensor_count: 3, seconds: each(4, 60) }])
}

test "whatever the disk does for a while, no sensor is cut off and no reading is lost" (
  spells: Spells,
) {
  set_time_limit(120s)
  send_through(spells)
}

test "while the history can't be read, a sensor goes on waiting, and the log says why" {
  sim.allow_panics(1000)
  with_server(() => {
    store_a_history()
    with_disk(:emptied, () => {
      expect connect_and_send("sensor", reading_frame("vase", "41"), :whole)
      wait(10m)

      since = checkpoint()
      wait(1m)
      expect since.was_logged("the stored history can't be read") and send("sensor", "")
    })
  })
}

test "neither a form nor a shutdown waits for a history that can't be read" {
  sim.allow_panics(1000)
  with_server(() => {
    store_a_history()
    with_disk(:emptied, () => {
      expect connect_and_send("sensor", reading_frame("vase", "41"), :whole)
      since = checkpoint()
      expect enter(good_form).status() >= 500 and checkpoint().at - since.at < 1000

      send_sigterm()
      expect checkpoint().at - since.at < 8000 and since.was_logged("that batch of 1 may be lost")
    })
  })
}
