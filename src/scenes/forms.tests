// Readings that are entered by hand.
import tasks
import server/scenarios { anonymous, kill, power_loss, start, write }
import ../samples { Piece, joined, reading_frame, timestamp }
import ./steps {
  ShortText, column, connect_and_send, counts, enter, expect_refusal, form_at, good_form,
  humidities, reasons, report_with, with_server,
}

with scenarios

test "a form's reading is shown as it will be listed, and outlasts a kill or a power failure" {
  cuts_power = each(false, true)
  with_server(() => {
    reply = enter(good_form)
    if cuts_power { power_loss() } else { kill() }
    start([])

    received_at = reply.text_at("received_at")
    fields = `"taken_at":"2027-01-04T11:10:00.000Z","humidity":48.50,"sensor":"by hand",`
      + "\"received_at\":\"{received_at}\""
    expect reply.status() == 201 and reply.body == `{"artwork":"vase",` + fields + "}"
    expect received_at.starts_with("2027-03-01T09:")
    expect anonymous().get("/readings?artwork=vase").body
      == `{"artwork":"vase","readings":[{` + fields + "}]}"
    expect counts() == ["1"] and reasons() == []
  })
}

// A report's verdict, three times and mean, from 10:00 to that time.
fn summary_until(clock: Str) -> Text {
  reply = report_with("before=2027-01-04T{clock}Z")
  ["verdict", "seconds_in_range", "seconds_out_of_range", "seconds_unknown", "mean"]
    .map(name => reply.text_at(name))
    .join(" ")
}

test "a reading that's entered by hand fills a report's gap" {
  stream = reading_frame("vase", "50", timestamp("10:00:00"))
    + reading_frame("vase", "52", timestamp("11:00:00"))
  with_server(() => {
    expect connect_and_send("sensor", stream, :whole)
    expect summary_until("11:30:00") == "unknown 3600 0 1800 51.00"

    expect enter(form_at("10:30:00", "47")).status() == 201
    expect summary_until("11:30:00") == "in_range 5400 0 0 49.67"
    reply = report_with("before=2027-01-04T11:30:00Z")
    expect reply.text_at("lowest") == "47.00" and reply.int_at("gap_count") == 0
    expect humidities("vase") == ["50.00", "47.00", "52.00"]
  })
}

test "the readings that were taken by hand count as one sensor's" {
  with_server(() => {
    expect connect_and_send("sensor", reading_frame("vase", "50", timestamp("10:00:00")), :whole)
    expect enter(form_at("10:20:00", "52")).status() == 201
    expect enter(form_at("10:10:00", "58")).status() == 201

    expect summary_until("10:30:00") == "out_of_range 1200 600 0 51.67"
    expect report_with("before=2027-01-04T10:30:00Z").json_at("spells")
      == `[{"from":"2027-01-04T10:10:00.000Z","before":"2027-01-04T10:20:00.000Z",`
        + `"seconds":600,"lowest":50.00,"highest":58.00}]`
  })
}

test "a form and a message name the same artwork, each with its own escapes" {
  form = "artwork=Caf%C3%A9+%22A%22+%5B1%5D%5C%5C2+%26+co&humidity=55.005"
    + "&taken_at=2027-01-04T12:10:00.000001%2B01:00"
  with_server(() => {
    reply = enter(form)
    expect reply.status() == 201 and reply.text_at("artwork") == `Café "A" [1]\\2 & co`
    expect reply.text_at("humidity") == "55.01"
    expect reply.text_at("taken_at") == "2027-01-04T11:10:00.000001Z"

    message = reading_frame(`Café "A" [1]\\2 & co`, "50")
    expect connect_and_send("sensor", message, :whole)
    expect column("/artworks", "artworks", "artwork") == [`Café "A" [1]\\2 & co`]
    expect counts() == ["2"]
  })
}

test "a form that's sent twice is filed twice, even with an idempotency key" {
  with_server(() => {
    client = anonymous().with_header("idempotency-key", "0123456789abcdef0123456789abcdef")
    for _ in 0..2 {
      expect client.post("/readings", good_form, :form).status() == 201
    }

    expect humidities("vase") == ["48.50", "48.50"]
  })
}

test "forms that are sent at once are all filed, while a sensor sends too" {
  with_server(() => {
    _ = tasks.all(
      () => connect_and_send(
        "sensor",
        reading_frame("vase", "48.5", timestamp("11:10:00")).repeat(1000),
        :whole,
      ),
      () => tasks.map_index(20, _ => { expect enter(good_form).status() == 201 }),
    )

    expect counts() == ["1020"]
  })
}

// ## Fields

// The good form, with this in place of one field.
fn form_with(field: Str, pairs: Str) -> Text {
  good_form.split('&').map(pair => if pair.cut('=').0 == field { pairs } else { pair }).join("&")
}

test "a form names a field that's missing, empty, bad, repeated or unknown, and changes nothing" {
  refused: List<(Str, List<Str>)> = [
    ("artwork", ["vase+", "va%E2%80%8Bse", "vase%00", "caf%E9", "50%", "n".repeat(257)]),
    ("humidity", ["100.001", "4.85e1", "-0.001", "%2B48", "+48", ".5", "48.", "48,5", "48%25"]),
    (
      "taken_at",
      [
        "-",
        "2027-01-04T11:10:00",
        "2027-02-30T11:10:00Z",
        "2027-01-04T12:10:00+01:00",
        "2027-01-04T12:10:00%2B0100",
        "2027-01-04T11:10:00.0000001Z",
        "2027-01-04t11:10:00z",
        "2016-12-31T23:59:60Z",
        "9999-12-31T23:59:59-23:59",
      ],
    ),
  ]
  with_server(() => {
    for (field, values) in refused {
      for value in values {
        expect_refusal(enter(form_with(field, "{field}={value}")), field)
      }
    }

    for pair in good_form.split('&') {
      field = pair.cut('=').0
      for pairs in ["", field, "{field}=", "{pair}&{pair}", "{field}=&{pair}", "{pair}&{field}="] {
        expect_refusal(enter(form_with(field, pairs)), field)
      }
    }

    for extra in ["sensor=a", "sensor=", "sensor", "Humidity=1", "_method=GET"] {
      expect_refusal(enter("{good_form}&{extra}"), extra.cut('=').0)
    }

    expect_refusal(enter(form_with("artwork", "artwrk=vase")), "artwrk")
    expect_refusal(enter(""), "artwork")
    expect_refusal(anonymous().post("/readings?limit=5", good_form, :form), "limit")
    expect_refusal(anonymous().post("/readings?{good_form}", "", :form), "artwork")
    expect enter("{good_form}&=1").status() == 400
    expect counts() == [] and reasons() == []

    for humidity in ["0", "100"] { expect enter(form_at("11:10:00", humidity)).status() == 201 }
    expect humidities("vase") == ["0.00", "100.00"]
  })
}

test "a form names an unknown field first, then a missing one, and then its first bad value" {
  with_server(() => {
    for (form, field) in [
      ("artwork=vase+&humidity=101&sensor=a", "sensor"),
      ("artwork=vase+&humidity=101", "taken_at"),
      ("artwork=vase+&humidity=101&taken_at=x", "artwork"),
      ("artwork=vase&humidity=101&taken_at=x", "humidity"),
    ] {
      expect_refusal(enter(form), field)
    }
  })
}

test "a form's or a message's timestamp has to fall in the years 0000 to 9999, in UTC" {
  (taken_at, filed_at) = each(
    ("9999-12-31T23:00:00-00:59", some("9999-12-31T23:59:00.000Z")),
    ("0000-01-01T01:00:00+01:00", some("0000-01-01T00:00:00.000Z")),
    ("9999-12-31T23:00:00-01:00", none),
    ("0000-01-01T00:00:00+00:01", none),
  )
  with_server(() => {
    expect connect_and_send("sensor", reading_frame("vase", "41", taken_at), :whole)
    reply = enter(form_with("taken_at", "taken_at={taken_at.percent_encode()}"))
    filed = column("/readings?artwork=vase", "readings", "taken_at")
    if filed_at is some(shown) {
      expect reply.status() == 201 and filed == [shown, shown] and reasons() == []
    } else {
      expect_refusal(reply, "taken_at")
      expect filed == [] and reasons() == ["bad_timestamp"]
    }
  })
}

type Pieces = List<Piece> where it.size <= 5

test "a form is taken just if a message with the same values is, and gives the same reading" (
  pieces: Pieces,
  thousandths: u16,
  second: u8,
) {
  artwork = joined(pieces)
  humidity = "{thousandths / 500}.{(thousandths % 1000).zero_pad(3)}"
  taken_at = timestamp("10:00:{(second % 64).zero_pad(2)}")
  form = "artwork={artwork.percent_encode()}&humidity={humidity}&taken_at={taken_at}"
  with_server(() => {
    expect connect_and_send("sensor", reading_frame(artwork, humidity, taken_at), :whole)
    is_good = reasons() == []
    expect enter(form).status() == if is_good { 201 } else { 400 }
    expect counts() == if is_good { ["2"] } else { [] }
    if not is_good { return }

    for field in ["humidity", "taken_at"] {
      expect column("/readings?artwork={artwork.percent_encode()}", "readings", field)
          is [one, other]
        and one == other
    }
  })
}

// ## Labels and other headers

fn multipart_of(form: Str) -> Text {
  parts = form.split('&').map(pair => {
    (name, value) = pair.cut('=')
    "--b\r\nContent-Disposition: form-data; name=\"{name}\"\r\n\r\n{value else ""}\r\n"
  })

  parts.join("") + "--b--\r\n"
}

const multipart_label = "multipart/form-data; boundary=b"
const mp_form = "artwork=mp&humidity=48.5&taken_at=2027-01-04T10:00:00Z"
const mp_json = `{"artwork":"mp","humidity":"48.5","taken_at":"2027-01-04T10:00:00Z"}`

// As a URL-encoded form, this has just an artwork. As multipart, it has an unknown field.
const two_faced_body = "artwork=\r\n" + multipart_of("{mp_form}&sensor=a")

fn labelled(label: Str) -> scenarios.TestClient { anonymous().with_header("content-type", label) }

fn expect_wrong_kind(reply: scenarios.Reply) {
  expect reply.status() == 400 and not reply.contains(`"field"`)
  expect reply.text_at("error").contains("URL-encoded form") and not reply.contains("multipart")
}

test "a multipart or JSON body is told to send a URL-encoded form, and changes nothing" {
  refused: List<(Str, Text)> = [
    (multipart_label, two_faced_body),
    ("Multipart/Form-Data; boundary=b", two_faced_body),
    (multipart_label, multipart_of(mp_form)),
    ("application/json", mp_json),
    ("application/json", mp_form),
  ]
  with_server(() => {
    for (label, body) in refused { expect_wrong_kind(labelled(label).post("/readings", body)) }

    browser = labelled(multipart_label).with_header("origin", "http://127.0.0.1:8090")
    expect browser.post("/readings", two_faced_body).status() == 403
    expect_refusal(labelled(multipart_label).post("/readings?limit=5", two_faced_body), "limit")
    expect counts() == [] and reasons() == []

    client = labelled("application/x-www-form-urlencoded; charset=UTF-8")
    expect client.post("/readings", mp_form).status() == 201
  })
}

test "a label that's sent twice is refused, and a body over 2 MB is refused before its label" {
  // A test's client sends a header only once, so this request is written out.
  labelled_twice = "POST /readings HTTP/1.1\r\nHost: 127.0.0.1\r\n"
    + "Content-Type: application/x-www-form-urlencoded\r\n".repeat(2)
    + "Content-Length: {good_form.size}\r\n\r\n{good_form}"
  with_server(() => {
    expect_wrong_kind(write("client", labelled_twice, 1s)[0])
    expect_wrong_kind(anonymous().post("/readings", "a".repeat(2_000_000), :json))
    expect anonymous().post("/readings", "a".repeat(2_000_001), :json).status() == 413
    expect counts() == []
    expect labelled("").post("/readings", good_form).status() == 201
  })
}

// A body with no label, or as plain text, is read as a URL-encoded form too.
table Label  | text: Str                            | is_form: Bool {
  form       | "application/x-www-form-urlencoded"  | true
  plain      | "text/plain"                         | true
  unlabelled | ""                                   | true
  multipart  | "multipart/form-data"                | false
  mixed      | "multipart/mixed"                    | false
  json       | "application/json"                   | false
  linked     | "application/ld+json"                | false
  bytes      | "application/octet-stream"           | false
  longer     | "application/x-www-form-urlencoded2" | false
  junk       | "junk"                               | false
}

table LabelEnd | text: Str {
  bare         | ""
  boundary     | "; boundary=b"
  spaced       | " ;charset=UTF-8; boundary=\"b\""
  misleading   | "; boundary=b; a=application/x-www-form-urlencoded; c=multipart/form-data"
}

table Encoding | text: Str        | is_plain: Bool {
  unstated     | ""               | true
  identity     | "Identity"       | true
  gzip         | "gzip"           | false
  listed       | "identity, gzip" | false
}

test "whatever a body holds, it's only read if it's labelled as a plain URL-encoded form" (
  label: Label,
  is_upper: Bool,
  end: LabelEnd,
  encoding: Encoding,
  drawn: ShortText,
) {
  kind: Text = if is_upper { label.text.upper_ascii() } else { label.text }
  with_server(() => {
    client = labelled(kind + end.text).with_header("content-encoding", encoding.text)
    is_read = label.is_form and encoding.is_plain
    for body in [mp_form, mp_json, multipart_of(mp_form), two_faced_body, "", drawn] {
      reply = client.post("/readings", body, :form)
      if is_read {
        expect reply.status() == if body == mp_form { 201 } else { 400 }
      } else {
        expect_wrong_kind(reply)
      }
    }

    expect counts() == (if is_read { ["1"] } else { [] }) and reasons() == []
  })
}

test "a web page can't have its visitor's browser send a form, wherever the page is" {
  with_server(() => {
    for (name, value) in [
      ("origin", "https://elsewhere.example"),
      ("origin", "null"),
      ("origin", "http://localhost:3000"),
      ("origin", "http://192.168.1.20"),
      ("origin", "http://127.0.0.1:8090"),
      ("referer", "http://elsewhere.example/page"),
      ("sec-fetch-site", "cross-site"),
      ("sec-fetch-site", "same-origin"),
    ] {
      expect anonymous().with_header(name, value).post("/readings", good_form, :form).status()
        == 403
    }

    expect counts() == [] and reasons() == []
  })
}
