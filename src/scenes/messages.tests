// What's filed and what's set aside, however the messages are cut into reads.
import server/scenarios { anonymous, close, wait }
import ../samples { framed, reading_frame, unframed }
import ./steps {
  Pace, column, connect, connect_and_send, counts, humidities, kept_messages, reasons, send,
  with_server,
}

with scenarios

test "a reading is filed under its artwork, with the sensor's timestamp" {
  with_server(() => {
    connect("sensor")
    header = "<134>1 2026-12-31T23:30:00.000250-01:00 case-4 hygro - -"
    expect send("sensor", framed("{header} " + `[chamber@32473 artwork="\"A\\\]" humidity="48.5"]`))

    reply = anonymous().get("/readings?artwork=%22A%5C%5D&from=2027-01-01T00:00:00Z")
    expect reply.text_at("readings.0.taken_at") == "2027-01-01T00:30:00.000250Z"
    expect reply.text_at("readings.0.received_at").starts_with("2027-03-01T09:")
    expect reply.text_at("readings.0.sensor") == "case-4"
    expect humidities(`"A\]`) == ["48.50"] and reasons() == []
  })
}

test "a reading isn't filed under a name that only looks like its artwork's, or looks blank" {
  artwork = each("\u{feff}vase", "vase\u{200b}", "va\u{ad}se", "\u{200b}")
  with_server(() => {
    connect("sensor")
    expect send("sensor", reading_frame(artwork, "41") + reading_frame("vase", "42"))
    expect column("/artworks", "artworks", "artwork") == ["vase"]
    expect humidities("vase") == ["42.00"] and reasons() == ["unclear_artwork"]
  })
}

test "the two encodings of an accent make two artworks" {
  stream = reading_frame("caf\u{e9}", "41") + reading_frame("cafe\u{301}", "42")
  with_server(() => {
    expect connect_and_send("sensor", stream, :whole)
    expect column("/artworks", "artworks", "artwork") == ["caf\u{e9}", "cafe\u{301}"]
    expect counts() == ["1", "1"]
  })
}

test "messages come out the same, in pieces of any size" {
  stream = reading_frame(`é\"]`, "41")
    + framed("junk")
    + reading_frame(`é\"]`, "42")
    + reading_frame("vase", "101")
    + "1x"
  piece_size = each(1, 2, 3, 7, 64, 100, stream.size)
  with_server(() => {
    connect("sensor")
    for piece in stream.bytes.chunks(piece_size) { _ = send("sensor", piece) }

    expect humidities(`é\"]`) == ["41.00", "42.00"] and humidities("vase") == []
    expect reasons() == ["bad_header", "humidity_out_of_range", "bad_length"]
    expect kept_messages() == ["junk", unframed(reading_frame("vase", "101")), "1x"]
  })
}

test "the largest message is shown whole when it's set aside" {
  largest = "junk".repeat(16_384)
  with_server(() => {
    connect("sensor")
    expect send("sensor", framed(largest))
    expect kept_messages() == [largest]
  })
}

test "a message that's too long is set aside, and nothing inside it is filed" {
  inner = reading_frame("vase", "1")
  stream = reading_frame("vase", "41") + framed(inner.repeat(2000)) + reading_frame("vase", "42")
  piece_size = each(1000, 50_000)
  with_server(() => {
    connect("sensor")
    for piece in stream.bytes.chunks(piece_size) { expect send("sensor", piece) }

    expect humidities("vase") == ["41.00", "42.00"] and reasons() == ["too_long"]
    expect kept_messages() == [inner.repeat(2000)[..1024]]
  })
}

test "a message that's too long is set aside once, even if the rest of it never comes" {
  hangs_up = each(true, false)
  with_server(() => {
    connect("sensor")
    expect send("sensor", "70000 " + "a".repeat(2000))
    if hangs_up { close("sensor") }
    wait(6m)
    if not hangs_up { expect not send("sensor", "") }
    expect reasons() == ["too_long"]
  })
}

test "a message that's cut off is set aside, even if what came would be a reading" {
  part = each("1", "200 " + unframed(reading_frame("vase", "1")))
  hangs_up = each(true, false)
  with_server(() => {
    connect("sensor")
    expect send("sensor", reading_frame("vase", "41") + part)
    if hangs_up { close("sensor") }
    wait(if hangs_up { 1s } else { 6m })
    expect humidities("vase") == ["41.00"]
      and reasons() == ["cut_off"]
      and kept_messages() == [part]
  })
}

// ## Line endings

test "line endings between messages are passed over" {
  pace = each(Pace.all)
  stream = "\n{reading_frame("vase", "41")}\n{reading_frame("vase", "42")}\r\n"
    + "\n".repeat(2000)
    + "{reading_frame("vase", "43")}\n"
  with_server(() => {
    expect connect_and_send("sensor", stream, pace)
    close("sensor")
    wait(1s)
    expect humidities("vase") == ["41.00", "42.00", "43.00"] and reasons() == []
  })
}

test "any other wrong byte is a bad length, and so is a line ending after a digit" {
  pace = each(Pace.all)
  (wrong, kept) = each(("x", "x"), ("12\n", "12\n"), (unframed(reading_frame("vase", "1")), "<"))
  stream = "{reading_frame("vase", "41")}\n{wrong}{reading_frame("vase", "42")}"
  with_server(() => {
    expect not connect_and_send("sensor", stream, pace)
    expect humidities("vase") == ["41.00"]
    expect reasons() == ["bad_length"] and kept_messages() == [kept]
  })
}

test "line endings inside a count aren't passed over" {
  pace = each(Pace.all)
  with_server(() => {
    expect connect_and_send("sensor", "3 \n\n\n" + reading_frame("vase", "41"), pace)
    expect humidities("vase") == ["41.00"]
    expect reasons() == ["bad_header"] and kept_messages() == ["\n\n\n"]
  })
}

test "a message may end with one line ending, and keeps it if it's set aside" {
  pace = each(Pace.all)
  messages = [("41", "\n"), ("42", "\r\n"), ("43", "\n\n"), ("44", "\nx"), ("101", "\n")].map(
    ((humidity, ending)) => unframed(reading_frame("vase", humidity)) + ending
  )
  with_server(() => {
    expect connect_and_send("sensor", messages.map(message => framed(message)).join(""), pace)
    expect humidities("vase") == ["41.00", "42.00"]
    expect reasons() == ["bad_structured_data", "bad_structured_data", "humidity_out_of_range"]
    expect kept_messages() == messages[2..]
  })
}
