// When a sensor's connection stays open, and when it's closed.
import tasks
import server/scenarios { close, wait }
import ../samples { framed, reading_frame, tls_greeting, unframed }
import ./steps {
  Pace, column, connect, connect_and_send, counts, humidities, kept_messages, reasons, send,
  with_server,
}

with scenarios

test "a bad length closes the connection, and the sensor can start again" {
  with_server(() => {
    connect("sensor")
    expect not send("sensor", reading_frame("vase", "41") + "x" + reading_frame("vase", "1"))

    connect("sensor")
    expect send("sensor", reading_frame("vase", "42"))
    expect humidities("vase") == ["41.00", "42.00"] and reasons() == ["bad_length"]
    expect column("/set-aside", "messages", "sender") == ["127.0.0.1"]
  })
}

test "a sensor that's quiet for a day keeps its connection" {
  with_server(() => {
    connect("sensor")
    expect send("sensor", reading_frame("vase", "41"))
    wait(25h, jumps: 5)
    expect send("sensor", reading_frame("vase", "42"))
    expect humidities("vase") == ["41.00", "42.00"]
  })
}

test "a connection is closed after 48 hours of silence" {
  with_server(() => {
    connect("sensor")
    expect send("sensor", reading_frame("vase", "41"))
    wait(47h, jumps: 5)
    expect send("sensor", "")
    wait(2h, jumps: 5)
    expect not send("sensor", "")
    expect humidities("vase") == ["41.00"] and reasons() == []
  })
}

test "a message may pause for four minutes at a time" {
  with_server(() => {
    connect("sensor")
    for piece in reading_frame("vase", "41").bytes.chunks(40) {
      expect send("sensor", piece)
      wait(4m)
    }

    expect humidities("vase") == ["41.00"] and reasons() == []
  })
}

test "sensors that send at the same time don't get mixed up" {
  with_server(() => {
    _ = simulate(only: [], () => tasks.map_index(3, i => {
      connect("sensor-{i}")
      stream = reading_frame("shared", "50") + reading_frame("own-{i}", "4{i}")
      for piece in stream.bytes.chunks(70) { expect send("sensor-{i}", piece) }
    }))

    wait(1s)
    expect humidities("shared") == ["50.00", "50.00", "50.00"]
    for i in 0..3 { expect humidities("own-{i}") == ["4{i}.00"] }
    expect counts() == ["3", "1", "1", "1"]
  })
}

test "a sensor that goes quiet after a line ending still has 48 hours" {
  pace = each(Pace.all)
  stream = each("\r", reading_frame("vase", "41") + "\n")
  with_server(() => {
    expect connect_and_send("sensor", stream, pace)
    wait(47h, jumps: 5)
    expect send("sensor", "")
    wait(2h, jumps: 5)
    expect not send("sensor", "")
    expect reasons() == []
  })
}

// ## A connection's first bytes

test "a connection that sends nothing leaves nothing" {
  with_server(() => {
    connect("sensor")
    expect send("sensor", "")
    close("sensor")
    wait(1s)
    expect reasons() == []
  })
}

test "a web request or a TLS greeting is a bad length" {
  pace = each(Pace.all)
  with_server(() => {
    expect not connect_and_send("web", "GET / HTTP/1.1\r\n\r\n" + reading_frame("vase", "41"), pace)
    expect not connect_and_send("tls", tls_greeting, pace)
    expect humidities("vase") == []
    expect reasons() == ["bad_length", "bad_length"] and kept_messages() == ["G", "\u{16}"]
  })
}

test "a first message that looks like a request line doesn't stop the next from being filed" {
  pace = each(Pace.all)
  with_server(() => {
    expect connect_and_send("sensor", "12 x HTTP/1.1\r\n" + reading_frame("vase", "41"), pace)
    expect humidities("vase") == ["41.00"]
    expect reasons() == ["bad_header"] and kept_messages() == ["x HTTP/1.1\r\n"]
  })
}

test "a message that begins with a slash closes the connection, but only if it's the first" {
  pace = each(Pace.all)
  request_line = "12 / HTTP/1.1\r\n"
  with_server(() => {
    expect not connect_and_send("first", request_line + reading_frame("vase", "41"), pace)
    expect humidities("vase") == [] and reasons() == ["bad_header"]

    long_path = framed("/".pad_end(70_000, 'a'))
    expect not connect_and_send("second", long_path + reading_frame("vase", "42"), pace)
    expect humidities("vase") == [] and reasons() == ["bad_header", "too_long"]

    stream = reading_frame("vase", "43") + request_line + reading_frame("vase", "44")
    expect connect_and_send("third", stream, pace)
    expect humidities("vase") == ["43.00", "44.00"]
    expect reasons() == ["bad_header", "too_long", "bad_header"]
  })
}

test "a web page can't have its visitor's browser file a reading" {
  // The second method is also the length of what comes before the body.
  (method, reason) = each(("POST", "bad_length"), ("23", "bad_header"))
  with_server(() => {
    connect("browser")
    expect not send(
      "browser",
      "{method} / HTTP/1.1\r\nHost: a\r\n\r\n" + reading_frame("vase", "1"),
    )
    expect humidities("vase") == [] and reasons() == [reason]
  })
}

test "a request that comes in pieces files nothing, and its start is set aside" {
  request = "POST / HTTP/1.1\r\nHost: a\r\n\r\n" + reading_frame("vase", "1")
  with_server(() => {
    connect("browser")
    expect not send("browser", request[..4])
    expect humidities("vase") == [] and reasons() == ["bad_length"]
  })
}

test "a request whose first line is a frame files nothing, wherever it's cut" {
  request = "23 / HTTP/1.1\r\nHost: a\r\n\r\n" + reading_frame("vase", "1")
  cut = each(1..30)
  with_server(() => {
    connect("browser")
    expect not (send("browser", request[..cut]) and send("browser", request[cut..]))
    expect humidities("vase") == [] and reasons() == ["bad_header"]
  })
}

test "a message that only mentions HTTP is filed" {
  message = unframed(reading_frame("vase", "41"))
  with_server(() => {
    connect("sensor")
    expect send("sensor", framed("{message} GET / HTTP/1.1\r\n"))
    expect humidities("vase") == ["41.00"]
  })
}
