// Sends generated streams, cut at generated places, and compares what comes of them with a model.
import server/scenarios { close, wait }
import ../samples { Piece, framed, joined, reading_frame, stun_request, tls_greeting, unframed }
import ./steps { connect, humidities, kept_messages, reasons, send, with_server }

with scenarios

// What a sensor may send, whole.
type Sent =
  | reading(Bool)
  | too_humid
  | junk(List<Piece>)
  | blank(Gap)
  | looks_framed
  | request_line(Target)
  | largest
  | too_long

table Target  | text: Str {
  path        | "/"
  word        | "x"
  later_slash | "x/"
}

type Ending = stays_open | hangs_up | cut_off | bad_length | web_request | tls | stun

table LineEnding | text: Str {
  cr             | "\r"
  lf             | "\n"
}

type Gap = List<LineEnding> where it.size <= 3
type Script = List<(Gap, Sent)> where it.size <= 6
type Cuts = List<(u8, u8)> where it.size <= 8

const tricky_artwork = `é"][chamber@32473 artwork="vase\`

fn text_of(gap: Gap) -> Text { gap.map(ending => ending.text).join("") }

// A stream, and what has to come of it, worked out from the spec.
data Expected {
  stream: List<u8> = [],
  starts: List<Int> = [],
  tricky: List<Text> = [],
  vase: List<Text> = [],
  set_aside: List<(Text, Text)> = [],
  is_open: Bool = true,
}

fn Expected.add(edit self, gap: Gap, sent: Sent) {
  // Each reading has its own humidity, and all have the same timestamp.
  humidity = "{@starts.size}.00"
  @starts.push(@stream.size)
  @stream.extend(text_of(gap))
  match sent {
    :reading(is_tricky) => {
      @stream.extend(reading_frame(if is_tricky { tricky_artwork } else { "vase" }, humidity))
      if not @is_open { return }
      if is_tricky { @tricky.push(humidity) } else { @vase.push(humidity) }
    }
    :largest => {
      @stream.extend(framed(unframed(reading_frame("vase", humidity)).pad_end(65_536)))
      if @is_open { @vase.push(humidity) }
    }
    :too_humid => @add_bad(unframed(reading_frame("vase", "101")), "humidity_out_of_range")
    :junk(pieces) => @add_bad("?" + joined(pieces.first_items(5)), "bad_header")
    :blank(endings) => @add_bad("\n" + text_of(endings), "bad_header")
    :looks_framed => @add_bad(reading_frame("vase", "99"), "bad_header")
    :request_line(target) => {
      @add_bad("{target.text} HTTP/1.1\r\n", "bad_header")
      if target == :path and @starts.size == 1 { @is_open = false }
    }
    :too_long => @add_bad(reading_frame("vase", "99").repeat(1000)[..65_535] + "\r\n", "too_long")
  }
}

fn Expected.add_bad(edit self, message: Str, reason: Str) {
  @stream.extend(framed(message))
  if @is_open { @set_aside.push((reason, message.first_bytes(1024))) }
}

fn Expected.end(edit self, gap: Gap, ending: Ending) {
  @starts.push(@stream.size)
  @stream.extend(text_of(gap))
  match ending {
    :stays_open | :hangs_up => {}
    :cut_off => {
      @stream.extend("12 <134>1")
      if @is_open { @set_aside.push(("cut_off", "12 <134>1")) }
    }
    :bad_length => @add_bad_length("12x", kept: "12x")
    :web_request => @add_bad_length("GET / HTTP/1.1\r\n\r\n", kept: "G")
    :tls => @add_bad_length(tls_greeting, kept: "\u{16}")
    :stun => @add_bad_length(stun_request, kept: "\0")
  }
}

fn Expected.add_bad_length(edit self, bytes: [u8], kept: Str) {
  @stream.extend(bytes)
  if @is_open { @set_aside.push(("bad_length", kept)) }
  @is_open = false
}

test "any stream comes out as it should, wherever it's cut" (
  script: Script,
  last_gap: Gap,
  ending: Ending,
  cuts: Cuts,
) {
  var expected = Expected {}
  for (gap, sent) in script { expected.add(gap, sent) }
  expected.end(last_gap, ending)

  // Each cut is near the start of some message, where a slip is likeliest, or in the one before.
  stream = expected.stream
  places = cuts.map(((message, offset)) => {
    start = expected.starts[Int(message) % expected.starts.size]
    (start + if offset % 2 == 0 { Int(offset) / 2 } else { -Int(offset) / 2 }).clamp(0, stream.size)
  })

  with_server(() => {
    connect("sensor")
    var at = 0, is_open = send("sensor", "")  // This opens it, even if the stream is empty.
    for end in places.sorted() + [stream.size] {
      if is_open and end > at { is_open = send("sensor", stream[at..end]) }
      at = end
    }

    expect is_open == expected.is_open
    if ending is :hangs_up | :cut_off { close("sensor") }
    wait(1s)
    expect humidities("vase") == expected.vase and humidities(tricky_artwork) == expected.tricky
    expect reasons() == expected.set_aside.map(((reason, _)) => reason)
    expect kept_messages() == expected.set_aside.map(((_, message)) => message)
  })
}
