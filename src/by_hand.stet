// The HTTP route through which a conservator enters a reading that was taken by hand.
import error
import format { Flat }
import json { Json }
import server/http { Anyone, Body, Later, Request, Response }
import server/verbs { Verbs }
import ./history { ShownReading }
import ./inputs { bad_field }
import ./readings { Artwork, Reading }
import ./saving
import ./state { Arrival }
import ./syslog

// A message's host name has no space in it, so no sensor can have this one.
const sensor = "by hand"

// The fields are text, since the library reads numbers and times more loosely than a message does.
data ReadingForm is http.Form { artwork: Text, humidity: Text, taken_at: Text }

data Receipt is Json { artwork: Text, reading: Flat<ShownReading> }

pub fn add_route(edit router: http.Router<()>) { router.write("POST /readings", enter) }

// As with sensors, the network is trusted, so there's no limit on how often.
fn enter(
  _: Anyone<http.NoLimit>,
  request: Request,
  body: Body,
  unread: Later<ReadingForm>,
) -> Response {
  // **Web pages.** Nothing is saved unless the request was found not to be a browser's.
  claim before saving.try_to_save(_) { is_from_web_page(request) returned false }

  // **The form's own reading** is what's filed, once.
  claim before file(filed) {
    any reading_in(_) returned reading { reading == filed }
  }

  claim before reading_in(given) {
    any Later<ReadingForm>.read(_) returned sent { sent == given }
  }

  claim saving.try_to_save.calls.size <= 1

  // **Saved before 201.** It only succeeds once the save has.
  claim if succeeds { result.status == 201 and saving.try_to_save returned _ }

  // **A refusal changes nothing.** Once a save has been tried, any failure is the server's.
  claim if fails e { e.status >= 500 or saving.try_to_save never called }

  if is_from_web_page(request) { fail error.forbidden("a web page can't file a reading") }
  form = inputs.read_form(unread, request, body)
  http.json_of(201, file(reading_in(form)))
}

// A browser sends Origin with every POST, and a very old one usually sends Referer. The library's
// own check isn't enough, since it lets in pages at local addresses, and any that has pointed its
// own name at this server.
fn is_from_web_page(request: Request) -> Bool {
  request.header_bytes("origin") is not none
    or request.header_bytes("referer") is not none
    or request.header_bytes("sec-fetch-site") is not none
}

fn reading_in(form: ReadingForm) -> Reading {
  // **As in a message.** These are the rules that a message's values are held to.
  claim succeeds
    == (Artwork.of(form.artwork) is not none
      and readings.is_believable(form.humidity)
      and syslog.is_timestamp(form.taken_at))

  claim if succeeds {
    result.artwork == form.artwork
      and readings.rounds_to(form.humidity, result.humidity)
      and syslog.stands_for(form.taken_at, result.taken_at)
      and result.sensor == some("by hand")
  }

  claim if fails e { e.status == 400 }

  artwork = Artwork.of(form.artwork) else fail bad_field("artwork", "it isn't a clear identifier")
  humidity = readings.parse_humidity(form.humidity) catch _ {
    fail bad_field("humidity", "it must be a plain decimal from 0 to 100")
  }

  taken_at = syslog.parse_timestamp(form.taken_at) catch _ {
    fail bad_field(
      "taken_at",
      "it must be a real time such as 2027-01-04T11:10:00Z, with %2B for +",
    )
  }

  Reading { artwork, humidity, taken_at, sensor }
}

fn file(reading: Reading) -> Receipt {
  // It saves that reading and nothing else, so a form is never set aside.
  claim before saving.try_to_save(batch) { batch is [(_, :filed(saved))] and saved == reading }

  // Each form is a source of its own, so one that's sent twice is filed twice.
  arrival = Arrival { at: Clock.now(), source: state.new_source(), number: 1 }
  saving.try_once([(arrival, :filed(reading))]) catch e {
    // The store has some 4xx failures, which would put the blame on the form.
    fail if e.status >= 500 { e } else { error.other("couldn't save a form's reading: {e}") }
  }

  shown = ShownReading(reading.taken_at, arrival, state.row_of(reading))
  Receipt { artwork: reading.artwork, reading: Flat(shown) }
}
