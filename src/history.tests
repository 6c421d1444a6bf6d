import error
import ./readings { Percent, Reading }
import ./state { Arrival, SetAside }
import ./stored { minute, sent, state_with }

fn humidities(page: ReadingsPage) -> Text {
  page.readings.map(reading => "{reading.humidity}").join(" ")
}

const vase = ReadingsQuery { artwork: "vase", from: none, before: none }

test "each artwork is listed once, with its number of readings" {
  state =
    state_with([sent(41, minute(1)), sent(42, minute(1), artwork: "icon"), sent(43, minute(2))])
  expect json.encode(list_artworks(state, PageQuery {}))
    == `{"artworks":[{"artwork":"icon","reading_count":1},{"artwork":"vase","reading_count":2}]}`
}

test "a history goes by the sensor's timestamps, and a tie by arrival" {
  state = state_with([
    sent(42, minute(2)),
    sent(44, minute(3)),
    sent(41, minute(-1)),
    sent(43, minute(3)),
  ])
  expect humidities(list_readings(state, vase)) == "43.00 44.00 42.00 41.00"
}

test "a history has nothing from an artwork with a similar identifier" {
  state = state_with([
    sent(1, minute(1), artwork: "vas"),
    sent(2, minute(1)),
    sent(3, minute(1), artwork: "vase 2"),
    sent(4, minute(1), artwork: "Vase"),
  ])

  query = ReadingsQuery { ..vase, from: each(none, minute(0)), before: each(none, minute(9)) }
  expect humidities(list_readings(state, query)) == "2.00"
}

test "an unclear identifier is only looked up if readings were once filed under it" {
  var artworks = store.Table<Text, ArtworkRow, store.OnDisk>()
  artworks.put("\u{feff}vase", ArtworkRow { reading_count: 1 })
  check_identifier(each("vase", "\u{feff}vase"), artworks)
  expect check_identifier("vase\u{200b}", artworks) fails error.Error { status: 400, .. }
}

test "a period includes its start and not its end" {
  state =
    state_with([sent(41, minute(1)), sent(42, minute(2)), sent(43, minute(3)), sent(44, minute(4))])
  period = ReadingsQuery { ..vase, from: minute(2), before: minute(4) }
  expect humidities(list_readings(state, period)) == "43.00 42.00"

  backward = ReadingsQuery { ..vase, from: minute(4), before: minute(2) }
  expect humidities(list_readings(state, backward)) == ""
}

test "the next page goes on where the last one ended, even in a tie" {
  state = state_with([sent(41, minute(1)), sent(42, minute(1)), sent(43, minute(1))])
  first = list_readings(state, ReadingsQuery { ..vase, limit: 2 })
  expect humidities(first) == "43.00 42.00"

  cursor = first.next else panic("there's a third reading")
  second = list_readings(state, ReadingsQuery { ..vase, limit: 2, cursor })
  expect humidities(second) == "41.00" and second.next is none
}

test "what was set aside is listed latest first, with its reason" {
  var state = State.new()
  for number, bytes in [copy "early".bytes, ['a', 0xff]] {
    message = SetAside { reason: :bad_header, bytes, sender: "10.0.0.4" }
    state.record(Arrival { at: minute(number), source: 1, number }, :set_aside(message))
  }

  page = list_set_aside(state, PageQuery {})
  expect page.messages.map(shown => shown.message) == ["a\u{fffd}", "early"]
  expect page.messages[1] == ShownMessage {
    received_at: minute(0),
    sender: "10.0.0.4",
    reason: "bad_header",
    explanation: "The message doesn't begin with an RFC 5424 header.",
    message: "early",
  }
}

test "the artworks and the set-aside messages have further pages too" {
  var state = state_with([sent(41, minute(1), artwork: "icon"), sent(42, minute(1))])
  for number, bytes in ["early", "late"] {
    message = SetAside { reason: :bad_header, bytes: bytes.bytes, sender: none }
    state.record(Arrival { at: minute(number), source: 2, number }, :set_aside(message))
  }

  after_icon = list_artworks(state, PageQuery { limit: 1 }).next else panic("there's a vase")
  artworks = list_artworks(state, PageQuery { limit: 1, cursor: after_icon })
  expect artworks.artworks.map(shown => shown.artwork) == ["vase"] and artworks.next is none

  after_late = list_set_aside(state, PageQuery { limit: 1 }).next else panic("there's another")
  messages = list_set_aside(state, PageQuery { limit: 1, cursor: after_late })
  expect messages.messages.map(shown => shown.message) == ["early"] and messages.next is none
}

// ## Against a plain list

// Some of these names begin with others.
table Work | id: Artwork {
  short    | "vas"
  vase     | "vase"
  longer   | "vase 2"
  capital  | "Vase"
}

// With so few, there are many ties.
table When   | minutes: Int {
  first_year | -1_035_593_280
  just_early | -1
  epoch      | 0
  just_late  | 1
  last_year  | 4_223_371_679
}

type SmallPage = Int where 1 <= it <= 3
type Filings = List<(Work, When)> where it.size <= 30

test "the pages of a history have each reading of that artwork and period once, in order" (
  filings: Filings,
  work: Work,
  from: When?,
  before: When?,
  limit: SmallPage,
) {
  // Each reading has its own humidity, which tells it from the others.
  var filed = List<Reading>(), wanted = List<(Int, Int)>()
  for number, (each_work, when) in filings {
    filed.push(
      sent(Percent.units(number), minute(when.minutes), sensor: none, artwork: each_work.id)
    )
    is_too_early = from is some(start) and when.minutes < start.minutes
    is_too_late = before is some(end) and when.minutes >= end.minutes
    if each_work == work and not is_too_early and not is_too_late {
      wanted.push((when.minutes, number))
    }
  }

  state = state_with(filed)
  var shown = List<(Moment, Int)>()
  var query = ReadingsQuery {
    artwork: work.id,
    from: from.map(start => minute(start.minutes)),
    before: before.map(end => minute(end.minutes)),
    limit,
  }

  loop {
    page = list_readings(state, query)
    expect page.readings.size <= limit
    for reading in page.readings { shown.push((reading.taken_at, reading.humidity.units)) }
    query.cursor = page.next else break
  }

  expect shown == wanted.sorted().reversed().map(((at, number)) => (minute(at), number))
}

// ## Any cursor, in any listing

type Listing = artworks | set_aside | readings(Work)
data Period { from: When?, before: When? }

// Each item is shown as a text that no other in its listing has.
fn Listing.page(
  self,
  state: State,
  period: Period,
  cursor: Text,
  limit: PageSize,
) -> store.Page<Text> {
  match self {
    :artworks => {
      page = list_artworks(state, PageQuery { limit, cursor })
      store.Page { items: page.artworks.map(shown => shown.artwork), next: page.next }
    }
    :set_aside => {
      page = list_set_aside(state, PageQuery { limit, cursor })
      store.Page { items: page.messages.map(shown => shown.message), next: page.next }
    }
    :readings(work) => {
      from = period.from.map(start => minute(start.minutes))
      before = period.before.map(end => minute(end.minutes))
      page = list_readings(state, ReadingsQuery { artwork: work.id, from, before, limit, cursor })
      store.Page { items: page.readings.map(shown => "{shown.humidity}"), next: page.next }
    }
  }
}

const all_time = Period { from: none, before: none }

// Every cursor that the listing gives. The first is the empty one, and each is one item further on.
fn Listing.cursors(self, state: State) -> List<Text> {
  var given: List<Text> = [""]
  loop {
    given.push(@page(state, all_time, given[given.size - 1], 1).next else return given)
  }
}

// Each artwork has two readings at each time, and as many messages were set aside.
fn full_state() -> State {
  var filed = List<Reading>()
  for work in Work.all {
    for when in When.all {
      for _ in 0..2 {
        filed.push(
          sent(Percent.units(filed.size), minute(when.minutes), sensor: none, artwork: work.id)
        )
      }
    }
  }

  var state = state_with(filed)
  for number in 0..10 {
    message = SetAside { reason: :bad_header, bytes: "{number}".bytes, sender: none }
    state.record(Arrival { at: minute(number / 2), source: 2, number }, :set_aside(message))
  }

  state
}

test "a cursor that an earlier version gave still goes on from its place" {
  (listing, cursor) = each(
    (Listing.artworks, "bZnvsFZhc2U.66f1acfa"),
    (Listing.set_aside, "-eWUlaQOThwAoQKhCQ.2a085e86"),
    (Listing.readings(:vase), "Xtv53KgDhEQMyN_ZAKTWk6QAoQGhEw.ffb55f0b"),
  )
  state = full_state()
  everything = listing.page(state, all_time, "", 1000).items
  expect listing.page(state, all_time, cursor, 1000).items == everything[1..]
}

type Letter = u8 where ' ' <= it <= '~'
type Slip = intact | start(u8) | end(u8) | changed(u8, Letter) | added(u8, Letter) | upper | doubled

fn Slip.of(self, cursor: Str) -> Text {
  places = cursor.size + 1
  match self {
    :intact => cursor
    :start(at) => cursor[..Int(at) % places]
    :end(at) => cursor[Int(at) % places..]
    :changed(at, letter) => {
      rest = cursor[Int(at) % places..]
      "{cursor[..Int(at) % places]}{Char(letter)}{rest[min(1, rest.size)..]}"
    }
    :added(at, letter) => "{cursor[..Int(at) % places]}{Char(letter)}{cursor[Int(at) % places..]}"
    :upper => cursor.upper_ascii()
    :doubled => cursor.repeat(2)
  }
}

// The listing goes on from the cursor's place if it's one of its own, and otherwise refuses it.
fn check_cursor(state: State, listing: Listing, period: Period, cursor: Text) {
  own = listing.cursors(state)
  place = own.find(cursor) else {
    expect listing.page(state, period, cursor, 1000) fails error.Error { status: 400, .. }
    return
  }

  rest = listing.page(state, all_time, "", 1000).items[place..]
  in_period = listing.page(state, period, "", 1000).items
  expect listing.page(state, period, cursor, 1000).items == rest.filter(item => in_period.has(item))
  if listing.page(state, period, cursor, 1).next is some(next) { expect own.has(next) }
}

test "a cursor that has slipped, or is another listing's, is refused" (
  giver: Listing,
  other: Listing?,
  place: u8,
  slip: Slip,
  period: Period,
) {
  state = full_state()
  given = giver.cursors(state)
  check_cursor(state, other else giver, period, slip.of(given[Int(place) % given.size]))
}

test "a listing goes on from each of its cursors, in any period" (
  listing: Listing,
  period: Period,
) {
  state = full_state()
  for cursor in listing.cursors(state) { check_cursor(state, listing, period, cursor) }
}
