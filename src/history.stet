// The listings through which conservators see the history. None of them changes anything.
import json { Json }
import server/http { Anyone, Later, Request }
import server/store
import server/verbs { Verbs }
import ./cursors
import ./inputs { bad_field }
import ./readings { Artwork, Humidity }
import ./state { database, Arrival, ArtworkRow, ReadingKey, ReadingRow, State }

pub fn add_routes(edit router: http.Router<()>) {
  router.read("GET /artworks", (_: Anyone, request: Request, unread: Later<PageQuery>) => {
    query = inputs.read_query(unread, request)
    database.read(request, state => list_artworks(state, query))
  })

  router.read("GET /readings", (_: Anyone, request: Request, unread: Later<ReadingsQuery>) => {
    query = inputs.read_query(unread, request)
    database.read(request, state => {
      check_identifier(query.artwork, state.artworks)
      list_readings(state, query)
    })
  })

  router.read("GET /set-aside", (_: Anyone, request: Request, unread: Later<PageQuery>) => {
    query = inputs.read_query(unread, request)
    database.read(request, state => list_set_aside(state, query))
  })
}

type PageSize = Int where 1 <= it <= 1000

data PageQuery is http.Query { limit: PageSize = 100, cursor: Text = "" }

// ## Artworks

data ShownArtwork { artwork: Text, reading_count: Int }
data ArtworksPage is Json { artworks: List<ShownArtwork>, next: Text? }

fn list_artworks(state: State, query: PageQuery) -> ArtworksPage {
  // An artwork is shown with the number of readings that it has.
  claim if succeeds and state.has_right_counts() {
    every shown in result.artworks {
      shown.reading_count == state.readings.count_in(:under(shown.artwork))
    }
  }

  listing = "artworks"
  place = cursors.place_of(listing, query.cursor)
  page = state.artworks.all().page(place, query.limit, (artwork, row) => {
    ShownArtwork { artwork, reading_count: row.reading_count }
  })

  ArtworksPage { artworks: page.items, next: cursors.next_of(listing, page.next) }
}

// ## Readings

// The artwork isn't part of the path, where an identifier such as ".." wouldn't survive.
data ReadingsQuery is http.Query {
  artwork: Text,
  from: Moment?,    // the earliest timestamp to include
  before: Moment?,  // the earliest timestamp to leave out
  limit: PageSize = 100,
  cursor: Text = "",
}

pub data ShownReading { taken_at: Moment, humidity: Humidity, sensor: Text?, received_at: Moment }
data ReadingsPage is Json { artwork: Text, readings: List<ShownReading>, next: Text? }

pub fn ShownReading.new(taken_at: Moment, arrival: Arrival, row: ReadingRow) -> ShownReading {
  ShownReading { taken_at, humidity: row.humidity, sensor: row.sensor, received_at: arrival.at }
}

// An unclear identifier is refused, since an empty history would hide the mistake. But stored data
// may have one from a version that allowed it, and that history can still be read.
pub fn check_identifier(identifier: Str, artworks: store.Table<Text, ArtworkRow, store.OnDisk>) {
  if Artwork.of(identifier) is none and not artworks.has(identifier) {
    fail bad_field("artwork", "it isn't a clear identifier")
  }
}

// Lists one artwork's readings, with the latest timestamp first.
fn list_readings(state: State, query: ReadingsQuery) -> ReadingsPage {
  // **The right history.** All that's shown was filed under the artwork that was asked for.
  claim if succeeds { result.artwork == query.artwork }
  claim if succeeds {
    every shown in result.readings { was_filed(state, query.artwork, shown) }
  }

  artwork = query.artwork
  var rows = state.readings.all().under(artwork)
  if query.from is some(start) { rows = rows.from((artwork, start)) }
  if query.before is some(end) { rows = rows.before((artwork, end)) }

  listing = "readings of {artwork}"
  place = cursors.place_of(listing, query.cursor)
  page = rows.reversed().page(place, query.limit, ((_, taken_at, arrival), row) => {
    ShownReading(taken_at, arrival, row)
  })

  ReadingsPage {
    artwork: query.artwork,
    readings: page.items,
    next: cursors.next_of(listing, page.next),
  }
}

spec fn was_filed(state: State, artwork: Text, shown: ShownReading) -> Bool {
  any key: ReadingKey {
    state.readings.row(key) is some(row)
      and key.0 == artwork
      and key.1 == shown.taken_at
      and key.2.at == shown.received_at
      and row.humidity == shown.humidity
      and row.sensor == shown.sensor
  }
}

// ## Messages that were set aside

data ShownMessage {
  received_at: Moment,
  sender: Text?,
  reason: Text,
  explanation: Text,
  message: Text,
}

data SetAsidePage is Json { messages: List<ShownMessage>, next: Text? }

// The latest comes first.
fn list_set_aside(state: State, query: PageQuery) -> SetAsidePage {
  // Each is shown with the reason that it was set aside for.
  claim if succeeds {
    every shown in result.messages {
      any arrival: Arrival {
        state.set_aside.row(arrival) is some(row)
          and shown.received_at == arrival.at
          and shown.reason == row.reason.name
      }
    }
  }

  listing = "set aside"
  place = cursors.place_of(listing, query.cursor)
  page = state.set_aside.all().reversed().page(place, query.limit, (arrival, row) => {
    ShownMessage {
      received_at: arrival.at,
      sender: row.sender,
      reason: row.reason.name,
      explanation: row.reason.explanation,
      message: row.bytes.utf8_lossy(),
    }
  })

  SetAsidePage { messages: page.items, next: cursors.next_of(listing, page.next) }
}
