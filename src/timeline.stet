// What's known of an artwork's humidity at each moment: which of its readings hold, and when.
import ./readings { Humidity }
import ./state { State }

// It includes its start, and not its end.
pub data Period { from: Moment, before: Moment }

pub fn Period.length(self) -> Duration { @before - @from }

pub data Extremes { lowest: Humidity, highest: Humidity }

pub fn widest(one: Extremes?, other: Extremes?) -> Extremes? {
  first = one else return other
  second = other else return one
  Extremes { lowest: min(first.lowest, second.lowest), highest: max(first.highest, second.highest) }
}

// A reading, with the moment at which it stops holding.
pub data Held { taken_at: Moment, until: Moment, humidity: Humidity }

// A time during which the lowest and highest readings that hold stay the same. It has no extremes
// if none holds.
pub data Stretch { period: Period, extremes: Extremes? }

data Sample { taken_at: Moment, sensor: Text?, humidity: Humidity }

// The artwork's readings that hold at some moment of the period, earliest first. Each is cut off at
// the period's end.
pub fn readings_used(state: State, artwork: Text, period: Period, hold: Duration) -> List<Held> {
  samples = samples_in(state, artwork, Period { ..period, from: period.from - hold })
  with_ends(samples, hold, period.before).filter(held => held.until > period.from)
}

fn samples_in(state: State, artwork: Text, period: Period) -> List<Sample> {
  rows = state.readings.all().under(artwork)
  rows.from((artwork, period.from)).before((artwork, period.before)).map(row => {
    Sample { taken_at: row.key().1, sensor: row.value().sensor, humidity: row.value().humidity }
  })
}

// The samples have to be earliest first. None holds past `end`.
fn with_ends(samples: [Sample], hold: Duration, end: Moment) -> List<Held> {
  // This goes backward, so that each sensor's next reading is known.
  var next_by_sensor = Map<Text?, Held>(), found = List<Held>()
  for sample in reverse samples {
    replaced_at = match next_by_sensor.get(sample.sensor) {
      none => end
      // Readings with the same timestamp hold together.
      some(next) => if next.taken_at == sample.taken_at { next.until } else { next.taken_at }
    }

    until = min(sample.taken_at + hold, replaced_at)
    held = Held { taken_at: sample.taken_at, until, humidity: sample.humidity }
    next_by_sensor[sample.sensor] = held
    found.push(held)
  }

  found.reversed()
}

// Cuts the whole period into stretches, in order. The readings have to be earliest first.
pub fn stretches(used: [Held], period: Period) -> List<Stretch> {
  var found = List<Stretch>(), now = period.from, begun_count = 0
  var driest = Ranking { side: :dry }, dampest = Ranking { side: :damp }
  while now < period.before {
    while used.get(begun_count) is some(held) and held.taken_at <= now {
      driest.add(held)
      dampest.add(held)
      begun_count += 1
    }

    var end = period.before, extremes: Extremes? = none
    if used.get(begun_count) is some(next) { end = min(end, next.taken_at) }
    if (driest.first_at(now), dampest.first_at(now)) is (some(dry), some(damp)) {
      end = min(end, min(dry.until, damp.until))
      extremes = Extremes { lowest: dry.humidity, highest: damp.humidity }
    }

    found.push(Stretch { period: Period { from: now, before: end }, extremes })
    now = end
  }

  found
}

pub type Side = dry | damp

pub fn Side.is_further(self, one: Held, other: Held) -> Bool {
  match self {
    :dry => one.humidity < other.humidity
    :damp => one.humidity > other.humidity
  }
}

// The readings that have begun to hold, with the one that's furthest to that side first. It's a
// heap because any number of sensors may hold at once.
type Ranking { side: Side, heap: Heap<Held> = Heap() }

fn Ranking.add(edit self, held: Held) {
  side = @side
  @heap.push(held, (one, other) => side.is_further(one, other))
}

// The first reading that still holds. Those ahead of it are dropped, so `now` mustn't go back.
fn Ranking.first_at(edit self, now: Moment) -> Held? {
  side = @side
  loop {
    first = try @heap.peek()
    if first.until > now { return first }
    @heap.pop((one, other) => side.is_further(one, other))
  }
}
