// What's known of an artwork's humidity at each moment: which of its readings hold, and when.
import ./readings { Humidity }
import ./state { State }

// It includes its start, and not its end.
pub data Period { from: Moment, before: Moment }

pub fn Period.length(self) -> Duration { @before - @from }

pub data Extremes { lowest: Humidity, highest: Humidity }

pub fn widest(one: Extremes?, other: Extremes?) -> Extremes? {
  first = one else return other
  second = other else return one
  Extremes { lowest: min(first.lowest, second.lowest), highest: max(first.highest, second.highest) }
}

// A reading, with the moment at which it stops holding.
pub data Held { taken_at: Moment, until: Moment, humidity: Humidity, sensor: Text? }

// A time during which the lowest and highest readings that hold stay the same. It has no extremes
// if none holds.
pub data Stretch { period: Period, extremes: Extremes? }

// Goes through an artwork's history one period after another, and reads each row once.
pub type Reader {
  artwork: Text,
  hold: Duration,
  unread_from: Moment,
  // The readings that hold at some moment of the latest period, earliest first. One that holds past
  // its end may yet be cut short by the next period's.
  pub readonly used: List<Held> = [],
}

pub fn Reader.new(artwork: Text, from: Moment, hold: Duration) -> Reader {
  Reader { artwork, hold, unread_from: from - hold }
}

// The period has to begin where the last one ended.
pub fn Reader.move_to(edit self, state: State, period: Period) {
  rows = state.readings.all().under(@artwork)
  for row in rows.from((@artwork, @unread_from)).before((@artwork, period.before)) {
    (taken_at, filed) = (row.key().1, row.value())
    until = taken_at + @hold
    @used.push(Held { taken_at, until, humidity: filed.humidity, sensor: filed.sensor })
  }

  @unread_from = period.before
  end_replaced(edit @used)
  @used.retain(held => held.until > period.from)
}

// One of a sensor's timestamps, and its next later one.
data Succession { taken_at: Moment, next: Moment? }

// Ends each reading by its sensor's next later timestamp. The readings have to be earliest first.
fn end_replaced(edit all: [Held]) {
  var earliest_seen = Map<Text?, Succession>()
  for i in reverse 0..all.size {
    taken_at = all[i].taken_at
    next = match earliest_seen.get(all[i].sensor) {
      none => none
      // Readings with the same timestamp hold together.
      some(seen) => if seen.taken_at == taken_at { seen.next } else { some(seen.taken_at) }
    }

    if next is some(replaced_at) { all[i].until = min(all[i].until, replaced_at) }
    earliest_seen[all[i].sensor] = Succession { taken_at, next }
  }
}

// Cuts the whole period into stretches, in order. The readings have to be earliest first.
pub fn stretches(used: [Held], period: Period) -> List<Stretch> {
  var found = List<Stretch>(), now = period.from, begun_count = 0
  var driest = Ranking { side: :dry }, dampest = Ranking { side: :damp }
  while now < period.before {
    while used.get(begun_count) is some(held) and held.taken_at <= now {
      driest.add(held)
      dampest.add(held)
      begun_count += 1
    }

    var end = period.before, extremes: Extremes? = none
    if used.get(begun_count) is some(next) { end = min(end, next.taken_at) }
    if (driest.first_at(now), dampest.first_at(now)) is (some(dry), some(damp)) {
      end = min(end, min(dry.until, damp.until))
      extremes = Extremes { lowest: dry.humidity, highest: damp.humidity }
    }

    found.push(Stretch { period: Period { from: now, before: end }, extremes })
    now = end
  }

  found
}

pub type Side = dry | damp

pub fn Side.is_further(self, one: Humidity, other: Humidity) -> Bool {
  match self {
    :dry => one < other
    :damp => one > other
  }
}

data Ranked { humidity: Humidity, until: Moment }

// The readings that have begun to hold, with the one that's furthest to that side first. It's a
// heap because any number of sensors may hold at once.
type Ranking { side: Side, heap: Heap<Ranked> = Heap() }

fn Ranking.add(edit self, held: Held) {
  side = @side
  ranked = Ranked { humidity: held.humidity, until: held.until }
  @heap.push(ranked, (one, other) => side.is_further(one.humidity, other.humidity))
}

// The first reading that still holds. Those ahead of it are dropped, so `now` mustn't go back.
fn Ranking.first_at(edit self, now: Moment) -> Ranked? {
  side = @side
  loop {
    first = try @heap.peek()
    if first.until > now { return first }
    @heap.pop((one, other) => side.is_further(one.humidity, other.humidity))
  }
}
