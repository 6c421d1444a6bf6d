// What's known of an artwork's humidity at each moment: which of its readings hold, and when.
part proofs/timeline

import server/store
import ./readings { Humidity }
import ./state { ReadingKey, ReadingRow, State }

// It includes its start, and not its end.
pub data Period { from: Moment, before: Moment }

pub fn Period.length(self) -> Duration { @before - @from }

// In claims, a moment is a number of microseconds, so that moments can be counted.
pub spec fn Period.has(self, moment: Int) -> Bool { @from.micros() <= moment < @before.micros() }

// Whether one of the artwork's readings with that humidity holds at that moment.
pub spec fn holds(
  state: State,
  artwork: Text,
  hold: Duration,
  humidity: Humidity,
  moment: Int,
) -> Bool {
  any key: ReadingKey {
    state.readings.row(key) is some(row)
      and key.0 == artwork
      and row.humidity == humidity
      and key.1.micros() <= moment < key.1.micros() + hold.micros()
      and not is_replaced(state, artwork, row.sensor, key.1, moment)
  }
}

// Whether the sensor has a later timestamp than `taken_at` for the artwork, by that moment.
pub spec fn is_replaced(
  state: State,
  artwork: Text,
  sensor: Text?,
  taken_at: Moment,
  moment: Int,
) -> Bool {
  any later: ReadingKey {
    state.readings.row(later) is some(row)
      and later.0 == artwork
      and row.sensor == sensor
      and taken_at.micros() < later.1.micros() <= moment
  }
}

// The store doesn't tell a proof where a bound that's only part of a key falls. So the claims
// assume that an artwork's keys come before `(artwork, at)` just if their timestamps are earlier.
pub spec fn keys_go_by_time(artwork: Text) -> Bool {
  every key: ReadingKey {
    every at: Moment {
      if key.0 == artwork { is_below(key, (artwork, at)) == (key.1 < at) }
    }
  }
}

spec fn is_below(key: ReadingKey, bound: store.Prefix<ReadingKey>) -> Bool { bound.follows(key) }

pub data Extremes { lowest: Humidity, highest: Humidity }

pub fn widest(one: Extremes?, other: Extremes?) -> Extremes? {
  first = one else return other
  second = other else return one
  Extremes { lowest: min(first.lowest, second.lowest), highest: max(first.highest, second.highest) }
}

// A reading, with the moment at which it stops holding.
pub data Held { taken_at: Moment, until: Moment, humidity: Humidity, sensor: Text? }

spec fn Held.has(self, moment: Int) -> Bool { @taken_at.micros() <= moment < @until.micros() }

pub spec fn is_in_order(all: [Held]) -> Bool {
  every i in 0..all.size {
    every j in i..all.size { all[i].taken_at <= all[j].taken_at }
  }
}

// A time during which the lowest and highest readings that hold stay the same. It has no extremes
// if none holds.
pub data Stretch { period: Period, extremes: Extremes? }

// Goes through an artwork's history one period after another, and reads each row once.
pub type Reader {
  pub readonly artwork: Text,
  pub readonly hold: Duration,
  unread_from: Moment,
  // The readings that hold at some moment of the latest period, earliest first. One that holds past
  // its end may yet be cut short by the next period's.
  pub readonly used: List<Held> = [],
}

pub fn Reader.new(artwork: Text, from: Moment, hold: Duration) -> Reader {
  claim result.artwork == artwork and result.hold == hold
  claim every state: State {
    if hold > 0s and keys_go_by_time(artwork) { result.is_ready(state, from) }
  }

  Reader { artwork, hold, unread_from: from - hold }
}

// Whether `used` has just the humidities that hold, at each moment of the period.
pub spec fn agrees(
  used: [Held],
  state: State,
  artwork: Text,
  hold: Duration,
  period: Period,
) -> Bool {
  every moment: Int {
    every humidity: Humidity {
      if period.has(moment) {
        holds(state, artwork, hold, humidity, moment)
          == any held in used { held.humidity == humidity and held.has(moment) }
      }
    }
  }
}

// The period has to begin where the last one ended.
pub fn Reader.move_to(edit self, state: State, period: Period) {
  spec was_ready = (old self).is_ready(state, period.from) and period.from < period.before

  claim @artwork == old @artwork and @hold == old @hold
  claim if was_ready { @is_ready(state, period.before) }
  claim if was_ready {
    is_in_order(@used) and agrees(@used, state, @artwork, @hold, period)
  }

  unread = read_rows(state, @artwork, Period { from: @unread_from, before: period.before }, @hold)
  @used.append(unread)
  @unread_from = period.before
  prove if was_ready { is_in_order(@used) }

  end_replaced(edit @used)
  prove if was_ready {
    every i in 0..@used.size { @is_right(state, @used[i]) }
  }

  @used.retain(held => held.until > period.from)
}

// The artwork's readings with timestamps in the period, as if none were replaced.
fn read_rows(state: State, artwork: Text, period: Period, hold: Duration) -> List<Held> {
  claim is_in_order(result)
  claim every held in result {
    matches_a_row(state, artwork, held) and held.until == held.taken_at + hold
  }

  claim if keys_go_by_time(artwork) {
    every held in result { period.from <= held.taken_at < period.before }
  }

  claim every key: ReadingKey {
    if keys_go_by_time(artwork)
        and state.readings.row(key) is some(row)
        and key.0 == artwork
        and period.from <= key.1 < period.before {
      includes_row(result, key.1, row)
    }
  }

  var found = List<Held>()
  rows = state.readings.all().under(artwork)
  for row in rows.from((artwork, period.from)).before((artwork, period.before)) {
    invariant is_in_order(found)
    invariant every held in found {
      matches_a_row(state, artwork, held) and held.until == held.taken_at + hold
    }

    invariant if keys_go_by_time(artwork) {
      every held in found { period.from <= held.taken_at < period.before }
    }

    invariant every key: ReadingKey {
      if key.0 == artwork and _rest.rows_left().get(key) is not none {
        every held in found { held.taken_at <= key.1 }
      }
    }

    invariant every key: ReadingKey {
      if keys_go_by_time(artwork)
          and state.readings.row(key) is some(filed)
          and key.0 == artwork
          and period.from <= key.1 < period.before {
        _rest.rows_left().get(key) is not none or includes_row(found, key.1, filed)
      }
    }

    (taken_at, filed) = (row.key().1, row.value())
    until = taken_at + hold
    found.push(Held { taken_at, until, humidity: filed.humidity, sensor: filed.sensor })
  }

  found
}

// One of a sensor's timestamps, and its next later one.
data Succession { taken_at: Moment, next: Moment? }

// Ends each reading by its sensor's next later timestamp. The readings have to be earliest first.
fn end_replaced(edit all: [Held]) {
  claim all.size == old all.size
  claim if is_in_order(old all) {
    every i in 0..all.size { is_ended(all[i], (old all)[i], old all) }
  }

  var earliest_seen = Map<Text?, Succession>()
  for i in reverse 0..all.size {
    invariant all.size == old all.size
    invariant every j in 0..i { all[j] == (old all)[j] }
    invariant if is_in_order(old all) {
      every j in i..all.size { is_ended(all[j], (old all)[j], old all) }
    }

    invariant every j in i..all.size { earliest_seen.has((old all)[j].sensor) }
    invariant every sensor: Text? {
      if is_in_order(old all) and earliest_seen.get(sensor) is some(seen) {
        is_earliest(seen, sensor, old all, i)
      }
    }

    taken_at = all[i].taken_at
    next = match earliest_seen.get(all[i].sensor) {
      none => none
      // Readings with the same timestamp hold together.
      some(seen) => if seen.taken_at == taken_at { seen.next } else { some(seen.taken_at) }
    }

    if next is some(replaced_at) { all[i].until = min(all[i].until, replaced_at) }
    earliest_seen[all[i].sensor] = Succession { taken_at, next }
  }
}

// Whether the stretches follow one another, and fill the period.
pub spec fn fills(all: [Stretch], period: Period) -> Bool {
  (every i in 0..all.size {
    all[i].period.from == (if i == 0 { period.from } else { all[i - 1].period.before })
      and period.from <= all[i].period.from < all[i].period.before <= period.before
  }) and period.before == if all.size == 0 { period.from } else { all[all.size - 1].period.before }
}

// Whether the stretch has the extremes of the readings that hold, at each of its moments.
pub spec fn Stretch.is_true_to(self, used: [Held]) -> Bool {
  (every held in used {
    if held.taken_at < @period.before and held.until > @period.from {
      @extremes is some(extremes) and extremes.lowest <= held.humidity <= extremes.highest
    }
  })
    and if @extremes is some(extremes) {
      lasts(used, extremes.lowest, @period) and lasts(used, extremes.highest, @period)
    }
}

spec fn lasts(used: [Held], humidity: Humidity, period: Period) -> Bool {
  any held in used {
    held.humidity == humidity and held.taken_at <= period.from and period.before <= held.until
  }
}

// Cuts the whole period into stretches, in order. The readings have to be earliest first.
pub fn stretches(used: [Held], period: Period) -> List<Stretch> {
  require period.from <= period.before

  claim fills(result, period)
  claim if is_in_order(used) {
    every stretch in result { stretch.is_true_to(used) }
  }

  var found = List<Stretch>(), now = period.from, begun_count = 0
  var driest = Ranking { side: :dry }, dampest = Ranking { side: :damp }
  while now < period.before {
    invariant if is_in_order(used) {
      every stretch in found { stretch.is_true_to(used) }
    }

    invariant driest.ranks(used, begun_count, now) and dampest.ranks(used, begun_count, now)

    while used.get(begun_count) is some(held) and held.taken_at <= now {
      invariant driest.ranks(used, begun_count, now) and dampest.ranks(used, begun_count, now)

      driest.add(held)
      dampest.add(held)
      begun_count += 1
    }

    var end = period.before, extremes: Extremes? = none
    if used.get(begun_count) is some(next) { end = min(end, next.taken_at) }
    if (driest.first_at(now), dampest.first_at(now)) is (some(dry), some(damp)) {
      end = min(end, min(dry.until, damp.until))
      extremes = Extremes { lowest: dry.humidity, highest: damp.humidity }
    }

    found.push(Stretch { period: Period { from: now, before: end }, extremes })
    now = end
  }

  found
}

pub type Side = dry | damp

pub fn Side.is_further(self, one: Humidity, other: Humidity) -> Bool {
  match self {
    :dry => one < other
    :damp => one > other
  }
}

data Ranked { humidity: Humidity, until: Moment }

// The readings that have begun to hold, with the one that's furthest to that side first. It's a
// heap because any number of sensors may hold at once.
type Ranking { side: Side, heap: Heap<Ranked> = Heap() }
  claim is_heap(@heap.items(), (one, other) => @side.is_further(one.humidity, other.humidity))

fn Ranking.add(edit self, held: Held) {
  claim @side == old @side
  claim every ranked: Ranked {
    @heap.items().has(ranked)
      == ((old @heap).items().has(ranked)
        or (ranked.humidity == held.humidity and ranked.until == held.until))
  }

  side = @side
  ranked = Ranked { humidity: held.humidity, until: held.until }
  @heap.push(ranked, (one, other) => side.is_further(one.humidity, other.humidity))
}

// The first reading that still holds. Those ahead of it are dropped, so `now` mustn't go back.
fn Ranking.first_at(edit self, now: Moment) -> Ranked? {
  claim @side == old @side
  claim every ranked in @heap.items() { (old @heap).items().has(ranked) }
  claim every ranked in (old @heap).items() { ranked.until <= now or @heap.items().has(ranked) }
  claim if result is some(first) {
    first.until > now
      and @heap.items().has(first)
      and every ranked in @heap.items() { not @side.is_further(ranked.humidity, first.humidity) }
  } else {
    @heap.items().size == 0
  }

  side = @side
  loop {
    first = try @heap.peek()
    if first.until > now { return first }
    @heap.pop((one, other) => side.is_further(one.humidity, other.humidity))
  }
}
