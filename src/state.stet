// The stored data, and the rules that every change to it has to follow.
import server/saved_state
import server/store
import ./readings { Artwork, Humidity, Reading }
import ./reasons { Reason }

// Tells each message or form from every other, even if they have the same bytes. `source` is the id
// of the connection or the form that brought it, and `number` counts what that has brought, from 1.
pub data Arrival { at: Moment, source: Int, number: Int }
pub Arrival is Ordered
pub Arrival is store.Row { source as "connection" }  // That's its name in the stored data.

pub fn new_source() -> Int { Random.below(Int.max_value()) }

// An artwork's readings sort by the sensor's timestamp, and then by the server's clock.
pub type ReadingKey = (Text, Moment, Arrival)
pub data ReadingRow { humidity: Humidity, sensor: Text? }
pub data ArtworkRow { reading_count: Int }

pub fn row_of(reading: Reading) -> ReadingRow {
  ReadingRow { humidity: reading.humidity, sensor: reading.sensor }
}

// `sender` is the address that the message came from.
pub data SetAside { reason: Reason, bytes: List<u8>, sender: Text? }

// What is to become of a message.
pub type Outcome = filed(Reading) | set_aside(SetAside)

// Messages that are saved together.
pub type Batch = List<(Arrival, Outcome)>

pub type State {
  pub readonly artworks: store.Table<Text, ArtworkRow, store.OnDisk> = store.Table(),
  pub readonly readings: store.Table<ReadingKey, ReadingRow, store.OnDisk> = store.Table(),
  pub readonly set_aside: store.Table<Arrival, SetAside, store.OnDisk> = store.Table(),
}

pub State is store.Tables

pub const database = saved_state.Database<State>.new()

pub fn State.new() -> State { State {} }

pub State is saved_state.Stored {
  fn rules(before: State, after: State, edit tx: saved_state.Tx) {
    readings_stay = after.readings.all_old_rows(before.readings, _ => false)
    kept_readings = tx.keeps_rule("a filed reading is never changed or removed", readings_stay)
    proved require kept_readings

    set_aside_stay = after.set_aside.all_old_rows(before.set_aside, _ => false)
    kept_set_aside = tx.keeps_rule("what was set aside is never changed or removed", set_aside_stay)
    proved require kept_set_aside

    // This would cost a count on disk at each save, so it's only proved.
    if not tx.skips_proof {
      proved require if before.has_right_counts() { after.has_right_counts() }
    }
  }
}

// **Counts.** An artwork is listed just if it has readings, and with the number that it has.
pub spec fn State.has_right_counts(self) -> Bool {
  every artwork: Text {
    count = @readings.count_in(:under(artwork))
    if @artworks.row(artwork) is some(row) {
      row.reading_count == count and count > 0
    } else {
      count == 0
    }
  }
}

pub proof fn counts_start_right() { claim State.new().has_right_counts() }

pub fn State.record_all(edit self, batch: Batch) {
  // **Never both or neither.** Each message is stored as its outcome says, and nothing else is.
  claim every (arrival, outcome) in batch { @holds(arrival, outcome) }
  claim @adds_only(old self, batch)
  claim @keeps_rows_of(old self)
  claim if (old self).has_right_counts() { @has_right_counts() }

  for (arrival, outcome) in batch { @record(arrival, outcome) }
}

spec fn State.holds(self, arrival: Arrival, outcome: Outcome) -> Bool {
  match outcome {
    :filed(reading) => @readings.row((reading.artwork, reading.taken_at, arrival)) is not none
    :set_aside(_) => @set_aside.row(arrival) is not none
  }
}

// Whether each row that `was` lacks comes from a message in the batch, with that outcome.
spec fn State.adds_only(self, was: State, batch: [(Arrival, Outcome)]) -> Bool {
  readings_came = every key: ReadingKey {
    if @readings.row(key) is some(row) and was.readings.row(key) is none {
      any (arrival, outcome) in batch {
        outcome is :filed(reading)
          and key == (reading.artwork, reading.taken_at, arrival)
          and row.humidity == reading.humidity
          and row.sensor == reading.sensor
      }
    }
  }

  set_aside_came = every key: Arrival {
    if @set_aside.row(key) is some(row) and was.set_aside.row(key) is none {
      any (arrival, outcome) in batch {
        outcome is :set_aside(message) and key == arrival and row == message
      }
    }
  }

  readings_came and set_aside_came
}

// Whether each reading and each set-aside message that `was` has is still there, unchanged.
spec fn State.keeps_rows_of(self, was: State) -> Bool {
  readings_stay = every key: ReadingKey {
    if was.readings.row(key) is some(row) { @readings.row(key) == some(row) }
  }

  set_aside_stay = every key: Arrival {
    if was.set_aside.row(key) is some(row) { @set_aside.row(key) == some(row) }
  }

  readings_stay
    and set_aside_stay
    and @readings.has_same_origin(was.readings)
    and @set_aside.has_same_origin(was.set_aside)
}

// Recording the same arrival again does nothing.
pub fn State.record(edit self, arrival: Arrival, outcome: Outcome) {
  // **Filed or set aside.** A message goes into one table, and the other is left alone.
  claim if outcome is :filed(reading) {
    @has_filed(old self, arrival, reading) and identical(@set_aside, old @set_aside)
  }

  claim if outcome is :set_aside(message) {
    @has_set_aside(old self, arrival, message)
      and identical(@readings, old @readings)
      and identical(@artworks, old @artworks)
  }

  claim if (old self).has_right_counts() { @has_right_counts() }

  match outcome {
    :filed(reading) => @file(arrival, reading)
    :set_aside(message) => if not @set_aside.has(arrival) { @set_aside.insert(arrival, message) }
  }
}

// Whether the reading is now under its artwork and timestamp, and no other has changed.
spec fn State.has_filed(self, was: State, arrival: Arrival, reading: Reading) -> Bool {
  key = (reading.artwork, reading.taken_at, arrival)
  added = ReadingRow { humidity: reading.humidity, sensor: reading.sensor }
  @readings.row(key) == some(was.readings.row(key) else added)
    and @readings.differs_only_at(was.readings, key)
}

// Whether the message is now set aside, and no other has changed.
spec fn State.has_set_aside(self, was: State, arrival: Arrival, message: SetAside) -> Bool {
  @set_aside.row(arrival) == some(was.set_aside.row(arrival) else message)
    and @set_aside.differs_only_at(was.set_aside, arrival)
}

fn State.file(edit self, arrival: Arrival, reading: Reading) {
  // **Filing.** The reading is there under its artwork and timestamp, and no other row changes.
  claim @has_filed(old self, arrival, reading) and identical(@set_aside, old @set_aside)
  claim if (old self).has_right_counts() { @has_right_counts() }

  key: ReadingKey = (reading.artwork, reading.taken_at, arrival)
  if @readings.has(key) { return }
  @readings.insert(key, row_of(reading))

  earlier_count = @artworks.get(reading.artwork)?.reading_count else 0
  @artworks.put(reading.artwork, ArtworkRow { reading_count: earlier_count + 1 })
}
