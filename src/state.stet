// The stored data, and the rules that every change to it has to follow.
import server/saved_state
import server/store
import ./readings { Artwork, Humidity, Reading }
import ./reasons { Reason }

// Tells one message from every other, even if they have the same bytes. `connection` is a random
// id, and `number` counts that connection's messages.
pub data Arrival { at: Moment, connection: Int, number: Int }
pub Arrival is Ordered

// An artwork's readings sort by the sensor's timestamp, and then by the server's clock.
pub type ReadingKey = (Text, Moment, Arrival)
pub data ReadingRow { humidity: Humidity, sensor: Text? }
pub data ArtworkRow { reading_count: Int }

// `sender` is the address that the message came from.
pub data SetAside { reason: Reason, bytes: List<u8>, sender: Text? }

// What is to become of a message.
pub type Outcome = filed(Reading) | set_aside(SetAside)

pub type State {
  pub readonly artworks: store.Table<Text, ArtworkRow, store.OnDisk> = store.Table(),
  pub readonly readings: store.Table<ReadingKey, ReadingRow, store.OnDisk> = store.Table(),
  pub readonly set_aside: store.Table<Arrival, SetAside, store.OnDisk> = store.Table(),
}

pub State is store.Tables

pub const database = saved_state.Database<State>.new()

pub fn State.new() -> State { State {} }

pub State is saved_state.Stored {
  fn rules(before: State, after: State, edit tx: saved_state.Tx) {
    readings_stay = after.readings.all_old_rows(before.readings, _ => false)
    tx.guard_rule("a filed reading is never changed or removed", readings_stay)

    set_aside_stay = after.set_aside.all_old_rows(before.set_aside, _ => false)
    tx.guard_rule("what was set aside is never changed or removed", set_aside_stay)
  }
}

// Recording the same arrival again does nothing.
pub fn State.record(edit self, arrival: Arrival, outcome: Outcome) {
  match outcome {
    :filed(reading) => @file(arrival, reading)
    :set_aside(message) => if not @set_aside.has(arrival) { @set_aside.insert(arrival, message) }
  }
}

fn State.file(edit self, arrival: Arrival, reading: Reading) {
  // **Filing.** The reading is there under its artwork and timestamp, and no other row changes.
  spec place = (reading.artwork, reading.taken_at, arrival)

  claim @readings.row(place) is some(row)
    and ((old @readings).row(place) is not none or row.humidity == reading.humidity)
  claim @readings.differs_only_at(old @readings, place)

  key: ReadingKey = (reading.artwork, reading.taken_at, arrival)
  if @readings.has(key) { return }
  @readings.insert(key, ReadingRow { humidity: reading.humidity, sensor: reading.sensor })

  earlier_count = @artworks.get(reading.artwork)?.reading_count else 0
  @artworks.put(reading.artwork, ArtworkRow { reading_count: earlier_count + 1 })
}
