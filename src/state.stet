// The stored data, and the rules that every change to it has to follow.
import server/saved_state
import server/store
import ./readings { Artwork, Humidity, Reading }

// Tells one message from every other, even if they have the same bytes. `connection` is a random
// id, and `number` counts that connection's messages.
pub data Arrival { at: Moment, connection: Int, number: Int }
pub Arrival is Ordered

// An artwork's readings sort by the sensor's timestamp, and then in the order that they arrived.
pub type ReadingKey = (Text, Moment, Arrival)
pub data ReadingRow { humidity: Humidity, sensor: Text? }

pub type State {
  pub readonly readings: store.Table<ReadingKey, ReadingRow, store.OnDisk> = store.Table(),
}

pub State is store.Tables

pub const database = saved_state.Database<State>.new()

pub fn State.new() -> State { State {} }

pub State is saved_state.Stored {
  fn rules(before: State, after: State, edit tx: saved_state.Tx) {
    readings_stay = after.readings.all_old_rows(before.readings, _ => false)
    tx.guard_rule("a filed reading is never changed or removed", readings_stay)
  }
}

// Filing the same arrival again does nothing.
pub fn State.file(edit self, arrival: Arrival, reading: Reading) {
  key: ReadingKey = (reading.artwork, reading.taken_at, arrival)
  if @readings.has(key) { return }
  @readings.insert(key, ReadingRow { humidity: reading.humidity, sensor: reading.sensor })
}
