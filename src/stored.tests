// Builds a stored history, for the tests of the code that reads one. It calls none of that code.
import ./readings { Artwork, Humidity, Reading }
import ./state { Arrival, State }

pub fn minute(count: Int) -> Moment { Moment.epoch() + 1m * count }

pub fn sent(
  humidity: Humidity,
  taken_at: Moment,
  sensor: Text? = "a",
  artwork: Artwork = "vase",
) -> Reading {
  Reading { artwork, humidity, taken_at, sensor }
}

// The readings arrive in this order.
pub fn state_with(filed: [Reading]) -> State {
  var state = State.new()
  for number, reading in filed {
    state.record(Arrival { at: minute(60), source: 1, number }, :filed(reading))
  }

  state
}
