import ./readings { Reading }
import ./state { Arrival }

fn minute(count: Int) -> Moment { Moment.epoch() + 1m * count }

fn minutes(moment: Moment) -> Int { (moment - Moment.epoch()) / 1m }

// Each reading is a sensor, the minute of its timestamp and a humidity.
fn state_with(filed: [(Text?, Int, Humidity)]) -> State {
  var state = State.new()
  for number, (sensor, at, humidity) in filed {
    reading = Reading { artwork: "vase", humidity, taken_at: minute(at), sensor }
    state.record(Arrival { at: minute(0), connection: 1, number }, :filed(reading))
  }

  state
}

const hour = Period { from: minute(0), before: minute(60) }

fn used_in_hour(state: State, artwork: Text) -> List<Held> {
  var reader = Reader(artwork, hour.from, 30m)
  reader.move_to(state, hour)
  reader.used
}

// The first hour's stretches, with a hold of 30 minutes.
fn described(filed: [(Text?, Int, Humidity)]) -> Text {
  used = used_in_hour(state_with(filed), "vase")
  parts = stretches(used, hour).map(stretch => {
    known = stretch.extremes.map(extremes => "{extremes.lowest}-{extremes.highest}") else "unknown"
    "{minutes(stretch.period.from)}..{minutes(stretch.period.before)} {known}"
  })

  parts.join(", ")
}

test "with no readings, the whole period is unknown" { expect described([]) == "0..60 unknown" }

test "a reading holds until its sensor's next one, or until the hold runs out" {
  sensor: Text? = each(some("a"), none)
  expect described([(sensor, 5, 50), (sensor, 10, 60)])
    == "0..5 unknown, 5..10 50.00-50.00, 10..40 60.00-60.00, 40..60 unknown"
}

test "one sensor's reading doesn't end another's" {
  other: Text? = each(some("b"), none)
  expect described([("a", 0, 50), (other, 10, 60)])
    == "0..10 50.00-50.00, 10..30 50.00-60.00, 30..40 60.00-60.00, 40..60 unknown"
}

test "readings with the same timestamp hold together, and end together" {
  expect described([("a", 20, 52), ("a", 20, 40), ("a", 20, 45), ("a", 30, 50)])
    == "0..20 unknown, 20..30 40.00-52.00, 30..60 50.00-50.00"
}

test "a reading from before the period is used only if it still holds at the start" {
  state = state_with([("a", -30, 1), ("b", -29, 2), ("c", -5, 3), ("c", 0, 4), ("c", 60, 5)])
  expect used_in_hour(state, "vase") == [
    Held { taken_at: minute(-29), until: minute(1), humidity: 2, sensor: "b" },
    Held { taken_at: minute(0), until: minute(30), humidity: 4, sensor: "c" },
  ]

  expect used_in_hour(state, each("vas", "vase 2")) == []
}

test "a reading is carried into the next period, whose readings may end it" {
  state = state_with([("a", 20, 1), ("b", 50, 2), ("b", 65, 3)])
  var reader = Reader("vase", hour.from, 30m)
  reader.move_to(state, hour)
  reader.move_to(state, Period { from: minute(60), before: minute(120) })
  expect reader.used.map(held => (minutes(held.taken_at), minutes(held.until)))
    == [(50, 65), (65, 95)]
}
