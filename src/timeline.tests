import ./readings { Reading }
import ./stored { minute, sent, state_with }

fn minutes(moment: Moment) -> Int { (moment - Moment.epoch()) / 1m }

const hour = Period { from: minute(0), before: minute(60) }

fn used_in_hour(state: State, artwork: Text) -> List<Held> {
  var reader = Reader(artwork, hour.from, 30m)
  reader.move_to(state, hour)
  reader.used
}

// The first hour's stretches, with a hold of 30 minutes.
fn described(filed: [Reading]) -> Text {
  used = used_in_hour(state_with(filed), "vase")
  parts = stretches(used, hour).map(stretch => {
    known = stretch.extremes.map(extremes => "{extremes.lowest}-{extremes.highest}") else "unknown"
    "{minutes(stretch.period.from)}..{minutes(stretch.period.before)} {known}"
  })

  parts.join(", ")
}

test "with no readings, the whole period is unknown" { expect described([]) == "0..60 unknown" }

test "a reading holds until its sensor's next one, or until the hold runs out" {
  sensor: Text? = each(some("a"), none)
  expect described([sent(50, minute(5), sensor), sent(60, minute(10), sensor)])
    == "0..5 unknown, 5..10 50.00-50.00, 10..40 60.00-60.00, 40..60 unknown"
}

test "one sensor's reading doesn't end another's" {
  other: Text? = each(some("b"), none)
  expect described([sent(50, minute(0), "a"), sent(60, minute(10), other)])
    == "0..10 50.00-50.00, 10..30 50.00-60.00, 30..40 60.00-60.00, 40..60 unknown"
}

test "readings with the same timestamp hold together, and end together" {
  expect described([
    sent(52, minute(20), "a"),
    sent(40, minute(20), "a"),
    sent(45, minute(20), "a"),
    sent(50, minute(30), "a"),
  ]) == "0..20 unknown, 20..30 40.00-52.00, 30..60 50.00-50.00"
}

test "a reading from before the period is used only if it still holds at the start" {
  state = state_with([
    sent(1, minute(-30), "a"),
    sent(2, minute(-29), "b"),
    sent(3, minute(-5), "c"),
    sent(4, minute(0), "c"),
    sent(5, minute(60), "c"),
  ])
  expect used_in_hour(state, "vase") == [
    Held { taken_at: minute(-29), until: minute(1), humidity: 2, sensor: "b" },
    Held { taken_at: minute(0), until: minute(30), humidity: 4, sensor: "c" },
  ]

  expect used_in_hour(state, each("vas", "vase 2")) == []
}

test "a reading is carried into the next period, whose readings may end it" {
  state = state_with([sent(1, minute(20), "a"), sent(2, minute(50), "b"), sent(3, minute(65), "b")])
  var reader = Reader("vase", hour.from, 30m)
  reader.move_to(state, hour)
  reader.move_to(state, Period { from: minute(60), before: minute(120) })
  expect reader.used.map(held => (minutes(held.taken_at), minutes(held.until)))
    == [(50, 65), (65, 95)]
}
