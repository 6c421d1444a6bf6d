const arrival = Arrival { at: Moment.epoch(), source: 7, number: 1 }
const reading = Reading { artwork: "vase", humidity: 45, taken_at: Moment.epoch(), sensor: none }
const junk = SetAside { reason: :bad_header, bytes: [1], sender: none }
const junk_arrival = Arrival { ..arrival, number: 0 }

// Returns whether the rules allow this edit, starting from a State that has a message of each kind.
fn is_allowed(make_edit: fn(edit State)) -> Bool {
  var before = State {}
  before.record(arrival, :filed(reading))
  before.record(junk_arrival, :set_aside(junk))

  var after = copy before, tx = saved_state.fake_tx("", Moment.epoch())
  make_edit(edit after)
  saved_state.run_rules(before, after, edit tx)
  tx.broken_rule is none
}

test "a reading can be added, but not changed or removed" {
  key: ReadingKey = ("vase", reading.taken_at, arrival)
  expect is_allowed(state => state.file(Arrival { ..arrival, number: 2 }, reading))
  expect not is_allowed(state => state.readings.put(key, ReadingRow { humidity: 1, sensor: none }))
  expect not is_allowed(state => state.readings.remove(key))
}

test "two messages that look alike are both filed, but one message is filed once" {
  var state = State {}
  for number in [1, 2, 1] { state.file(Arrival { ..arrival, number }, reading) }
  expect state.readings.size() == 2 and state.artworks.get("vase")?.reading_count == 2
}

test "a message is set aside once, and stays as it was" {
  expect is_allowed(state => state.record(junk_arrival, :set_aside(junk)))
  expect not is_allowed(state => state.set_aside.put(junk_arrival, SetAside { ..junk, bytes: [] }))
  expect not is_allowed(state => state.set_aside.remove(junk_arrival))
}

test "a batch that's saved again adds nothing" {
  batch: Batch = [(junk_arrival, :set_aside(junk)), (arrival, :filed(reading))]
  var state = State {}
  for _ in 0..2 { state.record_all(batch) }
  expect state.readings.size() == 1 and state.set_aside.size() == 1
  expect state.artworks.get("vase")?.reading_count == 1
}
