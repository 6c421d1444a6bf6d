import time
import ./readings { Reading }
import ./state { Arrival }

// A time of day on January 2027's 4th, or on another day of that month.
fn at(clock: Str, day: Int = 4) -> Moment {
  seconds = if clock.size == 5 { ":00" } else { "" }
  time.parse("2027-01-{day.zero_pad(2)}T{clock}{seconds}Z") else panic("that's a time")
}

fn sent(humidity: Humidity, taken_at: Moment, sensor: Str = "a") -> Reading {
  Reading { artwork: "vase", humidity, taken_at, sensor: some(sensor) }
}

fn state_with(filed: [Reading]) -> State {
  var state = State.new()
  for number, reading in filed {
    state.record(Arrival { at: Moment.epoch(), connection: 1, number }, :filed(reading))
  }

  state
}

fn ask(filed: [Reading], from: Moment, before: Moment, hold: HoldMinutes = 30) -> Report {
  answer(state_with(filed), Question { artwork: "vase", from, before, low: 45, high: 55, hold })
}

// The seconds in range, out of range and unknown, and then the lowest, highest and mean.
fn summary(flat: Flat<Figures>) -> Text {
  shown = flat.value
  times = [shown.seconds_in_range, shown.seconds_out_of_range, shown.seconds_unknown]
  humidities = [shown.lowest, shown.highest].filter_map(it => it.map(humidity => " {humidity}"))
  times.map(length => "{length.float_seconds().to_fixed(6).trim_suffix(".000000")}").join("/")
    + humidities.join("")
    + (shown.mean.map(mean => " {mean}") else "")
}

fn spell(from: Moment, before: Moment, lowest: Humidity, highest: Humidity) -> Run {
  Run { ..gap(from, before), lowest, highest }
}

fn gap(from: Moment, before: Moment) -> Run {
  Run { from, before, seconds: before - from, lowest: none, highest: none }
}

fn morning() -> List<Reading> {
  [
    sent(50, at("10:00")),
    sent(55, at("10:10")),
    sent(58, at("10:20")),
    sent(44, at("10:30")),
    sent(45, at("10:40")),
    sent(52, at("11:30")),
  ]
}

test "a report counts the time in range, out of range and unknown" {
  report = ask(morning(), at("10:00"), at("12:00"))
  expect report.verdict == :out_of_range
  expect summary(report.figures) == "4800/1200/1200 44.00 58.00 49.80"
  expect report.largest_swing == 14
  expect report.spell_count == 1 and report.spells == [spell(at("10:20"), at("10:40"), 44, 58)]
  expect report.gap_count == 1 and report.gaps == [gap(at("11:10"), at("11:30"))]
  expect report.days == [Day { from: at("10:00"), figures: report.figures }]
}

test "a reading from before the period counts if it still holds" {
  report = ask(morning(), at("10:25"), at("10:30"))
  expect report.verdict == :out_of_range and summary(report.figures) == "0/300/0 58.00 58.00 58.00"
  expect report.largest_swing == 0
  expect report.spells == [spell(at("10:25"), at("10:30"), 58, 58)]
}

test "a silent sensor leaves the verdict unknown, unless the hold is long enough" {
  short = ask(morning(), at("10:40"), at("12:00"))
  expect short.verdict == :unknown and summary(short.figures) == "3600/0/1200 45.00 52.00 48.50"

  long = ask(morning(), at("10:40"), at("12:00"), hold: 50)
  expect long.verdict == :in_range and summary(long.figures) == "4800/0/0 45.00 52.00 47.63"
  expect long.gap_count == 0 and long.gaps == []
}

test "where no reading holds, there's no humidity to show" {
  report = ask(each(morning(), []), at("12:00"), at("13:00"))
  expect report.verdict == :unknown and summary(report.figures) == "0/0/3600"
  expect report.largest_swing is none
  expect report.gaps == [gap(at("12:00"), at("13:00"))]
}

test "a moment is out of range if any reading that holds is" {
  filed = [
    sent(60, at("10:00")),
    sent(52, at("10:10")),
    sent(40, at("10:10")),
    sent(50, at("10:20")),
    sent(50, at("10:01"), "b"),
  ]

  report = ask(filed, at("10:00"), at("10:30"))
  expect summary(report.figures) == "600/1200/0 40.00 60.00 50.50"
  expect report.largest_swing == 20
  expect report.spells == [spell(at("10:00"), at("10:20"), 40, 60)]
}

test "the days go in steps of 24 hours from the period's start" {
  filed = [sent(46, at("22:00")), sent(53, at("22:00", 5)), sent(55, at("22:30", 5))]
  report = ask(filed, at("23:00", 3), at("11:00", 6))
  expect report.verdict == :unknown and summary(report.figures) == "5400/0/210600 46.00 55.00 51.33"
  expect report.largest_swing == 7
  expect report.gaps.map(shown => shown.seconds.seconds()) == [84_600, 82_800, 43_200]
  expect report.days.map(day => day.from) == [at("23:00", 3), at("23:00", 4), at("23:00", 5)]
  expect report.days.map(day => summary(day.figures))
    == ["1800/0/84600 46.00 46.00 46.00", "3600/0/82800 53.00 55.00 54.00", "0/0/43200"]
}

test "one microsecond out of range decides the verdict" {
  start = at("10:00")
  filed = [sent(50, start), sent(55.01, start + 1us), sent(55, start + 2us)]
  report = ask(filed, start, start + 1s)
  expect report.verdict == :out_of_range
  expect summary(report.figures) == "0.999999/0.000001/0 50.00 55.01 55.00"
}

test "the longest period at the highest humidity has an exact mean" {
  start = at("00:00")
  filed = List.filled_by(183, step => sent(100, start + 48h * step))
  report = ask(filed, start, start + 24h * 366, hold: 2880)
  expect summary(report.figures) == "0/31622400/0 100.00 100.00 100.00" and report.days.size == 366
  expect report.spells == [spell(start, start + 24h * 366, 100, 100)]
}

test "every spell is counted, but only the 100 longest are listed, with the earliest first on a tie" {
  start = at("00:00")
  filed =
    List.filled_by(301, minute => sent(if minute % 2 == 0 { 60 } else { 50 }, start + 1m * minute))
  report = ask(filed, start, at("05:30"))
  expect summary(report.figures) == "9000/10800/0 50.00 60.00 55.45"
  expect report.spell_count == 151 and report.spells.size == 100
  expect report.spells[0] == spell(at("05:00"), at("05:30"), 60, 60)
  expect report.spells[1].from == start and report.spells[99].from == at("03:16")
}

test "every gap is counted too, and only the 100 longest are listed" {
  start = at("00:00")
  filed = List.filled_by(151, step => sent(50, start + 2m * step))
  report = ask(filed, start, at("05:30"), hold: 1)
  expect report.gap_count == 151 and report.gaps.size == 100
  expect report.gaps[0] == gap(at("05:01"), at("05:30")) and report.gaps[99].from == at("03:17")
}

test "a swing goes by the readings' timestamps, even if one was taken before the period" {
  (late, swing) = each((0us, 10), (1us, 0))
  filed = [sent(40, at("09:00")), sent(50, at("09:00", 5) + late)]
  report = ask(filed, at("10:00"), at("10:00", 6), hold: 2880)
  expect report.largest_swing == Percent.units(100 * swing)
}
