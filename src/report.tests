import random
import time
import ./readings { Artwork, Reading }
import ./stored { sent, state_with }

// A time of day on January 2027's 4th, or on another day of that month.
fn at(clock: Str, day: Int = 4) -> Moment {
  seconds = if clock.size == 5 { ":00" } else { "" }
  time.parse("2027-01-{day.zero_pad(2)}T{clock}{seconds}Z") else panic("that's a time")
}

fn ask(filed: [Reading], from: Moment, before: Moment, hold: HoldMinutes = 30) -> Report {
  answer(state_with(filed), Question { artwork: "vase", from, before, low: 45, high: 55, hold })
}

// The seconds in range, out of range and unknown, and then the lowest, highest and mean.
fn summary(flat: Flat<Figures>) -> Text {
  shown = flat.value
  times = [shown.seconds_in_range, shown.seconds_out_of_range, shown.seconds_unknown]
  humidities = [shown.lowest, shown.highest].filter_map(it => it.map(humidity => " {humidity}"))
  times.map(length => "{length.float_seconds().to_fixed(6).trim_suffix(".000000")}").join("/")
    + humidities.join("")
    + (shown.mean.map(mean => " {mean}") else "")
}

fn spell(from: Moment, before: Moment, lowest: Humidity, highest: Humidity) -> Run {
  Run { ..gap(from, before), lowest, highest }
}

fn gap(from: Moment, before: Moment) -> Run {
  Run { from, before, seconds: before - from, lowest: none, highest: none }
}

fn morning() -> List<Reading> {
  [
    sent(50, at("10:00")),
    sent(55, at("10:10")),
    sent(58, at("10:20")),
    sent(44, at("10:30")),
    sent(45, at("10:40")),
    sent(52, at("11:30")),
  ]
}

test "a report counts the time in range, out of range and unknown" {
  report = ask(morning(), at("10:00"), at("12:00"))
  expect report.verdict == :out_of_range
  expect summary(report.figures) == "4800/1200/1200 44.00 58.00 49.80"
  expect report.largest_swing == 14
  expect report.spell_count == 1 and report.spells == [spell(at("10:20"), at("10:40"), 44, 58)]
  expect report.gap_count == 1 and report.gaps == [gap(at("11:10"), at("11:30"))]
  expect report.days == [Day { from: at("10:00"), figures: report.figures }]
}

test "a reading from before the period counts if it still holds" {
  report = ask(morning(), at("10:25"), at("10:30"))
  expect report.verdict == :out_of_range and summary(report.figures) == "0/300/0 58.00 58.00 58.00"
  expect report.largest_swing == 0
  expect report.spells == [spell(at("10:25"), at("10:30"), 58, 58)]
}

test "a silent sensor leaves the verdict unknown, unless the hold is long enough" {
  short = ask(morning(), at("10:40"), at("12:00"))
  expect short.verdict == :unknown and summary(short.figures) == "3600/0/1200 45.00 52.00 48.50"

  long = ask(morning(), at("10:40"), at("12:00"), hold: 50)
  expect long.verdict == :in_range and summary(long.figures) == "4800/0/0 45.00 52.00 47.63"
  expect long.gap_count == 0 and long.gaps == []
}

test "where no reading holds, there's no humidity to show" {
  report = ask(each(morning(), []), at("12:00"), at("13:00"))
  expect report.verdict == :unknown and summary(report.figures) == "0/0/3600"
  expect report.largest_swing is none
  expect report.gaps == [gap(at("12:00"), at("13:00"))]
}

test "a moment is out of range if any reading that holds is" {
  filed = [
    sent(60, at("10:00")),
    sent(52, at("10:10")),
    sent(40, at("10:10")),
    sent(50, at("10:20")),
    sent(50, at("10:01"), "b"),
  ]

  report = ask(filed, at("10:00"), at("10:30"))
  expect summary(report.figures) == "600/1200/0 40.00 60.00 50.50"
  expect report.largest_swing == 20
  expect report.spells == [spell(at("10:00"), at("10:20"), 40, 60)]
}

test "the days go in steps of 24 hours from the period's start" {
  filed = [sent(46, at("22:00")), sent(53, at("22:00", 5)), sent(55, at("22:30", 5))]
  report = ask(filed, at("23:00", 3), at("11:00", 6))
  expect report.verdict == :unknown and summary(report.figures) == "5400/0/210600 46.00 55.00 51.33"
  expect report.largest_swing == 7
  expect report.gaps.map(shown => shown.seconds.seconds()) == [84_600, 82_800, 43_200]
  expect report.days.map(day => day.from) == [at("23:00", 3), at("23:00", 4), at("23:00", 5)]
  expect report.days.map(day => summary(day.figures))
    == ["1800/0/84600 46.00 46.00 46.00", "3600/0/82800 53.00 55.00 54.00", "0/0/43200"]
}

test "one microsecond out of range decides the verdict" {
  start = at("10:00")
  filed = [sent(50, start), sent(55.01, start + 1us), sent(55, start + 2us)]
  report = ask(filed, start, start + 1s)
  expect report.verdict == :out_of_range
  expect summary(report.figures) == "0.999999/0.000001/0 50.00 55.01 55.00"
}

test "the longest period at the highest humidity has an exact mean" {
  start = at("00:00")
  filed = List.filled_by(183, step => sent(100, start + 48h * step))
  report = ask(filed, start, start + 24h * 366, hold: 2880)
  expect summary(report.figures) == "0/31622400/0 100.00 100.00 100.00" and report.days.size == 366
  expect report.spells == [spell(start, start + 24h * 366, 100, 100)]
}

test "every spell is counted, but only the 100 longest are listed, with the earliest first on a tie" {
  start = at("00:00")
  filed =
    List.filled_by(301, minute => sent(if minute % 2 == 0 { 60 } else { 50 }, start + 1m * minute))
  report = ask(filed, start, at("05:30"))
  expect summary(report.figures) == "9000/10800/0 50.00 60.00 55.45"
  expect report.spell_count == 151 and report.spells.size == 100
  expect report.spells[0] == spell(at("05:00"), at("05:30"), 60, 60)
  expect report.spells[1].from == start and report.spells[99].from == at("03:16")
}

test "every gap is counted too, and only the 100 longest are listed" {
  start = at("00:00")
  filed = List.filled_by(151, step => sent(50, start + 2m * step))
  report = ask(filed, start, at("05:30"), hold: 1)
  expect report.gap_count == 151 and report.gaps.size == 100
  expect report.gaps[0] == gap(at("05:01"), at("05:30")) and report.gaps[99].from == at("03:17")
}

test "a swing goes by the readings' timestamps, even if one was taken before the period" {
  (late, swing) = each((0us, 10), (1us, 0))
  filed = [sent(40, at("09:00")), sent(50, at("09:00", 5) + late)]
  report = ask(filed, at("10:00"), at("10:00", 6), hold: 2880)
  expect report.largest_swing == Percent.units(100 * swing)
}

// ## Against a slow model

// The model follows README.md's account of a report, and calls none of the code that it checks.
fn holding_at(filed: [Reading], question: Question, moment: Moment) -> List<Reading> {
  own = filed.filter(reading => reading.artwork == question.artwork)
  own.filter(reading => {
    is_replaced = own.any(later => {
      later.sensor == reading.sensor and reading.taken_at < later.taken_at <= moment
    })

    reading.taken_at <= moment < reading.taken_at + 1m * question.hold and not is_replaced
  })
}

// A time in which no reading begins or stops holding.
data Piece { from: Moment, before: Moment, holding: List<Reading>, condition: Condition }

fn pieces_of(filed: [Reading], question: Question) -> List<Piece> {
  var cuts: List<Moment> = [question.from, question.before]
  for reading in filed {
    cuts.extend([reading.taken_at, reading.taken_at + 1m * question.hold])
  }

  cuts.retain(cut => question.from <= cut <= question.before)
  cuts.sort()
  cuts.dedup()
  List.filled_by(cuts.size - 1, i => {
    holding = holding_at(filed, question, cuts[i])
    is_safe = holding.all(reading => question.low <= reading.humidity <= question.high)
    condition: Condition = if holding.is_empty() {
      :unknown
    } else if is_safe {
      :in_range
    } else {
      :out_of_range
    }

    Piece { from: cuts[i], before: cuts[i + 1], holding, condition }
  })
}

fn humidities_in(pieces: [Piece]) -> List<Humidity> {
  pieces.flat_map(piece => piece.holding.map(reading => reading.humidity))
}

fn time_in(pieces: [Piece], condition: Condition) -> Duration {
  matching = pieces.filter(piece => piece.condition == condition)
  1us * matching.sum(piece => (piece.before - piece.from).micros())
}

fn model_figures(pieces: [Piece]) -> Flat<Figures> {
  var thousandths = 0, known = 0
  for piece in pieces {
    sorted = humidities_in([piece]).sorted()
    if sorted.is_empty() { continue }
    length = (piece.before - piece.from).micros()
    thousandths += 5 * (sorted[0].units + sorted[sorted.size - 1].units) * length
    known += length
  }

  Flat(Figures {
    seconds_in_range: time_in(pieces, :in_range),
    seconds_out_of_range: time_in(pieces, :out_of_range),
    seconds_unknown: time_in(pieces, :unknown),
    lowest: humidities_in(pieces).min(),
    highest: humidities_in(pieces).max(),
    mean: if known == 0 { none } else { Percent.units((thousandths / known + 5) / 10) },
  })
}

fn model_runs(pieces: [Piece], condition: Condition) -> List<Run> {
  var found = List<Run>()
  for group in pieces.chunks_by(piece => piece.condition) {
    if group[0].condition != condition { continue }
    (from, before) = (group[0].from, group[group.size - 1].before)
    (lowest, highest) = (humidities_in(group).min(), humidities_in(group).max())
    found.push(Run { from, before, seconds: before - from, lowest, highest })
  }

  found.sorted_by(run => (-run.seconds.micros(), run.from))
}

fn model_swing(pieces: [Piece]) -> Percent? {
  used = pieces.flat_map(piece => piece.holding)
  var differences = List<Percent>()
  for one in used {
    for other in used {
      if (one.taken_at - other.taken_at).abs() <= 24h {
        differences.push(one.humidity - other.humidity)
      }
    }
  }

  differences.max()
}

fn model_report(filed: [Reading], question: Question) -> Report {
  pieces = pieces_of(filed, question)
  (spells, gaps) = (model_runs(pieces, :out_of_range), model_runs(pieces, :unknown))
  day_count = (question.before - question.from).micros().ceil_div(86_400_000_000)
  Report {
    question: Flat(question),
    verdict: if spells.size > 0 {
      :out_of_range
    } else if gaps.size > 0 {
      :unknown
    } else {
      :in_range
    },
    figures: model_figures(pieces),
    largest_swing: model_swing(pieces),
    spell_count: spells.size,
    spells: spells.first_items(100),
    gap_count: gaps.size,
    gaps: gaps.first_items(100),
    days: List.filled_by(day_count, number => {
      from = question.from + 24h * number
      day = Question { ..question, from, before: min(from + 24h, question.before) }
      Day { from, figures: model_figures(pieces_of(filed, day)) }
    }),
  }
}

// Times are on or next to a multiple of six hours, so that many of them meet.
type Step = Int where 0 <= it <= 16
type Nudge = Int where -1 <= it <= 1
data When { step: Step, nudge: Nudge }

fn When.moment(self) -> Moment { Moment.epoch() + 6h * (@step - 8) + 1us * @nudge }

table Level    | humidity: Humidity {
  middle       | 50.01
  lowest_safe  | 45
  highest_safe | 55
  just_dry     | 44.99
  just_damp    | 55.01
  bone_dry     | 0
  soaked       | 100
}

table Source | artwork: Artwork | sensor: Text? {
  first      | "vase"           | "a"
  second     | "vase"           | "b"
  unnamed    | "vase"           | none
  neighbor   | "vase 2"         | "a"
}

table Hold | minutes: HoldMinutes {
  longest  | 2880
  day      | 1440
  one_step | 360
  uneven   | 500
  shortest | 1
}

type Filings = List<(Source, When, Level)> where it.size <= 12

fn readings_in(filings: Filings) -> List<Reading> {
  filings.map(((source, when, level)) => {
    sent(level.humidity, when.moment(), source.sensor, source.artwork)
  })
}

fn question_between(one: When, other: When, hold: Hold) -> Question {
  from = min(one.moment(), other.moment())
  before = max(max(one.moment(), other.moment()), from + 1us)
  Question { artwork: "vase", from, before, low: 45, high: 55, hold: hold.minutes }
}

test "a report agrees with the model" (filings: Filings, start: When, end: When, hold: Hold) {
  (filed, question) = (readings_in(filings), question_between(start, end, hold))
  expect answer(state_with(filed), question) == model_report(filed, question)
}

test "neither the order of arrival nor a repeated message changes a report" (
  filings: Filings,
  start: When,
  end: When,
  hold: Hold,
  seed: u32,
) {
  (filed, question) = (readings_in(filings), question_between(start, end, hold))
  var rng = random.new(seed), jumbled = List<Reading>()
  for reading in filed { jumbled.grow_by(1 + rng.below(3), reading) }
  rng.shuffle(edit jumbled)
  expect answer(state_with(jumbled), question) == answer(state_with(filed), question)
}

// Generated lists are short, so this has many sensors at once, and more runs than are listed.
test "a busy history agrees with the model" {
  (sensor_count, hold) = each((1, 5), (3, 10), (40, 90))
  var rng = random.new(7)
  filed = List.filled_by(400, _ => {
    sensor = "sensor {rng.below(sensor_count)}"
    sent(Percent.units(4000 + rng.below(2000)), at("00:00") + 5m * rng.below(900), sensor)
  })

  question = Question {
    artwork: "vase",
    from: at("07:00"),
    before: at("01:00", 7),
    low: 45,
    high: 55,
    hold,
  }

  report = answer(state_with(filed), question)
  expect report == model_report(filed, question)
  expect sensor_count > 1 or (report.spell_count > 100 and report.gap_count > 100)
}
