// The report on whether an artwork stayed within its safe range.
import format { Flat }
import json { Json }
import ./figures { Condition, Figures, SafeRange, Tally }
import ./readings { Humidity }
import ./state { State }
import ./timeline { Period }

pub type HoldMinutes = Int where 1 <= it <= 2880

pub data Question is Json {
  artwork: Text,
  from: Moment,
  before: Moment,
  low: Humidity,
  high: Humidity,
  hold: HoldMinutes,
}

pub data Day { from: Moment, figures: Flat<Figures> }

pub data Report is Json {
  question: Flat<Question>,
  verdict: Condition,
  figures: Flat<Figures>,
  days: List<Day>,
}

// It reads a day at a time, so a long period takes no more memory than its busiest days.
pub fn answer(state: State, question: Question) -> Report {
  safe = SafeRange { low: question.low, high: question.high }
  var whole = Tally {}, days = List<Day>(), from = question.from
  while from < question.before {
    day = Period { from, before: min(from + 24h, question.before) }
    used = timeline.readings_used(state, question.artwork, day, 1m * question.hold)
    var today = Tally {}
    for stretch in timeline.stretches(used, day) {
      today.add(stretch, safe)
      whole.add(stretch, safe)
    }

    days.push(Day { from, figures: Flat(today.figures()) })
    from = day.before
  }

  totals = whole.figures()
  Report { question: Flat(question), verdict: totals.verdict(), figures: Flat(totals), days }
}
