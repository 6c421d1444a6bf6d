// The report on whether an artwork stayed within its safe range.
import format { Flat }
import json { Json }
import ./figures { Condition, Figures, SafeRange, Tally }
import ./readings { Humidity, Percent }
import ./runs { Run, Runs }
import ./state { State }
import ./swings { Swings }
import ./timeline { Period, Reader }

pub type HoldMinutes = Int where 1 <= it <= 2880

pub data Question is Json {
  artwork: Text,
  from: Moment,
  before: Moment,
  low: Humidity,
  high: Humidity,
  hold: HoldMinutes,
}

pub data Day { from: Moment, figures: Flat<Figures> }

pub data Report is Json {
  question: Flat<Question>,
  verdict: Condition,
  figures: Flat<Figures>,
  largest_swing: Percent?,
  spell_count: Int,
  spells: List<Run>,
  gap_count: Int,
  gaps: List<Run>,
  days: List<Day>,
}

// It reads a day at a time, so a long period takes no more memory than its busiest days.
pub fn answer(state: State, question: Question) -> Report {
  safe = SafeRange { low: question.low, high: question.high }
  var whole = Tally {}, days = List<Day>(), from = question.from
  var out_of_range = Runs(), unknown = Runs(), changes = Swings()
  var reader = Reader(question.artwork, question.from, 1m * question.hold)
  while from < question.before {
    day = Period { from, before: min(from + 24h, question.before) }
    reader.move_to(state, day)
    for held in reader.used {
      // A reading that still holds from the day before was added then.
      if held.taken_at >= from or days.is_empty() { changes.add(held) }
    }

    var today = Tally {}
    for stretch in timeline.stretches(reader.used, day) {
      today.add(stretch, safe)
      whole.add(stretch, safe)
      match safe.judge(stretch) {
        :in_range => {}
        :out_of_range => out_of_range.add(stretch)
        :unknown => unknown.add(stretch)
      }
    }

    days.push(Day { from, figures: Flat(today.figures()) })
    from = day.before
  }

  totals = whole.figures()
  (spell_count, spells) = out_of_range.finish()
  (gap_count, gaps) = unknown.finish()
  Report {
    question: Flat(question),
    verdict: totals.verdict(),
    figures: Flat(totals),
    largest_swing: changes.largest,
    spell_count,
    spells,
    gap_count,
    gaps,
    days,
  }
}
