// The report on whether an artwork stayed within its safe range.
part proofs/report

import format { Flat }
import json { Json }
import ./figures { Condition, Figures, SafeRange, Tally }
import ./readings { Humidity, Percent }
import ./runs { Run, Runs }
import ./state { ReadingKey, State }
import ./swings { Swings }
import ./timeline { Held, Period, Reader, Stretch }

pub type HoldMinutes = Int where 1 <= it <= 2880

pub data Question is Json {
  artwork: Text,
  from: Moment,
  before: Moment,
  low: Humidity,
  high: Humidity,
  hold: HoldMinutes,
}

pub data Day { from: Moment, figures: Flat<Figures> }

pub data Report is Json {
  question: Flat<Question>,
  verdict: Condition,
  figures: Flat<Figures>,
  largest_swing: Percent?,
  spell_count: Int,
  spells: List<Run>,
  gap_count: Int,
  gaps: List<Run>,
  days: List<Day>,
}

// Whether one of the artwork's readings with that humidity holds at that microsecond.
spec fn Question.finds(self, state: State, humidity: Humidity, moment: Int) -> Bool {
  timeline.holds(state, @artwork, 1m * @hold, humidity, moment)
}

spec fn Question.condition_at(self, state: State, moment: Int) -> Condition {
  if any humidity: Humidity {
    @finds(state, humidity, moment) and (humidity < @low or humidity > @high)
  } {
    :out_of_range
  } else if any humidity: Humidity { @finds(state, humidity, moment) } {
    :in_range
  } else {
    :unknown
  }
}

// How many of the period's microseconds are in that condition.
spec fn Question.count(self, state: State, period: Period, condition: Condition) -> Int {
  range_list(period.from.micros(), period.before.micros())
    .count(moment => @condition_at(state, moment) == condition)
}

// Whether the figures have the period's three times, and the lowest and highest that hold in it.
spec fn Question.is_answered(self, state: State, period: Period, shown: Figures) -> Bool {
  shown.seconds_in_range.micros() == @count(state, period, :in_range)
    and shown.seconds_out_of_range.micros() == @count(state, period, :out_of_range)
    and shown.seconds_unknown.micros() == @count(state, period, :unknown)
    and @has_extremes(state, period, shown.lowest, shown.highest)
}

spec fn Question.has_extremes(
  self,
  state: State,
  period: Period,
  lowest: Humidity?,
  highest: Humidity?,
) -> Bool {
  (every moment: Int {
    every humidity: Humidity {
      if period.has(moment) and @finds(state, humidity, moment) {
        lowest is some(least) and highest is some(most) and least <= humidity <= most
      }
    }
  })
    and (if lowest is some(least) {
      any moment: Int { period.has(moment) and @finds(state, least, moment) }
    })
    and if highest is some(most) {
      any moment: Int { period.has(moment) and @finds(state, most, moment) }
    }
}

// Whether the days go in steps of 24 hours up to `end`, and each has its own figures.
spec fn Question.has_days(self, state: State, days: [Day], end: Moment) -> Bool {
  end.micros() == min(@from.micros() + days.size * 24h.micros(), @before.micros())
    and every number, day in days {
      day.from.micros() == @from.micros() + number * 24h.micros()
        and day.from < @before
        and @is_answered(
          state,
          Period { from: day.from, before: min(day.from + 24h, @before) },
          day.figures.value,
        )
    }
}

// It reads a day at a time, so a long period takes no more memory than its busiest days.
pub fn answer(state: State, question: Question) -> Report {
  require question.from < question.before

  spec period = Period { from: question.from, before: question.before }
  spec is_ordered = timeline.keys_go_by_time(question.artwork)

  // **Counted once.** The three times add up to the period's length.
  claim result.figures.value.total() == question.before.micros() - question.from.micros()

  // **No false comfort.** It says `in_range` only if a reading holds at every moment, and none that
  // holds is outside the range.
  claim if is_ordered and result.verdict == :in_range {
    every moment: Int {
      if period.has(moment) {
        (any humidity: Humidity { question.finds(state, humidity, moment) })
          and every humidity: Humidity {
            if question.finds(state, humidity, moment) { question.low <= humidity <= question.high }
          }
      }
    }
  }

  // **The verdict and the figures** are exact, for the period and for each day. The mean is left
  // out.
  claim if is_ordered {
    result.verdict
      == if question.count(state, period, :out_of_range) > 0 {
        Condition.out_of_range
      } else if question.count(state, period, :unknown) > 0 {
        Condition.unknown
      } else {
        Condition.in_range
      }
  }

  claim if is_ordered { question.is_answered(state, period, result.figures.value) }
  claim if is_ordered { question.has_days(state, result.days, question.before) }

  var reader = Reader(question.artwork, question.from, 1m * question.hold)
  var findings = Findings {}, from = question.from
  while from < question.before {
    invariant if is_ordered { reader.is_ready(state, from) }
    invariant if is_ordered { findings.are_right(question, state, from) }

    day = Period { from, before: min(from + 24h, question.before) }
    reader.move_to(state, day)
    stretches = timeline.stretches(reader.used, day)
    prove if is_ordered {
      every stretch in stretches { question.describes(state, stretch) }
    }

    findings.add_swings(reader.used, day)
    findings.add_day(question, day, stretches, state)
    from = day.before
  }

  proof uncounted_never_happens(question, state, period)
  findings.finish(question)
}

// What has been found in the days that were read so far.
type Findings {
  whole: Tally = Tally {},
  days: List<Day> = [],
  spells: Runs = Runs(),
  gaps: Runs = Runs(),
  swings: Swings = Swings(),
}

// Call this before the day is added.
fn Findings.add_swings(edit self, used: [Held], day: Period) {
  for held in used {
    // A reading that still holds from the day before was added then.
    if held.taken_at >= day.from or @days.is_empty() { @swings.add(held) }
  }
}

// Tallies the next day's stretches. `_state` is only for the claims, which compare the tallies with
// the stored readings.
fn Findings.add_day(
  edit self,
  question: Question,
  day: Period,
  stretches: [Stretch],
  _state: State,
) {
  proved require question.from <= day.from < question.before
  proved require day.before == min(day.from + 24h, question.before)
  proved require timeline.fills(stretches, day)
  proved require @whole.spans(Period { from: question.from, before: day.from })

  spec were_right = (old self).are_right(question, _state, day.from)
    and every stretch in stretches { question.describes(_state, stretch) }

  claim @whole.spans(Period { from: question.from, before: day.before })
  claim if were_right { @are_right(question, _state, day.before) }

  safe = SafeRange { low: question.low, high: question.high }
  var today = Tally {}
  for at, stretch in stretches {
    invariant @whole.spans(Period { from: question.from, before: reached(stretches, at, day) })
    invariant if were_right {
      question.is_tallied(
        _state,
        Period { from: question.from, before: reached(stretches, at, day) },
        @whole,
      )
    }

    invariant if were_right {
      question.is_tallied(
        _state,
        Period { from: day.from, before: reached(stretches, at, day) },
        today,
      )
    }

    spec earlier_today = today
    spec earlier = @whole
    today.add(stretch, safe)
    @whole.add(stretch, safe)
    proof tally_goes_on(question, _state, day.from, stretch, earlier_today, today)
    proof tally_goes_on(question, _state, question.from, stretch, earlier, @whole)
    match safe.judge(stretch) {
      :in_range => {}
      :out_of_range => @spells.add(stretch)
      :unknown => @gaps.add(stretch)
    }
  }

  @days.push(Day { from: day.from, figures: Flat(today.figures()) })
}

fn Findings.finish(take self, question: Question) -> Report {
  totals = @whole.figures()
  (spell_count, spells) = @spells.finish()
  (gap_count, gaps) = @gaps.finish()
  Report {
    question: Flat(question),
    verdict: totals.verdict(),
    figures: Flat(totals),
    largest_swing: @swings.largest,
    spell_count,
    spells,
    gap_count,
    gaps,
    days: @days,
  }
}

// Whether each of one history's readings is in the other, whenever and however often it arrived.
spec fn is_within(one: State, other: State) -> Bool {
  every key: ReadingKey {
    if one.readings.row(key) is some(row) {
      any twin: ReadingKey {
        twin.0 == key.0 and twin.1 == key.1 and other.readings.row(twin) == some(row)
      }
    }
  }
}

// **Order and repeats.** Two histories with the same readings have the same figures, leaving the
// mean aside, and so the same verdict.
pub proof fn arrival_changes_nothing(
  question: Question,
  period: Period,
  one: State,
  other: State,
  shown: Figures,
  also_shown: Figures,
) {
  require is_within(one, other), is_within(other, one)
  require question.is_answered(one, period, shown), question.is_answered(other, period, also_shown)

  claim shown == Figures { ..also_shown, mean: shown.mean }

  same_readings_hold(question, one, other)
  same_readings_hold(question, other, one)
  prove every moment: Int {
    question.condition_at(one, moment) == question.condition_at(other, moment)
  }

  prove every condition: Condition {
    question.count(one, period, condition) == question.count(other, period, condition)
  }
}
