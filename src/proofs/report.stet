// Lemmas that lead from the stretches to the figures.
part of report

// Where the first `count` of a day's stretches end.
spec fn reached(stretches: [Stretch], count: Int, day: Period) -> Moment {
  if 1 <= count <= stretches.size { stretches[count - 1].period.before } else { day.from }
}

spec fn Question.is_tallied(self, state: State, period: Period, tally: Tally) -> Bool {
  tally.in_range.micros() == @count(state, period, :in_range)
    and tally.out_of_range.micros() == @count(state, period, :out_of_range)
    and tally.unknown.micros() == @count(state, period, :unknown)
    and @has_extremes(state, period, tally.extremes?.lowest, tally.extremes?.highest)
}

// Whether the whole tally and the days are right, from the period's start up to `end`.
spec fn Findings.are_right(self, question: Question, state: State, end: Moment) -> Bool {
  question.is_tallied(state, Period { from: question.from, before: end }, @whole)
    and question.has_days(state, @days, end)
}

// Whether the stretch has the lowest and highest that hold, at each of its moments.
spec fn Question.describes(self, state: State, stretch: Stretch) -> Bool {
  stretch.period.from < stretch.period.before
    and (every moment: Int {
      every humidity: Humidity {
        if stretch.period.has(moment) and @finds(state, humidity, moment) {
          stretch.extremes is some(extremes) and extremes.lowest <= humidity <= extremes.highest
        }
      }
    })
    and every moment: Int {
      if stretch.period.has(moment) and stretch.extremes is some(extremes) {
        @finds(state, extremes.lowest, moment) and @finds(state, extremes.highest, moment)
      }
    }
}

proof fn count_is_uniform(
  question: Question,
  state: State,
  stretch: Stretch,
  condition: Condition,
) {
  require question.describes(state, stretch)

  spec judged = SafeRange { low: question.low, high: question.high }.judge(stretch)

  claim question.count(state, stretch.period, condition)
    == if judged == condition { stretch.period.length().micros() } else { 0 }

  prove every moment: Int {
    if stretch.period.has(moment) { question.condition_at(state, moment) == judged }
  }
}

proof fn tally_goes_on(
  question: Question,
  state: State,
  from: Moment,
  stretch: Stretch,
  was: Tally,
  tally: Tally,
) {
  require from <= stretch.period.from < stretch.period.before
  require was.spans(Period { from, before: stretch.period.from })
  require tally.has_added(was, stretch, SafeRange { low: question.low, high: question.high })

  claim tally.spans(Period { from, before: stretch.period.before })
  claim if question.describes(state, stretch)
      and question.is_tallied(state, Period { from, before: stretch.period.from }, was) {
    question.is_tallied(state, Period { from, before: stretch.period.before }, tally)
  } by {
    prove every condition: Condition {
      question.count(state, Period { from, before: stretch.period.before }, condition)
        == question.count(state, Period { from, before: stretch.period.from }, condition)
          + if SafeRange { low: question.low, high: question.high }.judge(stretch) == condition {
            stretch.period.length().micros()
          } else {
            0
          }
    } by {
      count_is_uniform(question, state, stretch, condition)
    }
  }
}

proof fn uncounted_never_happens(question: Question, state: State, period: Period) {
  claim every moment: Int {
    if period.has(moment) {
      question.count(state, period, question.condition_at(state, moment)) > 0
    }
  } by {
    moments = range_list(period.from.micros(), period.before.micros())
    prove moments[moment - period.from.micros()] == moment
  }
}

proof fn same_readings_hold(question: Question, one: State, other: State) {
  require is_within(one, other), is_within(other, one)

  claim every moment: Int {
    every humidity: Humidity {
      if question.finds(one, humidity, moment) { question.finds(other, humidity, moment) }
    }
  }
}
