// Joins neighboring stretches into runs, such as spells out of range, and keeps the longest.
import time
import ./readings { Humidity }
import ./timeline { Stretch }

const max_listed = 100

// A run in which no reading holds has no lowest or highest.
pub data Run {
  from: Moment,
  before: Moment,
  seconds: time.Seconds,
  lowest: Humidity?,
  highest: Humidity?,
}

// `latest` is the run that the next stretch may still add to.
pub type Runs { count: Int = 0, longest: List<Run> = [], latest: Stretch? = none }

pub fn Runs.new() -> Runs { Runs {} }

// The stretches have to come in order.
pub fn Runs.add(edit self, stretch: Stretch) {
  if edit @latest is some(run) and run.period.before == stretch.period.from {
    run.period.before = stretch.period.before
    run.extremes = timeline.widest(run.extremes, stretch.extremes)
    return
  }

  @end_latest()
  @latest = stretch
}

// Returns how many runs there were, and the longest of them, with the earliest first on a tie.
pub fn Runs.finish(take self) -> (Int, List<Run>) {
  @end_latest()
  (@count, @longest)
}

fn Runs.end_latest(edit self) {
  ended = @latest.take() else return
  run = Run {
    from: ended.period.from,
    before: ended.period.before,
    seconds: ended.period.length(),
    lowest: ended.extremes?.lowest,
    highest: ended.extremes?.highest,
  }

  @count += 1
  @longest.insert(@longest.partition_point(earlier => earlier.seconds >= run.seconds), run)
  @longest.truncate(max_listed)
}
