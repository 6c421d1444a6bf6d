// Adds up the stretches of a period, against a safe range.
import json { Json }
import time
import ./readings { Humidity, Percent }
import ./timeline { Extremes, Period, Stretch }

// It includes both ends.
pub data SafeRange { low: Humidity, high: Humidity }

pub type Condition = in_range | out_of_range | unknown

pub fn SafeRange.judge(self, stretch: Stretch) -> Condition {
  extremes = stretch.extremes else return :unknown
  if extremes.lowest < @low or extremes.highest > @high { :out_of_range } else { :in_range }
}

pub data Figures is Json {
  seconds_in_range: time.Seconds,
  seconds_out_of_range: time.Seconds,
  seconds_unknown: time.Seconds,
  lowest: Humidity?,
  highest: Humidity?,
  mean: Percent?,
}

// The three times together, in microseconds.
pub spec fn Figures.total(self) -> Int {
  @seconds_in_range.micros() + @seconds_out_of_range.micros() + @seconds_unknown.micros()
}

pub fn Figures.verdict(self) -> Condition {
  if @seconds_out_of_range > 0s { return :out_of_range }
  if @seconds_unknown > 0s { :unknown } else { :in_range }
}

pub data Tally {
  in_range: Duration = 0s,
  out_of_range: Duration = 0s,
  unknown: Duration = 0s,
  extremes: Extremes? = none,
  // Each microsecond's lowest and highest humidity, in hundredths. That's twice its humidity, so
  // nothing is rounded. 366 days at 100% take less than a tenth of an Int.
  doubled_sum: Int = 0,
}

// Whether its three times add up to the period's length.
pub spec fn Tally.spans(self, period: Period) -> Bool {
  @in_range >= 0s
    and @out_of_range >= 0s
    and @unknown >= 0s
    and @in_range.micros() + @out_of_range.micros() + @unknown.micros()
      == period.before.micros() - period.from.micros()
}

// Whether it's `was` with the stretch added.
pub spec fn Tally.has_added(self, was: Tally, stretch: Stretch, safe: SafeRange) -> Bool {
  (condition, length) = (safe.judge(stretch), stretch.period.length())
  @in_range == was.in_range + (if condition == :in_range { length } else { 0s })
    and @out_of_range == was.out_of_range + (if condition == :out_of_range { length } else { 0s })
    and @unknown == was.unknown + (if condition == :unknown { length } else { 0s })
    and @extremes == timeline.widest(was.extremes, stretch.extremes)
}

pub fn Tally.add(edit self, stretch: Stretch, safe: SafeRange) {
  claim @has_added(old self, stretch, safe)

  length = stretch.period.length()
  match safe.judge(stretch) {
    :in_range => @in_range += length
    :out_of_range => @out_of_range += length
    :unknown => @unknown += length
  }

  @extremes = timeline.widest(@extremes, stretch.extremes)
  if stretch.extremes is some(extremes) {
    @doubled_sum += (extremes.lowest.units + extremes.highest.units) * length.micros()
  }
}

pub fn Tally.figures(self) -> Figures {
  known = @in_range + @out_of_range
  Figures {
    seconds_in_range: @in_range,
    seconds_out_of_range: @out_of_range,
    seconds_unknown: @unknown,
    lowest: @extremes?.lowest,
    highest: @extremes?.highest,
    // This is none if no time is known.
    mean: @doubled_sum.mul_div(1, 2 * known.micros(), :half_up).map(mean => Percent.units(mean)),
  }
}
