// Adds up the stretches of a period, against a safe range.
import json { Json }
import time
import ./readings { Humidity, Percent }
import ./timeline { Extremes, Stretch }

// It includes both ends.
pub data SafeRange { low: Humidity, high: Humidity }

pub type Condition = in_range | out_of_range | unknown

pub fn SafeRange.judge(self, stretch: Stretch) -> Condition {
  extremes = stretch.extremes else return :unknown
  if extremes.lowest < @low or extremes.highest > @high { :out_of_range } else { :in_range }
}

pub data Figures is Json {
  seconds_in_range: time.Seconds,
  seconds_out_of_range: time.Seconds,
  seconds_unknown: time.Seconds,
  lowest: Humidity?,
  highest: Humidity?,
  mean: Percent?,
}

pub fn Figures.verdict(self) -> Condition {
  if @seconds_out_of_range > 0s { return :out_of_range }
  if @seconds_unknown > 0s { :unknown } else { :in_range }
}

pub data Tally {
  in_range: Duration = 0s,
  out_of_range: Duration = 0s,
  unknown: Duration = 0s,
  extremes: Extremes? = none,
  // Each microsecond's lowest and highest humidity, in hundredths. That's twice its humidity, so
  // nothing is rounded. 366 days at 100% take less than a tenth of an Int.
  doubled_sum: Int = 0,
}

pub fn Tally.add(edit self, stretch: Stretch, safe: SafeRange) {
  length = stretch.period.length()
  match safe.judge(stretch) {
    :in_range => @in_range += length
    :out_of_range => @out_of_range += length
    :unknown => @unknown += length
  }

  @extremes = timeline.widest(@extremes, stretch.extremes)
  if stretch.extremes is some(extremes) {
    @doubled_sum += (extremes.lowest.units + extremes.highest.units) * length.micros()
  }
}

pub fn Tally.figures(self) -> Figures {
  known = @in_range + @out_of_range
  Figures {
    seconds_in_range: @in_range,
    seconds_out_of_range: @out_of_range,
    seconds_unknown: @unknown,
    lowest: @extremes?.lowest,
    highest: @extremes?.highest,
    // This is none if no time is known.
    mean: @doubled_sum.mul_div(1, 2 * known.micros(), :half_up).map(mean => Percent.units(mean)),
  }
}
