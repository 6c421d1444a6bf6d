// Finds the greatest difference between readings whose timestamps are at most 24 hours apart.
import ./readings { Humidity, Percent }
import ./timeline { Held, Side }

pub type Swings {
  pub readonly largest: Percent? = none,
  driest: Recent = Recent { side: :dry },
  dampest: Recent = Recent { side: :damp },
}

pub fn Swings.new() -> Swings { Swings {} }

// The readings have to come earliest first.
pub fn Swings.add(edit self, held: Held) {
  point = Point { taken_at: held.taken_at, humidity: held.humidity }
  swing = @dampest.add(point) - @driest.add(point)
  @largest = max(@largest else swing, swing)
}

data Point { taken_at: Moment, humidity: Humidity }

// The last 24 hours' readings that are further to that side than every later one, earliest first.
type Recent { side: Side, readings: Deque<Point> = Deque() }

// Returns the humidity that's furthest to this side, of the 24 hours up to `latest`.
fn Recent.add(edit self, latest: Point) -> Humidity {
  while @readings.last() is some(last) and not @side.is_further(last.humidity, latest.humidity) {
    @readings.pop_back()
  }

  @readings.push_back(latest)
  while latest.taken_at - @readings[0].taken_at > 24h { @readings.pop_front() }
  @readings[0].humidity
}
