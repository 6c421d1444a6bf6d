// What the reader and the rankings keep true from one step to the next.
part of timeline

// Whether it can go on to a period that begins at `from`.
pub spec fn Reader.is_ready(self, state: State, from: Moment) -> Bool {
  keys_go_by_time(@artwork)
    and @hold > 0s
    and @unread_from <= from
    and is_in_order(@used)
    and (every held in @used { @is_right(state, held) })
    and every key: ReadingKey {
      if state.readings.row(key) is some(row) and key.0 == @artwork and key.1 < @unread_from {
        includes_row(@used, key.1, row)
          or key.1.micros() + @hold.micros() <= from.micros()
          or is_replaced(state, @artwork, row.sensor, key.1, from.micros())
      }
    }
}

// Whether one of `all` is the stored row with that timestamp.
spec fn includes_row(all: [Held], taken_at: Moment, row: ReadingRow) -> Bool {
  any held in all {
    held.taken_at == taken_at and held.humidity == row.humidity and held.sensor == row.sensor
  }
}

// Whether the artwork has a stored row with its timestamp, humidity and sensor.
spec fn matches_a_row(state: State, artwork: Text, held: Held) -> Bool {
  any key: ReadingKey {
    state.readings.row(key) is some(row)
      and key.0 == artwork
      and key.1 == held.taken_at
      and row.humidity == held.humidity
      and row.sensor == held.sensor
  }
}

// Whether it's a reading that has been read, and ends where it should, going by the others.
spec fn Reader.is_right(self, state: State, held: Held) -> Bool {
  matches_a_row(state, @artwork, held)
    and held.taken_at < @unread_from
    and held.until <= held.taken_at + @hold
    and not is_replaced(
      state,
      @artwork,
      held.sensor,
      held.taken_at,
      min(held.until, @unread_from).micros() - 1,
    )
    and (held.until == held.taken_at + @hold
      or is_replaced(state, @artwork, held.sensor, held.taken_at, held.until.micros()))
}

// Whether `ended` is `held`, cut short by the first of its sensor's later readings in `all`.
spec fn is_ended(ended: Held, held: Held, all: [Held]) -> Bool {
  ended.taken_at == held.taken_at
    and ended.humidity == held.humidity
    and ended.sensor == held.sensor
    and ended.until <= held.until
    and (every later in all {
      if later.sensor == held.sensor and later.taken_at > held.taken_at {
        ended.until <= later.taken_at
      }
    })
    and (ended.until == held.until or any later in all {
      later.sensor == held.sensor
        and later.taken_at > held.taken_at
        and ended.until == later.taken_at
    })
}

// Whether `seen` has the sensor's first two timestamps in `all[start..]`.
spec fn is_earliest(seen: Succession, sensor: Text?, all: [Held], start: Int) -> Bool {
  0 <= start
    and (any j in start..all.size { all[j].sensor == sensor and all[j].taken_at == seen.taken_at })
    and (every j in start..all.size {
      if all[j].sensor == sensor {
        all[j].taken_at == seen.taken_at or (seen.next is some(next) and all[j].taken_at >= next)
      }
    })
    and if seen.next is some(next) {
      next > seen.taken_at
        and any j in start..all.size { all[j].sensor == sensor and all[j].taken_at == next }
    }
}

// Whether it has just the first `count` readings, which have begun, less some that have ended.
spec fn Ranking.ranks(self, used: [Held], count: Int, now: Moment) -> Bool {
  0 <= count <= used.size
    and (every i in 0..count {
      used[i].taken_at <= now
        and if used[i].until > now {
          @heap.items().has(Ranked { humidity: used[i].humidity, until: used[i].until })
        }
    })
    and every ranked in @heap.items() {
      any i in 0..count {
        used[i].humidity == ranked.humidity and used[i].until == ranked.until
      }
    }
}
