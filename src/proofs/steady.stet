// What the proofs in steady.stet need along the way.
part of steady

spec fn adds_up(readings: [Reading], totals: Totals) -> Bool {
  totals.boat_speed == readings.sum(reading => reading.boat_speed)
    and totals.wind_speed == readings.sum(reading => reading.true_wind().speed())
    and totals.ahead == readings.sum(reading => reading.true_wind().ahead)
    and totals.abeam == readings.sum(reading => reading.true_wind().abeam)
}

// Whether `turns` is in order, and has the time of every turning reading.
spec fn has_all_turns(readings: [Reading], turns: [Moment], tolerance: Int) -> Bool {
  (every later in 0..turns.size {
    every earlier in 0..later { turns[earlier] < turns[later] }
  })
    and every reading in readings {
      if is_turning(readings, reading.time, tolerance) { turns.has(reading.time) }
    }
}

proof fn filter_is_slice(readings: [Reading], keep: fn(Reading) -> Bool, start: Int, end: Int) {
  require 0 <= start <= end <= readings.size
  require every at, reading in readings { keep(reading) == (start <= at < end) }
  claim readings.filter(keep) == readings[start..end]

  // Of the three pieces, the filter keeps all of the middle one and nothing of the others.
  prove readings == readings[..start] + readings[start..end] + readings[end..]
  prove readings[..start].filter(keep) == []
  prove readings[end..].filter(keep) == []
  prove readings[start..end].filter(keep) == readings[start..end]
}
