// The rule that turns and skipped rows never shape a curve, as steady.stet has to prove it. It's
// written out from NOTES.md, and shares none of that module's limits, so that a slip there can't
// change it too.
import ./steady { Sample }
import ./units { nearest }
import ./wind { Reading, Wind }

pub spec fn micros_between(earlier: Moment, later: Moment) -> Int {
  later.micros() - earlier.micros()
}

// Whether a log ends, falls silent or goes back in time just before this position.
pub spec fn is_gap(readings: [Reading], at: Int) -> Bool {
  at <= 0
    or at >= readings.size
    or not 0 < micros_between(readings[at - 1].time, readings[at].time) <= 5_000_000
}

pub spec fn is_wind_of(readings: [Reading], wind: Wind) -> Bool {
  wind.ahead == readings.sum(reading => reading.true_wind().ahead)
    and wind.abeam == readings.sum(reading => reading.true_wind().abeam)
}

// A wind that changes sides is held to the usual 10° at most, or to nothing if it crosses the bow.
spec fn is_turn(from: Wind, to: Wind, tolerance: Int) -> Bool {
  changes_side = min(from.abeam, to.abeam) < 0 <= max(from.abeam, to.abeam)
  from.degrees_from(to) * 100.0 > F64(10 * tolerance)
    or (changes_side and (from.degrees_from(to) * 100.0 > 1000.0 or min(from.ahead, to.ahead) > 0))
}

// Whether there's a turn between the true wind of the 5 seconds before a moment and of the 5 after.
pub spec fn is_turning(readings: [Reading], now: Moment, tolerance: Int) -> Bool {
  before = readings.filter(reading => 0 < micros_between(reading.time, now) <= 5_000_000)
  after = readings.filter(reading => 0 < micros_between(now, reading.time) <= 5_000_000)
  before.size > 0 and after.size > 0 and any from: Wind {
    any to: Wind {
      is_wind_of(before, from) and is_wind_of(after, to) and is_turn(from, to, tolerance)
    }
  }
}

// Whether the true wind of the 15 seconds before a moment is too far from that of the 15 after.
pub spec fn is_turning_slowly(stint: [Reading], now: Moment, tolerance: Int) -> Bool {
  before = stint.filter(reading => 0 < micros_between(reading.time, now) <= 15_000_000)
  after = stint.filter(reading => 0 < micros_between(now, reading.time) <= 15_000_000)
  before.size > 0 and after.size > 0 and any from: Wind {
    any to: Wind {
      is_wind_of(before, from)
        and is_wind_of(after, to)
        and from.degrees_from(to) * 100.0 > F64(12 * tolerance)
    }
  }
}

// Whether the boat isn't turning slowly at a moment, and there's no turn and no gap in the 15
// seconds before it, or in the 5 after.
pub spec fn is_settled(stint: [Reading], now: Moment, tolerance: Int) -> Bool {
  stint.size > 0
    and not is_turning_slowly(stint, now, tolerance)
    and micros_between(stint[0].time, now) >= 15_000_000
    and micros_between(now, stint[stint.size - 1].time) >= 5_000_000
    and every other in stint {
      if -5_000_000 <= micros_between(other.time, now) <= 15_000_000 {
        not is_turning(stint, other.time, tolerance)
      }
    }
}

pub spec fn is_average_of(readings: [Reading], sample: Sample) -> Bool {
  readings.size > 0
    and sample.boat_speed == readings.sum(reading => reading.boat_speed) / readings.size
    and sample.wind_speed == readings.sum(reading => reading.true_wind().speed()) / readings.size
    and any wind: Wind {
      is_wind_of(readings, wind)
        and sample.angle == nearest(wind.degrees().abs())
        and (sample.side == :port) == (wind.degrees() < 0.0)
    }
}

pub spec fn is_in_order(readings: [Reading]) -> Bool {
  every later in 0..readings.size {
    every earlier in 0..later { readings[earlier].time < readings[later].time }
  }
}

// Whether these are settled readings from the stint, with none of them twice.
pub spec fn are_settled(stint: [Reading], chosen: [Reading], tolerance: Int) -> Bool {
  is_in_order(chosen) and every reading in chosen {
    stint.has(reading) and is_settled(stint, reading.time, tolerance)
  }
}

// Whether the sample is the average of at most 10 seconds of readings, which are all settled,
// and none of which is skipped.
pub spec fn is_settled_and_unskipped_in_stint(
  stint: [Reading],
  skipped: Set<Reading>,
  sample: Sample,
  tolerance: Int,
) -> Bool {
  any chosen: List<Reading> {
    is_average_of(chosen, sample)
      and micros_between(chosen[0].time, chosen[chosen.size - 1].time) <= 10_000_000
      and are_settled(stint, chosen, tolerance)
      and every reading in chosen { not skipped.has(reading) }
  }
}

// Whether that's so in one of the stints between the gaps.
pub spec fn is_settled_and_unskipped(
  readings: [Reading],
  skipped: Set<Reading>,
  sample: Sample,
  tolerance: Int,
) -> Bool {
  any start in 0..readings.size {
    any end in start + 1..=readings.size {
      is_gap(readings, start)
        and is_gap(readings, end)
        and (every at in start + 1..end { not is_gap(readings, at) })
        and is_settled_and_unskipped_in_stint(readings[start..end], skipped, sample, tolerance)
    }
  }
}
