// Finds the readings that were taken in steady sailing. Each is judged by the seconds around it,
// and by averages, so that waves and the logger's rate make little difference. A stint is the
// readings between two gaps in the log, and no average reaches from one stint into another.
part proofs/steady

import ./settled {
  are_settled, is_average_of, is_gap, is_in_order, is_settled, is_settled_and_unskipped,
  is_settled_and_unskipped_in_stint, is_turning, is_turning_slowly, is_wind_of, micros_between,
}
import ./tally { Reason, Tally }
import ./units { Angle, Side, Speed, knot, nearest }
import ./wind { Reading, Wind }

// How far a reading looks to each side. A longer silence is a gap in the log.
const reach = 5s
const long_reach = 15s  // for a turn that's too slow to show within `reach`
const settling_time = 15s
const least_boat_speed = knot / 2
const least_wind_speed = 2 * knot
pub const closest_sailing_angle = 25

// A single reading may stray this many times as far as an average may.
const spike_factor = 3

// How much change still counts as steady, as a percentage of the usual limits.
pub type Tolerance = Int where 1 <= it <= 1000

pub const usual_tolerance = 100

// A steady reading. Its values are averages over the steady readings within reach of it. Its wind
// is the true one.
pub data Sample { side: Side, angle: Angle, boat_speed: Speed, wind_speed: Speed }

// The sums of some readings.
data Totals { boat_speed: Int = 0, wind_speed: Int = 0, ahead: Int = 0, abeam: Int = 0 }

// The averages of some readings. Only the direction of `wind` has a meaning.
data Average { boat_speed: Int, wind_speed: Int, wind: Wind }

// A reading, the readings within reach before and after it, and all of those together.
data Window { own: Average, before: Average, after: Average, whole: Average }

// What lies on either side of a reading: the ends of its stint, and the nearest turns. A turning
// reading is its own `next_turn`.
data Surroundings { first: Moment, last: Moment, last_turn: Moment?, next_turn: Moment? }

// A stint's readings, or just its steady ones. `running[n]` is the sum of the first n.
type Stint { readings: [Reading], running: List<Totals> }
  claim is_in_order(@readings)
  claim @running.size == @readings.size + 1
  claim every n in 0..=@readings.size { adds_up(@readings[..n], @running[n]) }

pub fn steady_samples(
  readings: [Reading],
  skipped: Set<Reading>,
  tolerance: Tolerance,
  edit rejected: Tally,
) -> List<Sample> {
  claim result.size + rejected.total() == readings.size + (old rejected).total()
  claim every sample in result {
    is_settled_and_unskipped(readings, skipped, sample, tolerance)
  }

  var samples = List<Sample>(), start = 0
  while start < readings.size {
    invariant is_gap(readings, start)

    var end = start + 1
    while end < readings.size and follows(readings[end - 1], readings[end]) {
      invariant every at in start + 1..end { not is_gap(readings, at) }

      end += 1
    }

    samples.append(samples_of_stint(readings[start..end], skipped, tolerance, edit rejected))
    start = end
  }

  samples
}

// A clock that jumps back, at midnight or between two logs, makes a gap too.
fn follows(earlier: Reading, later: Reading) -> Bool { 0s < later.time - earlier.time <= reach }

fn samples_of_stint(
  readings: [Reading],
  skipped: Set<Reading>,
  tolerance: Tolerance,
  edit rejected: Tally,
) -> List<Sample> {
  proved require is_in_order(readings)
  claim result.size + rejected.total() == readings.size + (old rejected).total()
  claim every sample in result {
    is_settled_and_unskipped_in_stint(readings, skipped, sample, tolerance)
  }

  // The rejected readings are gone before any sample is averaged, so none can shape a curve.
  steady = steady_readings(readings, skipped, tolerance, edit rejected)
  stint = Stint.new(steady)
  var samples = List<Sample>()
  for reading in steady {
    (start, end) = within(reach, steady, reading.time)
    sample = stint.average(start, end).sample()
    prove is_average_of(steady[start..end], sample)
    prove are_settled(readings, steady[start..end], tolerance)
    prove every neighbor in steady[start..end] { not skipped.has(neighbor) }
    if sample.angle < closest_sailing_angle {
      rejected.reject(:head_to_wind)
    } else {
      samples.push(sample)
    }
  }

  samples
}

// This is the only place where skipping counts. Every reading is judged first, as if none were
// skipped, so that a skipped one makes no gap and hides no turn from its neighbors.
fn steady_readings(
  readings: [Reading],
  skipped: Set<Reading>,
  tolerance: Tolerance,
  edit rejected: Tally,
) -> List<Reading> {
  proved require is_in_order(readings)
  claim result.size + rejected.total() == readings.size + (old rejected).total()
  claim are_settled(readings, result, tolerance)
  claim every reading in result { not skipped.has(reading) }

  faults = faults_in(readings, tolerance)
  faultless_before = count_faultless(faults)
  var steady = List<Reading>()
  for at, reading in readings {
    invariant every kept in steady { readings[..at].has(kept) }

    if skipped.has(reading) {
      rejected.reject(:skipped)
    } else if faults[at] is some(fault) {
      rejected.reject(fault)
    } else if not is_amid_faultless(readings, faultless_before, reading.time) {
      rejected.reject(:unsettled)
    } else {
      steady.push(reading)
    }
  }

  steady
}

// What's wrong with each reading, if anything, when it's judged by itself.
fn faults_in(readings: [Reading], tolerance: Tolerance) -> List<Reason?> {
  proved require is_in_order(readings)
  claim result.size == readings.size
  claim every at, reading in readings {
    if result[at] is none { is_settled(readings, reading.time, tolerance) }
  }

  stint = Stint.new(readings)
  turns = stint.turn_times(tolerance)
  List.filled_by(readings.size, at => stint.first_fault(at, turns, tolerance))
}

// For each n, how many of the first n readings have no fault.
fn count_faultless(faults: [Reason?]) -> List<Int> {
  var counts: List<Int> = [0]
  for at, fault in faults {
    counts.push(counts[at] + if fault is none { 1 } else { 0 })
  }

  counts
}

// Whether most of the readings within reach of a moment have no fault. At the top of a surge, the
// seconds before mirror those after, so the reading there looks steady. What gives it away is that
// those around it don't.
fn is_amid_faultless(readings: [Reading], faultless_before: [Int], now: Moment) -> Bool {
  proved require is_in_order(readings)

  (start, end) = within(reach, readings, now)
  2 * (faultless_before[end] - faultless_before[start]) > end - start
}

// The readings within `span` of a moment lie from the first position up to, but not including, the
// second.
fn within(span: Duration, readings: [Reading], now: Moment) -> (Int, Int) {
  require span >= 0s
  require readings.size > 0 and readings[0].time <= now <= readings[readings.size - 1].time
  proved require is_in_order(readings)
  claim 0 <= result.0 <= result.1 <= readings.size
  claim every at, reading in readings {
    (result.0 <= at < result.1)
      == (-span.micros() <= micros_between(now, reading.time) <= span.micros())
  }

  // The bounds stay within the readings, since a Moment has limits of its own.
  earliest = now - min(span, now - readings[0].time)
  latest = now + min(span, readings[readings.size - 1].time - now)
  (
    readings.partition_point(reading => reading.time < earliest),
    readings.partition_point(reading => reading.time <= latest),
  )
}

fn Stint.new(readings: [Reading]) -> Stint {
  proved require is_in_order(readings)
  claim result.readings == readings

  var running: List<Totals> = [Totals {}], sum = Totals {}
  for at, reading in readings {
    invariant running.size == at + 1 and adds_up(readings[..at], sum)
    invariant every n in 0..=at { adds_up(readings[..n], running[n]) }

    wind = reading.true_wind()
    sum.boat_speed += reading.boat_speed
    sum.wind_speed += wind.speed()
    sum.ahead += wind.ahead
    sum.abeam += wind.abeam
    running.push(sum)
  }

  Stint { readings, running }
}

fn Stint.average(self, start: Int, end: Int) -> Average {
  require 0 <= start < end <= @readings.size
  claim is_wind_of(@readings[start..end], result.wind)
  claim result.boat_speed
    == @readings[start..end].sum(reading => reading.boat_speed) / (end - start)
  claim result.wind_speed
    == @readings[start..end].sum(reading => reading.true_wind().speed()) / (end - start)

  (low, high) = (@running[start], @running[end])
  Average {
    boat_speed: (high.boat_speed - low.boat_speed) / (end - start),
    wind_speed: (high.wind_speed - low.wind_speed) / (end - start),
    wind: Wind { ahead: high.ahead - low.ahead, abeam: high.abeam - low.abeam },
  }
}

// This is none for the first and the last reading, which have nothing on one side.
fn Stint.window(self, at: Int) -> Window? {
  require 0 <= at < @readings.size
  claim every tolerance: Tolerance {
    if is_turning(@readings, @readings[at].time, tolerance) {
      result is some(window) and window.has_turn(tolerance)
    }
  }

  now = @readings[at].time
  (start, end) = within(reach, @readings, now)
  proof filter_is_slice(
    @readings,
    reading => 0 < micros_between(reading.time, now) <= 5_000_000,
    start,
    at,
  )
  proof filter_is_slice(
    @readings,
    reading => 0 < micros_between(now, reading.time) <= 5_000_000,
    at + 1,
    end,
  )
  if start == at or end == at + 1 { return none }

  Window {
    own: @average(at, at + 1),
    before: @average(start, at),
    after: @average(at + 1, end),
    whole: @average(start, end),
  }
}

// No tolerance hides a tack or a gybe. Taken for sailing, the speed that's carried through one
// would make a best angle of it. Crossing the stern isn't enough, since a boat on a dead run
// wanders.
fn Window.has_turn(self, tolerance: Tolerance) -> Bool {
  (from, to) = (@before.wind, @after.wind)
  changes_side = (from.abeam < 0) != (to.abeam < 0)
  is_tack = changes_side and from.ahead > 0 and to.ahead > 0
  is_gybe = changes_side and differ_in_angle(@before, @after, 100)
  is_tack or is_gybe or differ_in_angle(@before, @after, tolerance)
}

// The usual limit is 12°.
fn Stint.turns_slowly(self, at: Int, tolerance: Tolerance) -> Bool {
  require 0 < at < @readings.size - 1
  claim if is_turning_slowly(@readings, @readings[at].time, tolerance) { result }

  now = @readings[at].time
  (start, end) = within(long_reach, @readings, now)
  proof filter_is_slice(
    @readings,
    reading => 0 < micros_between(reading.time, now) <= 15_000_000,
    start,
    at,
  )
  proof filter_is_slice(
    @readings,
    reading => 0 < micros_between(now, reading.time) <= 15_000_000,
    at + 1,
    end,
  )
  (before, after) = (@average(start, at), @average(at + 1, end))
  before.wind.degrees_from(after.wind) * 100.0 > F64(12 * tolerance)
}

fn Stint.turn_times(self, tolerance: Tolerance) -> List<Moment> {
  claim has_all_turns(@readings, result, tolerance)

  var times = List<Moment>()
  for at, reading in @readings {
    if @window(at) is some(window) and window.has_turn(tolerance) { times.push(reading.time) }
  }

  times
}

fn Stint.surroundings(self, at: Int, turns: [Moment]) -> Surroundings {
  next = turns.partition_point(turn => turn < @readings[at].time)
  Surroundings {
    first: @readings[0].time,
    last: @readings[@readings.size - 1].time,
    last_turn: turns.get(next - 1),
    next_turn: turns.get(next),
  }
}

// A gap may hide a turn, so it needs as wide a berth as a turn does.
fn Surroundings.is_near_gap(self, time: Moment) -> Bool {
  time - @first < settling_time or @last - time < reach
}

fn Surroundings.is_near_turn(self, time: Moment) -> Bool {
  (@last_turn is some(turn) and time - turn <= settling_time)
    or (@next_turn is some(turn) and turn - time <= reach)
}

fn Stint.first_fault(self, at: Int, turns: [Moment], tolerance: Tolerance) -> Reason? {
  proved require has_all_turns(@readings, turns, tolerance)
  claim if result is none { is_settled(@readings, @readings[at].time, tolerance) }

  now = @readings[at].time
  around = @surroundings(at, turns)
  if around.is_near_gap(now) { return :near_gap }

  window = @window(at) else panic("the reading is far from both ends")
  if window.whole.boat_speed < least_boat_speed { return :stopped }
  if window.whole.wind_speed < least_wind_speed { return :calm }
  if around.next_turn == now { return :turning }
  if around.is_near_turn(now) { return :near_turn }
  if is_spike(window.own, window.whole, tolerance) { return :spike }
  if differ_in_boat_speed(window.before, window.after, tolerance) { return :changing_speed }
  if differ_in_wind_speed(window.before, window.after, tolerance) { return :changing_wind }
  if @turns_slowly(at, tolerance) { return :turning_slowly }
  none
}

fn Average.sample(self) -> Sample {
  degrees = @wind.degrees()
  Sample {
    side: if degrees < 0.0 { :port } else { :starboard },
    angle: nearest(degrees.abs()),
    boat_speed: @boat_speed,
    wind_speed: @wind_speed,
  }
}

fn is_spike(own: Average, whole: Average, tolerance: Tolerance) -> Bool {
  percent = spike_factor * tolerance
  differ_in_angle(own, whole, percent)
    or differ_in_boat_speed(own, whole, percent)
    or differ_in_wind_speed(own, whole, percent)
}

// The usual limit is 10°.
fn differ_in_angle(a: Average, b: Average, percent: Int) -> Bool {
  a.wind.degrees_from(b.wind) * 100.0 > F64(10 * percent)
}

// The usual limit is 0.3 knots, or 5% of the lower speed if that's more.
fn differ_in_boat_speed(a: Average, b: Average, percent: Int) -> Bool {
  limit = max(knot * 3 / 10, min(a.boat_speed, b.boat_speed) * 5 / 100)
  (a.boat_speed - b.boat_speed).abs() * 100 > limit * percent
}

// The usual limit is 1.5 knots, or 15% of the lower speed if that's more.
fn differ_in_wind_speed(a: Average, b: Average, percent: Int) -> Bool {
  limit = max(knot * 3 / 2, min(a.wind_speed, b.wind_speed) * 15 / 100)
  (a.wind_speed - b.wind_speed).abs() * 100 > limit * percent
}
