// Finds the readings that were taken in steady sailing. Each is judged by the seconds around it,
// and by averages, so that waves and the logger's rate make little difference.
import ./tally { Reason, Tally }
import ./units { Angle, Side, Speed, knot, nearest }
import ./wind { Reading, Wind }

// How far a reading looks to each side. A longer silence is a gap in the log.
const reach = 5s
const settling_time = 15s
const least_boat_speed = knot / 2
const least_wind_speed = 2 * knot
pub const closest_sailing_angle = 25

// A single reading may stray this many times as far as an average may.
const spike_factor = 3

// How much change still counts as steady, as a percentage of the usual limits.
pub type Tolerance = Int where 1 <= it <= 1000

// A steady reading. Its values are averages over the seconds around it, and its wind is the true
// one.
pub data Sample { side: Side, angle: Angle, boat_speed: Speed, wind_speed: Speed }

// The sums of some readings.
data Totals { boat_speed: Int = 0, wind_speed: Int = 0, ahead: Int = 0, abeam: Int = 0 }

// The averages of some readings. Only the direction of `wind` has a meaning.
data Average { boat_speed: Int, wind_speed: Int, wind: Wind }

// A reading, the readings within reach before and after it, and all of those together.
data Window { own: Average, before: Average, after: Average, whole: Average }

// Readings with no gap between them. `running[n]` is the sum of the first n.
type Stretch { readings: [Reading], running: List<Totals> }

pub fn steady_samples(
  readings: [Reading],
  tolerance: Tolerance,
  edit rejected: Tally,
) -> List<Sample> {
  claim result.size + rejected.total() == readings.size + (old rejected).total()

  var samples = List<Sample>(), start = 0
  while start < readings.size {
    var end = start + 1
    while end < readings.size and follows(readings[end - 1], readings[end]) { end += 1 }
    samples.append(samples_of_stretch(readings[start..end], tolerance, edit rejected))
    start = end
  }

  samples
}

// A clock that jumps back, at midnight or between two logs, makes a gap too.
fn follows(earlier: Reading, later: Reading) -> Bool { 0s < later.time - earlier.time <= reach }

fn samples_of_stretch(
  readings: [Reading],
  tolerance: Tolerance,
  edit rejected: Tally,
) -> List<Sample> {
  claim result.size + rejected.total() == readings.size + (old rejected).total()

  stretch = Stretch.new(readings)
  turns = stretch.turn_times(tolerance)
  var samples = List<Sample>()
  for at in 0..readings.size {
    sample = stretch.sample_at(at, turns, tolerance) catch reason {
      rejected.reject(reason)
      continue
    }

    samples.push(sample)
  }

  samples
}

fn Stretch.new(readings: [Reading]) -> Stretch {
  var running: List<Totals> = [Totals {}], sum = Totals {}
  for reading in readings {
    wind = reading.true_wind()
    sum.boat_speed += reading.boat_speed
    sum.wind_speed += wind.speed()
    sum.ahead += wind.ahead
    sum.abeam += wind.abeam
    running.push(sum)
  }

  Stretch { readings, running }
}

fn Stretch.average(self, start: Int, end: Int) -> Average {
  require start < end

  (low, high) = (@running[start], @running[end])
  Average {
    boat_speed: (high.boat_speed - low.boat_speed) / (end - start),
    wind_speed: (high.wind_speed - low.wind_speed) / (end - start),
    wind: Wind { ahead: high.ahead - low.ahead, abeam: high.abeam - low.abeam },
  }
}

// This is none for the first and the last reading, which have nothing on one side.
fn Stretch.window(self, at: Int) -> Window? {
  now = @readings[at].time
  start = @readings.partition_point(reading => reading.time < now - reach)
  end = @readings.partition_point(reading => reading.time <= now + reach)
  if start == at or end == at + 1 { return none }

  Window {
    own: @average(at, at + 1),
    before: @average(start, at),
    after: @average(at + 1, end),
    whole: @average(start, end),
  }
}

fn Stretch.turn_times(self, tolerance: Tolerance) -> List<Moment> {
  var times = List<Moment>()
  for at, reading in @readings {
    if @window(at) is some(window) and differ_in_angle(window.before, window.after, tolerance) {
      times.push(reading.time)
    }
  }

  times
}

// Fails with the first reason that the reading isn't steady.
fn Stretch.sample_at(self, at: Int, turns: [Moment], tolerance: Tolerance) -> Sample {
  now = @readings[at].time
  (first, last) = (@readings[0].time, @readings[@readings.size - 1].time)

  // A gap may hide a turn, so it needs as wide a berth as a turn does.
  if now - settling_time < first or now + reach > last { fail Reason.near_gap }

  Window { own, before, after, whole } = @window(at) else panic("the reading is far from both ends")
  if whole.boat_speed < least_boat_speed { fail Reason.stopped }
  if whole.wind_speed < least_wind_speed { fail Reason.calm }
  if has_time_within(turns, now, now) { fail Reason.turning }
  if has_time_within(turns, now - settling_time, now + reach) { fail Reason.near_turn }
  if is_spike(own, whole, tolerance) { fail Reason.spike }
  if differ_in_boat_speed(before, after, tolerance) { fail Reason.changing_speed }
  if differ_in_wind_speed(before, after, tolerance) { fail Reason.changing_wind }

  degrees = whole.wind.degrees()
  angle = nearest(degrees.abs())
  if angle < closest_sailing_angle { fail Reason.head_to_wind }

  side: Side = if degrees < 0.0 { :port } else { :starboard }
  Sample { side, angle, boat_speed: whole.boat_speed, wind_speed: whole.wind_speed }
}

fn has_time_within(sorted_times: [Moment], from: Moment, to: Moment) -> Bool {
  sorted_times.get(sorted_times.partition_point(time => time < from)) is some(time) and time <= to
}

fn is_spike(own: Average, whole: Average, tolerance: Tolerance) -> Bool {
  percent = spike_factor * tolerance
  differ_in_angle(own, whole, percent)
    or differ_in_boat_speed(own, whole, percent)
    or differ_in_wind_speed(own, whole, percent)
}

// The usual limit is 10°.
fn differ_in_angle(a: Average, b: Average, percent: Int) -> Bool {
  a.wind.degrees_from(b.wind) * 100.0 > F64(10 * percent)
}

// The usual limit is 0.3 knots, or 5% of the lower speed if that's more.
fn differ_in_boat_speed(a: Average, b: Average, percent: Int) -> Bool {
  limit = max(knot * 3 / 10, min(a.boat_speed, b.boat_speed) * 5 / 100)
  (a.boat_speed - b.boat_speed).abs() * 100 > limit * percent
}

// The usual limit is 1.5 knots, or 15% of the lower speed if that's more.
fn differ_in_wind_speed(a: Average, b: Average, percent: Int) -> Bool {
  limit = max(knot * 3 / 2, min(a.wind_speed, b.wind_speed) * 15 / 100)
  (a.wind_speed - b.wind_speed).abs() * 100 > limit * percent
}
