import random
import ./sailing { Truth, reading_of }
import ./steady_model { Verdict, model_verdicts }

// Two minutes, at a reading a second.
fn sail(truth_at: fn(Int) -> Truth) -> List<Reading> {
  List.filled_by(120, second => reading_of(second * 1000, truth_at(second)))
}

fn judge(
  readings: [Reading],
  tolerance: Tolerance = 100,
  skipped: [Reading] = [],
) -> (List<Sample>, Tally) {
  var rejected = Tally.new()
  samples = steady_samples(readings, Set.of(skipped), tolerance, edit rejected)
  (samples, rejected)
}

table Rate | ms: Int {
  quick    | 250
  usual    | 1000
  slow     | 2000
  slowest  | 5000
}

type Percent = Int where 0 <= it <= 100
type Seconds = Int where 1 <= it <= 8

// Gaps.

test "steady sailing loses only its first 15 seconds and its last 5, at any rate of logging" {
  step = each(100, 1000, 5000)
  readings = List.filled_by(120_000 / step, at => reading_of(at * step, Truth { angle: -45.0 }))
  (samples, rejected) = judge(readings)
  expect rejected.by_reason() == [(:near_gap, 20_000 / step)]
  expect samples.all(
    sample => sample.side == :port and sample.angle == 45 and sample.boat_speed == 6000
  )
  expect samples.all(sample => (sample.wind_speed - 10_000).abs() <= 2)
}

test "a silence or a clock that jumps back is a gap" {
  jump = each(4001, -1000, -86_400_000)
  readings =
    List.filled_by(120, at => reading_of(at * 1000 + if at < 60 { 0 } else { jump }, Truth {}))
  expect judge(readings).1.by_reason() == [(:near_gap, 40)]
}

test "the ends of time are gaps like any other" {
  first_ms = each(-576_460_752_303_424, 576_460_752_303_423 - 119_000)
  readings = List.filled_by(120, at => reading_of(first_ms + at * 1000, Truth {}))
  expect judge(readings).0.size >= 99
}

test "the seconds near a gap, which may hide a turn, are in no average" {
  (samples, _) = judge(sail(second => Truth { boat: if 15 <= second < 115 { 6.0 } else { 6.2 } }))
  expect samples.size == 100 and samples.all(sample => sample.boat_speed == 6000)
}

// Turns.

test "a tack is rejected, with 5 seconds before it and 15 after" {
  (samples, rejected) =
    judge(sail(second => Truth { angle: if second < 60 { 45.0 } else { -45.0 } }))

  // Three earlier rows have enough of the new tack in their next 15 seconds to be turning slowly.
  expect rejected.by_reason()
    == [(:near_gap, 20), (:turning, 10), (:near_turn, 20), (:turning_slowly, 3)]
  expect samples.count(sample => sample.side == :starboard) == 32
  expect samples.count(sample => sample.side == :port) == 35
}

test "a tack is still a turn at a high tolerance" {
  readings = sail(second => Truth { angle: 45.0 - 9.0 * F64((second - 60).clamp(0, 10)) })
  expect judge(readings, 600).0.map(sample => sample.angle).min() == 45
}

test "a gybe is still a turn at a high tolerance" {
  readings = sail(second => Truth { angle: 150.0 + 6.0 * F64((second - 60).clamp(0, 10)) })
  expect judge(readings, 400).0.map(sample => sample.angle).max() == 150
}

test "a sweep is a slow turn from about 0.75° a second, which the tolerance scales" {
  (rate, tolerance, turning_rows) =
    each((0.74, 100, 0), (0.76, 100, 90), (0.36, 50, 0), (0.38, 50, 90), (0.76, 102, 0))
  readings = sail(second => Truth { angle: 140.0 + rate * F64(second) })

  // The end of the log cuts short the last 10 rows' averages, so they see less of the turn.
  expect judge(readings, tolerance).1.count(:turning_slowly) == turning_rows
}

test "the 15 seconds after a small turn are in no average" {
  (samples, _) = judge(sail(second => Truth {
    boat: if 60 <= second <= 75 { 6.2 } else { 6.0 },
    angle: if second < 60 { 45.0 } else { 56.0 },
  }))

  expect samples.size == 78 and samples.all(sample => sample.boat_speed == 6000)
}

test "the first seconds of a slow turn, before it's noticed, are in no average" {
  (samples, _) = judge(sail(second => Truth {
    boat: if 60 < second <= 80 { 6.2 } else { 6.0 },
    angle: 45.0 + 2.0 * F64((second - 60).clamp(0, 20)),
  }))

  expect samples.size == 65 and samples.all(sample => sample.boat_speed == 6000)
}

test "wandering across dead astern isn't a turn" {
  (samples, _) =
    judge(sail(second => Truth { angle: if second % 2 == 0 { 177.0 } else { -177.0 } }))
  expect samples.size == 100 and samples.all(sample => sample.angle == 180)
}

type Course = Int where -6 <= it <= 6

// The boat sails legs at multiples of 30°, with a turn of a few seconds between them, in which
// its speed is off too. So anything else in a sample has leaked in from a turn.
test "no sample has any part of a turn in it" (legs: List<(Course, Seconds)>) {
  var readings = List<Reading>(), angle = 60.0
  for (course, seconds) in legs.first_items(6) {
    turn = (F64(course * 30) - angle + 180.0).floor_mod(360.0) - 180.0
    for second in 1..=seconds + 40 {
      is_turning = turn != 0.0 and second <= seconds
      truth = Truth {
        boat: if is_turning { 5.8 } else { 6.0 },
        angle: angle + turn * F64(min(second, seconds)) / F64(seconds),
      }

      readings.push(reading_of(readings.size * 1000, truth))
    }

    angle += turn
  }

  expect judge(readings).0.all(sample => sample.angle % 30 == 0 and sample.boat_speed == 6000)
}

// `length` runs from an instant to a minute, and `size` from the least that counts up to 170°.
data Turn { length: Percent, size: Percent, is_to_port: Bool }

// Comparing averages over 5 seconds notices a sudden turn of 10°, one of 20° in 10 seconds, and a
// longer one at 2° a second. These are at least a quarter larger, or twice that if rows are
// missing, since the rows that are compared may then be half as far apart. The boat's speed is off
// while it turns and for 10 seconds after, at most tolerances by too little to be rejected for it.
test "no sample has any part of a small or slow turn, at any rate and tolerance, with rows missing" (
  turn: Turn,
  rate: Rate,
  tolerance: Tolerance,
  dropped: List<u8>,
) {
  margin = if dropped.is_empty() { 1.25 } else { 2.5 }
  least_sudden = min(margin * F64(tolerance) / 10.0 + 0.1, 170.0)
  longest = min(60.0, min(10.0 * (170.0 / least_sudden - 1.0), 5.0 * 170.0 / least_sudden))
  seconds = max(longest * (F64(turn.length) / 100.0).powi(2), 0.001)
  least = least_sudden * max(1.0 + seconds / 10.0, seconds / 5.0)
  degrees = least + (170.0 - least) * (F64(turn.size) / 100.0).powi(2)
  sign = if turn.is_to_port { -1.0 } else { 1.0 }
  var readings = List<Reading>()
  for ms in 0..150_000 by rate.ms {
    if dropped.any(second => Int(second) == ms / 1000) { continue }
    elapsed = F64(ms) / 1000.0 - 40.0
    readings.push(reading_of(ms, Truth {
      boat: if 0.0 < elapsed <= seconds + 10.0 { 6.1 } else { 6.0 },
      angle: sign * (60.0 + degrees * (elapsed / seconds).clamp(0.0, 1.0)),
    }))
  }

  samples = judge(readings, tolerance).0
  expect samples.all(sample => sample.boat_speed == 6000)
  if dropped.is_empty() { expect not samples.is_empty() }
}

type HalfTurn = Int where 30 <= it <= 60
type TurnSeconds = Int where 1 <= it <= 12

// Unlike the turns above, these don't grow with the tolerance.
test "no sample has any part of an ordinary tack or gybe, at any rate and tolerance" (
  half: HalfTurn,
  seconds: TurnSeconds,
  from: Side,
  rate: Rate,
  tolerance: Tolerance,
) {
  (middle, sailed) = each((0.0, Int(half)), (180.0, 180 - half))
  first = F64(if from == :port { -half } else { half })
  readings = List.filled_by(120_000 / rate.ms, at => {
    done = (F64(at * rate.ms - 60_000) / F64(seconds * 1000)).clamp(0.0, 1.0)
    reading_of(at * rate.ms, Truth { angle: middle + first * (1.0 - 2.0 * done) })
  })

  angles = judge(readings, tolerance).0.map(sample => Int(sample.angle))
  expect angles.min() == sailed and angles.max() == sailed
}

type Sailed = Int where 30 <= it <= 180
type ModestTolerance = Int where 20 <= it <= 200

// The boat holds a course for a minute, turns for a minute, and holds another. It turns at 1° to 2°
// a second at the usual tolerance, and may pass the bow or the stern on the way.
test "a long, slow turn leaves no sample far from the courses that were held" (
  sailed: Sailed,
  from: Side,
  is_to_port: Bool,
  quickness: Percent,
  rate: Rate,
  tolerance: ModestTolerance,
) {
  scale = F64(tolerance) / 100.0
  first = F64(if from == :port { -sailed } else { sailed })
  turn = scale * (60.0 + 0.6 * F64(quickness)) * if is_to_port { -1.0 } else { 1.0 }
  readings = List.filled_by(180_000 / rate.ms, at => {
    done = (F64(at * rate.ms) / 60_000.0 - 1.0).clamp(0.0, 1.0)
    reading_of(at * rate.ms, Truth { angle: first + turn * done })
  })

  samples = judge(readings, tolerance).0
  expect samples.any(sample => sample.angle == sailed)
  for sample in samples {
    angle = F64(if sample.side == :port { -sample.angle } else { sample.angle })
    strays = [first, first + turn].map(held => (angle - held + 180.0).floor_mod(360.0) - 180.0)

    // A sample's angle is rounded to a degree.
    expect strays.any(stray => stray.abs() <= 3.0 * scale + 0.5)
  }
}

// Sailing that isn't steady, though the boat holds its course.

test "drifting, a calm and a tow to windward aren't sailing" {
  (truth, reason) = each(
    (Truth { boat: 0.4 }, Reason.stopped),
    (Truth { wind: 1.9 }, Reason.calm),
    (Truth { angle: -24.0 }, Reason.head_to_wind),
  )
  expect judge(sail(_ => truth)).1.by_reason() == [(:near_gap, 20), (reason, 100)]
}

test "a change of speed is rejected, unless the tolerance allows it" {
  readings = sail(second => Truth { boat: 2.0 + F64(second) * 0.08 })
  expect judge(readings[..60]).1.by_reason() == [(:near_gap, 20), (:changing_speed, 40)]
  expect judge(readings[..60], 200).1.by_reason() == [(:near_gap, 20)]
}

test "the edge of a gust is rejected" {
  (_, rejected) = judge(sail(second => Truth { wind: if second < 60 { 10.0 } else { 13.0 } }))
  expect rejected.by_reason() == [(:near_gap, 20), (:changing_wind, 6)]
}

test "the top of a surge isn't steady sailing" {
  (samples, _) =
    judge(sail(second => Truth { boat: 6.0 + 2.0 * F64(18 * second).to_radians().cos() }))
  expect samples.map(sample => sample.boat_speed) == []
}

type Period = Int where 12 <= it <= 30

// The swings are of 40% to 60% each way, so nothing holds still for more than a moment.
test "a boat or a wind that never settles leaves no samples" (
  is_wind: Bool,
  period: Period,
  phase: Percent,
  size: Percent,
) {
  step = each(250, 1000, 2000)
  readings = List.filled_by(120_000 / step, at => {
    cycles = F64(at * step) / F64(period * 1000) + F64(phase) / 100.0
    share = 1.0 + (0.4 + F64(size) / 500.0) * (360.0 * cycles).to_radians().cos()
    reading_of(
      at * step,
      if is_wind { Truth { wind: 15.0 * share } } else { Truth { boat: 6.0 * share } },
    )
  })

  expect judge(readings).0.size == 0
}

// Spikes.

test "a spike in the paddle wheel reaches no sample" {
  (samples, rejected) = judge(sail(second => Truth { boat: if second == 60 { 9.0 } else { 6.0 } }))
  expect rejected.by_reason() == [(:near_gap, 20), (:spike, 1), (:changing_speed, 10)]
  expect samples.all(sample => sample.boat_speed == 6000)
}

test "spikes that balance each other, on both sides of a steady row, reach no sample" {
  (samples, rejected) =
    judge(sail(second => Truth { boat: if second % 6 == 0 { 10.0 } else { 6.0 } }))
  expect rejected.by_reason() == [(:near_gap, 20), (:spike, 17), (:unsettled, 2)]
  expect samples.map(sample => sample.boat_speed).max() == 6000
}

type Instrument = paddle_wheel | anemometer | vane
type Spacing = Int where 6 <= it <= 40

// Whichever rows are kept, they can only tell what the boat really did.
test "a faulty instrument's spikes are in no sample, however they're spaced" (
  instrument: Instrument,
  spacing: Spacing,
  size: Percent,
  rate: Rate,
) {
  spike = match instrument {
    :paddle_wheel => Truth { boat: 9.0 + F64(size) / 10.0 }
    :anemometer => Truth { wind: 25.0 + F64(size) / 5.0 }
    :vane => Truth { angle: 100.0 + F64(size) }
  }

  readings = List.filled_by(200, at => {
    reading_of(at * rate.ms, if at % spacing == 0 { spike } else { Truth {} })
  })

  real = judge(sail(_ => Truth {})).0[0]
  for sample in judge(readings).0 { expect sample == real }
}

// Skipped rows.

type Second = Int where 0 <= it < 120

// The engine changes every value, but by too little for any row to be rejected for it.
test "skipping costs only the rows named, and none of their values is in a sample" (
  runs: List<(Second, Seconds)>,
) {
  is_motoring =
    List.filled_by(120, at => runs.any(((first, length)) => first <= at < first + length))
  readings = sail(second => if is_motoring[second] {
    Truth { boat: 6.2, wind: 11.0, angle: 50.0 }
  } else {
    Truth {}
  })

  skipped = readings.filter(reading => reading.boat_speed == 6200)
  (samples, rejected) = judge(readings, skipped: skipped)
  real = judge(sail(_ => Truth {})).0[0]
  expect samples == List.filled(is_motoring[15..115].count(it => not it), real)
  expect rejected.count(:skipped) == skipped.size
}

test "a skipped tack still needs its time to settle, unless that's skipped too" {
  readings = sail(second => Truth {
    boat: if 60 <= second < 75 { 6.2 } else { 6.0 },
    angle: if second < 60 { 45.0 } else { -45.0 },
  })

  (end, settling_rows) = each((65, 15), (79, 1), (80, 0))
  (samples, rejected) = judge(readings, skipped: readings[45..end])
  expect rejected.count(:near_turn) == settling_rows and rejected.count(:skipped) == end - 45
  expect samples.size == 65 and samples.all(sample => sample.boat_speed == 6000)
}

test "the speed that's carried from the engine isn't taken for sailing" {
  readings = sail(second => Truth { boat: 8.0 - 0.5 * F64((second - 59).clamp(0, 4)) })
  samples = judge(readings, skipped: readings[..60]).0
  expect samples.size > 45 and samples.all(sample => sample.boat_speed == 6000)
}

// All the rules together.

type Step = Int where -2000 <= it <= 6000

test "any readings at all are each counted once" (
  steps: List<(Step, Reading)>,
  tolerance: Tolerance,
) {
  var readings = List<Reading>(), now = Moment.epoch()
  for (step, reading) in steps {
    for _ in 0..8 {
      now += Duration.from_ms(step)
      readings.push(Reading { ..reading, time: now })
    }
  }

  (samples, rejected) = judge(readings, tolerance)
  expect samples.size + rejected.by_reason().sum(((_, rows)) => rows) == readings.size
}

fn expect_model(
  readings: [Reading],
  tolerance: Tolerance,
  skipped: [Reading] = [],
) -> List<Verdict> {
  verdicts = model_verdicts(readings, tolerance, skipped)
  (samples, rejected) = judge(readings, tolerance, skipped)
  expect samples.map(sample => Verdict.steady(sample)) == verdicts.filter(it => it is :steady(_))
  for reason in Reason.all {
    expect (reason, rejected.count(reason))
      == (reason, verdicts.count(it => it == :rejected(reason)))
  }

  verdicts
}

// Legs of all kinds, which drift, jump and spike by about as much as the limits allow. The logger
// changes its rate, drops rows, falls silent and has its clock set back.
fn rough_outing(seed: Int) -> List<Reading> {
  var rng = random.new(seed), readings = List<Reading>(), ms = 0
  for _ in 0..6 {
    var truth = Truth {
      boat: 0.2 + 12.0 * rng.float().powi(2),
      wind: 1.0 + 25.0 * rng.float().powi(2),
      angle: 360.0 * rng.float(),
    }

    step = [250, 1000, 1000, 2500][rng.below(4)]
    for _ in 0..60 {
      ms += if rng.chance(0.01) { [-1000, 0, 5000, 5001][rng.below(4)] } else { step }
      scale = if rng.chance(0.03) { 20.0 } else { 1.0 }
      truth.boat = (truth.boat + scale * 0.04 * rng.normal()).abs()
      truth.wind = (truth.wind + scale * 0.2 * rng.normal()).abs()
      truth.angle += scale * 0.7 * rng.normal()
      spike = if rng.chance(0.02) { 3.0 * rng.float() } else { 0.0 }
      if not rng.chance(0.1) {
        readings.push(reading_of(ms, Truth { ..truth, boat: truth.boat + spike }))
      }
    }
  }

  readings
}

test "every row gets the model's verdict, at any tolerance" (seed: Int, tolerance: Tolerance) {
  _ = expect_model(rough_outing(seed), tolerance)
}

test "every row gets the model's verdict at the usual tolerance, on outings that meet every reason" {
  verdicts = List.filled_by(30, seed => expect_model(rough_outing(seed), 100)).flat_map(it => it)
  expect verdicts.count(verdict => verdict is :steady(_)) > 1000
  for reason in Reason.all[Int(Reason.near_gap)..Int(Reason.off_target)] {
    expect verdicts.has(:rejected(reason))
  }
}

test "every row gets the model's verdict with stretches skipped, which change no other row's reason" (
  seed: Int,
  runs: List<(u8, Seconds)>,
) {
  readings = rough_outing(seed)
  skipped = runs.flat_map(((first, length)) => copy readings[first..].first_items(length))
  (plain, verdicts) = (expect_model(readings, 100), expect_model(readings, 100, skipped))

  // Being head to wind goes by a row's sample, which has lost its skipped neighbors.
  for at, verdict in verdicts {
    if verdict is :rejected(reason) and reason is not (:skipped | :head_to_wind) {
      expect plain[at] == verdict
    }
  }
}
