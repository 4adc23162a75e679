// The curve for one wind band and one side of the boat. The samples are sorted into sectors of 5°.
// A sector with enough of them gets a mark, and the curve is fitted to each run of marks. A run
// ends at a sector with no mark, or at a sharp change of speed, which a straight line bridges.
part curve_rules, proofs/curve

import ./steady { Sample }
import ./units { Angle, Speed }

// Sector n is centered on n * 5°.
const sector_count = 37
type Sector = Int where 0 <= it < sector_count

pub type SampleCount = Int where it >= 1
pub type Percentile = Int where 1 <= it <= 100

pub const usual_min_samples = 20
pub const usual_percentile = 90

pub data Recipe {
  min_samples: SampleCount = usual_min_samples,
  percentile: Percentile = usual_percentile,
}

// A sector's good speed, at the median angle of the samples that reached it.
pub data Mark { angle: Angle, speed: Speed, samples: Size }

// There's a speed for each whole degree, which is none where the curve isn't drawn.
pub type Curve {
  pub readonly marks: List<Mark>,
  pub readonly used: Size,  // the samples behind the marks
  speeds: List<Speed?>,
  winds: List<Int?>,  // the mean in each sector
} where speeds.size == 181 and winds.size == sector_count

pub fn Curve.fit(samples: [Sample], recipe: Recipe) -> Curve {
  claim result.rests_on(samples, recipe.min_samples)
  claim result.follows(samples, recipe)
  claim result.used == samples.count(sample => support(samples, sample.angle) >= recipe.min_samples)

  marks = List.filled_by(sector_count, sector => mark_of(samples, sector, recipe))
  var used = 0
  for sector, mark in marks {
    invariant used == samples.count(
      sample => nearest_sector(sample.angle) < sector
        and support(samples, sample.angle) >= recipe.min_samples
    )

    if mark is some(found) { used += found.samples }
  }

  proof lists_each_mark(marks)
  prove every angle in 0..=180 {
    support(samples, angle) == support(samples, nearest_sector(angle) * 5)
  }

  prove every angle in 0..=180 {
    if support(samples, angle) >= recipe.min_samples { marks[nearest_sector(angle)] is not none }
  }

  speeds = speeds_along(marks)
  proof keeps_to_listed(speeds, marks)
  prove every angle in 0..=180 {
    if speeds[angle] is not none { support(samples, angle) >= recipe.min_samples }
  }

  prove every angle in 0..=180 {
    if speeds[angle] is some(speed) { has_shown(samples, angle, speed) }
  }

  Curve {
    marks: marks.filter_map(mark => mark),
    used,
    speeds,
    winds: List.filled_by(sector_count, sector => mean_wind(samples, sector)),
  }
}

// This takes any Int, so that a caller can look past the end of a curve.
pub fn Curve.speed_at(self, angle: Int) -> Speed? { try @speeds.get(angle) }

// The mean wind of the samples in this angle's sector.
pub fn Curve.wind_at(self, angle: Angle) -> Int? { @winds[sector_of(angle)] }

fn mean_wind(samples: [Sample], sector: Sector) -> Int? {
  inside = samples.filter(sample => sector_of(sample.angle) == sector)
  if inside.is_empty() { return none }

  inside.sum(sample => Int(sample.wind_speed)) / inside.size
}

fn sector_of(angle: Angle) -> Sector { (angle + 2) / 5 }

fn mark_of(samples: [Sample], sector: Sector, recipe: Recipe) -> Mark? {
  claim (result is not none) == (support(samples, sector * 5) >= recipe.min_samples)
  claim if result is some(mark) {
    mark.samples == support(samples, sector * 5) and any sample in samples {
      sample.boat_speed == mark.speed and nearest_sector(sample.angle) == sector
    }
  }

  claim if result is some(mark) {
    nearest_sector(mark.angle) == sector and sums_up(mark, samples, recipe)
  }

  inside = samples.filter(sample => sector_of(sample.angle) == sector)
  prove inside.size == support(samples, sector * 5) by {
    support_is_by_sector(samples, sector * 5, sector)
  }

  if inside.size < recipe.min_samples { return none }

  speed = percentile_of(inside.map(sample => Int(sample.boat_speed)), recipe.percentile)

  // Close-hauled, a sector's fast samples lie at its wide edge. Putting their speed in its middle
  // would flatter the boat's pointing.
  fast = inside.filter(sample => sample.boat_speed >= speed)
  angle = percentile_of(fast.map(sample => Int(sample.angle)), 50)
  prove nearest_sector(angle) == sector
  prove samples.filter(sample => sectors_apart(sample.angle, angle) == 0) == inside
  Mark { angle, speed, samples: inside.size }
}

// By the nearest-rank method.
fn percentile_of(values: [Int], percent: Percentile) -> Int {
  require values.size > 0
  claim values.has(result) and is_percentile(values, percent, result)

  sorted = values.sorted()
  rank = (values.size * percent).ceil_div(100) - 1
  prove sorted[..rank + 1].count(other => other <= sorted[rank]) == rank + 1
  prove sorted[rank..].count(other => other < sorted[rank]) == 0
  prove sorted.count(other => other <= sorted[rank]) >= rank + 1
  prove sorted.count(other => other < sorted[rank]) <= rank
  sorted[rank]
}

// The curve's speed at each whole degree.
fn speeds_along(marks: [Mark?]) -> List<Speed?> {
  proved require is_by_sector(marks)
  claim keeps_to(result, marks)

  smoothed = smooth_each_run(marks)
  List.filled_by(181, angle => smoothed[angle] else bridging_speed(marks, smoothed, angle))
}

// Up to its last mark, the curve on each side of a sharp change is just what it would be if the
// other side had never been sailed. So no speed over there can shape it.
pub proof fn each_side_stands_alone(marks: [Mark?], alone: [Mark?], sector: Sector, angle: Angle) {
  require is_by_sector(marks) and is_by_sector(alone) and not is_gentle_after(marks, sector)
  require is_side_of(marks, sector, angle, alone)
  claim speeds_along(marks)[angle] == speeds_along(alone)[angle]

  own = sector_of(angle)
  same_run(marks, alone, sector, angle, own)
  if own > 0 { same_run(marks, alone, sector, angle, own - 1) }
  if own < 36 { same_run(marks, alone, sector, angle, own + 1) }
}

// Each run is smoothed with the other marks taken away, so that none of them can shape it.
fn smooth_each_run(marks: [Mark?]) -> List<Speed?> {
  proved require is_by_sector(marks)
  claim result.size == 181
  claim every angle in 0..181 {
    result[angle] == smooth_run(run_around(marks, sector_of(angle)))[angle]
  }

  claim every angle in 0..181 { is_smoothed(marks, angle, result[angle]) }

  var run = run_around(marks, 0)
  var along_run = smooth_run(run), speeds = List<Speed?>()
  for angle in 0..181 {
    invariant speeds.size == angle and is_by_sector(run) and along_run == smooth_run(run)
    invariant every done in 0..angle { is_smoothed(marks, done, speeds[done]) }

    around = run_around(marks, sector_of(angle))
    if around != run {
      run = around
      along_run = smooth_run(run)
    }

    speeds.push(along_run[angle])
  }

  speeds
}

// The marks, with none in place of each that's outside this sector's run.
fn run_around(marks: [Mark?], sector: Sector) -> List<Mark?> {
  proved require is_by_sector(marks)
  claim is_by_sector(result)
  claim every at in 0..sector_count {
    result[at] == if are_in_one_run(marks, sector, at) { marks[at] } else { none }
  }

  var first = Int(sector), last = Int(sector)
  while run_goes_on(marks, first - 1) { first -= 1 }
  while run_goes_on(marks, last) { last += 1 }
  List.filled_by(sector_count, at => if first <= at <= last { marks[at] } else { none })
}

// Whether this sector and the next are in one run.
fn run_goes_on(marks: [Mark?], sector: Int) -> Bool {
  mark_at(marks, sector) is some(own)
    and mark_at(marks, sector + 1) is some(next)
    and not is_sharp_change(own, next)
}

// A boat that drops off the plane has no speeds in between, so smoothing would only make some up.
fn is_sharp_change(a: Mark, b: Mark) -> Bool {
  (a.speed - b.speed).abs() * 5 > max(a.speed, b.speed)
}

// Between the two marks of a sharp change, the speed goes evenly from one run's end to the other's.
fn bridging_speed(marks: [Mark?], smoothed: [Speed?], angle: Angle) -> Speed? {
  proved require is_by_sector(marks) and marks[sector_of(angle)]?.angle != angle
  claim (result is not none) == reaches(marks, angle)
  claim if result is some(speed) { is_within_limits(marks, angle, speed) }

  sector = sector_of(angle)
  own = try marks[sector]
  direction = if angle < own.angle { -1 } else { 1 }
  across = try mark_at(marks, sector + direction)
  from = smoothed[own.angle] else panic("a run has a speed at each of its marks")
  to = smoothed[across.angle] else panic("a run has a speed at each of its marks")
  share = F64(angle - own.angle) / F64(across.angle - own.angle)

  // If there's a second sharp change behind this mark, what's beyond it mustn't move the limits.
  behind = mark_at(marks, sector - direction) else own
  limits = Limits.of(own, across, if is_sharp_change(own, behind) { own } else { behind })
  limits.nearest(F64(from) + F64(to - from) * share)
}

fn smooth_run(run: [Mark?]) -> List<Speed?> {
  proved require is_by_sector(run)
  claim keeps_to(result, run)

  fits = List.filled_by(181, angle => fit_at(run, angle))
  List.filled_by(181, angle => capped_speed(fits, angle))
}

// A smooth line can overshoot the marks, so it comes with a ceiling: the fastest mark in this
// sector and the two beside it. On a steep slope it can fall far short of them too, so its floor
// is a tenth below the slowest. That leaves room for ordinary smoothing.
data Limits { floor: Speed, ceiling: Speed } where floor <= ceiling

fn Limits.of(a: Mark, b: Mark, c: Mark) -> Limits {
  slowest = min(a.speed, min(b.speed, c.speed))
  Limits { floor: slowest - slowest / 10, ceiling: max(a.speed, max(b.speed, c.speed)) }
}

fn Limits.nearest(self, speed: F64) -> Speed { speed.round().to_int_clamped(@floor, @ceiling) }

data Fit { speed: F64, limits: Limits }

// A curve runs from the first mark of a run to the last, and no further.
fn fit_at(marks: [Mark?], angle: Angle) -> Fit? {
  require marks.size == sector_count
  proved require is_by_sector(marks)
  claim (result is not none) == reaches(marks, angle)
  claim if result is some(fit) {
    is_within_limits(marks, angle, fit.limits.floor)
      and is_within_limits(marks, angle, fit.limits.ceiling)
  }

  sector = sector_of(angle)
  own = try marks[sector]
  below = mark_at(marks, sector - 1)
  above = mark_at(marks, sector + 1)
  if angle < own.angle and below is none { return none }
  if angle > own.angle and above is none { return none }

  Fit {
    speed: smooth(marks.filter_map(mark => mark), angle),
    limits: Limits.of(below else own, own, above else own),
  }
}

// Cutting off an overshoot would leave a corner, which could pass for a best angle. So the curve
// around it is eased down too.
fn capped_speed(fits: [Fit?], angle: Angle) -> Speed? {
  require fits.size == 181
  claim (result is none) == (fits[angle] is none)
  claim if result is some(speed) and fits[angle] is some(fit) {
    fit.limits.floor <= speed <= fit.limits.ceiling
  }

  own = try fits[angle]
  var easing = 0.0
  for direction in [-1, 1] {
    var at = Int(angle)
    while fits.get(at) is some(some(fit)) {
      easing = max(easing, (fit.speed - F64(fit.limits.ceiling)) * nearness(at, angle))
      at += direction
    }
  }

  own.limits.nearest(own.speed - easing)
}

fn mark_at(marks: [Mark?], sector: Int) -> Mark? { try marks.get(sector) }

// Fits a straight line to the marks, in which the nearest count the most, and returns its speed at
// this angle. A weighted average would be simpler, but would lift the slow end of a curve, and so
// tell the helm to pinch.
fn smooth(run: [Mark], angle: Angle) -> F64 {
  total = run.sum(mark => weight(mark, angle))
  mean_angle = run.sum(mark => weight(mark, angle) * F64(mark.angle)) / total
  mean_speed = run.sum(mark => weight(mark, angle) * F64(mark.speed)) / total
  if run.size == 1 { return mean_speed }

  spread = run.sum(mark => weight(mark, angle) * (F64(mark.angle) - mean_angle).powi(2))
  trend = run.sum(mark => {
    weight(mark, angle) * (F64(mark.angle) - mean_angle) * (F64(mark.speed) - mean_speed)
  })

  mean_speed + trend / spread * (F64(angle) - mean_angle)
}

fn weight(mark: Mark, angle: Angle) -> F64 {
  F64(mark.samples).sqrt() * nearness(mark.angle, angle)
}

// A bell curve around `angle`. Speed changes quickly with angle when close-hauled and slowly off
// the wind, so it widens from 5° at a wind angle of 40° to 12° on a run.
fn nearness(other: Int, angle: Angle) -> F64 {
  distance = F64(other - angle) / (3.0 + F64(angle) / 20.0)
  (-0.5 * distance * distance).exp()
}
