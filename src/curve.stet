// The curve for one strength of wind and one side of the boat. The samples are sorted into sectors
// of 5°, and a sector with enough of them gets a mark. The marks are split into segments at each
// hole and each sharp change of speed. Each segment is smoothed alone, and a straight line bridges
// each sharp change.
part curve/marks, curve/segments, curve/smoothing, curve/rules, proofs/curve

import ./steady { Sample }
import ./units { Angle, Speed }

pub type SampleCount = Int where it >= 1
pub type Percentile = Int where 1 <= it <= 100

pub const usual_min_samples = 20
pub const usual_percentile = 90

pub data Recipe {
  min_samples: SampleCount = usual_min_samples,
  percentile: Percentile = usual_percentile,
}

// There's a speed for each whole degree, which is none where the curve isn't drawn.
pub type Curve {
  pub readonly marks: List<Mark>,
  pub readonly used: Size,  // the samples behind the marks
  speeds: List<Speed?>,
  winds: List<Int?>,  // the mean in each sector
} where speeds.size == 181 and winds.size == sector_count

pub fn Curve.fit(samples: [Sample], recipe: Recipe) -> Curve {
  claim result.rests_on(samples, recipe.min_samples)
  claim result.follows(samples, recipe)
  claim result.used == samples.count(sample => support(samples, sample.angle) >= recipe.min_samples)

  marks = List.filled_by(sector_count, sector => mark_of(samples, sector, recipe))
  var used = 0
  for sector, mark in marks {
    invariant used == samples.count(
      sample => nearest_sector(sample.angle) < sector
        and support(samples, sample.angle) >= recipe.min_samples
    )

    if mark is some(found) { used += found.samples }
  }

  proof lists_each_mark(marks)
  prove every angle in 0..=180 {
    support(samples, angle) == support(samples, nearest_sector(angle) * 5)
  }

  prove every angle in 0..=180 {
    if support(samples, angle) >= recipe.min_samples { marks[nearest_sector(angle)] is not none }
  }

  speeds = speeds_along(marks)
  proof keeps_to_listed(speeds, marks)
  prove every angle in 0..=180 {
    if speeds[angle] is not none { support(samples, angle) >= recipe.min_samples }
  }

  prove every angle in 0..=180 {
    if speeds[angle] is some(speed) { has_shown(samples, angle, speed) }
  }

  Curve {
    marks: marks.filter_map(mark => mark),
    used,
    speeds,
    winds: List.filled_by(sector_count, sector => mean_wind(samples, sector)),
  }
}

// This takes any Int, so that a caller can look past the end of a curve.
pub fn Curve.speed_at(self, angle: Int) -> Speed? { try @speeds.get(angle) }

// The mean wind of the samples in this angle's sector.
pub fn Curve.wind_at(self, angle: Angle) -> Int? { @winds[sector_of(angle)] }

fn mean_wind(samples: [Sample], sector: Sector) -> Int? {
  inside = samples.filter(sample => sector_of(sample.angle) == sector)
  if inside.is_empty() { return none }

  inside.sum(sample => Int(sample.wind_speed)) / inside.size
}
