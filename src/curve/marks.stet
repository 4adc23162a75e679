// Sums up each sector's samples in a mark.
part of curve

// Sector n is centered on n * 5°.
const sector_count = 37
type Sector = Int where 0 <= it < sector_count

fn sector_of(angle: Angle) -> Sector { (angle + 2) / 5 }

// A sector's good speed, at the median angle of the samples that reached it.
pub data Mark { angle: Angle, speed: Speed, samples: Size }

fn mark_at(marks: [Mark?], sector: Int) -> Mark? { try marks.get(sector) }

fn mark_of(samples: [Sample], sector: Sector, recipe: Recipe) -> Mark? {
  claim (result is not none) == (support(samples, sector * 5) >= recipe.min_samples)
  claim if result is some(mark) {
    mark.samples == support(samples, sector * 5) and any sample in samples {
      sample.boat_speed == mark.speed and nearest_sector(sample.angle) == sector
    }
  }

  claim if result is some(mark) {
    nearest_sector(mark.angle) == sector and sums_up(mark, samples, recipe)
  }

  inside = samples.filter(sample => sector_of(sample.angle) == sector)
  prove inside.size == support(samples, sector * 5) by {
    support_is_by_sector(samples, sector * 5, sector)
  }

  if inside.size < recipe.min_samples { return none }

  speed = percentile_of(inside.map(sample => Int(sample.boat_speed)), recipe.percentile)

  // Close-hauled, a sector's fast samples lie at its wide edge. Putting their speed in its middle
  // would flatter the boat's pointing.
  fast = inside.filter(sample => sample.boat_speed >= speed)
  angle = percentile_of(fast.map(sample => Int(sample.angle)), 50)
  prove nearest_sector(angle) == sector
  prove samples.filter(sample => sectors_apart(sample.angle, angle) == 0) == inside
  Mark { angle, speed, samples: inside.size }
}

// By the nearest-rank method.
fn percentile_of(values: [Int], percent: Percentile) -> Int {
  require values.size > 0
  claim values.has(result) and is_percentile(values, percent, result)

  sorted = values.sorted()
  rank = (values.size * percent).ceil_div(100) - 1
  prove sorted.count(other => other <= sorted[rank]) >= rank + 1
  sorted[rank]
}
