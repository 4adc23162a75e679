// What a curve owes to its samples. These are written out from NOTES.md, and call none of the code
// that they judge.
part of curve

// The sector whose center is nearest this angle. The claims use this, and the code uses
// `sector_of`, so that one slip can't change both.
spec fn nearest_sector(angle: Int) -> Int { (angle + 2) / 5 }

pub spec fn sectors_apart(from: Int, to: Int) -> Int { nearest_sector(to) - nearest_sector(from) }

// How many samples share this angle's sector.
pub spec fn support(samples: [Sample], angle: Int) -> Int {
  samples.count(sample => nearest_sector(sample.angle) == nearest_sector(angle))
}

// Whether the boat has gone this fast in this angle's sector, or in one beside it.
pub spec fn has_shown(samples: [Sample], angle: Int, speed: Int) -> Bool {
  any sample in samples {
    sample.boat_speed >= speed and -1 <= sectors_apart(angle, sample.angle) <= 1
  }
}

// Whether the curve stays where these samples vouch for it.
pub spec fn Curve.rests_on(self, samples: [Sample], min_samples: Int) -> Bool {
  every angle in 0..=180 {
    if @speed_at(angle) is some(speed) {
      support(samples, angle) >= min_samples and has_shown(samples, angle, speed)
    }
  }
}

// Whether this is the least number that so many percent of the values are at or below.
spec fn is_percentile(values: [Int], percent: Int, value: Int) -> Bool {
  opaque

  values.count(other => other < value) * 100 < percent * values.size
    and percent * values.size <= values.count(other => other <= value) * 100
}

// Whether the mark has its sector's good speed, at the median angle of the samples that reached it.
spec fn sums_up(mark: Mark, samples: [Sample], recipe: Recipe) -> Bool {
  opaque

  inside = samples.filter(sample => sectors_apart(sample.angle, mark.angle) == 0)
  fast = inside.filter(sample => sample.boat_speed >= mark.speed)
  mark.samples == inside.size
    and mark.samples >= recipe.min_samples
    and is_percentile(inside.map(sample => Int(sample.boat_speed)), recipe.percentile, mark.speed)
    and is_percentile(fast.map(sample => Int(sample.angle)), 50, mark.angle)
}

// Whether the angle is a mark's, or lies between the marks of two neighboring sectors.
spec fn is_spanned(marks: [Mark], angle: Int) -> Bool {
  any low in marks {
    any high in marks {
      low.angle <= angle <= high.angle and sectors_apart(low.angle, high.angle) <= 1
    }
  }
}

// Whether the speed is at most the fastest of the marks in this angle's sector and the two beside
// it, and at least nine tenths of the slowest.
spec fn keeps_close(marks: [Mark], angle: Int, speed: Int) -> Bool {
  (any mark in marks {
    -1 <= sectors_apart(mark.angle, angle) <= 1 and speed <= mark.speed
  })
    and (any mark in marks {
      -1 <= sectors_apart(mark.angle, angle) <= 1 and speed * 10 >= mark.speed * 9
    })
}

// Whether the curve shows all that these samples vouch for. An empty or a slow curve rests on any
// samples, but doesn't follow them.
pub spec fn Curve.follows(self, samples: [Sample], recipe: Recipe) -> Bool {
  (every mark in @marks { sums_up(mark, samples, recipe) })
    and (every angle in 0..=180 {
      if support(samples, angle) >= recipe.min_samples {
        any mark in @marks { sectors_apart(mark.angle, angle) == 0 }
      }
    })
    and (every angle in 0..=180 { (@speed_at(angle) is not none) == is_spanned(@marks, angle) })
    and (every angle in 0..=180 {
      if @speed_at(angle) is some(speed) { keeps_close(@marks, angle, speed) }
    })
}

// Both of those, and that the curve counts as used just its samples in sectors that have enough.
pub spec fn Curve.is_drawn_from(self, samples: [Sample], recipe: Recipe) -> Bool {
  opaque

  @rests_on(samples, recipe.min_samples)
    and @follows(samples, recipe)
    and @used == samples.count(sample => support(samples, sample.angle) >= recipe.min_samples)
}

// Whether there's neither a missing mark nor a sharp change from one sector to the other.
spec fn are_in_one_segment(marks: [Mark?], from: Int, to: Int) -> Bool {
  every sector in min(from, to)..max(from, to) { is_gentle_after(marks, sector) }
}

spec fn is_gentle_after(marks: [Mark?], sector: Int) -> Bool {
  marks.get(sector) is some(some(low))
    and marks.get(sector + 1) is some(some(high))
    and 5 * min(low.speed, high.speed) >= 4 * max(low.speed, high.speed)
}

// Whether `alone` is the marks on one side of the change from this sector to the next, and the
// angle is on that side too, at or beyond its first mark.
spec fn is_side_of(marks: [Mark?], sector: Int, angle: Int, alone: [Mark?]) -> Bool {
  some(some(low)) = marks.get(sector) else return false
  some(some(high)) = marks.get(sector + 1) else return false
  (angle <= low.angle or angle >= high.angle) and every at, mark in marks {
    alone.get(at) == some(if (at <= sector) == (angle <= low.angle) { mark } else { none })
  }
}
