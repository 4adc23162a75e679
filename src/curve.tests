import ./samples { Offset, Start, bunched, curve_over, sample_at }

fn drawn_angles(curve: Curve) -> List<Int> {
  List.filled_by(181, angle => Int(angle)).filter(angle => curve.speed_at(angle) is not none)
}

test "one sample too few breaks the curve" {
  ends = List.filled(20, sample_at(40, 5000)) + List.filled(20, sample_at(50, 6000))
  broken = Curve.fit(ends + List.filled(19, sample_at(45, 5500)), Recipe {})
  expect drawn_angles(broken) == [40, 50] and broken.used == 40

  whole = Curve.fit(ends + List.filled(20, sample_at(45, 5500)), Recipe {})
  expect drawn_angles(whole).size == 11 and whole.used == 60
}

test "a curve ends where its samples do, and not at the edge of their sector" {
  curve = Curve.fit([sample_at(42, 5000), sample_at(43, 5100)], Recipe { min_samples: 1 })
  expect drawn_angles(curve) == [42, 43]
  expect curve.speed_at(42) == 5000 and curve.speed_at(43) == 5100
}

test "the good speed is a percentile, which one lucky surf doesn't move" {
  samples = List.filled_by(19, at => sample_at(150, 5000 + 10 * at)) + [sample_at(150, 15_000)]
  expect Curve.fit(samples, Recipe {}).speed_at(150) == 5170
  expect Curve.fit(samples, Recipe { percentile: 50 }).speed_at(150) == 5090
  expect Curve.fit(samples, Recipe { percentile: 100 }).speed_at(150) == 15_000
}

test "a good speed is put at the angle where it was reached" {
  samples = List.filled_by(25, at => sample_at(38 + at % 5, 4800 + 100 * (at % 5)))
  expect Curve.fit(samples, Recipe {}).marks == [Mark { angle: 42, speed: 5200, samples: 25 }]
}

test "smoothing leaves an even slope alone, right up to its ends" {
  curve = curve_over([(35, 180)], angle => 3000 + 20 * angle)
  for angle in 35..=180 { expect curve.speed_at(angle) == 3000 + 20 * angle }
}

test "smoothing irons out a zigzag" {
  curve = curve_over([(60, 120)], angle => if angle % 10 == 0 { 5800 } else { 6200 })
  for angle in 70..=110 {
    expect curve.speed_at(angle) is some(speed) and 5980 < speed < 6020
  }
}

test "a slow patch pulls the curve down to it, without a corner" {
  curve = curve_over([(110, 180)], angle => if 140 <= angle <= 150 { 5000 } else { 6000 })
  speeds = List.filled_by(71, at => curve.speed_at(110 + at) else panic("the curve has no gap"))
  expect speeds[35] <= 5000

  // A plain cut would change the slope by over 300 in one degree.
  for at in 2..speeds.size {
    expect (speeds[at] - 2 * speeds[at - 1] + speeds[at - 2]).abs() < 20
  }
}

test "a sharp step is bridged evenly, and the curve on each side of it stays level" {
  (closer, deeper) = each((1000, 7000), (6000, 12_000), (10_000, 7995), (7995, 10_000))
  curve = curve_over([(150, 180)], angle => if angle < 165 { closer } else { deeper })
  for angle in 150..=180 {
    expect curve.speed_at(angle) == closer + (deeper - closer) * (angle - 160).clamp(0, 5) / 5
  }
}

test "a steep slope doesn't swing the curve far below its slow end" {
  speeds = [4096, 4096, 5120, 6400, 8000, 10_000, 12_500]
  var samples = List<Sample>()
  for at, speed in speeds {
    samples.grow_by(if at == 0 { 1 } else { 100 }, sample_at(150 + 5 * at, speed))
  }

  expect Curve.fit(samples, Recipe { min_samples: 1 }).speed_at(150) == 4096 - 409
}

test "a bridge keeps under its ceiling, which a speed beyond another sharp change doesn't lift" {
  // The thin sector at 142° is smoothed to well above its own speed.
  planing = [130, 135].flat_map(angle => List.filled(400, sample_at(angle, 15_000)))
  rest = [sample_at(142, 12_000), sample_at(147, 9500), sample_at(150, each(5000, 9500, 14_000))]
  curve = Curve.fit(planing + rest, Recipe { min_samples: 1 })
  expect curve.speed_at(142) is some(speed) and speed > 13_000
  expect curve.speed_at(143) == 12_000
}

test "smoothing doesn't reach across a gap" {
  curve = curve_over([(100, 110), (120, 130)], angle => if angle < 115 { 4000 } else { 9000 })
  expect curve.speed_at(110) == 4000 and curve.speed_at(120) == 9000
}

type Percent = Int where 70 <= it <= 140
type Lean = Int where -2 <= it <= 2

// A sector's speed is a percentage of the last one's, and its mark leans away from its center.
data Step { percent: Percent, lean: Lean, is_crowded: Bool }

type Steps = List<Step> where 2 <= it.size <= 7

fn stepped(start: Start, steps: Steps) -> List<Sample> {
  var samples = List<Sample>(), speed = 8000
  for at, step in steps {
    speed = speed * step.percent / 100
    angle = ((start / 5 + at) * 5 + step.lean).clamp(0, 180)
    samples.grow_by(if step.is_crowded { 50 } else { 1 }, sample_at(angle, speed))
  }

  samples
}

fn differ_by_over_a_fifth(a: Mark, b: Mark) -> Bool {
  min(a.speed, b.speed) * 100 < max(a.speed, b.speed) * 80
}

test "each side of a sharp change is what it would be if the other had never been sailed" (
  start: Start,
  steps: Steps,
) {
  (samples, recipe) = (stepped(start, steps), Recipe { min_samples: 1 })
  curve = Curve.fit(samples, recipe)
  for at in 1..curve.marks.size {
    (low, high) = (curve.marks[at - 1], curve.marks[at])
    if not differ_by_over_a_fifth(low, high) { continue }

    closer = Curve.fit(samples.filter(sample => sample.angle <= low.angle), recipe)
    deeper = Curve.fit(samples.filter(sample => sample.angle >= high.angle), recipe)
    for angle in 0..=low.angle { expect curve.speed_at(angle) == closer.speed_at(angle) }
    for angle in high.angle..=180 { expect curve.speed_at(angle) == deeper.speed_at(angle) }
  }
}

test "a sharp change is bridged evenly, as far as its own two speeds allow" (
  start: Start,
  steps: Steps,
) {
  curve = Curve.fit(stepped(start, steps), Recipe { min_samples: 1 })
  for at in 1..curve.marks.size {
    (low, high) = (curve.marks[at - 1], curve.marks[at])
    if not differ_by_over_a_fifth(low, high) { continue }

    width = high.angle - low.angle
    speeds =
      List.filled_by(width + 1, step => curve.speed_at(low.angle + step) else panic("it's joined"))
    for step, speed in speeds {
      even = (speeds[0] * (width - step) + speeds[width] * step) / width
      if min(low.speed, high.speed) * 9 / 10 < even < max(low.speed, high.speed) {
        expect even <= speed <= even + 1
      }
    }
  }
}

test "an angle's wind is the mean of its sector's samples" {
  samples = [(40, 9000), (41, 10_000), (90, 11_900)].map(((angle, wind_speed)) => {
    Sample { ..sample_at(angle, 5000), wind_speed }
  })

  curve = Curve.fit(samples, Recipe { min_samples: 1 })
  expect curve.wind_at(38) == 9500 and curve.wind_at(90) == 11_900 and curve.wind_at(43) is none
}

type Few = Int where 1 <= it <= 3

// The median angle of the fastest tenth in the five degrees around `center`, or none if they have
// too few samples.
fn model_median(samples: [Sample], center: Int, least: Int) -> Int? {
  inside = samples.filter(sample => (sample.angle - center).abs() <= 2)
  if inside.size < least { return none }

  fast = inside.filter(sample => {
    inside.count(other => other.boat_speed <= sample.boat_speed) * 10 >= inside.size * 9
  })

  fast.map(sample => Int(sample.angle)).sorted()[(fast.size - 1) / 2]
}

test "the curve joins the medians of neighboring full sectors, and does nothing else" (
  start: Start,
  points: List<(Offset, Speed)>,
  least: Few,
) {
  samples = bunched(start, points)
  var expected = List<Int>(), used = 0
  for center in 0..=180 by 5 {
    median = model_median(samples, center, least) else continue
    used += samples.count(sample => (sample.angle - center).abs() <= 2)
    for angle in median..(model_median(samples, center + 5, least) else median + 1) {
      expected.push(angle)
    }
  }

  curve = Curve.fit(samples, Recipe { min_samples: least })
  expect drawn_angles(curve) == expected
  expect curve.used == used
}
