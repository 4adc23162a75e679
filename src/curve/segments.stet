// Splits a curve's marks at each hole and each sharp change, and bridges the sharp changes.
part of curve

// Neighboring marks with no sharp change between them. They're listed by sector, with none for each
// sector outside the segment.
type Segment { marks: List<Mark?> }
  claim is_by_sector(@marks)

// The curve's speed at each whole degree.
fn speeds_along(marks: [Mark?]) -> List<Speed?> {
  proved require is_by_sector(marks)
  claim keeps_to(result, marks)

  smoothed = unbridged_speeds(marks)
  List.filled_by(181, angle => smoothed[angle] else bridging_speed(marks, smoothed, angle))
}

// Each angle gets its speed from its own segment, so there's none inside a sharp change.
fn unbridged_speeds(marks: [Mark?]) -> List<Speed?> {
  proved require is_by_sector(marks)
  claim result.size == 181
  claim every angle in 0..181 {
    result[angle] == Segment.around(marks, sector_of(angle)).smooth()[angle]
  }

  claim every angle in 0..181 { is_smoothed(marks, angle, result[angle]) }

  var segment = Segment.around(marks, 0)
  var along_segment = segment.smooth(), speeds = List<Speed?>()
  for angle in 0..181 {
    invariant speeds.size == angle and along_segment == segment.smooth()

    around = Segment.around(marks, sector_of(angle))
    if around != segment {
      segment = around
      along_segment = segment.smooth()
    }

    speeds.push(along_segment[angle])
  }

  speeds
}

fn Segment.around(marks: [Mark?], sector: Sector) -> Segment {
  proved require is_by_sector(marks)
  claim every at in 0..sector_count {
    result.marks[at] == if are_in_one_segment(marks, sector, at) { marks[at] } else { none }
  }

  var first = Int(sector), last = Int(sector)
  while segment_goes_on(marks, first - 1) { first -= 1 }
  while segment_goes_on(marks, last) { last += 1 }
  Segment {
    marks: List.filled_by(sector_count, at => if first <= at <= last { marks[at] } else { none }),
  }
}

// Whether this sector and the next are in one segment.
fn segment_goes_on(marks: [Mark?], sector: Int) -> Bool {
  mark_at(marks, sector) is some(own)
    and mark_at(marks, sector + 1) is some(next)
    and not is_sharp_change(own, next)
}

// A boat that drops off the plane has no speeds in between, so smoothing would only make some up.
fn is_sharp_change(a: Mark, b: Mark) -> Bool {
  (a.speed - b.speed).abs() * 5 > max(a.speed, b.speed)
}

// Between the two marks of a sharp change, the speed goes evenly from one segment's end to the
// other's.
fn bridging_speed(marks: [Mark?], smoothed: [Speed?], angle: Angle) -> Speed? {
  proved require is_by_sector(marks) and marks[sector_of(angle)]?.angle != angle
  claim (result is not none) == reaches(marks, angle)
  claim if result is some(speed) { is_within_limits(marks, angle, speed) }

  sector = sector_of(angle)
  own = try marks[sector]
  direction = if angle < own.angle { -1 } else { 1 }
  across = try mark_at(marks, sector + direction)
  from = smoothed[own.angle] else panic("a segment has a speed at each of its marks")
  to = smoothed[across.angle] else panic("a segment has a speed at each of its marks")
  share = F64(angle - own.angle) / F64(across.angle - own.angle)

  // If there's a second sharp change behind this mark, what's beyond it mustn't move the limits.
  behind = mark_at(marks, sector - direction) else own
  limits = Limits.of(own, across, if is_sharp_change(own, behind) { own } else { behind })
  limits.nearest(F64(from) + F64(to - from) * share)
}

// Up to its last mark, the curve on each side of a sharp change is just what it would be if the
// other side had never been sailed. So no speed over there can shape it.
pub proof fn each_side_stands_alone(marks: [Mark?], alone: [Mark?], sector: Sector, angle: Angle) {
  require is_by_sector(marks) and is_by_sector(alone) and not is_gentle_after(marks, sector)
  require is_side_of(marks, sector, angle, alone)
  claim speeds_along(marks)[angle] == speeds_along(alone)[angle]

  own = sector_of(angle)
  same_segment(marks, alone, sector, angle, own)
  if own > 0 { same_segment(marks, alone, sector, angle, own - 1) }
  if own < 36 { same_segment(marks, alone, sector, angle, own + 1) }
}
