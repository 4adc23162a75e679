// What the proofs in curve.stet need along the way.
part of curve

spec fn is_by_sector(marks: [Mark?]) -> Bool {
  marks.size == sector_count and every sector, mark in marks {
    if mark is some(found) { nearest_sector(found.angle) == sector }
  }
}

proof fn support_is_by_sector(samples: [Sample], angle: Int, sector: Int) {
  require nearest_sector(angle) == sector
  claim support(samples, angle) == samples.count(sample => sector_of(sample.angle) == sector)
}

proof fn lists_each_mark(marks: [Mark?]) {
  require is_by_sector(marks)
  claim every found in marks.filter_map(mark => mark) {
    marks[nearest_sector(found.angle)] == found
  }

  claim every mark in marks {
    if mark is some(found) { marks.filter_map(each => each).has(found) }
  }
}

spec fn mark_near(marks: [Mark?], angle: Int, sectors: Int) -> Mark? {
  marks.get(nearest_sector(angle) + sectors) else none
}

// `is_spanned`, for marks that are listed by sector.
spec fn reaches(marks: [Mark?], angle: Int) -> Bool {
  mark_near(marks, angle, 0) is some(own)
    and (angle >= own.angle or mark_near(marks, angle, -1) is not none)
    and (angle <= own.angle or mark_near(marks, angle, 1) is not none)
}

// `keeps_close`, likewise.
spec fn is_within_limits(marks: [Mark?], angle: Int, speed: Int) -> Bool {
  own = mark_near(marks, angle, 0) else return false
  below = mark_near(marks, angle, -1) else own
  above = mark_near(marks, angle, 1) else own
  speed <= max(own.speed, max(below.speed, above.speed))
    and speed * 10 >= min(own.speed, min(below.speed, above.speed)) * 9
}

spec fn keeps_to(speeds: [Speed?], marks: [Mark?]) -> Bool {
  speeds.size == 181 and every angle in 0..181 {
    (speeds[angle] is not none) == reaches(marks, angle)
      and if speeds[angle] is some(speed) { is_within_limits(marks, angle, speed) }
  }
}

// Before the sharp changes are bridged, a speed may be missing, but not at a mark.
spec fn is_smoothed(marks: [Mark?], angle: Int, smoothed: Speed?) -> Bool {
  match smoothed {
    some(speed) => reaches(marks, angle) and is_within_limits(marks, angle, speed)
    none => mark_near(marks, angle, 0)?.angle != angle
  }
}

proof fn keeps_to_listed(speeds: [Speed?], marks: [Mark?]) {
  require is_by_sector(marks) and keeps_to(speeds, marks)
  claim every angle in 0..=180 {
    (speeds[angle] is not none) == is_spanned(marks.filter_map(mark => mark), angle)
  }

  claim every angle in 0..=180 {
    if speeds[angle] is some(speed) { keeps_close(marks.filter_map(mark => mark), angle, speed) }
  }

  lists_each_mark(marks)
}

proof fn same_segment(marks: [Mark?], alone: [Mark?], sector: Sector, angle: Angle, at: Sector) {
  require is_by_sector(marks) and is_by_sector(alone) and not is_gentle_after(marks, sector)
  require is_side_of(marks, sector, angle, alone)
  claim if alone[at] is not none { Segment.around(marks, at) == Segment.around(alone, at) }
}
