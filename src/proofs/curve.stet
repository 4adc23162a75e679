// What the proofs in curve.stet need along the way.
part of curve

spec fn is_by_sector(marks: [Mark?]) -> Bool {
  marks.size == sector_count and every sector, mark in marks {
    if mark is some(found) { (found.angle + 2) / 5 == sector }
  }
}

proof fn lists_each_mark(marks: [Mark?]) {
  require is_by_sector(marks)
  claim every found in marks.filter_map(mark => mark) { marks[(found.angle + 2) / 5] == found }
  claim every mark in marks {
    if mark is some(found) { marks.filter_map(each => each).has(found) }
  }
}
