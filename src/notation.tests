type Hour = Int where 0 <= it <= 23
type Sixtieths = Int where 0 <= it <= 59
type Fraction = Int where 0 <= it <= 999_999_999

test "where a comma may be a decimal mark, any time means the same with it as with a point" (
  hour: Hour,
  minute: Sixtieths,
  second: Sixtieths,
  fraction: Fraction,
) {
  clock = "{hour}:{minute.zero_pad(2)}:{second.zero_pad(2)}"
  (whole, zone) = each(
    ("{second}", ""),
    ("{1_790_000_000 + second}", ""),
    ("{clock}", ""),
    (" {clock}", " "),
    ("2026-09-21 {clock}", ""),
    ("2026-09-21T{clock}", "Z"),
    ("2026-09-21T{clock}", "-05:30"),
  )
  (with_point, with_comma) = ("{whole}.{fraction}{zone}", "{whole},{fraction}{zone}")
  expect time_of(with_point, :point) is not none
  expect time_of(with_point, :point_or_comma) == time_of(with_point, :point)
  expect time_of(with_comma, :point_or_comma) == time_of(with_point, :point)
  expect time_of(with_comma, :point) is none
}

test "a comma anywhere else spoils a time" {
  cell = each("14:00,5", "14:00:00,", "14:00:00,5,5", "14:00:00.5,5", "2026-09-21,14:00:00")
  expect time_of(cell, :point_or_comma) is none
}
