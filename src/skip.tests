fn covers(stretch: Str, cell: Str) -> Bool {
  skip = Skip.read(stretch) else panic("the stretch is valid")
  time = time_of(cell, :point) else panic("the time is valid")
  skip.covers(time)
}

test "a stretch includes both its ends, however its times are written" {
  stretch = each("60/90", "0:01:00/00:01:30", "60.0/0:01:30", " 60,0 / 9e1 ")
  expect covers(stretch, each("60", "0:01:00", "75.5", "90", "00:01:30"))
  expect not covers(stretch, each("59.999", "0:00:59.999999", "90.001", "0:01:30.000001", "-75"))
}

test "a stretch with dates goes by the instant, whatever the zone" {
  stretch = each(
    "2026-09-21T14:13:20Z/2026-09-21T14:13:30Z",
    "2026-09-21T16:13:20+02:00/2026-09-21 9:13:30-05:00",
    "1790000000/2026-09-21T14:13:30",
  )
  expect covers(stretch, each("1790000000", "2026-09-21T14:13:25", "2026-09-22T00:13:30+10:00"))
  expect not covers(
    stretch,
    each("1789999999.9999", "1790000010.0001", "2026-09-21T14:13:25+02:00", "2026-09-22T14:13:25Z"),
  )
}

test "a stretch and a row have to agree on having a date" {
  expect not covers("14:00:00/15:00:00", each("2026-09-21T14:13:20Z", "1970-01-01T14:13:20Z"))
  expect not covers("1970-01-01T00:00:00Z/2100-01-01T00:00:00Z", each("14:13:20", "999999999"))
}

test "a stretch may be a single moment" {
  expect covers("30/30", "30") and not covers("30/30", "31")
}

test "a stretch has two readable ends, in order, and both or neither have a date" {
  text = each(
    "",
    "30",
    "30/",
    "/39",
    "30-39",
    "30/39/45",
    "30/39,50/59",
    "14:05/14:20",
    "nan/inf",
    "0/1e30",
    "39/30",
    "23:50:00/0:10:00",
    "2026-09-21T13:00:00Z/2026-09-21T14:00:00+02:00",
    "2026-09-21T14:05:00Z/14:20:00",
    "14:05:00/2026-09-21T14:20:00Z",
    "999999999/1000000000",
  )
  expect Skip.read(text) is none
}
