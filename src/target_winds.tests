import ./units { Speed }

test "winds are whole knots from 2 to 60, each at least 2 above the last" {
  text = each("2", "60", "6,8,10", "2,5,7,60")
  expect TargetWinds.read(text) is some(winds) and "{winds}" == text
}

test "anything else is refused" {
  text = each(
    "",
    "1",
    "61",
    "8,9",
    "8,8",
    "10,8",
    "4,8,9",
    "6,",
    ",6",
    "6,,8",
    "6, 8",
    "6;8",
    "+6",
    "-6",
    "6.0",
    "six",
    "99999999999999999999",
  )
  expect TargetWinds.read(text) is none
}

test "the usual winds are the even ones from 4 to 30" {
  expect "{TargetWinds.usual()}" == "4,6,8,10,12,14,16,18,20,22,24,26,28,30"
}

fn speeds_for_ten_knots(wind_speed: Speed) -> List<Speed> {
  sample = Sample { side: :port, angle: 90, boat_speed: 6300, wind_speed }
  samples_for([sample], 10).map(kept => kept.boat_speed)
}

test "a wind takes samples from a knot below it, up to but not including a knot above" {
  expect speeds_for_ten_knots(each(8999, 11_000)).is_empty()
  expect speeds_for_ten_knots(each(9000, 10_999)).size == 1
}

test "a speed is scaled down from a stronger wind, and never up from a lighter one" {
  expect speeds_for_ten_knots(10_500) == [6000]
  expect speeds_for_ten_knots(each(9000, 9999, 10_000)) == [6300]
}
