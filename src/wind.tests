fn true_wind_of(boat: LoggedSpeed, felt: LoggedSpeed, angle: VaneAngle) -> Wind {
  Reading {
    time: Moment.epoch(),
    boat_speed: boat,
    apparent_speed: felt,
    apparent_angle: angle,
  }.true_wind()
}

test "a 3-4-5 triangle is a beam reach, on either side" {
  expect true_wind_of(6000, 10_000, 5313) == Wind { ahead: 0, abeam: 8000 }
  expect true_wind_of(6000, 10_000, 36_000 - 5313) == Wind { ahead: 0, abeam: -8000 }
  expect Wind { ahead: 0, abeam: -8000 }.degrees() == -90.0
}

test "the boat's speed is added on a run, and is all the wind there is under tow in a calm" {
  expect true_wind_of(5000, 7000, 18_000) == Wind { ahead: -12_000, abeam: 0 }
  expect true_wind_of(5000, 5000, 0).speed() == 0
}

test "the true wind's speed obeys the law of cosines" (
  boat: LoggedSpeed,
  felt: LoggedSpeed,
  angle: VaneAngle,
) {
  (a, b) = (F64(boat), F64(felt))
  squared = a * a + b * b - 2.0 * a * b * (F64(angle) / 100.0).to_radians().cos()
  expect (F64(true_wind_of(boat, felt, angle).speed()) - squared.abs().sqrt()).abs() < 1.5
}

test "winds on either side of dead astern are close together" {
  port = Wind { ahead: -1000, abeam: -87 }
  expect nearest(port.degrees_from(Wind { ahead: -1000, abeam: 87 })) == 10
}

test "the boat's speed brings the apparent wind forward" {
  expect apparent_angle(10_000, 90, 0) == 90
  expect apparent_angle(10_000, 90, 10_000) == 45
  expect apparent_angle(10_000, 120, 5000) == 90
  expect apparent_angle(3000, 90, 4000) == 37
}

test "on a dead run, the apparent wind is astern until the boat catches up with it" {
  expect apparent_angle(6000, 180, 5999) == 180
  expect apparent_angle(6000, 180, 6000) is none
}
