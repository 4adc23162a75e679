import ./curve { Percentile, Recipe }
import ./log { Logbook }
import ./polar { BandWidth }
import ./wind { LoggedSpeed, VaneAngle }

data Leg { boat_speed: LoggedSpeed, apparent_speed: LoggedSpeed, apparent_angle: VaneAngle }

test "any steady legs at all give a picture with only real numbers in it" (
  legs: List<Leg>,
  band_width: BandWidth,
  percentile: Percentile,
) {
  var log = "time,bsp,aws,awa\n"
  for number, leg in legs.first_items(4) {
    cells = "{leg.boat_speed}e-3,{leg.apparent_speed}e-3,{leg.apparent_angle}e-2"
    for second in 0..=20 by 5 { log.add("{number * 100 + second},{cells}\n") }
  }

  var logbook = Logbook.new()
  logbook.add_log(log)
  expect logbook.readings.size == logbook.rows

  settings = Settings { band_width, recipe: Recipe { min_samples: 1, percentile } }
  polar = Polar.of(logbook, settings)
  if polar.bands.is_empty() { return }

  picture = diagram(polar, settings, "Polar").lower_ascii()
  expect not picture.contains("nan") and not picture.contains("inf")
}
