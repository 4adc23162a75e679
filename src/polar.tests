import ./best { best_angle }
import ./sailing { Truth, log_of_legs, logbook_of }
import ./sides { mean_lead }
import ./simulator { ideal_speed, practice_log }
import ./tally { Reason }
import ./units { Side, Speed, knots }

const beam_reach = Truth { wind: 8.0, angle: 90.0 }

fn sample_in(wind_speed: Speed, side: Side) -> Sample {
  Sample { side, angle: 90, boat_speed: 6000, wind_speed }
}

test "a wind on the boundary belongs to the stronger band, and empty bands are left out" {
  samples = [sample_in(7999, :port), sample_in(8000, :port), sample_in(20_000, :starboard)]
  bands = bands_of(samples, 4, Recipe { min_samples: 1 })
  expect bands.map(band => (band.low, band.high, band.curves.port.used, band.curves.starboard.used))
    == [(4, 8, 1, 0), (8, 12, 1, 0), (20, 24, 0, 1)]
}

test "thin samples aren't pooled across bands or sides" {
  other = each(sample_in(9000, :starboard), sample_in(12_000, :port))
  samples = List.filled(19, sample_in(9000, :port)) + List.filled(19, other)
  expect bands_of(samples, 4, Recipe {}).is_empty()
}

test "steady rows in a thin sector are rejected, and not called used" {
  (rows, used) = each((39, 0), (40, 20))
  logbook = logbook_of(log_of_legs([beam_reach], rows))
  polar = Polar.of(logbook, Settings {})
  expect polar.account.used == used and polar.account.rejected.count(:too_few) == rows - 20 - used
}

fn winds_of(text: Str) -> TargetWinds { TargetWinds.read(text) else panic("the winds are valid") }

test "each target wind has a band of its own, unless too little was sailed in it" {
  samples = [
    sample_in(5000, :port),
    sample_in(6999, :port),
    sample_in(7000, :port),
    sample_in(9000, :port),
    sample_in(9000, :starboard),
    sample_in(11_000, :starboard),
    sample_in(12_000, :starboard),
  ]
  bands = bands_around(samples, winds_of("6,10,12"), Recipe { min_samples: 2 })
  expect bands.map(band => (band.title(), band.curves.port.used, band.curves.starboard.used))
    == [("6 kn", 2, 0), ("12 kn", 0, 2)]
}

test "a thin sector that's near no target wind is rejected for its wind" {
  (winds, reason) = each(("8", Reason.too_few), ("6,10", Reason.off_target))
  logbook = logbook_of(log_of_legs([beam_reach], 39))
  polar = Polar.of(logbook, Settings { grouping: :winds(winds_of(winds)) })
  expect polar.account.rejected.by_reason() == [(:near_gap, 20), (reason, 19)]
}

test "the simulated boat's real speeds are found again" {
  logbook = logbook_of(practice_log(12 * 3600, 1))
  polar = Polar.of(logbook, Settings {})
  band = polar.bands.first_where(band => band.low == 8) else panic("the breeze passes 8 knots")

  // A good speed in 8 to 12 knots of wind lies between the ideal speeds in those two winds.
  for side in Side.all {
    for angle in 40..=170 {
      speed = band.curves.on(side).speed_at(angle) else continue
      signed = F64(if side == :port { -angle } else { angle })
      expect ideal_speed(8.0, signed) < knots(speed) < ideal_speed(12.0, signed)
    }

    expect band.curves.on(side).marks.size >= 25
  }
}

test "the simulated boat's best angle and its slow side are found again" {
  logbook = logbook_of(practice_log(48 * 3600, 2))
  polar = Polar.of(logbook, Settings {})
  band = polar.bands.first_where(band => band.low == 12) else panic("the breeze passes 12 knots")

  real_best = List
      .filled_by(90, angle => F64(angle))
      .find_max_by(angle => ideal_speed(14.0, angle) * angle.to_radians().cos())
    else panic("the list isn't empty")
  expect best_angle(band.curves.starboard, :upwind) is some(best)
    and (best.angle - real_best).abs() <= 2

  // Port is 4% slower to windward, at about 6 knots, and no slower on a run.
  expect mean_lead(band.curves, :beating) is some(beating) and 140 < beating < 340
  expect mean_lead(band.curves, :running) is some(running) and running.abs() < 100
}

test "the simulated boat's upwind speed in a stated wind is found within 4%" {
  logbook = logbook_of(practice_log(48 * 3600, 2))
  polar = Polar.of(logbook, Settings { grouping: :winds(winds_of("6,10,14")) })
  for at, wind in [6.0, 10.0, 14.0] {
    expect polar.bands[at].curves.starboard.speed_at(45) is some(speed)
      and 0.96 < knots(speed) / ideal_speed(wind, 45.0) < 1.04
  }
}
