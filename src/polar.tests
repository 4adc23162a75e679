import ./best { best_angle }
import ./sides { mean_lead }
import ./simulator { ideal_speed, practice_log }
import ./units { Speed, knots }

fn sample_in(wind_speed: Speed, side: Side) -> Sample {
  Sample { side, angle: 90, boat_speed: 6000, wind_speed }
}

test "a wind on the boundary belongs to the stronger band, and empty bands are left out" {
  samples = [sample_in(7999, :port), sample_in(8000, :port), sample_in(20_000, :starboard)]
  bands = bands_of(samples, Settings { recipe: Recipe { min_samples: 1 } })
  expect bands.map(band => (band.low, band.high, band.port.used, band.starboard.used))
    == [(4, 8, 1, 0), (8, 12, 1, 0), (20, 24, 0, 1)]
}

test "thin samples aren't pooled across bands or sides" {
  other = each(sample_in(9000, :starboard), sample_in(12_000, :port))
  samples = List.filled(19, sample_in(9000, :port)) + List.filled(19, other)
  expect bands_of(samples, Settings {}).is_empty()
}

test "steady rows in a thin sector are rejected, and not called used" {
  (rows, used) = each((39, 0), (40, 20))
  var logbook = Logbook.new()
  logbook.add_log("time,bsp,aws,awa\n" + List.filled_by(rows, at => "{at},6,10,53").join("\n"))
  polar = Polar.of(logbook, Settings {})
  expect polar.used == used and polar.rejected.count(:too_few) == rows - 20 - used
}

test "the simulated boat's real speeds are found again" {
  var logbook = Logbook.new()
  logbook.add_log(practice_log(12 * 3600, 1))
  polar = Polar.of(logbook, Settings {})
  band = polar.bands.first_where(band => band.low == 8) else panic("the breeze passes 8 knots")

  // A good speed in 8 to 12 knots of wind lies between the ideal speeds in those two winds.
  for side in Side.all {
    for angle in 40..=170 {
      speed = band.curve(side).speed_at(angle) else continue
      signed = F64(if side == :port { -angle } else { angle })
      expect ideal_speed(8.0, signed) < knots(speed) < ideal_speed(12.0, signed)
    }

    expect band.curve(side).marks.size >= 25
  }
}

test "the simulated boat's best angle and its slow side are found again" {
  var logbook = Logbook.new()
  logbook.add_log(practice_log(48 * 3600, 2))
  polar = Polar.of(logbook, Settings {})
  band = polar.bands.first_where(band => band.low == 12) else panic("the breeze passes 12 knots")

  real_best = List
      .filled_by(90, angle => F64(angle))
      .find_max_by(angle => ideal_speed(14.0, angle) * angle.to_radians().cos())
    else panic("the list isn't empty")
  expect best_angle(band.starboard, :upwind) is some(best) and (best.angle - real_best).abs() <= 2

  // Port is 4% slower to windward, at about 6 knots, and no slower on a run.
  expect mean_lead(band, :beating) is some(beating) and 140 < beating < 340
  expect mean_lead(band, :running) is some(running) and running.abs() < 100
}
