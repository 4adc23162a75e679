import ./best { best_angle }
import ./sailing { Truth, log_of_legs, logbook_of }
import ./samples { winds_of }
import ./sides { mean_lead }
import ./simulator { ideal_speed, practice_log }
import ./tally { Reason }
import ./units { Side, knots }

const beam_reach = Truth { wind: 8.0, angle: 90.0 }

test "steady rows in a thin sector are rejected, and not called used" {
  (rows, used) = each((39, 0), (40, 20))
  logbook = logbook_of(log_of_legs([beam_reach], rows))
  polar = Polar.of(logbook, :bands(4), Settings {})
  expect polar.account.used == used and polar.account.rejected.count(:too_few) == rows - 20 - used
}

test "a thin sector that's near no target wind is rejected for its wind" {
  (winds, reason) = each(("8", Reason.too_few), ("6,10", Reason.off_target))
  logbook = logbook_of(log_of_legs([beam_reach], 39))
  polar = Polar.of(logbook, :winds(winds_of(winds)), Settings {})
  expect polar.account.rejected.by_reason() == [(:near_gap, 20), (reason, 19)]
}

test "the simulated boat's real speeds are found again" {
  logbook = logbook_of(practice_log(12 * 3600, 1))
  polar = Polar.of(logbook, :bands(4), Settings {})
  band = polar.groups.first_where(group => group.title == "8–12 kn")
    else panic("the breeze passes 8 knots")

  // A good speed in 8 to 12 knots of wind lies between the ideal speeds in those two winds.
  for side in Side.all {
    for angle in 40..=170 {
      speed = band.curves.on(side).speed_at(angle) else continue
      signed = F64(if side == :port { -angle } else { angle })
      expect ideal_speed(8.0, signed) < knots(speed) < ideal_speed(12.0, signed)
    }

    expect band.curves.on(side).marks.size >= 25
  }
}

test "the simulated boat's best angle and its slow side are found again" {
  logbook = logbook_of(practice_log(48 * 3600, 2))
  polar = Polar.of(logbook, :bands(4), Settings {})
  band = polar.groups.first_where(group => group.title == "12–16 kn")
    else panic("the breeze passes 12 knots")

  real_best = List
      .filled_by(90, angle => F64(angle))
      .find_max_by(angle => ideal_speed(14.0, angle) * angle.to_radians().cos())
    else panic("the list isn't empty")
  expect best_angle(band.curves.starboard, :upwind) is some(best)
    and (best.angle - real_best).abs() <= 2

  // Port is 4% slower to windward, at about 6 knots, and no slower on a run.
  expect mean_lead(band.curves, :beating) is some(beating) and 140 < beating < 340
  expect mean_lead(band.curves, :running) is some(running) and running.abs() < 100
}

test "the simulated boat's upwind speed in a stated wind is found within 4%" {
  logbook = logbook_of(practice_log(48 * 3600, 2))
  polar = Polar.of(logbook, :winds(winds_of("6,10,14")), Settings {})
  for at, wind in [6.0, 10.0, 14.0] {
    expect polar.groups[at].curves.starboard.speed_at(45) is some(speed)
      and 0.96 < knots(speed) / ideal_speed(wind, 45.0) < 1.04
  }
}
