// The speeds to aim for. They're read off each target wind's two curves, at every fifth degree.
part proofs/targets

import ./curve { Recipe, has_shown, sectors_apart, support }
import ./curve_pair { CurvePair, taken_in }
import ./steady { Sample }
import ./target_curves { TargetCurves }
import ./target_winds { TargetWind, restated, stated_for }
import ./units { Angle, Side, Speed }

// `only_side` is none if both sides were measured.
pub data Target { speed: Speed, only_side: Side? }

pub fn target_at(curves: CurvePair, angle: Angle) -> Target? {
  claim (result is none)
    == (curves.port.speed_at(angle) is none and curves.starboard.speed_at(angle) is none)
  claim if result is some(target) and target.only_side is some(side) {
    curves.on(side).speed_at(angle) == target.speed
      and (curves.port.speed_at(angle) is none or curves.starboard.speed_at(angle) is none)
  }

  claim if result is some(target) and target.only_side is none {
    curves.port.speed_at(angle) is some(port)
      and curves.starboard.speed_at(angle) is some(starboard)
      and 0 <= port + starboard - 2 * target.speed <= 1
  }

  match (curves.port.speed_at(angle), curves.starboard.speed_at(angle)) {
    (some(port), some(starboard)) => Target { speed: (port + starboard) / 2, only_side: none }
    (some(speed), none) => Target { speed, only_side: :port }
    (none, some(speed)) => Target { speed, only_side: :starboard }
    (none, none) => none
  }
}

// The rule for a target, in terms of the samples as they were sailed. `TargetPolar.of` proves what
// this requires.
pub proof fn target_was_sailed(
  fitted: TargetCurves,
  samples: [Sample],
  recipe: Recipe,
  angle: Angle,
) {
  require fitted.is_scaled_from(samples, recipe)

  // Each tack that it speaks for has enough samples of its own, at that angle and in that wind.
  claim if target_at(fitted.curves, angle) is some(target) {
    every side: Side {
      if target.speaks_for(side) {
        samples.count(
          sample => sample.side == side and was_sailed_at(sample, fitted.wind, angle, 0)
        ) >= recipe.min_samples
      }
    }
  }

  // The boat has gone as fast in that wind, in that angle's sector or one beside it.
  claim if target_at(fitted.curves, angle) is some(target) {
    any sample in samples {
      target.speaks_for(sample.side)
        and was_sailed_at(sample, fitted.wind, angle, 1)
        and vouches_for(sample, fitted.wind, target.speed)
    }
  }

  // A target lies between its curves, so this follows from the same rule for port's curve,
  curve_was_sailed(fitted, samples, recipe, :port, angle)

  // and for starboard's.
  curve_was_sailed(fitted, samples, recipe, :starboard, angle)
}

spec fn Target.speaks_for(self, side: Side) -> Bool { @only_side is none or @only_side == side }

// Whether the sample is within a knot of the wind, and within so many sectors of the angle's.
spec fn was_sailed_at(sample: Sample, wind: Int, angle: Int, sectors: Int) -> Bool {
  -1000 <= sample.wind_speed - wind * 1000 < 1000
    and -sectors <= sectors_apart(angle, sample.angle) <= sectors
}

// Whether the boat went this fast, and not just because it had more wind.
spec fn vouches_for(sample: Sample, wind: Int, speed: Int) -> Bool {
  speed <= sample.boat_speed and speed * sample.wind_speed <= sample.boat_speed * (wind * 1000)
}

// The winds and the angles that have any target. A wind can have a curve and yet no target, since a
// very short one may lie between two multiples of 5°.
pub type Targets { pub readonly winds: List<TargetCurves>, pub readonly angles: List<Angle> }

spec fn has_target(fitted: TargetCurves, angle: Angle) -> Bool {
  angle % 5 == 0 and target_at(fitted.curves, angle) is not none
}

pub fn Targets.of(winds: [TargetCurves]) -> Targets {
  claim result.winds == winds.filter(fitted => any angle in 0..=180 { has_target(fitted, angle) })
  claim every angle in 0..=180 {
    result.angles.has(angle) == any fitted in winds { has_target(fitted, angle) }
  }

  angles: List<Angle> = List.filled_by(37, step => 5 * step)
  prove every angle in 0..=180 {
    if angle % 5 == 0 { angles[angle / 5] == angle }
  }

  prove every fitted in winds {
    angles.any(angle => target_at(fitted.curves, angle) is not none)
      == any angle in 0..=180 { has_target(fitted, angle) }
  }

  Targets {
    winds: winds.filter(fitted => angles.any(angle => target_at(fitted.curves, angle) is not none)),
    angles: angles.filter(
      angle => winds.any(fitted => target_at(fitted.curves, angle) is not none)
    ),
  }
}
