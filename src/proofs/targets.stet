// What the proofs in targets.stet need along the way.
part of targets

// The scaled samples that one curve of a target wind is drawn from.
spec fn behind_curve(samples: [Sample], wind: TargetWind, side: Side) -> [Sample] {
  taken_in(stated_for(samples, wind), wind - 1, wind + 1, side)
}

proof fn scaling_keeps_support(samples: [Sample], wind: TargetWind, side: Side, angle: Angle) {
  claim support(behind_curve(samples, wind, side), angle)
    == samples.count(sample => sample.side == side and was_sailed_at(sample, wind, angle, 0))
}

proof fn scaling_raises_no_speed(
  samples: [Sample],
  wind: TargetWind,
  side: Side,
  angle: Angle,
  speed: Speed,
) {
  require has_shown(behind_curve(samples, wind, side), angle, speed)
  claim any sample in samples {
    sample.side == side
      and was_sailed_at(sample, wind, angle, 1)
      and vouches_for(sample, wind, speed)
  }

  prove any sample in samples {
    sample.side == side
      and was_sailed_at(sample, wind, angle, 1)
      and speed <= restated(sample, wind).boat_speed
  }
}

proof fn curve_was_sailed(
  fitted: TargetCurves,
  samples: [Sample],
  recipe: Recipe,
  side: Side,
  angle: Angle,
) {
  require fitted.is_scaled_from(samples, recipe)
  claim if fitted.curves.on(side).speed_at(angle) is some(speed) {
    samples.count(sample => sample.side == side and was_sailed_at(sample, fitted.wind, angle, 0))
        >= recipe.min_samples
      and any sample in samples {
        sample.side == side
          and was_sailed_at(sample, fitted.wind, angle, 1)
          and vouches_for(sample, fitted.wind, speed)
      }
  }

  prove fitted.curves.on(side)
    .rests_on(behind_curve(samples, fitted.wind, side), recipe.min_samples)

  scaling_keeps_support(samples, fitted.wind, side, angle)
  if fitted.curves.on(side).speed_at(angle) is some(speed) {
    scaling_raises_no_speed(samples, fitted.wind, side, angle, speed)
  }
}
