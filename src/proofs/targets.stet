// What the proofs in targets.stet need along the way.
part of targets

// The scaled samples that one curve of a target wind is drawn from.
spec fn behind_curve(samples: [Sample], wind: TargetWind, side: Side) -> [Sample] {
  taken_in(stated_for(samples, wind), wind - 1, wind + 1, side)
}

proof fn scaling_keeps_support(samples: [Sample], wind: TargetWind, side: Side, angle: Angle) {
  claim support(behind_curve(samples, wind, side), angle)
    == samples.count(sample => sample.side == side and was_sailed_at(sample, wind, angle, 0))
}

proof fn scaling_raises_no_speed(
  samples: [Sample],
  wind: TargetWind,
  side: Side,
  angle: Angle,
  speed: Speed,
) {
  require has_shown(behind_curve(samples, wind, side), angle, speed)
  claim any sample in samples {
    sample.side == side
      and was_sailed_at(sample, wind, angle, 1)
      and vouches_for(sample, wind, speed)
  }

  prove any sample in samples {
    sample.side == side
      and was_sailed_at(sample, wind, angle, 1)
      and speed <= restated(sample, wind).boat_speed
  }
}

proof fn curve_was_sailed(
  band: Band,
  samples: [Sample],
  wind: TargetWind,
  recipe: Recipe,
  side: Side,
  angle: Angle,
) {
  require band.is_drawn_for(samples, wind, recipe)
  claim if band.curves.on(side).speed_at(angle) is some(speed) {
    samples.count(sample => sample.side == side and was_sailed_at(sample, wind, angle, 0))
        >= recipe.min_samples
      and any sample in samples {
        sample.side == side
          and was_sailed_at(sample, wind, angle, 1)
          and vouches_for(sample, wind, speed)
      }
  }

  prove band.curves.on(side).rests_on(behind_curve(samples, wind, side), recipe.min_samples)

  scaling_keeps_support(samples, wind, side, angle)
  if band.curves.on(side).speed_at(angle) is some(speed) {
    scaling_raises_no_speed(samples, wind, side, angle, speed)
  }
}
