// Curves for target winds. Each wind's are fitted to the samples that are near it, with their
// speeds scaled down to it.
import ./curve { Recipe }
import ./curve_pair { CurvePair, is_measured }
import ./steady { Sample }
import ./target_winds { TargetWind, TargetWinds, is_near, samples_for, stated_for }

pub data TargetCurves { wind: TargetWind, curves: CurvePair }

pub fn TargetCurves.title(self) -> Text { "{@wind} kn" }

pub spec fn TargetCurves.is_scaled_from(self, samples: [Sample], recipe: Recipe) -> Bool {
  opaque

  @curves.is_drawn_from(stated_for(samples, @wind), @wind - 1, @wind + 1, recipe)
}

// Whether each target wind that was measured is there once, in order, with the right curves.
pub spec fn are_the_measured_targets(
  all: [TargetCurves],
  samples: [Sample],
  winds: [TargetWind],
  recipe: Recipe,
) -> Bool {
  (every fitted in all {
    winds.has(fitted.wind) and fitted.is_scaled_from(samples, recipe)
  })
    and (every at in 1..all.size { all[at - 1].wind + 2 <= all[at].wind })
    and (every wind in winds {
      if is_measured(stated_for(samples, wind), wind - 1, wind + 1, recipe.min_samples) {
        any fitted in all { fitted.wind == wind }
      }
    })
}

pub fn fit_target_winds(
  samples: [Sample],
  winds: TargetWinds,
  recipe: Recipe,
) -> List<TargetCurves> {
  claim are_the_measured_targets(result, samples, winds.knots, recipe)
  claim result.sum(fitted => fitted.curves.used())
    <= samples.count(sample => winds.knots.any(wind => is_near(sample, wind)))

  var all = List<TargetCurves>()
  for at, wind in winds.knots {
    invariant every fitted in all { at > 0 and fitted.wind <= winds.knots[at - 1] }
    invariant all.sum(fitted => fitted.curves.used())
      <= samples.count(sample => winds.knots[..at].any(done => is_near(sample, done)))

    // No sample is used twice, since none is near two winds.
    prove every done in winds.knots[..at] { done + 2 <= wind }
    prove samples.count(sample => winds.knots[..at + 1].any(done => is_near(sample, done)))
      == samples.count(sample => winds.knots[..at].any(done => is_near(sample, done)))
        + samples.count(sample => is_near(sample, wind))
    fitted = TargetCurves.fit(samples, wind, recipe)
    if fitted.curves.used() > 0 { all.push(fitted) }
  }

  all
}

fn TargetCurves.fit(samples: [Sample], wind: TargetWind, recipe: Recipe) -> TargetCurves {
  claim result.wind == wind and result.is_scaled_from(samples, recipe)
  claim if is_measured(stated_for(samples, wind), wind - 1, wind + 1, recipe.min_samples) {
    result.curves.used() > 0
  }

  claim result.curves.used() <= samples.count(sample => is_near(sample, wind))

  curves = CurvePair.fit(samples_for(samples, wind), wind - 1, wind + 1, recipe)
  TargetCurves { wind, curves }
}
