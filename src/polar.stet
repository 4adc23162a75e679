// The whole analysis: from a logbook to a curve for each wind band and side, with every row
// accounted for.
import ./curve { Recipe }
import ./curve_pair { CurvePair, is_measured }
import ./logbook as log { Logbook }
import ./sampling { Account, Sampling }
import ./steady { Sample, Tolerance, usual_tolerance }
import ./target_winds { TargetWind, TargetWinds, is_near, samples_for, stated_for }
import ./units { knot }

// In knots.
pub type BandWidth = Int where 1 <= it <= 200

pub const usual_band_width = 4

// Samples are grouped in bands that take in every wind, or in one around each target wind.
pub type Grouping = bands(BandWidth) | winds(TargetWinds)

pub data Settings {
  grouping: Grouping = :bands(usual_band_width),
  tolerance: Tolerance = usual_tolerance,
  recipe: Recipe = Recipe {},
}

// The curves for true winds from `low` knots up to, but not including, `high`.
pub data Band {
  low: Int,
  high: Int,
  wind: TargetWind? = none,  // the wind that the speeds are stated for, if there's one
  curves: CurvePair,
}

pub fn Band.title(self) -> Text {
  if @wind is some(wind) { "{wind} kn" } else { "{@low}–{@high} kn" }
}

pub type Polar {
  pub readonly bands: List<Band>,  // from light wind to strong, without those that have no curve
  pub readonly account: Account,
}
  claim @account.used == @bands.sum(band => band.curves.used())

pub fn Polar.of(logbook: Logbook, settings: Settings) -> Polar {
  claim result.account.rows == logbook.rows
  claim any Sampling.of(given, tolerance) returned sampling {
    identical(given, logbook) and tolerance == settings.tolerance and match settings.grouping {
      :bands(width) => are_drawn_from(result.bands, sampling.samples, width, settings.recipe)
      :winds(winds) => are_drawn_for(result.bands, sampling.samples, winds.knots, settings.recipe)
    }
  }

  sampling = Sampling.of(logbook, settings.tolerance)
  (bands, off_target) = match settings.grouping {
    :bands(width) => (bands_of(sampling.samples, width, settings.recipe), 0)
    :winds(winds) => (
      bands_around(sampling.samples, winds, settings.recipe),
      sampling.samples.count(sample => not winds.knots.any(wind => is_near(sample, wind))),
    )
  }

  account = sampling.account(bands.sum(band => band.curves.used()), off_target)
  Polar { bands, account }
}

// Whether there's one band for each range of wind that was measured, in order, with the right
// curves.
spec fn are_drawn_from(bands: [Band], samples: [Sample], width: BandWidth, recipe: Recipe) -> Bool {
  (every band in bands {
    band.wind is none
      and band.low % width == 0
      and band.high == band.low + width
      and band.curves.is_drawn_from(samples, band.low, band.high, recipe)
  })
    and (every at in 1..bands.size { bands[at - 1].high <= bands[at].low })
    and (every low in 0..=200 {
      if low % width == 0 and is_measured(samples, low, low + width, recipe.min_samples) {
        any band in bands { band.low == low }
      }
    })
}

fn bands_of(samples: [Sample], width: BandWidth, recipe: Recipe) -> List<Band> {
  claim are_drawn_from(result, samples, width, recipe)
  claim result.sum(band => band.curves.used()) <= samples.size

  strongest = samples.max_by(sample => sample.wind_speed)?.wind_speed else 0
  var bands = List<Band>(), low = 0
  while low * knot <= strongest {
    invariant bands.sum(band => band.curves.used())
      <= samples.count(sample => sample.wind_speed < low * 1000)
    invariant low >= 0 and low % width == 0
    invariant every band in bands {
      band.wind is none
        and band.low % width == 0
        and band.high == band.low + width
        and band.high <= low
        and band.curves.is_drawn_from(samples, band.low, band.high, recipe)
    }

    invariant every at in 1..bands.size { bands[at - 1].high <= bands[at].low }
    invariant every done in 0..low {
      if done % width == 0 and is_measured(samples, done, done + width, recipe.min_samples) {
        any band in bands { band.low == done }
      }
    }

    band = Band { low, high: low + width, curves: CurvePair.fit(samples, low, low + width, recipe) }
    low = band.high
    if band.curves.used() > 0 { bands.push(band) }
  }

  bands
}

pub spec fn Band.is_drawn_for(self, samples: [Sample], wind: TargetWind, recipe: Recipe) -> Bool {
  opaque

  @low == wind - 1
    and @high == wind + 1
    and @curves.is_drawn_from(stated_for(samples, wind), @low, @high, recipe)
}

// Whether there's one band for each target wind that was measured, in order, with the right curves.
spec fn are_drawn_for(
  bands: [Band],
  samples: [Sample],
  winds: [TargetWind],
  recipe: Recipe,
) -> Bool {
  (every band in bands {
    band.wind is some(wind) and winds.has(wind) and band.is_drawn_for(samples, wind, recipe)
  })
    and (every at in 1..bands.size { bands[at - 1].high <= bands[at].low })
    and (every wind in winds {
      if is_measured(stated_for(samples, wind), wind - 1, wind + 1, recipe.min_samples) {
        any band in bands { band.wind == wind }
      }
    })
}

fn bands_around(samples: [Sample], winds: TargetWinds, recipe: Recipe) -> List<Band> {
  claim are_drawn_for(result, samples, winds.knots, recipe)
  claim result.sum(band => band.curves.used())
    <= samples.count(sample => winds.knots.any(wind => is_near(sample, wind)))

  var bands = List<Band>()
  for at, wind in winds.knots {
    invariant every band in bands { at > 0 and band.high <= winds.knots[at - 1] + 1 }
    invariant bands.sum(band => band.curves.used())
      <= samples.count(sample => winds.knots[..at].any(done => is_near(sample, done)))

    // No sample is used twice, since none is near two winds.
    prove every done in winds.knots[..at] { done + 2 <= wind }
    prove samples.count(sample => winds.knots[..at + 1].any(done => is_near(sample, done)))
      == samples.count(sample => winds.knots[..at].any(done => is_near(sample, done)))
        + samples.count(sample => is_near(sample, wind))
    band = band_around(samples, wind, recipe)
    if band.curves.used() > 0 { bands.push(band) }
  }

  bands
}

fn band_around(samples: [Sample], wind: TargetWind, recipe: Recipe) -> Band {
  claim result.wind == wind and result.low == wind - 1 and result.high == wind + 1
  claim result.is_drawn_for(samples, wind, recipe)
  claim if is_measured(stated_for(samples, wind), wind - 1, wind + 1, recipe.min_samples) {
    result.curves.used() > 0
  }

  claim result.curves.used() <= samples.count(sample => is_near(sample, wind))

  curves = CurvePair.fit(samples_for(samples, wind), wind - 1, wind + 1, recipe)
  Band { low: wind - 1, high: wind + 1, wind, curves }
}
