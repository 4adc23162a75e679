// Curves for bands of wind. The bands take in every wind, and speeds count just as they were
// sailed.
import ./curve { Recipe }
import ./curve_pair { CurvePair, is_measured }
import ./steady { Sample }
import ./units { knot }

// In knots.
pub type BandWidth = Int where 1 <= it <= 200

pub const usual_band_width = 4

// The curves for true winds from `low` knots up to, but not including, `high`.
pub data Band { low: Int, high: Int, curves: CurvePair }

pub fn Band.title(self) -> Text { "{@low}–{@high} kn" }

// Whether there's one band for each range of wind that was measured, in order, with the right
// curves.
pub spec fn are_the_measured_bands(
  bands: [Band],
  samples: [Sample],
  width: BandWidth,
  recipe: Recipe,
) -> Bool {
  (every band in bands {
    band.low % width == 0
      and band.high == band.low + width
      and band.curves.is_drawn_from(samples, band.low, band.high, recipe)
  })
    and (every at in 1..bands.size { bands[at - 1].high <= bands[at].low })
    and (every low in 0..=200 {
      if low % width == 0 and is_measured(samples, low, low + width, recipe.min_samples) {
        any band in bands { band.low == low }
      }
    })
}

pub fn fit_bands(samples: [Sample], width: BandWidth, recipe: Recipe) -> List<Band> {
  claim are_the_measured_bands(result, samples, width, recipe)
  claim result.sum(band => band.curves.used()) <= samples.size

  strongest = samples.max_by(sample => sample.wind_speed)?.wind_speed else 0
  var bands = List<Band>(), low = 0
  while low * knot <= strongest {
    invariant bands.sum(band => band.curves.used())
      <= samples.count(sample => sample.wind_speed < low * 1000)
    invariant low >= 0 and low % width == 0
    invariant every band in bands {
      band.low % width == 0
        and band.high == band.low + width
        and band.high <= low
        and band.curves.is_drawn_from(samples, band.low, band.high, recipe)
    }

    invariant every at in 1..bands.size { bands[at - 1].high <= bands[at].low }
    invariant every done in 0..low {
      if done % width == 0 and is_measured(samples, done, done + width, recipe.min_samples) {
        any band in bands { band.low == done }
      }
    }

    band = Band { low, high: low + width, curves: CurvePair.fit(samples, low, low + width, recipe) }
    low = band.high
    if band.curves.used() > 0 { bands.push(band) }
  }

  bands
}
