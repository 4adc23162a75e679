// The whole analysis: from a logbook to a curve for each wind band and side, with every row
// accounted for.
import ./curve { Curve, Recipe, support }
import ./log { Logbook }
import ./settled { is_clear_of_turns }
import ./steady { Sample, Tolerance, steady_samples }
import ./tally { Tally }
import ./units { Side, knot }

// In knots.
pub type BandWidth = Int where 1 <= it <= 200

pub data Settings {
  band_width: BandWidth = 4,
  tolerance: Tolerance = 100,
  recipe: Recipe = Recipe {},
}

// The curves for true winds from `low` knots up to, but not including, `high`.
pub data Band { low: Int, high: Int, port: Curve, starboard: Curve }

pub fn Band.curve(self, side: Side) -> read Curve {
  match side {
    :port => @port
    :starboard => @starboard
  }
}

pub fn Band.title(self) -> Text { "{@low}–{@high} kn" }

pub type Polar {
  pub readonly bands: List<Band>,  // from light wind to strong, without those that have no curve
  pub readonly rows: Size,
  pub readonly used: Size,
  pub readonly rejected: Tally,
}
  claim @used + @rejected.total() == @rows
  claim @used == @bands.sum(band => band.port.used + band.starboard.used)

pub fn Polar.of(logbook: Logbook, settings: Settings) -> Polar {
  claim result.rows == logbook.rows
  claim any steady_samples(readings, tolerance, _) returned samples {
    readings == logbook.readings
      and tolerance == settings.tolerance
      and are_drawn_from(result.bands, samples, settings)
      and every sample in samples {
        is_clear_of_turns(logbook.readings, sample, settings.tolerance)
      }
  }

  var rejected = logbook.rejected
  samples = steady_samples(logbook.readings, settings.tolerance, edit rejected)
  bands = bands_of(samples, settings)
  used = bands.sum(band => band.port.used + band.starboard.used)
  if used < samples.size { rejected.reject(:too_few, samples.size - used) }
  Polar { bands, rows: logbook.rows, used, rejected }
}

// A curve can't borrow samples from another band, or from the other side.
spec fn taken_in(samples: [Sample], low: Int, high: Int, side: Side) -> [Sample] {
  samples.filter(sample => sample.side == side and low * 1000 <= sample.wind_speed < high * 1000)
}

spec fn Band.is_drawn_from(self, samples: [Sample], recipe: Recipe) -> Bool {
  @port.is_drawn_from(taken_in(samples, @low, @high, :port), recipe)
    and @starboard.is_drawn_from(taken_in(samples, @low, @high, :starboard), recipe)
}

// Whether any sector in this range of wind has enough samples, on either side.
spec fn is_measured(samples: [Sample], low: Int, high: Int, min_samples: Int) -> Bool {
  opaque

  (port, starboard) =
    (taken_in(samples, low, high, :port), taken_in(samples, low, high, :starboard))
  port.count(sample => support(port, sample.angle) >= min_samples) > 0
    or starboard.count(sample => support(starboard, sample.angle) >= min_samples) > 0
}

// Whether there's one band for each range of wind that was measured, in order, with the right
// curves.
spec fn are_drawn_from(bands: [Band], samples: [Sample], settings: Settings) -> Bool {
  (width, recipe) = (settings.band_width, settings.recipe)
  (every band in bands {
    band.low % width == 0 and band.high == band.low + width and band.is_drawn_from(samples, recipe)
  })
    and (every at in 1..bands.size { bands[at - 1].high <= bands[at].low })
    and (every low in 0..=200 {
      if low % width == 0 and is_measured(samples, low, low + width, recipe.min_samples) {
        any band in bands { band.low == low }
      }
    })
}

fn bands_of(samples: [Sample], settings: Settings) -> List<Band> {
  claim are_drawn_from(result, samples, settings)
  claim result.sum(band => band.port.used + band.starboard.used) <= samples.size

  strongest = samples.max_by(sample => sample.wind_speed)?.wind_speed else 0
  var bands = List<Band>(), low = 0
  while low * knot <= strongest {
    invariant bands.sum(band => band.port.used + band.starboard.used)
      <= samples.count(sample => sample.wind_speed < low * 1000)
    invariant low >= 0 and low % settings.band_width == 0
    invariant every band in bands {
      band.low % settings.band_width == 0
        and band.high == band.low + settings.band_width
        and band.high <= low
        and band.is_drawn_from(samples, settings.recipe)
    }

    invariant every at in 1..bands.size { bands[at - 1].high <= bands[at].low }
    invariant every done in 0..low {
      if done % settings.band_width == 0
          and is_measured(samples, done, done + settings.band_width, settings.recipe.min_samples) {
        any band in bands { band.low == done }
      }
    }

    band = band_of(samples, low, low + settings.band_width, settings.recipe)
    low = band.high
    if band.port.used + band.starboard.used > 0 { bands.push(band) }
  }

  bands
}

fn band_of(samples: [Sample], low: Int, high: Int, recipe: Recipe) -> Band {
  claim result.low == low and result.high == high
  claim result.is_drawn_from(samples, recipe)
  claim if is_measured(samples, low, high, recipe.min_samples) {
    result.port.used + result.starboard.used > 0
  }

  claim result.port.used + result.starboard.used
    <= samples.count(sample => low * 1000 <= sample.wind_speed < high * 1000)

  Band {
    low,
    high,
    port: Curve.fit(select(samples, low, high, :port), recipe),
    starboard: Curve.fit(select(samples, low, high, :starboard), recipe),
  }
}

fn select(samples: [Sample], low: Int, high: Int, side: Side) -> List<Sample> {
  samples.filter(sample => sample.side == side and low * knot <= sample.wind_speed < high * knot)
}
