// The whole analysis: from a logbook to a curve for each wind band and side, with every row
// accounted for.
import ./curve { Curve, Recipe }
import ./log { Logbook }
import ./steady { Sample, Tolerance, steady_samples }
import ./tally { Tally }
import ./units { Side, knot }

// In knots.
pub type BandWidth = Int where 1 <= it <= 200

pub data Settings {
  band_width: BandWidth = 4,
  tolerance: Tolerance = 100,
  recipe: Recipe = Recipe {},
}

// The curves for true winds from `low` knots up to, but not including, `high`.
pub data Band { low: Int, high: Int, port: Curve, starboard: Curve }

pub fn Band.curve(self, side: Side) -> read Curve {
  match side {
    :port => @port
    :starboard => @starboard
  }
}

pub fn Band.title(self) -> Text { "{@low}–{@high} kn" }

pub type Polar {
  pub readonly bands: List<Band>,  // from light wind to strong, without those that have no curve
  pub readonly rows: Size,
  pub readonly used: Size,
  pub readonly rejected: Tally,
}
  claim @used + @rejected.total() == @rows
  claim @used == @bands.sum(band => band.port.used + band.starboard.used)

pub fn Polar.of(logbook: Logbook, settings: Settings) -> Polar {
  claim result.rows == logbook.rows

  var rejected = logbook.rejected
  samples = steady_samples(logbook.readings, settings.tolerance, edit rejected)
  bands = bands_of(samples, settings)
  used = bands.sum(band => band.port.used + band.starboard.used)
  if used < samples.size { rejected.reject(:too_few, samples.size - used) }
  Polar { bands, rows: logbook.rows, used, rejected }
}

spec fn taken_in(samples: [Sample], band: Band, side: Side) -> [Sample] {
  samples.filter(
    sample => sample.side == side and band.low * 1000 <= sample.wind_speed < band.high * 1000
  )
}

fn bands_of(samples: [Sample], settings: Settings) -> List<Band> {
  // A curve can't borrow samples from another band, or from the other side.
  claim every band in result {
    band.port.rests_on(taken_in(samples, band, :port), settings.recipe.min_samples)
      and band.starboard.rests_on(taken_in(samples, band, :starboard), settings.recipe.min_samples)
  }

  claim result.sum(band => band.port.used + band.starboard.used) <= samples.size

  strongest = samples.max_by(sample => sample.wind_speed)?.wind_speed else 0
  var bands = List<Band>(), low = 0
  while low * knot <= strongest {
    invariant bands.sum(band => band.port.used + band.starboard.used)
      <= samples.count(sample => sample.wind_speed < low * 1000)

    band = band_of(samples, low, low + settings.band_width, settings.recipe)
    low = band.high
    if band.port.used + band.starboard.used > 0 { bands.push(band) }
  }

  bands
}

fn band_of(samples: [Sample], low: Int, high: Int, recipe: Recipe) -> Band {
  claim result.low == low and result.high == high
  claim result.port.rests_on(taken_in(samples, result, :port), recipe.min_samples)
  claim result.starboard.rests_on(taken_in(samples, result, :starboard), recipe.min_samples)
  claim result.port.used + result.starboard.used
    <= samples.count(sample => low * 1000 <= sample.wind_speed < high * 1000)

  Band {
    low,
    high,
    port: Curve.fit(select(samples, low, high, :port), recipe),
    starboard: Curve.fit(select(samples, low, high, :starboard), recipe),
  }
}

fn select(samples: [Sample], low: Int, high: Int, side: Side) -> List<Sample> {
  samples.filter(sample => sample.side == side and low * knot <= sample.wind_speed < high * knot)
}
