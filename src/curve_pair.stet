// The boat's two curves in one strength of wind.
import ./curve { Curve, Recipe, support }
import ./steady { Sample }
import ./units { Side, knot }

pub data CurvePair { port: Curve, starboard: Curve }

pub fn CurvePair.on(self, side: Side) -> read Curve {
  match side {
    :port => @port
    :starboard => @starboard
  }
}

// The samples behind both curves.
pub fn CurvePair.used(self) -> Int { @port.used + @starboard.used }

// The curves for true winds from `low` knots up to, but not including, `high`.
pub fn CurvePair.fit(samples: [Sample], low: Int, high: Int, recipe: Recipe) -> CurvePair {
  claim result.is_drawn_from(samples, low, high, recipe)
  claim if is_measured(samples, low, high, recipe.min_samples) { result.used() > 0 }
  claim result.used() <= samples.count(sample => low * 1000 <= sample.wind_speed < high * 1000)

  CurvePair {
    port: Curve.fit(select(samples, low, high, :port), recipe),
    starboard: Curve.fit(select(samples, low, high, :starboard), recipe),
  }
}

fn select(samples: [Sample], low: Int, high: Int, side: Side) -> List<Sample> {
  samples.filter(sample => sample.side == side and low * knot <= sample.wind_speed < high * knot)
}

// A curve can't borrow samples from another range of wind, or from the other side.
pub spec fn taken_in(samples: [Sample], low: Int, high: Int, side: Side) -> [Sample] {
  samples.filter(sample => sample.side == side and low * 1000 <= sample.wind_speed < high * 1000)
}

pub spec fn CurvePair.is_drawn_from(
  self,
  samples: [Sample],
  low: Int,
  high: Int,
  recipe: Recipe,
) -> Bool {
  @port.is_drawn_from(taken_in(samples, low, high, :port), recipe)
    and @starboard.is_drawn_from(taken_in(samples, low, high, :starboard), recipe)
}

// Whether any sector in this range of wind has enough samples, on either side.
pub spec fn is_measured(samples: [Sample], low: Int, high: Int, min_samples: Int) -> Bool {
  opaque

  (port, starboard) =
    (taken_in(samples, low, high, :port), taken_in(samples, low, high, :starboard))
  port.count(sample => support(port, sample.angle) >= min_samples) > 0
    or starboard.count(sample => support(starboard, sample.angle) >= min_samples) > 0
}
