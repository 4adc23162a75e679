// Samples and curves for other modules' tests.
import ./curve { Curve, Recipe }
import ./curve_pair { CurvePair }
import ./steady { Sample }
import ./target_curves { TargetCurves }
import ./target_winds { TargetWind, TargetWinds }
import ./units { Angle, Side, Speed }

pub fn sample_at(angle: Angle, boat_speed: Speed) -> Sample {
  Sample { side: :starboard, angle, boat_speed, wind_speed: 10_000 }
}

pub fn sample_in(wind_speed: Speed, side: Side) -> Sample {
  Sample { side, angle: 90, boat_speed: 6000, wind_speed }
}

// A sample at every fifth degree of each range, which is enough for a curve.
pub fn curve_over(ranges: [(Angle, Angle)], speed_at: fn(Int) -> Int) -> Curve {
  var samples = List<Sample>()
  for (first, last) in ranges {
    for angle in first..=last by 5 { samples.push(sample_at(angle, speed_at(angle))) }
  }

  Curve.fit(samples, Recipe { min_samples: 1 })
}

pub fn winds_of(text: Str) -> TargetWinds {
  TargetWinds.read(text) else panic("the winds are valid")
}

pub fn curves_in(wind: TargetWind, take port: Curve, take starboard: Curve) -> TargetCurves {
  TargetCurves { wind, curves: CurvePair { port, starboard } }
}

// Generated samples are bunched in a few sectors, so that neighbors meet and gaps are narrow.
pub type Start = Int where 0 <= it <= 150
pub type Offset = Int where 0 <= it <= 30

pub fn bunched(start: Start, points: [(Offset, Speed)]) -> List<Sample> {
  points.map(((offset, speed)) => sample_at(start + offset, speed))
}
