// The true winds that targets are stated for, and what a sample says about each.
import ./steady { Sample }
import ./units { knot }

// In knots.
pub type TargetWind = Int where 2 <= it <= 60

// They're far enough apart that no sample is near two of them.
pub type TargetWinds { pub readonly knots: List<TargetWind> }
  claim every at in 1..@knots.size { @knots[at - 1] + 2 <= @knots[at] }

// Every even wind from 4 to 30.
pub fn TargetWinds.usual() -> TargetWinds {
  TargetWinds { knots: List.filled_by(14, step => 4 + 2 * step) }
}

TargetWinds is Shown {
  fn text(self) -> Text { @knots.map(wind => "{wind}").join(",") }
}

pub TargetWinds is FromText {
  misfit = "must be whole knots from 2 to 60, each at least 2 above the last, as in 6,8,10"

  fn read(text: Str) -> TargetWinds? {
    var knots = List<TargetWind>()
    for digits in text.split(',') {
      wind = try TargetWind.of(try digits.parse_digits(10))
      if knots.last() is some(last) and wind < last + 2 { return none }
      knots.push(wind)
    }

    TargetWinds { knots }
  }
}

pub fn is_near(sample: Sample, wind: TargetWind) -> Bool {
  (wind - 1) * knot <= sample.wind_speed < (wind + 1) * knot
}

// The samples that belong to a wind, each with the speed that it vouches for in that wind.
pub spec fn stated_for(samples: [Sample], wind: TargetWind) -> [Sample] {
  samples
    .filter(sample => -1000 <= sample.wind_speed - wind * 1000 < 1000)
    .map(sample => restated(sample, wind))
}

pub spec fn restated(sample: Sample, wind: TargetWind) -> Sample {
  claim result.boat_speed <= sample.boat_speed
  claim result.boat_speed * sample.wind_speed <= sample.boat_speed * (wind * 1000)

  if sample.wind_speed > wind * 1000 {
    Sample { ..sample, boat_speed: sample.boat_speed * (wind * 1000) / sample.wind_speed }
  } else {
    sample
  }
}

pub fn samples_for(samples: [Sample], wind: TargetWind) -> List<Sample> {
  claim result == stated_for(samples, wind)

  samples.filter(sample => is_near(sample, wind)).map(sample => scaled_down(sample, wind))
}

// A speed from a lighter wind isn't scaled up, since the boat might have gone no faster in more.
fn scaled_down(sample: Sample, wind: TargetWind) -> Sample {
  if sample.wind_speed <= wind * knot { return sample }

  Sample { ..sample, boat_speed: sample.boat_speed * (wind * knot) / sample.wind_speed }
}
