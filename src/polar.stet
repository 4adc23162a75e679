// The whole analysis: from a logbook to two curves for each band or target wind, with every row
// accounted for.
import ./bands { BandWidth, are_the_measured_bands, fit_bands }
import ./curve { Percentile, Recipe, SampleCount }
import ./curve_pair { CurvePair }
import ./logbook { Logbook }
import ./sampling { Account, Sampling }
import ./steady { Tolerance, usual_tolerance }
import ./target_curves { TargetCurves, are_the_measured_targets, fit_target_winds }
import ./target_winds { TargetWinds, is_near }

pub data Settings { tolerance: Tolerance = usual_tolerance, recipe: Recipe = Recipe {} }

pub fn Settings.new(
  min_samples: SampleCount,
  percentile: Percentile,
  tolerance: Tolerance,
) -> Settings {
  Settings { tolerance, recipe: Recipe { min_samples, percentile } }
}

pub type Grouping = bands(BandWidth) | winds(TargetWinds)

// All that the diagram and the report need to know of a band or a target wind.
pub data WindGroup { title: Text, curves: CurvePair }

// What's drawn and reported. It goes from light wind to strong, without the winds that have no
// curve.
pub type Polar { pub readonly groups: List<WindGroup>, pub readonly account: Account }
  claim @account.used == @groups.sum(group => group.curves.used())

pub fn Polar.of(logbook: Logbook, grouping: Grouping, settings: Settings) -> Polar {
  claim result.account.rows == logbook.rows

  // So the claims below hold for what's drawn, and `draw --winds` has the curves that `targets`
  // does.
  claim match grouping {
    :bands(width) =>
      last Polar.in_bands(logbook, width, settings) returned made and identical(result, made)
    :winds(winds) => last TargetPolar.of(logbook, winds, settings) returned made
      and identical(result, made.with_titles())
  }

  match grouping {
    :bands(width) => Polar.in_bands(logbook, width, settings)
    :winds(winds) => TargetPolar.of(logbook, winds, settings).with_titles()
  }
}

fn Polar.in_bands(logbook: Logbook, width: BandWidth, settings: Settings) -> Polar {
  claim result.account.rows == logbook.rows
  claim any Sampling.of(given, tolerance) returned sampling {
    identical(given, logbook) and tolerance == settings.tolerance and any fit_bands returned bands {
      are_the_measured_bands(bands, sampling.samples, width, settings.recipe)
        and result.groups
          == bands.map(band => WindGroup { title: band.title(), curves: band.curves })
    }
  }

  sampling = Sampling.of(logbook, settings.tolerance)
  bands = fit_bands(sampling.samples, width, settings.recipe)
  Polar {
    groups: bands.map(band => WindGroup { title: band.title(), curves: band.curves }),
    account: sampling.account(bands.sum(band => band.curves.used())),
  }
}

// What the targets are read from. Like a Polar, it has just the winds that have a curve.
pub type TargetPolar { pub readonly winds: List<TargetCurves>, pub readonly account: Account }
  claim @account.used == @winds.sum(fitted => fitted.curves.used())

pub fn TargetPolar.of(logbook: Logbook, winds: TargetWinds, settings: Settings) -> TargetPolar {
  claim result.account.rows == logbook.rows
  claim any Sampling.of(given, tolerance) returned sampling {
    identical(given, logbook)
      and tolerance == settings.tolerance
      and are_the_measured_targets(result.winds, sampling.samples, winds.knots, settings.recipe)
  }

  sampling = Sampling.of(logbook, settings.tolerance)
  measured = fit_target_winds(sampling.samples, winds, settings.recipe)
  off_target = sampling.samples.count(sample => not winds.knots.any(wind => is_near(sample, wind)))
  account = sampling.account(measured.sum(fitted => fitted.curves.used()), off_target)
  TargetPolar { winds: measured, account }
}

fn TargetPolar.with_titles(self) -> Polar {
  claim identical(result.account, @account)
  claim result.groups
    == @winds.map(fitted => WindGroup { title: fitted.title(), curves: fitted.curves })

  groups = @winds.map(fitted => WindGroup { title: fitted.title(), curves: fitted.curves })
  Polar { groups, account: @account }
}
