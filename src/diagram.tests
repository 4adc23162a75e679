import random
import ./bands { BandWidth, fit_bands }
import ./best { Goal, best_angle }
import ./curve { Percentile, Recipe }
import ./polar { Grouping, TargetPolar, WindGroup }
import ./sailing { Truth, logbook_of }
import ./samples { winds_of }
import ./sampling { Sampling }
import ./sheet { Sheet }
import ./units { Side, knots }
import ./wind { LoggedSpeed, VaneAngle }

data Leg { boat_speed: LoggedSpeed, apparent_speed: LoggedSpeed, apparent_angle: VaneAngle }

test "any steady legs at all give a picture with only real numbers in it" (
  legs: List<Leg>,
  band_width: BandWidth,
  percentile: Percentile,
) {
  var log = "time,bsp,aws,awa\n"
  for number, leg in legs.first_items(4) {
    cells = "{leg.boat_speed}e-3,{leg.apparent_speed}e-3,{leg.apparent_angle}e-2"
    for second in 0..=25 by 5 { log.add("{number * 100 + second},{cells}\n") }
  }

  logbook = logbook_of(log)
  windless = 6 * legs.first_items(4).count(leg => leg.apparent_speed == 0)
  expect logbook.rejected.count(:no_wind) == windless
  expect logbook.readings.size == logbook.rows - windless

  settings = Settings { recipe: Recipe { min_samples: 1, percentile } }
  polar = Polar.of(logbook, :bands(band_width), settings)
  if polar.groups.is_empty() { return }

  picture = diagram(polar, settings, "Polar").lower_ascii()
  expect not picture.contains("nan") and not picture.contains("inf")
}

// A leg of steady sailing that leaves exactly `samples` samples. The angle is negative to port.
data Run { wind: Int, angle: Int, knots: F64, samples: Int }

// Fans of runs in a few winds, so that there are several bands, gaps, dots and thin sectors.
fn outing(seed: Int) -> List<Run> {
  var rng = random.new(seed), runs = List<Run>()
  top_speed = 2.0 + 30.0 * rng.float().powi(2)
  for _ in 0..8 {
    (wind, sign, first) = (5 + 6 * rng.below(3), 1 - 2 * rng.below(2), 25 + rng.below(150))
    for angle in first..min(first + rng.below(70), 180) by 4 {
      knots = top_speed * (0.7 + 0.3 * rng.float())
      runs.push(Run { wind, angle: sign * angle, knots, samples: 2 + rng.below(4) })
    }
  }

  runs
}

// The wind is half a knot above the run's, so that rounding can't move it to another band.
fn unrounded_log(runs: [Run]) -> Text {
  var log = "time,bsp,aws,awa\n"
  for number, run in runs {
    truth = Truth { boat: run.knots, wind: F64(run.wind) + 0.5, angle: F64(run.angle) }
    (speed, angle) = truth.apparent_wind()
    cells = "{run.knots},{speed},{angle}"
    for row in 0..run.samples + 4 { log.add("{number * 100 + row * 5},{cells}\n") }
  }

  log
}

fn signed(side: Side, angle: Int) -> Int {
  if side == :port { -angle } else { angle }
}

// The unbroken runs of the angles that pass a test.
fn spans(has: fn(Int) -> Bool) -> List<List<Int>> {
  var found = List<List<Int>>()
  for angle in 0..=180 {
    if not has(angle) { continue }
    if not has(angle - 1) { found.push([]) }
    found[found.size - 1].push(angle)
  }

  found
}

fn expect_curve(sheet: Sheet, group: WindGroup, side: Side) {
  (curve, title) = (group.curves.on(side), "{group.title}, {side.name} tack")
  lines = sheet.find(title, "polyline")
  expected = spans(angle => curve.speed_at(angle) is not none)
  expect lines.map(line => line.points().size) == expected.map(span => span.size)
  for number, line in lines {
    expect line.get("stroke") == sheet.legend_color(group.title)
    for at, point in line.points() {
      angle = expected[number][at]
      expect curve.speed_at(angle) is some(speed)
        and sheet.shows(point, signed(side, angle), knots(speed))
    }
  }

  dots = sheet.find(title, "circle")
  expect dots.size == curve.marks.size
  for at, mark in curve.marks {
    expect sheet.shows(dots[at].center(), signed(side, mark.angle), knots(mark.speed))
  }
}

// Returns the cells that the table should have for it.
fn expect_best(sheet: Sheet, group: WindGroup, side: Side, goal: Goal) -> List<Text> {
  title = "{group.title}, {side.name} tack, best {goal.name}"
  found = sheet.elements.filter(element => element.group.starts_with(title))
  best = best_angle(group.curves.on(side), goal) else {
    expect found.is_empty()
    return ["–", "–", "–"]
  }

  color = sheet.legend_color(group.title)
  expect found.filter(element => element.tag == "text").map(text => text.words) == ["{best.angle}°"]
  [dot] = found.filter(element => element.tag == "circle") else panic("a best angle has one dot")
  expect sheet.shows(dot.center(), signed(side, best.angle), knots(best.speed))
  expect dot.get("fill") == if best.is_at_edge { "#ffffff" } else { color }
  expect found[0].points()[0] == dot.center() and found[0].get("stroke") == color

  star = if best.is_at_edge { "*" } else { "" }
  ["{star}{best.angle}°", knots(best.speed).to_fixed(2), knots(best.vmg()).to_fixed(2)]
}

fn lead(group: WindGroup, angle: Int) -> F64? {
  knots(try group.curves.starboard.speed_at(angle)) - knots(try group.curves.port.speed_at(angle))
}

fn expect_leads(sheet: Sheet, group: WindGroup) {
  lines = sheet.lead_lines(sheet.legend_color(group.title))
  expect lines.map(line => line.map(((angle, _)) => nearest(angle)))
    == spans(angle => lead(group, angle) is not none)
  for (angle, drawn) in lines.flat_map(line => line) {
    expect lead(group, nearest(angle)) is some(real) and (drawn - real).abs() < 0.02
  }
}

type Narrow = Int where 1 <= it <= 12
type Few = Int where 1 <= it <= 5

test "the picture shows each curve, best angle and lead, and no others" (
  seed: Int,
  band_width: Narrow,
  min_samples: Few,
  percentile: Percentile,
) {
  logbook = logbook_of(unrounded_log(outing(seed)))
  settings = Settings { recipe: Recipe { min_samples, percentile } }
  bands = fit_bands(Sampling.of(logbook, settings.tolerance).samples, band_width, settings.recipe)
  expected =
    bands.map(band => WindGroup { title: "{band.low}–{band.high} kn", curves: band.curves })
  expect_picture(Polar.of(logbook, :bands(band_width), settings), settings, expected)
}

test "a picture of target winds shows each curve, best angle and lead, and no others" (
  seed: Int,
  min_samples: Few,
  percentile: Percentile,
) {
  (logbook, winds) = (logbook_of(unrounded_log(outing(seed))), winds_of("5,12,17"))
  settings = Settings { recipe: Recipe { min_samples, percentile } }
  measured = TargetPolar.of(logbook, winds, settings).winds
  expected = measured.map(fitted => WindGroup { title: "{fitted.wind} kn", curves: fitted.curves })
  expect_picture(Polar.of(logbook, :winds(winds), settings), settings, expected)
}

fn expect_picture(polar: Polar, settings: Settings, expected: [WindGroup]) {
  if expected.is_empty() { return }

  sheet = Sheet.read(diagram(polar, settings, "Polar"))
  var table = List<Text>()
  for group in expected {
    table.push(group.title)
    for side in Side.all {
      expect_curve(sheet, group, side)
      table.push(side.title)
      for goal in Goal.all { table.append(expect_best(sheet, group, side, goal)) }
    }

    expect_leads(sheet, group)
  }

  expect sheet.words_after("Best angles")[8..8 + table.size] == table
  expect sheet.elements.all(element => {
    element.group == "" or expected.any(group => element.group.starts_with(group.title))
  })
}

// This goes by what was sailed, and not by what the analysis made of it.
test "nothing is drawn where too little was sailed, or faster than the boat went" (
  seed: Int,
  min_samples: Few,
) {
  runs = outing(seed)
  settings = Settings { recipe: Recipe { min_samples } }
  polar = Polar.of(logbook_of(unrounded_log(runs)), :bands(4), settings)
  if polar.groups.is_empty() { return }

  sheet = Sheet.read(diagram(polar, settings, "Polar"))
  for element in sheet.elements {
    low = element.group.cut_text("–").0.to_int() else continue
    is_curve = element.tag == "polyline" and element.group.ends_with("tack")
    if not is_curve and element.tag != "circle" { continue }

    for (x, y) in if is_curve { element.points() } else { [element.center()] } {
      (right, up) = (x - sheet.center.0, sheet.center.1 - y)
      sector = 5 * nearest(right.atan2(up).to_degrees() / 5.0)
      in_band = runs.filter(run => low <= run.wind < low + 4 and (run.angle < 0) == (right < 0.0))
      expect in_band.filter(run => (run.angle - sector).abs() <= 2).sum(run => run.samples)
        >= min_samples
      expect in_band.any(run => {
        (run.angle - sector).abs() <= 7
          and right.hypot(up) < run.knots / sheet.knots_per_pixel + 0.2
      })
    }
  }
}
