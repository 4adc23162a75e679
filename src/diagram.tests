import random
import ./best { Goal, best_angle }
import ./curve { Percentile, Recipe }
import ./polar { Band, BandWidth }
import ./sailing { Truth, logbook_of }
import ./sheet { Sheet }
import ./target_winds { TargetWinds }
import ./units { Side, knots }
import ./wind { LoggedSpeed, VaneAngle }

data Leg { boat_speed: LoggedSpeed, apparent_speed: LoggedSpeed, apparent_angle: VaneAngle }

test "any steady legs at all give a picture with only real numbers in it" (
  legs: List<Leg>,
  band_width: BandWidth,
  percentile: Percentile,
) {
  var log = "time,bsp,aws,awa\n"
  for number, leg in legs.first_items(4) {
    cells = "{leg.boat_speed}e-3,{leg.apparent_speed}e-3,{leg.apparent_angle}e-2"
    for second in 0..=25 by 5 { log.add("{number * 100 + second},{cells}\n") }
  }

  logbook = logbook_of(log)
  windless = 6 * legs.first_items(4).count(leg => leg.apparent_speed == 0)
  expect logbook.rejected.count(:no_wind) == windless
  expect logbook.readings.size == logbook.rows - windless

  settings = Settings {
    grouping: :bands(band_width),
    recipe: Recipe { min_samples: 1, percentile },
  }

  polar = Polar.of(logbook, settings)
  if polar.bands.is_empty() { return }

  picture = diagram(polar, settings, "Polar").lower_ascii()
  expect not picture.contains("nan") and not picture.contains("inf")
}

// A stretch of steady sailing that leaves exactly `samples` samples. The angle is negative to port.
data Run { wind: Int, angle: Int, knots: F64, samples: Int }

// Fans of runs in a few winds, so that there are several bands, gaps, dots and thin sectors.
fn outing(seed: Int) -> List<Run> {
  var rng = random.new(seed), runs = List<Run>()
  top_speed = 2.0 + 30.0 * rng.float().powi(2)
  for _ in 0..8 {
    (wind, sign, first) = (5 + 6 * rng.below(3), 1 - 2 * rng.below(2), 25 + rng.below(150))
    for angle in first..min(first + rng.below(70), 180) by 4 {
      knots = top_speed * (0.7 + 0.3 * rng.float())
      runs.push(Run { wind, angle: sign * angle, knots, samples: 2 + rng.below(4) })
    }
  }

  runs
}

// The wind is half a knot above the run's, so that rounding can't move it to another band.
fn unrounded_log(runs: [Run]) -> Text {
  var log = "time,bsp,aws,awa\n"
  for number, run in runs {
    truth = Truth { boat: run.knots, wind: F64(run.wind) + 0.5, angle: F64(run.angle) }
    (speed, angle) = truth.apparent_wind()
    cells = "{run.knots},{speed},{angle}"
    for row in 0..run.samples + 4 { log.add("{number * 100 + row * 5},{cells}\n") }
  }

  log
}

fn signed(side: Side, angle: Int) -> Int {
  if side == :port { -angle } else { angle }
}

// The unbroken runs of the angles that pass a test.
fn spans(has: fn(Int) -> Bool) -> List<List<Int>> {
  var found = List<List<Int>>()
  for angle in 0..=180 {
    if not has(angle) { continue }
    if not has(angle - 1) { found.push([]) }
    found[found.size - 1].push(angle)
  }

  found
}

fn name_of(band: Band) -> Text {
  if band.wind is none { "{band.low}–{band.high} kn" } else { "{band.low + 1} kn" }
}

fn expect_curve(sheet: Sheet, band: Band, side: Side) {
  (curve, group) = (band.curves.on(side), "{name_of(band)}, {side.name} tack")
  lines = sheet.find(group, "polyline")
  expected = spans(angle => curve.speed_at(angle) is not none)
  expect lines.map(line => line.points().size) == expected.map(span => span.size)
  for number, line in lines {
    expect line.get("stroke") == sheet.legend_color(band.title())
    for at, point in line.points() {
      angle = expected[number][at]
      expect curve.speed_at(angle) is some(speed)
        and sheet.shows(point, signed(side, angle), knots(speed))
    }
  }

  dots = sheet.find(group, "circle")
  expect dots.size == curve.marks.size
  for at, mark in curve.marks {
    expect sheet.shows(dots[at].center(), signed(side, mark.angle), knots(mark.speed))
  }
}

// Returns the cells that the table should have for it.
fn expect_best(sheet: Sheet, band: Band, side: Side, goal: Goal) -> List<Text> {
  group = "{name_of(band)}, {side.name} tack, best {goal.name}"
  found = sheet.elements.filter(element => element.group.starts_with(group))
  best = best_angle(band.curves.on(side), goal) else {
    expect found.is_empty()
    return ["–", "–", "–"]
  }

  color = sheet.legend_color(band.title())
  expect found.filter(element => element.tag == "text").map(text => text.words) == ["{best.angle}°"]
  [dot] = found.filter(element => element.tag == "circle") else panic("a best angle has one dot")
  expect sheet.shows(dot.center(), signed(side, best.angle), knots(best.speed))
  expect dot.get("fill") == if best.is_at_edge { "#ffffff" } else { color }
  expect found[0].points()[0] == dot.center() and found[0].get("stroke") == color

  star = if best.is_at_edge { "*" } else { "" }
  ["{star}{best.angle}°", knots(best.speed).to_fixed(2), knots(best.vmg()).to_fixed(2)]
}

fn lead(band: Band, angle: Int) -> F64? {
  knots(try band.curves.starboard.speed_at(angle)) - knots(try band.curves.port.speed_at(angle))
}

fn expect_leads(sheet: Sheet, band: Band) {
  lines = sheet.lead_lines(sheet.legend_color(band.title()))
  expect lines.map(line => line.map(((angle, _)) => nearest(angle)))
    == spans(angle => lead(band, angle) is not none)
  for (angle, drawn) in lines.flat_map(line => line) {
    expect lead(band, nearest(angle)) is some(real) and (drawn - real).abs() < 0.02
  }
}

type Narrow = Int where 1 <= it <= 12
type Few = Int where 1 <= it <= 5

test "the picture shows each curve, best angle and lead, and no others" (
  seed: Int,
  band_width: Narrow,
  min_samples: Few,
  percentile: Percentile,
) {
  expect_picture(outing(seed), Settings {
    grouping: :bands(band_width),
    recipe: Recipe { min_samples, percentile },
  })
}

test "a picture of target winds shows each curve, best angle and lead, and no others" (
  seed: Int,
  min_samples: Few,
  percentile: Percentile,
) {
  winds = TargetWinds.read("5,12,17") else panic("the winds are valid")
  expect_picture(outing(seed), Settings {
    grouping: :winds(winds),
    recipe: Recipe { min_samples, percentile },
  })
}

fn expect_picture(runs: [Run], settings: Settings) {
  polar = Polar.of(logbook_of(unrounded_log(runs)), settings)
  if polar.bands.is_empty() { return }

  sheet = Sheet.read(diagram(polar, settings, "Polar"))
  var table = List<Text>()
  for band in polar.bands {
    table.push(band.title())
    for side in Side.all {
      expect_curve(sheet, band, side)
      table.push(side.title)
      for goal in Goal.all { table.append(expect_best(sheet, band, side, goal)) }
    }

    expect_leads(sheet, band)
  }

  expect sheet.words_after("Best angles")[8..8 + table.size] == table
  expect sheet.elements.all(element => {
    element.group == "" or polar.bands.any(band => element.group.starts_with(band.title()))
  })
}

// This goes by what was sailed, and not by what the analysis made of it.
test "nothing is drawn where too little was sailed, or faster than the boat went" (
  seed: Int,
  min_samples: Few,
) {
  runs = outing(seed)
  settings = Settings { recipe: Recipe { min_samples } }
  polar = Polar.of(logbook_of(unrounded_log(runs)), settings)
  if polar.bands.is_empty() { return }

  sheet = Sheet.read(diagram(polar, settings, "Polar"))
  for element in sheet.elements {
    low = element.group.cut_text("–").0.to_int() else continue
    is_curve = element.tag == "polyline" and element.group.ends_with("tack")
    if not is_curve and element.tag != "circle" { continue }

    for (x, y) in if is_curve { element.points() } else { [element.center()] } {
      (right, up) = (x - sheet.center.0, sheet.center.1 - y)
      sector = 5 * nearest(right.atan2(up).to_degrees() / 5.0)
      in_band = runs.filter(run => low <= run.wind < low + 4 and (run.angle < 0) == (right < 0.0))
      expect in_band.filter(run => (run.angle - sector).abs() <= 2).sum(run => run.samples)
        >= min_samples
      expect in_band.any(run => {
        (run.angle - sector).abs() <= 7
          and right.hypot(up) < run.knots / sheet.knots_per_pixel + 0.2
      })
    }
  }
}
