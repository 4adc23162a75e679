// The card that the crew takes aboard: the angles to steer, and the speeds to aim for.
import ./best { Goal, best_angle }
import ./figures { is_speed, is_target_angle, is_whole_number }
import ./polar { Band }
import ./report { best_cells, edge_note, not_measured, tabulate }
import ./targets { Targets, target_at }
import ./units { Angle, Side, knot, knots }
import ./wind { apparent_angle }

const title = "Targets by true wind, with speeds in knots"

const notes: List<Text> = ["* {edge_note}", "P, S: measured only on port, or only on starboard"]

const best_headings: List<Text> = [
  "Wind", "Tack", "Upwind", "AWA", "Speed", "VMG", "Downwind", "AWA", "Speed", "VMG",
]

pub fn card(targets: Targets) -> Text {
  "{title}\n{best_table(targets)}\n{target_table(targets)}\n{notes.join("\n")}\n"
}

fn best_table(targets: Targets) -> Text {
  var rows: List<List<Text>> = [best_headings]
  for band in targets.bands {
    for side in Side.all {
      names: List<Text> = [band.title(), side.title]
      rows.push(names + Goal.all.flat_map(goal => steering_cells(band, side, goal)))
    }
  }

  tabulate(rows, 2)
}

fn steering_cells(band: Band, side: Side, goal: Goal) -> List<Text> {
  var cells = best_cells(band, side, goal)
  cells.insert(1, angle_to_steer(band, side, goal).map(angle => "{angle}°") else not_measured)
  cells
}

fn angle_to_steer(band: Band, side: Side, goal: Goal) -> Int? {
  wind = band.wind else panic("a card is made from target winds")
  best = try best_angle(band.curve(side), goal)
  apparent_angle(wind * knot, best.angle, best.speed)
}

fn target_table(targets: Targets) -> Text {
  var rows: List<List<Text>> = [["Angle"] + targets.bands.map(band => band.title())]
  for angle in targets.angles {
    rows.push(["{angle}°"] + targets.bands.map(band => target_cell(band, angle)))
  }

  tabulate(rows, 1)
}

fn target_cell(band: Band, angle: Angle) -> Text {
  target = target_at(band, angle) else return not_measured
  speed = knots(target.speed).to_fixed(2)
  match target.only_side {
    some(:port) => "P {speed}"
    some(:starboard) => "S {speed}"
    none => speed
  }
}

pub fn is_card_title(line: [u8]) -> Bool { line == title.bytes }

// Whether a card could have a line of this form, however wide its columns are.
pub fn is_card_line(line: Str) -> Bool {
  words = line.words().list()
  match words {
    ["Angle", _, ..] => words[1..].chunks(2).all(cells => is_wind(cells))
    [_, _, "Port" | "Starboard", ..] => words.size == 11
      and is_wind(words[..2])
      and words[3..].chunks(4).all(cells => are_steering_cells(cells))
    [first, _, ..] if first.ends_with("°") =>
      is_target_angle(first.trim_suffix("°")) and are_target_cells(words[1..])
    else => {
      phrase = words.join(" ")
      phrase == title or phrase == best_headings.join(" ") or notes.has(phrase)
    }
  }
}

fn is_wind(words: [Str]) -> Bool { words is [number, "kn"] and is_whole_number(number) }

fn are_steering_cells(cells: [Str]) -> Bool {
  [angle, awa, speed, vmg] = cells else return false
  cells.all(cell => cell == not_measured)
    or (is_degrees(angle.trim_prefix("*"))
      and (is_degrees(awa) or awa == not_measured)
      and is_speed(speed)
      and is_speed(vmg))
}

fn are_target_cells(words: [Str]) -> Bool {
  for at, word in words {
    is_tack = word is "P" | "S" and words.get(at + 1) is some(next) and is_speed(next)
    if not (is_tack or is_speed(word) or word == not_measured) { return false }
  }

  true
}

fn is_degrees(word: Str) -> Bool {
  word.strip_suffix("°") is some(number) and is_whole_number(number)
}
