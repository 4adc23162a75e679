// The card that the crew takes aboard: the angles to steer, and the speeds to aim for.
// overwrite.stet recognizes an earlier card by the forms of its lines, so it has to follow any
// change to them.
import ./best { Goal, best_angle }
import ./report { best_cells, edge_note, not_measured, tabulate }
import ./target_curves { TargetCurves }
import ./targets { Targets, target_at }
import ./units { Angle, Side, knot, knots }
import ./wind { apparent_angle }

pub const title = "Targets by true wind, with speeds in knots"

pub const notes: List<Text> = ["* {edge_note}", "P, S: measured only on port, or only on starboard"]

pub const best_headings: List<Text> = [
  "Wind", "Tack", "Upwind", "AWA", "Speed", "VMG", "Downwind", "AWA", "Speed", "VMG",
]

pub fn card(targets: Targets) -> Text {
  "{title}\n{best_table(targets)}\n{target_table(targets)}\n{notes.join("\n")}\n"
}

fn best_table(targets: Targets) -> Text {
  var rows: List<List<Text>> = [best_headings]
  for fitted in targets.winds {
    for side in Side.all {
      names: List<Text> = [fitted.title(), side.title]
      rows.push(names + Goal.all.flat_map(goal => steering_cells(fitted, side, goal)))
    }
  }

  tabulate(rows, 2)
}

fn steering_cells(fitted: TargetCurves, side: Side, goal: Goal) -> List<Text> {
  var cells = best_cells(fitted.curves, side, goal)
  cells.insert(1, angle_to_steer(fitted, side, goal).map(angle => "{angle}°") else not_measured)
  cells
}

fn angle_to_steer(fitted: TargetCurves, side: Side, goal: Goal) -> Int? {
  best = try best_angle(fitted.curves.on(side), goal)
  apparent_angle(fitted.wind * knot, best.angle, best.speed)
}

fn target_table(targets: Targets) -> Text {
  var rows: List<List<Text>> = [["Angle"] + targets.winds.map(fitted => fitted.title())]
  for angle in targets.angles {
    rows.push(["{angle}°"] + targets.winds.map(fitted => target_cell(fitted, angle)))
  }

  tabulate(rows, 1)
}

fn target_cell(fitted: TargetCurves, angle: Angle) -> Text {
  target = target_at(fitted.curves, angle) else return not_measured
  speed = knots(target.speed).to_fixed(2)
  match target.only_side {
    some(:port) => "P {speed}"
    some(:starboard) => "S {speed}"
    none => speed
  }
}
