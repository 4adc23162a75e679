// The results as tables of words and numbers.
import unicode
import ./best { Goal, best_angle }
import ./curve_pair { CurvePair }
import ./polar { Polar }
import ./sampling { Account }
import ./sides { PointOfSail, mean_lead, mean_wind }
import ./units { Side, knots }

pub const not_measured = "–"
pub const edge_note = "at the edge of the data, so a better angle may lie beyond it"

// The angle, the speed and the VMG.
pub fn best_cells(curves: CurvePair, side: Side, goal: Goal) -> List<Text> {
  best = best_angle(curves.on(side), goal) else return [not_measured, not_measured, not_measured]
  edge = if best.is_at_edge { "*" } else { "" }
  ["{edge}{best.angle}°", knots(best.speed).to_fixed(2), knots(best.vmg()).to_fixed(2)]
}

pub fn side_headings() -> List<Text> {
  PointOfSail.all.map(point => copy point.title) + ["Mean wind, P / S"]
}

// Starboard's lead on each point of sail, and then the mean wind on each side.
pub fn side_cells(curves: CurvePair) -> List<Text> {
  leads = PointOfSail.all.map(
    point => mean_lead(curves, point).map(lead => signed(lead)) else not_measured
  )
  winds = Side.all.map(
    side => mean_wind(curves, side).map(wind => knots(wind).to_fixed(1)) else not_measured
  )
  leads + [winds.join(" / ")]
}

fn signed(speed: Int) -> Text {
  digits = knots(speed.abs()).to_fixed(2)
  if digits == "0.00" { digits } else if speed < 0 { "−{digits}" } else { "+{digits}" }
}

pub data Share { label: Text, rows: Size }

// The first share is the rows that were used.
pub fn shares_of(account: Account) -> List<Share> {
  claim result.sum(share => share.rows) == account.rows

  var shares: List<Share> = [Share { label: "used", rows: account.used }]
  for (reason, rows) in account.rejected.by_reason() {
    shares.push(Share { label: reason.label, rows })
  }

  shares
}

pub fn report(polar: Polar) -> Text {
  if polar.groups.is_empty() { return account_table(polar.account) }

  [best_table(polar), side_table(polar), account_table(polar.account)].join("\n")
}

fn best_table(polar: Polar) -> Text {
  var rows: List<List<Text>> = [
    ["Wind", "Tack", "Upwind", "Speed", "VMG", "Downwind", "Speed", "VMG"],
  ]
  for group in polar.groups {
    for side in Side.all {
      names: List<Text> = [group.title, side.title]
      rows.push(names + Goal.all.flat_map(goal => best_cells(group.curves, side, goal)))
    }
  }

  table = tabulate(rows, 2)
  note = if table.contains("*") { "* {edge_note}\n" } else { "" }
  "Best angles to the true wind, with speeds in knots\n{table}{note}"
}

fn side_table(polar: Polar) -> Text {
  var rows: List<List<Text>> = [["Wind"] + side_headings()]
  for group in polar.groups { rows.push([group.title] + side_cells(group.curves)) }
  "Starboard minus port, in knots\n{tabulate(rows, 1)}"
}

pub fn account_table(account: Account) -> Text {
  var rows = List<List<Text>>()
  for share in shares_of(account) { rows.push([share.label, share.rows.with_commas()]) }
  rows.push(["total", account.rows.with_commas()])
  "Log rows\n{tabulate(rows, 1)}"
}

// The first columns hold words, and the others hold numbers.
pub fn tabulate(rows: [List<Text>], word_columns: Int) -> Text {
  alignments = List.filled_by(rows[0].size, column => {
    if column < word_columns { unicode.Align.left } else { unicode.Align.right }
  })

  unicode.format_table(rows, alignments)
}

test "a lead that rounds to nothing has no sign" {
  expect [-4, 4, -126, 126].map(lead => signed(lead)) == ["0.00", "0.00", "−0.13", "+0.13"]
}
