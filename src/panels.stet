// The column beside the grid: the best angles, the comparison of the sides and the account of rows.
import markup
import ./best { Goal }
import ./lead_chart { lead_chart, plot_height }
import ./polar { WindGroup, Polar }
import ./report { best_cells, shares_of, side_cells, side_headings }
import ./sampling { Account }
import ./svg { Pen, Point }
import ./units { Side }

const left = 1000.0
const width = 500.0
const row_height = 21.0

const cell = Pen { size: 13 }
const caption = Pen { size: 12, color: svg.muted }

// Content is added from the top down. `y` is the middle of the next row.
pub type Column { pub readonly shapes: List<Html>, pub readonly y: F64 }

pub fn Column.of(polar: Polar) -> Column {
  var column = Column { shapes: [], y: 104.0 }
  column.add_best_angles(polar.groups)
  column.add_sides(polar.groups)
  column.add_account(polar.account)
  column
}

// Here and below, `x` is measured from the column's left edge.
fn Column.write(edit self, x: F64, words: Str, pen: Pen) {
  @shapes.push(svg.text(Point { x: left + x, y: @y }, words, pen))
}

fn Column.add_heading(edit self, words: Str) {
  @y += 30.0
  @write(0.0, words, Pen { size: 17, is_bold: true })
  @add_rule(@y + 15.0, svg.ink)
  @y += 30.0
}

fn Column.add_rule(edit self, y: F64, color: Str) {
  @shapes.push(svg.line([Point { x: left, y }, Point { x: left + width, y }], color, 1.0))
}

// Writes each cell so that it ends at its edge, and moves to the next row.
fn Column.add_row(edit self, edges: [F64], cells: [Text], pen: Pen) {
  require edges.size == cells.size

  for at, words in cells { @write(edges[at], words, Pen { ..pen, anchor: :end }) }
  @y += row_height
}

// This is also the legend for the curves.
fn Column.write_band(edit self, group: WindGroup, color: Str) {
  @shapes.push(
    svg.line([Point { x: left + 2.0, y: @y }, Point { x: left + 18.0, y: @y }], color, 4.0)
  )
  @write(27.0, group.title, Pen { ..cell, is_bold: true })
}

fn Column.add_best_angles(edit self, groups: [WindGroup]) {
  edges = [230.0, 280.0, 325.0, 405.0, 455.0, width]
  @add_heading("Best angles")
  @write(0.0, "True wind", caption)
  @write(112.0, "Tack", caption)
  @add_row(edges, ["Upwind", "Speed", "VMG", "Downwind", "Speed", "VMG"], caption)
  for index, group in groups {
    @add_rule(@y - row_height / 2.0, svg.rule)
    @write_band(group, svg.wind_color(index, groups.size))
    for side in Side.all {
      @write(112.0, side.title, cell)
      @add_row(edges, Goal.all.flat_map(goal => best_cells(group.curves, side, goal)), cell)
    }
  }

  @write(0.0, "Speeds are in knots. VMG is the progress straight upwind or downwind.", caption)
}

fn Column.add_sides(edit self, groups: [WindGroup]) {
  edges = [200.0, 280.0, 360.0, width]
  @y += 8.0
  @add_heading("Starboard minus port, in knots")
  @shapes.extend(lead_chart(groups, Point { x: left, y: @y }, width))
  @y += plot_height + 38.0
  @write(0.0, "True wind", caption)
  @add_row(edges, side_headings(), caption)
  @add_rule(@y - row_height / 2.0, svg.rule)
  for index, group in groups {
    @write_band(group, svg.wind_color(index, groups.size))
    @add_row(edges, side_cells(group.curves), cell)
  }

  @y -= 10.0
}

fn Column.add_account(edit self, account: Account) {
  @add_heading("Log rows: {account.rows.with_commas()}")
  for index, share in shares_of(account) {
    is_used = index == 0
    pen = Pen { ..cell, is_bold: is_used }
    length = 210.0 * F64(share.rows) / F64(account.rows)
    color = if is_used { svg.ink } else { "#a9b6c2" }
    @shapes.push(svg.box(Point { x: left + 290.0, y: @y - 5.0 }, max(length, 1.0), 10.0, color))
    @write(0.0, share.label, pen)
    @add_row([280.0], [share.rows.with_commas()], pen)
  }
}
