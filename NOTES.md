# Notes

## Open questions
SPEC.md is a short brief, so these were decided without the owner.

- **What gives way if an even change across a sharp one would break the limits on a curve's speed?** The evenness does. A side can be smoothed to above or below its last mark, and the line from there is then cut off at the limits. A sector beyond a second sharp change doesn't count toward those limits, or it would break rule 14.
- **What if a log with no line break at its end is joined to another?** Its last row and the next header are then one line, which begins a new log, as the ticket says. That log has lost the name of its first column, so it's refused, or its rows are malformed. This falls short of rule 15, but nothing says where to cut such a line.

## Rules that must always hold
1. A curve is never drawn through angles with too few steady samples.
2. A best angle is marked only within the measured part of a curve, and no other upwind (or downwind) angle on that curve makes faster progress.
3. Every log row is counted once, as used or as rejected for a named reason.
4. A curve never promises more speed than the boat has shown.
5. Turns, the time it takes to settle after them, rows that are turning slowly, spikes and unsettled stretches never shape a curve.
6. The two sides are compared only at angles that were measured on both.
7. No command overwrites a log.
8. No dated instant is kept twice, however the logs overlap.
9. A speed whose name is labeled with another unit is never read as knots, and nor is one with `m/s`, `km/h` or `mph` in the first row under the header.
10. A target rests only on enough steady samples of one tack, or of each, within a knot of its wind, and never promises more speed than they showed.
11. The card, the polar file and `draw --winds` come from the same curves, and count every row once.
12. No speed or wind logged in a skipped stretch goes into a curve or a target.
13. A stretch that skips nothing is never accepted silently.
14. A speed on one side of a sharp change never shapes the curve beyond the first mark on its other side.
15. Logs that are joined give the same curves and targets as they do separately, or are refused likewise, if each header names at least two columns.
16. A row with no wind reading never goes into a curve or a target.

## Other rules
- Each line is one row, so a quoted cell can't hold a line break. A line with only spaces and tabs isn't a row. A row with more or fewer cells than the header is malformed, and so is one with a quoted cell that's never closed.
- A row is readable if its time and its three values can be read, even if they're impossible, and then it never begins another log. A line that names two columns before a quote that's never closed does begin one, which is refused.
- A column's name may be in any case, with spaces, hyphens or underscores. Where commas don't separate the cells, they may be decimal marks, in a clock time's seconds too.
- Spaces just inside a unit's brackets don't matter, and empty brackets are another unit. A speed that's only there in another unit is reported before any column that's missing.
- In the first row under a header, a unit counts only in the two columns that the speeds are read from. It refuses the log even if that row has too many or too few cells, the header says knots, or a later column has the same speed in knots. Any other row of units is rejected like any bad row.
- A speed below 0 or above 90 knots is impossible, and is taken for an instrument's error code.
- A row whose apparent wind speed is 0, to the nearest thousandth of a knot, has "no wind reading". That's tried just after "impossible value", so a missing or impossible angle comes first. In every other rule, the row counts as an impossible one.
- A row is a repeat if it has the time of the last row kept, or the time and all three values of any earlier row in any log.
- A row with a date is also a repeat if an earlier readable, possible row with a date, in any log, has the same instant, whatever its values. That earlier row needn't have been kept. Instants are compared to the microsecond.
- `--skip` takes only rows that are readable, possible and not repeats, so a stretch that has no others skips nothing, and is refused. If several skip nothing, the first is quoted. A skipped row still makes a later one a repeat.
- Skipped rows are still looked at when their neighbors are judged. So a turn, a change of speed or wind, or a real gap at a stretch's edge still costs the rows beside it.
- The ends of a stretch are read just as a log's times are. A comma in a number or in a clock time's seconds is a decimal mark, and a number of seconds without a date is rounded to the millisecond.
- Rows aren't sorted. A silence of over 5 seconds, or a clock that goes back, is a gap. The 15 seconds after a gap and the 5 before it are rejected, and so are those at the ends of a log, unless the next log carries straight on.
- A row is judged by comparing the average of the 5 seconds before it with that of the 5 seconds after. `--tolerance` scales these limits:
  - It's turning if the true wind angle differs by over 10°. So a sharp wind shift counts as a turn, and one slower than about 1.7° a second is left to the next rule. It's also turning, at any tolerance, if the wind crosses the bow, or crosses the stern and differs by over 10°. The 5 seconds before a turn and the 15 after are rejected too.
  - It's speeding up or slowing down if the boat's speed differs by over 0.3 knots and over 5%.
  - It's a gust or a lull if the true wind's speed differs by over 1.5 knots and over 15%.
  - It's a spike if the row itself is further from the average of the whole 10 seconds than three times any of those limits.
- A row is turning slowly if the average true wind angles of the 15 seconds before it and the 15 after differ by over 12°, scaled by `--tolerance`. Those averages stop at a gap. The seconds around such a row aren't rejected for it, as they are around a turn.
- A row is also rejected if the boat makes under 0.5 knots, the true wind is under 2 knots, or the wind is less than 25° off the bow.
- A row that passes those limits is still rejected, as amid unsettled sailing, unless most of the rows in its 10 seconds pass them too. Being head to wind doesn't count against a neighbor.
- A steady row stands for the averages of the steady rows in its 10 seconds, less any that are skipped, and not for its own values. Whether it's head to wind, and which sector it's in, go by those averages.
- A rejected row is counted under the first reason that applies, in the order that the report lists them. Steady rows in a sector with too few are rejected too.
- A wind band includes its lower limit and not its upper one. Speeds aren't adjusted for the wind within a band, so a good speed tends to belong to the top of it. Each side's mean wind is shown, since more wind would pass for a faster side. It's averaged over the angles that were measured on both.
- `--winds` takes only digits and commas, so a space, a sign or a decimal point exits with 2.
- A speed that's scaled down to its target wind, and the mean of two curves, are rounded down to a thousandth of a knot. Like every speed, they're printed to the nearest hundredth. The mean winds of `draw --winds` are those that blew.
- A dot or a short curve that misses every multiple of 5° gives no target, though it's drawn by `draw --winds` and its rows count as used.
- The card's AWA is `–` if there's no wind on board, as on a dead run at the wind's own speed.
- Sectors are centered on multiples of 5°. A sector's speed is placed at the median angle of the samples that reached it, and a curve ends there. A full sector with no full neighbor is a dot.
- Smoothing never takes a curve above the fastest good speed of a sector and the two beside it, or more than a tenth below the slowest.
- The best upwind angle is sought up to 70°, and the best downwind angle from 110°. One at either of those limits is hollow, and one at 180° isn't, unless it stands alone. A tie goes to the angle nearer the bow.
- In the comparison of the sides, beating is up to 60°, running is from 130°, and reaching is between them.
- If there's nothing to draw, the rows are still accounted for, and no file is written. If there's no target, the account is followed by "polar: no target has enough steady samples".
- `draw --out` replaces a file only if it's empty, or begins with `<svg` and has only white space after its first `</svg>`, whichever program drew it. Any other file may be a log, even if this program can't read it, so it's refused with exit code 2.
- For `targets --out`, a card's first line is exactly its title, and a polar file's is `TWA\TWS` and one or more whole numbers, each after a tab. The line may end in CR LF, and either form may replace the other. Every other line has to be blank, or have the form of some line of either. So a speed has two decimal places, and a target's angle is a multiple of 5° up to 180°. The lines' order, their number of winds and a card's spacing don't matter.
