# Notes

## Rules that must always hold
1. A curve is never drawn through angles with too few steady samples. A target likewise rests only on enough of them, on one tack or on each, within a knot of its wind.
2. A best angle is marked only within the measured part of a curve, and no other upwind (or downwind) angle on that curve makes faster progress.
3. Every log row is counted once, as used or as rejected for a named reason, whichever result is made.
4. A curve or a target never promises more speed than its samples showed.
5. No speed or wind goes into a curve or a target if it was logged in a turn (even a slow one), in the time it takes to settle after a turn, in a spike, in unsettled sailing, in a skipped stretch or with no wind reading.
6. The two sides are compared only at angles that were measured on both.
7. No command overwrites a log.
8. No dated instant is kept twice, however the logs overlap.
9. A speed whose name is labeled with another unit is never read as knots, and nor is one with `m/s`, `km/h` or `mph` in the first row under the header.
10. The card, the polar file and `draw --winds` come from the same curves.
11. A stretch that skips nothing is never accepted silently.
12. A speed on one side of a sharp change never shapes the curve beyond the first mark on its other side.
13. Logs that are joined give the same curves and targets as they do separately, or are refused likewise, if each ends with a line break and each header names at least two columns.

## Other rules

### Reading a log
- Each line is one row, so a quoted cell can't hold a line break. A line with only spaces and tabs isn't a row. A row with more or fewer cells than the header is malformed, and so is one with a quoted cell that's never closed.
- A row is readable if its time and its three values can be read, even if they're impossible. A line that names two columns before a quote that's never closed begins another log, which is refused.
- A column's name may be in any case, with spaces, hyphens or underscores. Spaces just inside its unit's brackets don't matter, and empty brackets are another unit. A speed that's only there in another unit is reported before any column that's missing.
- A speed's unit in the first row under a header refuses the log even if that row has too many or too few cells, the header says knots, or a later column has the same speed in knots. It counts only in the two columns that the speeds are read from. Any other row of units is rejected like any bad row.
- A speed below 0 or above 90 knots is impossible, and is taken for an instrument's error code.
- "No wind reading" goes by the apparent wind speed to the nearest thousandth of a knot. In every other rule, such a row counts as an impossible one.
- A row is a repeat if it has the time of the last row kept, the time and all three values of an earlier row, or the dated instant of one, whatever its values. The earlier row is any readable, possible row in any log, even one that was skipped or wasn't kept. Instants are compared to the microsecond.
- A number of seconds without a date is rounded to the millisecond, in a log and in `--skip`. In `--skip`, a comma is always a decimal mark.
- `--skip` takes only rows that are readable, possible and not repeats, so a stretch that has no others skips nothing. If several skip nothing, the first is quoted.

### Steady sailing
- Rows aren't sorted. A silence of over 5 seconds, or a clock that goes back, is a gap. The 15 seconds after a gap and the 5 before it are rejected, and so are those at the ends of a log, unless the next log carries straight on.
- A row is judged by comparing the average of the 5 seconds before it with that of the 5 seconds after. `--tolerance` scales these limits:
  - It's turning if the true wind angle differs by over 10°. So a sharp wind shift counts as a turn, and one slower than about 1.7° a second is left to the next rule. It's also turning, at any tolerance, if the wind crosses the bow, or crosses the stern and differs by over 10°. The 5 seconds before a turn and the 15 after are rejected too.
  - It's speeding up or slowing down if the boat's speed differs by over 0.3 knots and over 5%.
  - It's a gust or a lull if the true wind's speed differs by over 1.5 knots and over 15%.
  - It's a spike if the row itself is further from the average of the whole 10 seconds than three times any of those limits.
- A row is turning slowly if the average true wind angles of the 15 seconds before it and the 15 after differ by over 12°, scaled by `--tolerance`. Those averages stop at a gap. The seconds around such a row aren't rejected for it, as they are around a turn.
- A row is also rejected if the boat makes under 0.5 knots, the true wind is under 2 knots, or the wind is less than 25° off the bow. The last of those, being head to wind, goes by the row's sample and not by its own values.
- A row that passes those limits is still rejected, as amid unsettled sailing, unless most of the rows in its 10 seconds pass them too. Being head to wind or skipped doesn't count against a neighbor.
- A rejected row is counted under the first reason that applies, in the order that the account lists them. Steady rows in a sector with too few are rejected too.

### Curves and targets
- A wind band includes its lower limit and not its upper one. Speeds aren't adjusted for the wind within a band, so a good speed tends to belong to the top of it.
- A curve ends at its outermost marks, and not at the edges of their sectors. A mark with none in the sectors beside it is a dot.
- The limits on a curve's speed outrank the even line across a sharp change, which is cut off at them. A sector beyond a second sharp change doesn't count toward those limits.
- A best angle at 180° that stands alone is hollow.
- In the comparison of the sides, beating is up to 60°, running is from 130°, and reaching is between them. Each side's mean wind is shown, since more wind would pass for a faster side. It's the wind that blew, even with `--winds`, averaged over the angles that were measured on both.
- `--winds` takes only digits and commas, so a space, a sign or a decimal point exits with 2.
- A speed that's scaled down to its target wind, and the mean of two curves, are rounded down to a thousandth of a knot. Like every speed, they're printed to the nearest hundredth.
- A dot or a short curve that misses every multiple of 5° gives no target, though it's drawn by `draw --winds` and its rows count as used.
- The card's AWA is `–` if there's no wind on board, as on a dead run at the wind's own speed.

### Saving a result
- If there's nothing to draw, the rows are still accounted for, and no file is written. If there's no target, the account is followed by "polar: no target has enough steady samples".
- For `targets -o`, a card's first line is exactly its title, and a polar file's is `TWA\TWS` and one or more whole numbers, each after a tab. Any other line may be blank, or have the form of some line of either, and lines may end in CR LF. In those forms, a speed has two decimal places, and a target's angle is a multiple of 5° up to 180°. The lines' order, their number of winds and a card's spacing don't matter.
