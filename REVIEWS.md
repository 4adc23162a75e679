# Reviews

## 2027-01-08, at 842f16d

I tried the built program on joined, repeated, cut and oddly written logs, on the edges of `--skip`, on `-o` through a hard link and onto other files, on a full output device, on odd titles and on its own output. I looked at the sample's diagram. 150 logs made from a known speed, wind and angle all gave that target. 600 random, damaged logs with extreme options gave no panic, bad XML or miscounted row. A thousand hours gave the same card as one file, as a thousand files and given twice, in under 8 seconds each.

The examples use these logs. All three are of a boat making 6 knots at 90° in a true wind of 10.

    (echo time,bsp,aws,awa; seq -f %g,6,11.66,59 0 119) > mon.csv
    (echo 'time,bsp (km/h),aws (km/h),awa'; seq -f %g,11.11,21.59,59 0 119) > tue.csv
    (echo time,aws,bsp,awa; seq -f %g,11.66,6,59 200 319) > wed.csv

### Bugs

**1. When logs are joined, a later header is ignored, and its rows give speeds that the boat never made.**

- Input: `cat mon.csv tue.csv | polar targets - --format pol`, or `cat mon.csv wed.csv | polar draw -`.
- Right answer: what the same logs give as separate files, or else a refusal. Separately, tue.csv is refused with exit code 2, and wed.csv gives 6.00 knots at 90°. NOTES.md says that a speed labeled with another unit is never read as knots (rule 9), and that a curve never promises more than the boat has shown (rule 4).
- What it did: both exit with 0. The first gives a target of 10.81 knots at 90° in a wind of 18. The second marks a best downwind angle of 149° at 11.66 knots, which is the apparent wind's speed. The only sign is one "unreadable time" in the account, which a harmless repeat of the same header gives too.

**2. A decimal comma in a clock time makes the row unreadable.**

- Input: `(echo 'time;bsp;aws;awa'; seq -f '14:00:%02g,5;6,00;11,66;59,0' 0 59) | polar targets - --format pol`
- Right answer: 6.00 knots at 90° in a wind of 10, as it gives with points for the commas. NOTES.md says "Where commas don't separate the cells, they may be decimal marks", and a time of `0,5` is read.
- What it did: it rejected all 60 rows as "unreadable time", and exited with 1. The same goes for `2026-09-21 14:00:00,5`, and `--skip 0:00:10,5/0:00:20,5` is refused.

### For the owner to decide

Each of these is a gap that README.md or NOTES.md names. I saw each one, and it could hurt a user.

1. **`-o` can still destroy a log, despite rule 7.** After `polar targets mon.csv -o card.txt; cat tue.csv >> card.txt`, the same command replaces card.txt and exits with 0, since tue.csv's header is one that it refuses. `draw -o` replaces a file with a log between two diagrams. A polar file that another program wrote is replaced too, even by a card.
2. **A row of units that says `kph` is read as knots.** With `s,kph,kph,deg` under a plain header, the same boat gets a target of 10.81 knots in 18, with exit code 0. `km/h` there is refused.
3. **Skipping can cost more than the rows named, though the ticket says that it doesn't.** This is NOTES.md's open question, but it also happens when the boat is steady and only an instrument is at fault. Take mon.csv's rows 0 to 44, with `--skip 35/35`: 24 are used. Change the skipped row's speed to 30, and 14 of its neighbors are rejected for a turn, so there's no target. Skipping a minute under engine, at 7 knots and 30° between two legs at 45°, cost 24 rows beside it.
4. **Smoothing can promise far more than was sailed at that angle.** In a wind of 10, with 20 samples of 3.0 knots at 35° and 3,000 each of 6.0, 6.1 and 6.2 at 40°, 45° and 50°, the target at 35° is 4.37. The limit comes from the sector beside it.
5. **A slow tack can become the best angle.** A boat that only holds 45°, and tacks eight times at 0.7° a second without losing speed, is told to sail at 26°, as a hollow best angle.
6. **A stretch without dates takes every day's rows.** With two undated logs from 14:00:00 to 14:09:59, skipping those ten minutes for one day's engine also takes the other day's sailing. Only the count of "skipped" shows it.
7. **Two undated exports of one outing count twice if they round differently.** 12 steady samples give no target, but the same 12 again, with `11.7` for `11.66`, pass for 24 and give one.

## 2027-01-08, again, at 94f34b0

This looks where the review above didn't. The code hasn't changed since, so its two bugs are still open. I found one more, in the smoothing. These turned up no bug:

- **Curves.** I read 300 whole curves back from the SVG, made from two known, smooth polars with 20 to 2,000 samples a sector. Every best angle made within 3% of the best progress. A mirrored log swapped the sides exactly. Speed spikes of up to 5 seconds, at seven rates of logging, added at most 0.1 knots, even at `--percentile 100`.
- **Text.** Zones, long fractions, midnight, odd numbers and line endings, and stray quotes with each separator were all read rightly, rejected or refused.
- **Files.** Pipes as logs and as `-o`, dangling and looping links, odd names, roundabout paths to a log, closed streams and 30 saves to one file at once lost nothing.
- **Size.** A log of 368 MB with 204 columns, lines of many megabytes, and 3.6 million rows with a stuck clock or a gap after each took under 4 seconds apiece.
- **The picture.** I looked at `--winds`, and at `--band 1` with 23 bands, whose labels are crowded. A title of over about 95 characters runs off the edge.

The examples use this Bash function. Each `WIND:ANGLE:SPEED` is two minutes of steady sailing in that true wind, and gives 100 samples.

    legs() { echo "$@" | awk 'BEGIN { print "time,bsp,aws,awa"; r = atan2(0, -1) / 180 }
      { for (l = 1; l <= NF; l++) { split($l, v, ":"); x = v[1] * cos(v[2] * r) + v[3]; y = v[1] * sin(v[2] * r)
          for (t = 0; t < 120; t++) printf "%d,%s,%.2f,%.1f\n", l * 200 + t, v[3], sqrt(x * x + y * y), atan2(y, x) / r } }'; }

### Bugs

**1. Where a boat drops off the plane, its curve has a step in it, and the best angle can be far off.**

- Input: `legs 14:{120..140..5}:12 14:{145..180..5}:8 | polar targets -`, or `polar draw -`. The boat planes at 12 knots as deep as 140°, and makes 8 beyond that.
- Right answer: a smooth curve, with its best downwind angle near 140°. SPEC.md asks for "smooth curves of good achievable speed" and "the angles making the fastest progress". Every sample at 140° makes 9.19 knots downwind, every one at 135° makes 8.49, and none beyond 140° makes over 8.00.
- What it did: it gave **180°** as a solid best angle, with a VMG of 7.92, and no warning. A crew that follows it loses 13% of its progress. The target at 140° is 9.57, and the one at 155° is 7.51, slower than any row in the log. The curve is flat at 10.80 from 135° to 137°, and then falls to 10.04 at 138°, though the sectors on both sides of that step have the same speed.
- The step is plain to see in `legs 14:{120..145..5}:12 14:{150..180..5}:6 | polar draw -`. That curve has a tooth, which falls 1.8 knots from 142° to 143°, and the best angle is on its tip.
- Both curves keep within the limits that README.md calls proved. It takes a sharp drop: with 11, 9.5 and 8.5 knots at 145°, 150° and 155°, the first log gives 142°.

### For the owner to decide

As above, each is a gap that README.md or NOTES.md names, which I saw and which could hurt a user.

1. **A wind sensor that drops out for a minute makes up a target.** In `(echo time,bsp,aws,awa; seq -f %g,6,11.66,59 0 119; seq -f %g,6,0,0 120 179; seq -f %g,6,11.66,59 180 299) | polar targets -`, the boat only reaches, in a wind of 10. The minute of zeros adds a wind of 6 to the card, with a target and a hollow best angle of 6.00 knots at 180°, as fast as the wind itself.
2. **The mean winds can hide just what they're there to show.** `legs 8.5:-45:5.1 11.5:45:6.9 11.5:-150:6.9 8.5:150:5.1 | polar draw -` is a boat that makes 60% of the wind on either side. It's shown as 1.80 knots faster on starboard when beating, beside mean winds of `10.0 / 10.0`. Starboard had 3 knots more wind on that beat, but the run cancels it out.
3. **Within a band, the best angle follows the wind.** `legs 8.2:{35:3.8,40:4.5,45:4.9,50:5.2,55:5.4,60:5.5,65:5.6,70:5.7} | polar draw -` gives 44°. If the last four legs are sailed in more wind, as `11.8:{55:6.4,60:6.6,65:6.7,70:6.8}`, it gives a solid 51°. Nothing shows that the wind differed.
4. **Two dated exports of one outing count twice if one is in local time, or drops the fraction of a second.** 32 steady rows make 12 samples, which are too few. Given from `2026-09-21T14:00:00.250Z` and again from `2026-09-21T14:00:00Z`, they pass for 24 and give a target.
5. **A logger set to 5 seconds gives nothing if it runs a millisecond late.** `(echo time,bsp,aws,awa; seq -f %.3f,6,11.66,59 0 5.001 3600) | polar targets -` rejects the whole hour as "near a gap or an end of a log", and exits with 1. So does a log with its newest row first. Nothing says what's wrong with either.
