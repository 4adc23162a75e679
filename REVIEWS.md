# Reviews

## 2027-01-08, at 842f16d

I tried the built program on joined, repeated, cut and oddly written logs, on the edges of `--skip`, on `-o` through a hard link and onto other files, on a full output device, on odd titles and on its own output. I looked at the sample's diagram. 150 logs made from a known speed, wind and angle all gave that target. 600 random, damaged logs with extreme options gave no panic, bad XML or miscounted row. A thousand hours gave the same card as one file, as a thousand files and given twice, in under 8 seconds each.

The examples use these logs. All three are of a boat making 6 knots at 90° in a true wind of 10.

    (echo time,bsp,aws,awa; seq -f %g,6,11.66,59 0 119) > mon.csv
    (echo 'time,bsp (km/h),aws (km/h),awa'; seq -f %g,11.11,21.59,59 0 119) > tue.csv
    (echo time,aws,bsp,awa; seq -f %g,11.66,6,59 200 319) > wed.csv

### Bugs

**1. When logs are joined, a later header is ignored, and its rows give speeds that the boat never made.**

- Input: `cat mon.csv tue.csv | polar targets - --format pol`, or `cat mon.csv wed.csv | polar draw -`.
- Right answer: what the same logs give as separate files, or else a refusal. Separately, tue.csv is refused with exit code 2, and wed.csv gives 6.00 knots at 90°. NOTES.md says that a speed labeled with another unit is never read as knots (rule 9), and that a curve never promises more than the boat has shown (rule 4).
- What it did: both exit with 0. The first gives a target of 10.81 knots at 90° in a wind of 18. The second marks a best downwind angle of 149° at 11.66 knots, which is the apparent wind's speed. The only sign is one "unreadable time" in the account, which a harmless repeat of the same header gives too.

**2. A decimal comma in a clock time makes the row unreadable.**

- Input: `(echo 'time;bsp;aws;awa'; seq -f '14:00:%02g,5;6,00;11,66;59,0' 0 59) | polar targets - --format pol`
- Right answer: 6.00 knots at 90° in a wind of 10, as it gives with points for the commas. NOTES.md says "Where commas don't separate the cells, they may be decimal marks", and a time of `0,5` is read.
- What it did: it rejected all 60 rows as "unreadable time", and exited with 1. The same goes for `2026-09-21 14:00:00,5`, and `--skip 0:00:10,5/0:00:20,5` is refused.

### For the owner to decide

Each of these is a gap that README.md or NOTES.md names. I saw each one, and it could hurt a user.

1. **`-o` can still destroy a log, despite rule 7.** After `polar targets mon.csv -o card.txt; cat tue.csv >> card.txt`, the same command replaces card.txt and exits with 0, since tue.csv's header is one that it refuses. `draw -o` replaces a file with a log between two diagrams. A polar file that another program wrote is replaced too, even by a card.
2. **A row of units that says `kph` is read as knots.** With `s,kph,kph,deg` under a plain header, the same boat gets a target of 10.81 knots in 18, with exit code 0. `km/h` there is refused.
3. **Skipping can cost more than the rows named, though the ticket says that it doesn't.** This is NOTES.md's open question, but it also happens when the boat is steady and only an instrument is at fault. Take mon.csv's rows 0 to 44, with `--skip 35/35`: 24 are used. Change the skipped row's speed to 30, and 14 of its neighbors are rejected for a turn, so there's no target. Skipping a minute under engine, at 7 knots and 30° between two legs at 45°, cost 24 rows beside it.
4. **Smoothing can promise far more than was sailed at that angle.** In a wind of 10, with 20 samples of 3.0 knots at 35° and 3,000 each of 6.0, 6.1 and 6.2 at 40°, 45° and 50°, the target at 35° is 4.37. The limit comes from the sector beside it.
5. **A slow tack can become the best angle.** A boat that only holds 45°, and tacks eight times at 0.7° a second without losing speed, is told to sail at 26°, as a hollow best angle.
6. **A stretch without dates takes every day's rows.** With two undated logs from 14:00:00 to 14:09:59, skipping those ten minutes for one day's engine also takes the other day's sailing. Only the count of "skipped" shows it.
7. **Two undated exports of one outing count twice if they round differently.** 12 steady samples give no target, but the same 12 again, with `11.7` for `11.66`, pass for 24 and give one.
