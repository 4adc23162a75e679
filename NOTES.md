# Notes

## Open questions
SPEC.md is a short brief, so these were decided without the owner.

- **What do the team's logs look like?** Taken to be CSV with a header, in knots and degrees, with a row at least every 5 seconds. NMEA sentences aren't read.
- **Are the instruments calibrated?** Taken to be. Nothing corrects for leeway, heel, mast height or a crooked vane, so a difference between the sides may be the instruments' and not the boat's.
- **How few samples are too few?** Fewer than 20 in a 5° sector, for one wind band and one side. A sample is a row, so a team that logs ten rows a second should ask for more.
- **What is a good achievable speed?** The 90th percentile of a sector's steady speeds.
- **May a best angle be at the very end of a curve?** Yes, since the end was measured. But it's marked differently, because a better angle may lie just beyond it.

## Rules that must always hold
1. A curve is never drawn through angles with too few steady samples.
2. A best angle is marked only within the measured part of a curve, and no other upwind (or downwind) angle on that curve makes faster progress.
3. Every log row is counted once, as used or as rejected for a named reason.
4. A curve never promises more speed than the boat has shown.
5. Turns, and the time it takes to settle after them, never shape a curve.
6. The two sides are compared only at angles that were measured on both.
7. A log is never overwritten.
