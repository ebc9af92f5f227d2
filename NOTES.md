# Notes

## Open questions about the spec
- **Which trip is drawn when flying direct is cheaper?** The cheapest flyby is, since the inset needs one. The direct flight is mentioned beside it.
- **What counts as fuel?** The total speed change from the engine: leaving home, at the flyby and stopping at the destination. The spec gives no engine or probe mass, so there are no kilograms.
- **Must the flyby gain speed?** No. A trip toward the star is often cheapest if it sheds speed, and the program then says so.
- **Whose safe height?** The flyby planet's. Home's and the destination's set the heights of the first and last burns. Between planets only the star pulls on the probe, and planets that it isn't visiting are ignored.

## Rules that must always hold
1. The probe never passes below the planet's safe height.
2. Any speed change that gravity can't supply is charged as fuel.
3. The days of the legs add up to the trip's length.
4. A cheaper direct flight is always mentioned.
5. The trip leaves within my range of dates, and takes no longer than I allowed.
6. The voyage is believable: a probe that flew each leg would meet the planet on the day given, and wouldn't go through the star.
7. The picture shows the same trip as the report.
