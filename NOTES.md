# Notes

## Open questions about the spec
- **Which trip is drawn when flying direct is cheaper?** The cheapest flyby is, since the inset needs one. The direct flight is mentioned beside it.
- **What counts as fuel?** The total speed change from the engine: leaving home, at the flyby and stopping at the destination. The spec gives no engine or probe mass, so there are no kilograms.
- **Must the flyby gain speed?** No. A trip toward the star is often cheapest if it sheds speed, and the program then says so.
- **Whose safe height?** That of each planet that the trip visits: home, the flyby's and the destination. Home's and the destination's also set the heights of the first and last burns. Between planets only the star pulls on the probe, and planets that it isn't visiting are ignored. The direct flight, which is only a comparison, isn't checked for passes on the way.
- **How long may a trip take, if she doesn't say?** The limit below is set by the direct flight, so it can be too short for a detour. From Cinder to Veil on 2402-05-19, the best trip costs 59.7 km/s, but 13.8 with `--via Haven`. Making room for every planet's detour would be slower, and give trips of years between neighbors.
- **How fine must the grid be?** It thins out on legs of years, and so can miss the cheapest trip past a fast inner planet. From Rime to Cinder by way of Veil, leaving from 2408-08-12 to 2408-09-11, it finds 19.029 km/s where 18.726 is possible. Thinning it a quarter as much finds nearly all of those, in over twice the time.
- **May the probe burn at the closest point of the flyby?** It burns only once it's clear of the planet. Where the burn is large, one at the closest point can be several km/s cheaper.
- **May the legs of a trip with a flyby lap the star, or go against the planets?** They don't, though a direct flight may. That would find cheaper trips, with a slower search and a busier map.

## Rules that must always hold
1. The probe never passes below the planet's safe height.
2. Any speed change that gravity can't supply is charged as fuel.
3. The days of the legs add up to the trip's length.
4. A cheaper direct flight is always mentioned.
5. The trip leaves within my range of dates, and takes no longer than I allowed.
6. The voyage is believable: a probe that flew each leg would meet the planet on the day given, and wouldn't go through the star.
7. The picture shows the same trip as the report.

## Other rules
- Planets orbit counterclockwise in one plane. Each leg of a trip with a flyby goes the same way, for less than one lap.
- A direct flight is any single coast from home to the destination, within the same dates and limit on days. It may go either way round the star, and lap it up to 1,000 times first. Laps aren't tried where that many of Hohmann's orbit wouldn't fill a day.
- A trip has one flyby, of a planet that's neither home nor the destination. The flyby takes no time on the calendar.
- Departures, encounters and arrivals fall on whole days, so a system whose years last only days gets poor trips. Dates are Gregorian, and nothing arrives after 9999-12-31.
- Without `--max-days`, the limit is three times the length of Hohmann's transfer from home to the destination. With `--via`, it's at least 1.5 times the two transfers by way of that planet.
- The probe starts in a circular orbit at home's safe height. To stop, it brakes at the destination's safe height, just enough to be captured.
- A flyby is no higher than the edge of the planet's sphere of influence, unless the safe height is.
- Each burn is rounded up to 1 m/s, so a free flyby usually reads 0.001 km/s. Of two trips that cost the same, the shorter wins.
- A leg is aimed at the centers of the planets at its ends. Wherever else it draws near to one of the trip's three planets and then away again, it's above that planet's safe height.
- No leg goes through the star, or starts or ends faster than light.
- The best direct flight is mentioned even when it costs more, or there's no flyby. With no flyby, no picture is saved.
- Planets' names match in any case. A system is refused if two share a name, a planet is as heavy as its star or reaches into it, a body would be a black hole, or a mass, radius or orbit is outside 1e-12 to 1e12.
- The picture replaces any file of that name, except the system's own.
