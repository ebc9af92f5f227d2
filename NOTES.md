# Notes

## Open questions about the spec
None.

## Rules that must always hold
1. At every flyby, the probe stays at or above that planet's safe height.
2. Any speed change that gravity can't supply is charged as fuel. The total is exactly the sum of the burns.
3. Each leg starts where and when the last one ended, and their days add up to the trip's length.
4. A direct flight that I'm told of never dips below the safe height of home or the destination on the way, and a cheaper one that keeps clear is always mentioned.
5. The trip leaves within my range of dates, and takes no longer than I allowed.
6. The voyage is believable: a probe that flew each leg would meet the planet on the day given, and wouldn't go through the star.
7. The picture shows the same trip as the report.
8. With the same dates and limits on days and height, allowing more flybys never gives me a dearer trip, or none where I had one.
9. No flyby in a trip that I'm given is higher than I asked.

## Other rules
- Planets orbit counterclockwise in one plane. Each leg of a trip with flybys goes the same way, for less than one lap.
- A direct flight is any single coast from home to the destination, within the same dates and limit on days. It may go either way round the star, and lap it up to 1,000 times first. Laps aren't tried where that many of Hohmann's orbit wouldn't fill a day.
- A route never has a planet twice running, counting home and the destination at its ends. Otherwise any planet may be swung past, and more than once. A flyby takes no time on the calendar.
- `--via` names a route of up to four flybys. `--flybys N`, from 1 to 3, tries every route with one to N. A planet twice running, a fifth `--via`, an N out of range, and both options together are mistakes.
- Fuel is the total speed change from the engine: leaving home, at each flyby and stopping at the destination. There are no kilograms.
- A flyby may shed speed, and the program then says so.
- Each flyby has its own burn, which is made once the probe is clear of the planet, and never at the closest point.
- The search's grid thins out on legs of years, so it may miss the very cheapest trip.
- Narrower dates or a lower `--max-days` make the grid finer, but mustn't turn seconds into minutes. For several flybys, a search spends about ten seconds in all on such grids, route by route, and then goes on with the usual one. For one flyby, the grid thins out over centuries of departures. Work is counted and not timed, so every machine finds the same trip.
- Departures, encounters and arrivals fall on whole days, so a system whose years last only days gets poor trips. Dates are Gregorian, and nothing arrives after 9999-12-31.
- Without `--max-days`, the limit is three times the length of Hohmann's transfer from home to the destination. With `--via`, it's at least 1.5 times the sum of the transfers along the route, and a day for each leg. `--flybys` doesn't change it, even where it's too short for a detour.
- The probe starts in a circular orbit at home's safe height. To stop, it brakes at the destination's safe height, just enough to be captured.
- A flyby is no higher than the edge of the planet's sphere of influence, unless the safe height is.
- `--max-height KM` takes a whole number from 1 to 1,000,000,000, without commas, and anything else is a mistake. A flyby that would be higher comes down to exactly KM, the same way round, and its burn makes up for the sharper turn. A lower one is left alone. The report's last line gives the limit, even when there's no trip.
- A route has no trip if it swings past a planet whose safe height is above `--max-height`. That planet may still be home or the destination, even with `--no-stop`, and it stays on the map. It isn't a mistake. Just before its last line, the report has one for each such planet on any route that was asked for, in the order of the system's file, whether or not there's a trip.
- Each burn is rounded up to 1 m/s, so a free flyby usually reads 0.001 km/s. Of trips that cost the same, the shorter wins, and then the one with fewer flybys.
- A leg is aimed at the centers of the planets at its ends. Wherever else it draws near to any planet on the route and then away again, it's above that planet's safe height. Between planets only the star pulls on the probe, and planets off the route are ignored. A direct flight's route is just home and the destination, with `--no-stop` too.
- No leg goes through the star, or starts or ends faster than light.
- The best direct flight is mentioned even when it costs more, or there's no flyby. The picture is of the cheapest trip with flybys, even when flying direct is cheaper. With no such trip, no picture is saved.
- "There's no third planet to swing past." is said only when there's no route to try.
- The map shows the date as the probe moves, at least to the month: each day on a trip of up to two years, and beyond 200 years only 2,400 of its months. It names every planet on the route and keeps them in view, and no orbit crosses its heading.
- At the start and at the end, on both maps, no planet's name covers another name, or a planet on the route. A name rides above its planet, or else on another side. With no side free, it keeps still and has a line to its orbit, or is left out if its planet is off the route.
- In a browser, a picture of one flyby is as large as the window can show whole. One of several is 1,280 pixels wide, or as wide as a narrower window, and scrolls down.
- Where a trip has several flybys and one is on an orbit that's small on the map, the inner orbits are shown again beside it, enlarged.
- Each flyby has its own step on the speed graph, both close-ups and an inset. A safe pass isn't written in red.
- Planets' names match in any case. A system is refused if two share a name, a planet is as heavy as its star or reaches into it, a body would be a black hole, or a mass, radius or orbit is outside 1e-12 to 1e12.
- The picture replaces any file of that name, except the system's own.
