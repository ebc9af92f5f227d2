# Notes

## Open questions about the spec
None.

## Rules that must always hold
1. At every flyby, the probe stays at or above that planet's safe height.
2. Any speed change that gravity can't supply is charged as fuel. The total is exactly the sum of the burns.
3. Each leg starts where and when the last one ended, and their days add up to the trip's length.
4. A direct flight that I'm told of never dips below the safe height of home or the destination on the way, and a cheaper one that keeps clear is always mentioned.
5. The trip leaves within my range of dates, and takes no longer than I allowed.
6. The voyage is believable: a probe that flew each leg would meet the planet on the day given, and wouldn't go through the star.
7. The picture shows the same trip as the report.
8. With the same dates and limits on days and height, allowing more flybys never gives me a dearer trip, or none where I had one.
9. No flyby in a trip that I'm given is higher than I asked.

## Other rules

### The flight
- The probe starts in a circular orbit at home's safe height. To stop, it brakes at the destination's safe height, just enough to be captured.
- Between planets only the star pulls on the probe. A leg is aimed at the centers of the planets at its ends, so safe heights apply only where it draws near to a planet and then away again. No leg starts or ends faster than light.
- A flyby takes no time on the calendar, and is no higher than the edge of the planet's sphere of influence, unless the safe height is. Its burn is made once the probe is clear of the planet, and never at the closest point.
- A direct flight is any single coast from home to the destination, and keeps clear of both with `--no-stop` too. It may go either way round the star, and lap it up to 1,000 times first. Laps aren't tried where that many of Hohmann's orbit wouldn't fill a day. The best one is mentioned even when it costs more, or there's no trip.

### The search
- A route may swing past a planet more than once. A planet that `--max-height` rules out isn't a mistake: it may still be home or the destination, even with `--no-stop`, and it stays on the map.
- Of trips that cost the same, the shorter wins, and then the one with fewer flybys.
- The grid of dates thins out on legs of years and, for one flyby, over centuries of departures. For several flybys, the routes share the ten seconds for finer grids in the order that they're tried, and the rest get the usual grid. That work is counted and not timed, so every machine finds the same trip.

### The report
- A flyby may shed speed, and the report then says so. A free flyby usually reads 0.001 km/s, since burns are rounded up.
- "There's no third planet to swing past." is said only when there's no route to try.
- Whether or not there's a trip, the last line gives any `--max-height`. Just before it is a line for each planet that's ruled out on any route that was asked for, in the order of the system's file.

### The picture
- It's of the cheapest trip with flybys, even when flying direct is cheaper. It replaces any file of that name, except the system's own.
- In a browser, a picture of one flyby is as large as the window can show whole. One of several is 1,280 pixels wide, or as wide as a narrower window, and scrolls down.
- Each flyby has its own step on the speed graph, both close-ups and an inset. A safe pass isn't written in red.
- The map shows the date as the probe moves, at least to the month: each day on a trip of up to two years, and beyond 200 years only 2,400 of its months. It names every planet on the route and keeps them in view, and no orbit crosses its heading.
- Where a trip has several flybys and one is on an orbit that's small on the map, the inner orbits are shown again beside it, enlarged.
- At the start and at the end, on both maps, no planet's name covers another name, or a planet on the route. A name rides above its planet, or else on another side. With no side free, it keeps still and has a line to its orbit, or is left out if its planet is off the route.

### The input
- Dates are Gregorian, and planets' names match in any case.
- A system is refused if two planets share a name, a planet is as heavy as its star or reaches into it, a body would be a black hole, or a mass, radius or orbit is outside 1e-12 to 1e12.
