# Borrowing Speed From Planets

Give it an invented solar system, a destination and a range of dates. It searches for the cheapest voyage that swings past one or more planets on the way, prints the itinerary, and saves an animated SVG to open in a browser. That shows a map of the voyage with the date running, each flyby as the planet sees it and as the star does, and an inset explaining where the speed comes from.

    stet build
    tmp/main examples/ember.json --from Haven --to Rime \
      --earliest 2400-01-01 --latest 2409-12-31 -o trip.svg

After a few seconds, it prints:

    Haven to Rime by way of Goliath: 2,895 days and 5.365 km/s of fuel

      2408-05-16  Leave Haven, burning 5.184 km/s
                  coast for 540 days
      2409-11-07  Swing past Goliath, burning 0.001 km/s
                  coast for 2,355 days
      2416-04-19  Stop at Rime, burning 0.180 km/s

    The probe passes 651,731 km above Goliath, whose safe height is 200,000 km.
    Gravity turns it by 118.1°, and it gains 8.25 km/s: from 11.00 km/s to 19.25 km/s, as seen from Ember.

    The flyby saves 2.266 km/s: the best direct flight burns 7.631 km/s, leaving on 2403-07-28 and taking 1,877 days.
    Searched departures from 2400-01-01 to 2409-12-31, and trips of up to 5,652 days.

- `--via PLANET` names the planet to swing past, which is also quicker. Give it up to four times, for flybys in that order. Home and the destination may be among them, but no planet may come twice running. If the route is out of the way, the usual limit on days is raised to suit, so this can find a cheaper trip than trying every route does.
- `--flybys N`, from 1 to 3, tries every route with up to that many flybys. It's 1 if not given, and can't go with `--via`. Over the dates above, `--flybys 2` brings Haven to Goliath down from 6.535 km/s to 4.680, by way of Veil and Haven.
- `--max-days N` limits the trip's length. Cheap trips are slow, so use this for a tighter plot.
- `--max-height KM` asks for a close pass: no flyby is more than KM above its planet's surface. It's a whole number from 1 to 1,000,000,000, written without commas. A pass that would be higher comes down to KM, and its burn makes up for the sharper turn, so the search may choose other dates or another route. With `--max-height 400000`, the voyage above leaves three days later and passes Goliath at 396,852 km, for 0.031 km/s more. A planet whose safe height is above KM isn't swung past, so a `--via` that names one finds no trip. The report names each planet that's ruled out this way.
- `--no-stop` flies past the destination without braking.

The direct flight that it's compared with may lap the star on the way, or go round it against the planets. It's the cheapest that keeps clear of home and the destination in between.

It exits with 1 if it finds no trip with a flyby, and with 2 for a mistake in the input or a file that can't be read or saved.

## Larger searches
These are the times in Ember's system of five planets, on four cores:

| Search | Ten years of departures | A century |
|-|-|-|
| One flyby, of any planet | 3 seconds | 40 seconds |
| `--via` four times, Haven to Rime | 3 seconds | 20 seconds |
| `--flybys 2`, Haven to Goliath (16 routes) | 7 seconds | a minute |
| `--flybys 3`, Haven to Goliath (67 routes) | 20 seconds | 3 minutes |
| `--flybys 3`, Rime to Cinder | 100 seconds | not timed |

The time also grows with the number of planets and the limit on days, and a long search can use most of a gigabyte of memory. If home's or the destination's safe height is a tenth of its orbit or more, and there's time for dozens of laps, finding a direct flight that keeps clear can take minutes.

A search refines a grid of dates, so it can miss the very cheapest trip, and more easily the larger it is. To look harder at a trip that you like, name its route and narrow the dates. With narrow dates or a low `--max-days`, it spends up to about ten seconds more on a finer grid, and a named route has all of that to itself.

## Describing a system
Copy [examples/ember.json](examples/ember.json), and change it. Every field is needed.

| Field | Meaning |
|-|-|
| `epoch` | The date on which the planets are at their `angle_degrees` |
| `star` | Its `name`, `mass_suns` and `radius_km` |
| `planets` | For each, its `name`, `mass_earths`, `radius_km` and the next three |
| `orbit_au` | The radius of its circular orbit, where Earth's is 1 |
| `angle_degrees` | Where it is on that orbit, counterclockwise from the map's right |
| `safe_height_km` | How close to its surface the probe may come |

Fuel is the speed change that the engine supplies. [NOTES.md](NOTES.md) has the physics that's assumed.

## What's proved, and what's tested
The proofs are about the trip and the direct flight that are found. None says that a trip will be found, or a cheap one. The physics is only tested: where the planets are, the arc from one to the next, how far a flyby turns the probe, and the formulas for leaving and stopping.

Proved, for any run that finishes:
- **The safe height.** The trip follows one of the routes being tried, and no flyby is below its planet's safe height. Gravity is credited only with the turn for the height that's flown.
- **The close pass.** No flyby is higher than `--max-height`. A pass that would be higher comes down to exactly that, and a lower one stays as it is, but that's proved only of the formula for the height. It's only tested that each flyby uses that formula, that the probe goes the same way round, and that the search counts the cost.
- **Fuel.** The total is exactly the sum of the burns, each rounded up to 1 m/s. A flyby's burn is the whole gap between the velocity that gravity gives and the one that the next leg needs. The first burn is for leaving home onto the first leg. The last is for stopping after the last leg, and is nothing with `--no-stop`.
- **The legs.** They run from home to each flyby's planet in turn, and on to the destination. Each starts where and when the last one ended, and their days add up to the trip's length.
- **More flybys.** With the same dates and limits, going on to try more routes never gives a dearer trip, or none where there was one. It's only tested that a higher `--flybys` does just that.
- **The direct flight.** It runs from home to the destination, and pays to leave and stop as a trip does. It's at least as cheap as each of a sample's flights that passes the check on safe heights below, and there is one if any of them does. Beating the flights outside the sample is only tested.
  - The sample has every day of departure, with arrivals at even steps back from the last day allowed. A step is one day, or at most 1/32 of the limit on days. Its flights go the same way as the planets, for less than a lap.
- **The report** says "A direct flight is cheaper by" just when the one that was found is cheaper than the trip. The rest of its words and all of its figures are only tested.
- **The picture** is given the same trip and direct flight as the report. What it makes of them is only tested.

Checked on every run, and it's proved that these checks are made:
- The trip and the direct flight leave within your range of dates, and keep to the limit on days.
- On the way between its two ends, no leg of the trip dips below the safe height of a planet on its route, nor the direct flight below that of home or the destination. This check's arithmetic is only tested.

Not checked at all: the trip may pass through a planet that's off its route, and the direct flight through any but home and the destination.

Only tested:
- The legs, staying out of the star and clear of the planets, a flyby's turn and the burns, against a step-by-step simulation of Newton's law. The legs are flown in generated systems too. The burns are compared with textbook figures, and the search finds Voyager's window of 1977.
- That no direct flight that keeps clear is cheaper, against trying every pair of dates, both ways round the star and with any laps: all 20 million in the example above, and in generated systems at up to twice the usual limit on days. Those have scattered, crowded or shared orbits, or a giant star, and some have safe heights that are often in the way. Nor is a probe cheaper that's let go in any direction, and keeps clear when it's followed by Newton's law.
- The search for one flyby, against trying every date on short trips and on two long ones. It refines a grid, and in Ember's system it misses the very cheapest about one time in twenty, by up to a few tenths of a km/s.
- The search for several flybys, against trying every date on short trips and on one long one. So are which routes are tried, and which of two trips wins a tie.
- That narrower dates or a lower limit on days don't turn seconds into minutes, by timing searches in two systems. That's slow/smaller_searches.sh, which has to be run by hand.
- Both searches under `--max-height`, against trying every date on short trips.
- The picture, by reading the SVG back and playing it in a small viewer of the tests' own. The map's probe meets each planet on its day, its date keeps up, the route's planets stay named and in view, no two names overlap at the start or the end, the map and the speed graph follow Newton's law, the close-ups stay outside the safe height, and the inset's arrows and the graph's steps are the trip's velocities.
- The picture's size in a window, and that it scrolls, in Chromium and no other browser.
- Reading the system, choosing the planets by name, which of them `--max-height` is said to rule out, the numbers as they're printed, and saving the picture.
