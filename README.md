# Borrowing Speed From Planets

This command is for a science fiction writer who wants a believable voyage. Give it an invented solar system, a destination and a range of dates, and it searches for the cheapest trip that swings past one or more planets on the way. The cheapest trip is the one that needs the least fuel, which is measured as the speed change that the engine supplies.

It prints the itinerary, compares it with the best direct flight, and saves an animated SVG to open in a browser. The picture has a map of the voyage with the date running, each flyby as the planet sees it and as the star does, and an inset that explains where the speed comes from.

## Finding a trip
From the project's folder, build the command and run it on the sample system, whose star is Ember:

    stet build
    tmp/main examples/ember.json --from Haven --to Rime \
      --earliest 2400-01-01 --latest 2409-12-31 -o trip.svg

After a few seconds, it prints:

    Haven to Rime by way of Goliath: 2,895 days and 5.365 km/s of fuel

      2408-05-16  Leave Haven, burning 5.184 km/s
                  coast for 540 days
      2409-11-07  Swing past Goliath, burning 0.001 km/s
                  coast for 2,355 days
      2416-04-19  Stop at Rime, burning 0.180 km/s

    The probe passes 651,731 km above Goliath, whose safe height is 200,000 km.
    Gravity turns it by 118.1°, and it gains 8.25 km/s: from 11.00 km/s to 19.25 km/s, as seen from Ember.

    The flyby saves 2.266 km/s: the best direct flight burns 7.631 km/s, leaving on 2403-07-28 and taking 1,877 days.
    Searched departures from 2400-01-01 to 2409-12-31, and trips of up to 5,652 days.

Open trip.svg to watch the voyage. The command exits with 1, and saves no picture, if it finds no trip with a flyby. It exits with 2 for a mistake in the input, or a file that can't be read or saved.

These options change the search:
- `--via PLANET` names the planet to swing past, which is also quicker. Give it up to four times, for flybys in that order. Home and the destination may be among them, but no planet may come twice running, counting those two at the route's ends.
- `--flybys N`, from 1 to 3, tries every route with from one to N flybys. It's 1 if not given, and can't go with `--via`. Over the dates above, `--flybys 2` brings Haven to Goliath down from 6.535 km/s to 4.680, by way of Veil and Haven.
- `--max-days N` limits the trip's length. Cheap trips are slow, so lower it for a tighter plot. [Limits](#limits) says what the usual limit is, and when to raise it.
- `--max-height KM` asks for a close pass, with no flyby more than KM above its planet's surface. KM is a whole number from 1 to 1,000,000,000, written without commas.
  - A pass that would be higher comes down to exactly KM, the same way round, and its burn makes up for the sharper turn. So the search may choose other dates or another route. With `--max-height 400000`, the voyage above leaves three days later and passes Goliath at 396,852 km, for 0.031 km/s more.
  - A planet whose safe height is above KM isn't swung past, so a `--via` that names one finds no trip. The report names each planet that's ruled out this way.
- `--no-stop` flies past the destination without braking.

## Describing a system
Copy [examples/ember.json](examples/ember.json), and change it. Every field is needed.

| Field | Meaning |
|-|-|
| `epoch` | The date on which the planets are at their `angle_degrees` |
| `star` | Its `name`, `mass_suns` and `radius_km` |
| `planets` | For each, its `name`, `mass_earths`, `radius_km` and the next three |
| `orbit_au` | The radius of its circular orbit, where Earth's is 1 |
| `angle_degrees` | Where it is on that orbit, counterclockwise from the map's right |
| `safe_height_km` | How close to its surface the probe may come |

[NOTES.md](NOTES.md) has the finer rules, and the physics that's assumed.

## Limits

### A trip may come closer than you'd like
- **It may skim the star,** which has no safe height, and the report doesn't warn of that. Goliath to Rime, leaving from 2403-02-20 to 2403-03-22 with `--max-days 730`, passes about 3,900 km above it.
- **It may pass through a planet that's off its route,** since those aren't checked. The direct flight may pass through any but home and the destination.

### A cheaper trip may be missed
- **The usual limit on days can cost dearly.** Without `--max-days`, the limit is three times the length of Hohmann's transfer, which is the cheapest direct flight when the planets line up for it. Raise it if the trip takes most of the days that the report's last line allows, or if the route is a detour. Cinder to Veil, leaving from 2403-07-09 to 2403-08-08, burns 57.670 km/s in all of its 196 days, and 16.647 with `--max-days 400`.
- **Only `--via` raises that limit by itself,** to at least 1.5 times the sum of the transfers along its route, and a day for each leg. `--flybys` doesn't, so naming a route can find a cheaper trip than trying every route does.
- **The search doesn't try every date.** It refines a grid of dates, and misses the very cheapest trip more easily the larger the search is. With one flyby in Ember's system, that happens about one time in twenty, by up to a few tenths of a km/s. To look harder at a trip that you like, name its route and narrow the dates.
- **Only simple trips are tried.** The planets circle counterclockwise in one plane, and each leg of a trip goes the same way, for less than one lap. Departures, flybys and arrivals fall on whole days, so a system whose years last only days gets poor trips. Nothing arrives after 9999-12-31.

### A search may be slow
These are the times in Ember's system of five planets, on four cores:

| Search | Ten years of departures | A century |
|-|-|-|
| One flyby, of any planet | 3 seconds | 40 seconds |
| `--via` four times, Haven to Rime | 3 seconds | 20 seconds |
| `--flybys 2`, Haven to Goliath (16 routes) | 7 seconds | a minute |
| `--flybys 3`, Haven to Goliath (67 routes) | 20 seconds | 3 minutes |
| `--flybys 3`, Rime to Cinder | 100 seconds | not timed |

- **The time grows with the number of planets and the limit on days.** A long search can also use most of a gigabyte of memory.
- **Narrow dates or a low `--max-days` can add about ten seconds,** which go on a finer grid. A named route has all of that to itself.
- **Coming home from a very distant planet is slow.** With Rime at 500 AU, Rime to Haven with `--via Goliath --no-stop` takes about 40 seconds for January 2400 alone. Outward, it takes under a second.
- **A huge safe height slows the direct flight.** If home's or the destination's is a tenth of its orbit or more, and there's time for dozens of laps, finding a flight that keeps clear can take minutes.

## What's proved, and what's tested
The proofs say that a trip that's found keeps the rules. None says that a trip will be found, or a cheap one, and none covers the physics. `stet prove` checks the proofs, and `stet test --scripts` runs the tests.

### Proved, for any run that finishes
- The trip follows one of the routes being tried, from home to the destination. Each leg starts where and when the last one ended, and their days add up to the trip's length.
- No flyby is below its planet's safe height or above `--max-height`, and gravity is credited only with the turn for the height that's flown.
- A flyby's burn is the whole gap between the velocity that gravity gives and the one that the next leg needs. The first burn is for leaving home, and the last is for stopping, or is nothing with `--no-stop`. Each is rounded up to 1 m/s, and the total is exactly their sum.
- With the same dates and limits, going on to try more routes never gives a dearer trip, or none where there was one.
- The direct flight runs from home to the destination, and pays to leave and stop as a trip does.
- If any flight in a sample passes the check on safe heights below, a direct flight is found that's at least as cheap. The sample's flights go the planets' way for less than a lap, and leave on every day of the range. They arrive at even steps back from the last day allowed, of one day or at most 1/32 of the limit on days.
- The report says "A direct flight is cheaper by" just when the one that was found is cheaper than the trip. The picture is given the same trip and direct flight as the report.

### Checked on every run, by checks that are proved to be made
- The trip and the direct flight leave within your range of dates, and keep to the limit on days.
- Between its ends, no leg of the trip dips below the safe height of a planet on its route. Nor does the direct flight dip below that of home or the destination.

### Only tested
- **The physics** is compared with a step-by-step simulation of Newton's law and with textbook figures. That covers where the planets are, the arcs between them, a flyby's turn, the formulas for leaving and stopping, and the arithmetic of keeping clear of the star and the planets.
- **The search for a trip** is compared with trying every date, on short trips and a few long ones. Tests also cover which routes are tried, which trip wins a tie, and that a higher `--flybys` only adds routes.
- **That no clear direct flight outside the sample is cheaper** is tested against every pair of dates, both ways round the star and with any laps, in the example above and in generated systems.
- **What `--max-height` does to a pass** is tested: that it comes down just to the limit, the same way round, and that the search counts the cost. Only the formula for that height is proved.
- **The picture** is read back and played in a small viewer, and compared with the trip and with Newton's law. Its size in a window is tested in Chromium, and in no other browser.
- **The input and the output** are tested: reading the system, choosing planets by name, saving the picture, all of the report's figures and the rest of its words.
- **That narrower dates or a lower limit on days don't turn seconds into minutes** is timed by slow/smaller_searches.sh, which has to be run by hand.
