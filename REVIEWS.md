# Reviews

## 2027-01-08, at 8534eb8
I found one bug, which is about speed, and no wrong answer in a system that a writer would use.

### What I tried
- About 1,000 random missions, with and without each option: in Ember's system, our own, and ones with crowded or shared orbits, or a dwarf or giant star. I worked out each trip's burns with a solver of my own, flew its legs by Newton's law, and checked its sums, dates and heights.
- The direct flight against every pair of dates, lap and direction, in about 6,700 missions. None that can be flown was cheaper. The search for one flyby, against every date in 400, missed a safe and cheaper trip at most four times, by up to 0.08 km/s.
- About 840 systems with absurd sizes. None panicked. Eleven that allowed trips of centuries were stopped after 20 s. One, with orbits under a kilometer across, has `NaN` in its picture. Planets that start at the very same place are accepted too, and the probe then passes through them.
- The edges of `--max-height`, `--max-days` and the calendar. Files that are empty, cut short, doubled or piped in, or have a field twice. Markup and emoji in names, and saving over the system through a link. Trips of one and four flybys in Chromium.

### Bug: a slightly smaller search takes minutes instead of seconds
    tmp/main examples/ember.json --from Goliath --to Rime --flybys 3 --max-days 1270 \
      --earliest 2400-01-01 --latest 2401-12-31 -o trip.svg

- **The right answer** is the trip of 22.903 km/s in about 25 s. That's what it gives and takes with `--latest 2402-01-01`, which has every one of these dates and more. README.md says that the time grows with the dates and the limit on days, and suggests `--max-days` for a tighter plot.
- **What it did:** it gave that trip after 132 s, and after 156 s on another run, on four cores and with no sign of progress.
- From Rime to Goliath, the same two commands take 8 s and 78 s, for the same cost. With our own eight planets, Neptune to Uranus over those two years with `--flybys 2` takes 12 s at `--max-days 1271`, and 231 s at 1270.

### Gaps for the owner to decide
NOTES.md allows each of these, and an earlier ticket settled the first three. These are what they cost, in Ember's system.

1. **The direct flight may go through a planet.** `--from Veil --to Cinder --earliest 2400-06-30 --latest 2400-06-30 --max-days 3000` says that a direct flight of 2,540 days is cheaper. After 1,692 days, that flight is about 4,900 km under Veil's surface. Of random missions with one day of departure, the direct flight broke a safe height in 13 of 5,002 here, and in 124 of 2,218 in a system like TRAPPIST-1.
2. **A trip may go through a planet that's off its route.** Add a copy of Goliath under another name, with `orbit_au` 2.1219 and `angle_degrees` 68.9, and run README.md's example with `--via Goliath`. The trip is unchanged, and on 2408-12-02 it's 65,000 km under the new planet's surface, with no warning. I placed that planet on purpose, and it's rare by chance.
3. **The usual limit on days can more than triple the fuel.** `--from Cinder --to Veil --earliest 2403-07-09 --latest 2403-08-08` gives 57.670 km/s, in all of the 196 days allowed. With `--max-days 400`, it's 16.647 km/s in 303 days. The report gives the limit, but no hint that it's worth raising.
4. **A `--max-height` under a safe height isn't explained,** as NOTES.md's open question says. README.md's example costs 5.425 km/s with `--max-height 200000`, and 9.262 by way of Veil with 199999. With `--via Goliath` too, it says only that no trip was found, so the writer may try other dates in vain. An earlier run's picture stays at `--out`.
