# Reviews

## 2027-01-08, at 8534eb8
I found one bug, which is about speed, and no wrong answer in a system that a writer would use.

### What I tried
- About 1,000 random missions, with and without each option: in Ember's system, our own, and ones with crowded or shared orbits, or a dwarf or giant star. I worked out each trip's burns with a solver of my own, flew its legs by Newton's law, and checked its sums, dates and heights.
- The direct flight against every pair of dates, lap and direction, in about 6,700 missions. None that can be flown was cheaper. The search for one flyby, against every date in 400, missed a safe and cheaper trip at most four times, by up to 0.08 km/s.
- About 840 systems with absurd sizes. None panicked. Eleven that allowed trips of centuries were stopped after 20 s. One, with orbits under a kilometer across, has `NaN` in its picture. Planets that start at the very same place are accepted too, and the probe then passes through them.
- The edges of `--max-height`, `--max-days` and the calendar. Files that are empty, cut short, doubled or piped in, or have a field twice. Markup and emoji in names, and saving over the system through a link. Trips of one and four flybys in Chromium.

### Bug: a slightly smaller search takes minutes instead of seconds
    tmp/main examples/ember.json --from Goliath --to Rime --flybys 3 --max-days 1270 \
      --earliest 2400-01-01 --latest 2401-12-31 -o trip.svg

- **The right answer** is the trip of 22.903 km/s in about 25 s. That's what it gives and takes with `--latest 2402-01-01`, which has every one of these dates and more. README.md says that the time grows with the dates and the limit on days, and suggests `--max-days` for a tighter plot.
- **What it did:** it gave that trip after 132 s, and after 156 s on another run, on four cores and with no sign of progress.
- From Rime to Goliath, the same two commands take 8 s and 78 s, for the same cost. With our own eight planets, Neptune to Uranus over those two years with `--flybys 2` takes 12 s at `--max-days 1271`, and 231 s at 1270.

### Gaps for the owner to decide
NOTES.md allows each of these, and an earlier ticket settled the first three. These are what they cost, in Ember's system.

1. **The direct flight may go through a planet.** `--from Veil --to Cinder --earliest 2400-06-30 --latest 2400-06-30 --max-days 3000` says that a direct flight of 2,540 days is cheaper. After 1,692 days, that flight is about 4,900 km under Veil's surface. Of random missions with one day of departure, the direct flight broke a safe height in 13 of 5,002 here, and in 124 of 2,218 in a system like TRAPPIST-1.
2. **A trip may go through a planet that's off its route.** Add a copy of Goliath under another name, with `orbit_au` 2.1219 and `angle_degrees` 68.9, and run README.md's example with `--via Goliath`. The trip is unchanged, and on 2408-12-02 it's 65,000 km under the new planet's surface, with no warning. I placed that planet on purpose, and it's rare by chance.
3. **The usual limit on days can more than triple the fuel.** `--from Cinder --to Veil --earliest 2403-07-09 --latest 2403-08-08` gives 57.670 km/s, in all of the 196 days allowed. With `--max-days 400`, it's 16.647 km/s in 303 days. The report gives the limit, but no hint that it's worth raising.
4. **A `--max-height` under a safe height isn't explained,** as NOTES.md's open question says. README.md's example costs 5.425 km/s with `--max-height 200000`, and 9.262 by way of Veil with 199999. With `--via Goliath` too, it says only that no trip was found, so the writer may try other dates in vain. An earlier run's picture stays at `--out`.

## 2027-01-08, a second review, at 85e0ab6
I looked where the review above didn't. I found two bugs in the picture and one about speed, and no wrong figure in a report.

### What I tried
- About 260 random missions of one to four flybys: in Ember's system, our own with its dwarf planets, Saturn's moons, and systems like Kepler-90 and HR 8799. None panicked. I stopped two with Sedna on the route, after 15 s and 30 s.
- I searched again for 96 of those trips with narrower dates, and for most with three times the limit on days. No cost changed by more than 0.2 km/s with the first, or rose by more with the second.
- The 254 pictures in headless Chromium 156, measured for text that's cut off or overlaps. I played 127, and the probe met a planet at every event, with the right date showing on trips of up to 200 years. I tried windows of ordinary sizes too.
- About 1,300 missions in Ember's system, for how near they come to the star. Four found no trip, and trying every date agreed.
- Planets out to 500 AU, and limits up to the whole calendar. One, two and four cores, which give the same bytes. Six runs saving to one file at once. Saving to a folder, a full disk, a hard link and broken links. Files with a byte order mark or in other encodings, and long or right-to-left names.

### Bug 1: a picture with several flybys is too small to read
    tmp/main examples/ember.json --from Haven --to Rime --via Veil --via Haven --via Veil \
      --via Goliath --earliest 2400-01-01 --latest 2409-12-31 -o trip.svg
    chromium --headless --window-size=1366,768 --screenshot=trip.png trip.svg

- **The right answer** is a picture that can be read, and scrolls. README.md says to open it in a browser, the ticket for several flybys (6fd88ab) says "All of it stays readable with four flybys", and picture.stet says that it "scrolls rather than shrinking to fit".
- **What it did:** the whole picture shrinks to the window's height, and doesn't scroll. In a page area of 1366 by 681, it's a strip 316 pixels wide, and the names, dates and burns are in 3-pixel type. At 1920 by 993, they're under 5 pixels. README.md's own `--flybys 2` example gets under 5 and under 7. Zooming the smaller window to 300% brings four flybys up to 9 pixels.
- It shows when the file itself is opened, and not in a very tall window or with the SVG pasted into a page. I had no other browser to try.

### Bug 2: coming home from a distant planet takes minutes
    sed 's/"orbit_au": 8.2/"orbit_au": 500/' examples/ember.json > far.json
    tmp/main far.json --from Rime --to Haven --via Goliath --no-stop \
      --earliest 2400-01-01 --latest 2400-12-31 -o trip.svg

- **The right answer** is a trip in seconds. It's one named flyby over one year, and with `--from` and `--to` swapped, the same dates and limit on days take 0.9 s. Rime is then about as far out as Sedna.
- **What it did:** it gave a trip of 6.283 km/s after 432 s, on four cores and with no sign of progress. January alone takes 32 s, so README.md's ten years would take about an hour, which I didn't run.
- Over those ten years and without `--no-stop`, it takes 137 s, against 5 s outward. With Rime at 100 AU, they take 13 s, or 47 s with `--no-stop`. Unlike the slow search above, this needs only one flyby, and has a long limit.

### Bug 3: the map can show a planet under another's name
    tmp/main examples/ember.json --from Haven --to Veil --via Goliath --via Veil --via Rime \
      --via Cinder --earliest 2403-06-30 --latest 2403-07-30 -o trip.svg

- **The right answer** has "Goliath" above Goliath, since NOTES.md says that the map names every planet on the route.
- **What it did:** while the animation rests at its end, from 36 s to 40 s, "Cinder" covers all but part of the G, and sits just above Goliath's dot. It's a small fault: two planets' names overlap in 7 of my 254 pictures.

### Gaps for the owner to decide
NOTES.md allows both.

1. **A trip may skim the star, with no warning.** In Ember's system, `--from Goliath --to Rime --earliest 2403-02-20 --latest 2403-03-22 --max-days 730` passes 3,900 km above the surface of a star whose radius is 620,000 km. The report doesn't mention it, and a star has no safe height to set. Of the 1,300 missions, half of them with a limit of two years or less, 57 came within one radius of the surface.
2. **A slow, high flyby can outlast the next leg,** since a flyby takes no time on the calendar. In the system like HR 8799, a close-up at 740 million km runs on for about 7,500 days after its closest point, though the next flyby comes after 5,634. I saw it once in 254 trips, and never in Ember's system.
