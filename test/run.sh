#!/bin/sh
# Runs the built program, $PROGRAM, at real sizes.
set -eu

. "$(dirname "$0")/setup.sh"

# The README's example: ten years of departures, by way of any planet.
"$PROGRAM" ember.json --from Haven --to Rime --earliest 2400-01-01 --latest 2409-12-31 \
  -o trip.svg > out
expect_text out 'Haven to Rime by way of Goliath: 2,895 days and 5.365 km/s of fuel'
expect_text out 'the best direct flight burns 7.631 km/s'
expect_text trip.svg 'Why the probe gains 8.25 km/s'

# Ten years of departures, along every route with one or two flybys.
"$PROGRAM" ember.json --from Haven --to Goliath --earliest 2400-01-01 --latest 2409-12-31 \
  --flybys 2 -o found.svg > out
expect_text out 'Haven to Goliath by way of Veil and Haven: 953 days and 4.680 km/s of fuel'
expect_text found.svg '4.680 km/s of fuel'

# And along a route with the most flybys that can be named.
"$PROGRAM" ember.json --from Haven --to Rime --earliest 2400-01-01 --latest 2409-12-31 \
  --via Veil --via Haven --via Veil --via Goliath -o named.svg > out
expect_text out 'and 4.411 km/s of fuel'
expect_text named.svg 'by way of Veil, Haven, Veil and Goliath'

# Five centuries of departures.
"$PROGRAM" ember.json --from Haven --to Rime --via Goliath --earliest 2400-01-01 \
  --latest 2899-12-31 -o long.svg > out
expect_text out 'and 5.363 km/s of fuel'
expect_text long.svg '5.363 km/s of fuel'

# A limit that's as long as the calendar doesn't hide a short trip.
"$PROGRAM" ember.json --from Haven --to Cinder --via Veil --earliest 2406-02-08 \
  --latest 2406-02-08 --max-days 3652424 -o short.svg > out
expect_text out '233 days and 7.006 km/s of fuel'

# Years that last a moment have room for any number of laps, which mustn't take hours to try.
cat > speck.json <<'JSON'
{"epoch": "2400-01-01", "star": {"name": "Speck", "mass_suns": 1e-12, "radius_km": 1e-9},
 "planets": [
  {"name": "A", "orbit_au": 1e-12, "angle_degrees": 0,
   "mass_earths": 1e-12, "radius_km": 1e-12, "safe_height_km": 0},
  {"name": "B", "orbit_au": 2e-12, "angle_degrees": 90,
   "mass_earths": 1e-12, "radius_km": 1e-12, "safe_height_km": 0}]}
JSON
timeout 60 "$PROGRAM" speck.json --from A --to B --earliest 2400-01-01 --latest 2400-01-31 \
  --max-days 3000 -o speck.svg > out 2> err || [ $? = 1 ]
expect_text out 'Searched departures'
