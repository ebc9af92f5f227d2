#!/bin/sh
# Runs the built program, $PROGRAM, at real sizes. It starts in an empty folder.
set -eu

cp "$(dirname "$0")/../examples/ember.json" .

expect_text() {
  grep -qF -- "$2" "$1" || { echo "expected '$2' in $1, but got: $(head -c 2000 "$1")"; exit 1; }
}

# The README's example: ten years of departures, by way of any planet.
"$PROGRAM" ember.json --from Haven --to Rime --earliest 2400-01-01 --latest 2409-12-31 \
  -o trip.svg > out
expect_text out 'Haven to Rime by way of Goliath: 2,895 days and 5.365 km/s of fuel'
expect_text out 'the best direct flight burns 7.631 km/s'
expect_text trip.svg 'Why the probe gains 8.25 km/s'

# Five centuries of departures.
"$PROGRAM" ember.json --from Haven --to Rime --via Goliath --earliest 2400-01-01 \
  --latest 2899-12-31 -o long.svg > out
expect_text out 'and 5.363 km/s of fuel'
expect_text long.svg '5.363 km/s of fuel'

# A limit that's as long as the calendar doesn't hide a short trip.
"$PROGRAM" ember.json --from Haven --to Cinder --via Veil --earliest 2406-02-08 \
  --latest 2406-02-08 --max-days 3652424 -o short.svg > out
expect_text out '233 days and 7.006 km/s of fuel'
