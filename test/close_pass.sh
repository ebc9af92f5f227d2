#!/bin/sh
# Runs the built program, $PROGRAM, with --max-height on ten years of departures.
set -eu

. "$(dirname "$0")/setup.sh"

# The README's close pass, and the lowest that the long route allows.
"$PROGRAM" ember.json --from Haven --to Rime --earliest 2400-01-01 --latest 2409-12-31 \
  --max-height 400000 -o close.svg > out
expect_text out 'Haven to Rime by way of Goliath: 3,306 days and 5.396 km/s of fuel'
expect_text close.svg 'Lowest 396,852 km;'

"$PROGRAM" ember.json --from Haven --to Rime --earliest 2400-01-01 --latest 2409-12-31 \
  --via Veil --via Haven --via Veil --via Goliath --max-height 200000 -o lowest.svg > out
expect_text out 'and 4.533 km/s of fuel'
expect_text out 'The probe passes 200,000 km above Goliath'
