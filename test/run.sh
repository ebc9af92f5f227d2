#!/bin/sh
# Runs the built program, $PROGRAM, in an empty folder.
set -eu

examples=$(dirname "$0")/../examples

"$PROGRAM" "$examples/ember.json" --from Haven --to Rime \
  --earliest 2400-01-01 --latest 2409-12-31 -o trip.svg > out
grep -q Leave out
grep -q '</svg>' trip.svg
