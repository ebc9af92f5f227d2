#!/bin/sh
# Times searches against larger ones that hold them. It takes minutes, and needs a quiet machine.
# From the project's top: stet build && slow/smaller_searches.sh
set -eu

program=${PROGRAM:-tmp/main}
scratch=$(mktemp -d)
trap 'rm -r "$scratch"' EXIT
status=0

# Sets `seconds`, and `fuel` in m/s.
search() {
  start=$(date +%s)
  "$program" $1 --earliest 2400-01-01 -o "$scratch/trip.svg" > "$scratch/out"
  seconds=$(($(date +%s) - start))
  fuel=$(sed -n '1s/.* and \([0-9]*\)\.\([0-9]*\) km\/s of fuel$/\1\2/p' "$scratch/out")
  echo "$seconds s for $fuel m/s: $1"
}

expect() { [ "$@" ] || { echo "  FAILED: $*"; status=1; }; }

to_rime='examples/ember.json --from Goliath --to Rime --flybys 3 --max-days 1270'
search "$to_rime --latest 2402-01-01"
larger=$seconds
search "$to_rime --latest 2401-12-31"
expect $seconds -le $((2 * larger))
expect $fuel -le 22903

exit $status
