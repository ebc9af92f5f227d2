#!/bin/sh
# Times searches against larger ones that hold them. It takes minutes, and needs a quiet machine.
# From the project's top: stet build && slow/smaller_searches.sh
set -eu

program=${PROGRAM:-tmp/main}
scratch=$(mktemp -d)
trap 'rm -r "$scratch"' EXIT
status=0

# Sets `seconds`, and `fuel` in m/s.
search() {
  start=$(date +%s)
  "$program" $1 --earliest 2400-01-01 -o "$scratch/trip.svg" > "$scratch/out"
  seconds=$(($(date +%s) - start))
  fuel=$(sed -n '1s/.* and \([0-9]*\)\.\([0-9]*\) km\/s of fuel$/\1\2/p' "$scratch/out")
  echo "$seconds s for $fuel m/s: $1"
}

expect() { [ "$@" ] || { echo "  FAILED: $*"; status=1; }; }

to_rime='examples/ember.json --from Goliath --to Rime --flybys 3 --max-days 1270'
search "$to_rime --latest 2402-01-01"
larger=$seconds
search "$to_rime --latest 2401-12-31"
expect $seconds -le $((2 * larger))
expect $fuel -le 22903

# expect_no_jump MISSION LARGER SMALLER... A smaller search may look harder, but only for seconds.
expect_no_jump() {
  mission=$1
  search "$mission $2"
  larger=$seconds
  shift 2
  for smaller; do
    search "$mission $smaller"
    expect $seconds -le $((2 * larger + 20))
  done
}

# These planets are so slow that only the limit on days can make a grid fine.
cat > "$scratch/far.json" <<'JSON'
{"epoch": "2400-01-01", "star": {"name": "Far", "mass_suns": 1.5, "radius_km": 1e6}, "planets": [
 {"name": "A", "orbit_au": 16, "angle_degrees": 10,
  "mass_earths": 2300, "radius_km": 80000, "safe_height_km": 100000},
 {"name": "B", "orbit_au": 27, "angle_degrees": 100,
  "mass_earths": 2900, "radius_km": 80000, "safe_height_km": 100000},
 {"name": "C", "orbit_au": 41, "angle_degrees": 200,
  "mass_earths": 2600, "radius_km": 80000, "safe_height_km": 100000},
 {"name": "D", "orbit_au": 71, "angle_degrees": 300,
  "mass_earths": 1800, "radius_km": 80000, "safe_height_km": 100000}]}
JSON

# Narrower dates, along many routes and along a long one whose flybys are all brought down.
expect_no_jump 'examples/ember.json --from Rime --to Goliath --flybys 3 --max-days 1270' \
  '--latest 2402-01-01' '--latest 2401-12-31' '--latest 2400-06-30'
expect_no_jump 'examples/ember.json --from Goliath --to Rime --max-days 1270 --max-height 400
  --via Haven --via Veil --via Cinder --via Haven' '--latest 2402-01-01' '--latest 2401-12-31'

# Lower limits, with several flybys and with one.
expect_no_jump "$scratch/far.json --from A --to D --flybys 3 --latest 2401-12-31" \
  '--max-days 1271' '--max-days 1270' '--max-days 600'
expect_no_jump "$scratch/far.json --from A --to D --flybys 3 --latest 2419-12-31" \
  '--max-days 8000' '--max-days 500' '--max-days 250' '--max-days 47'
expect_no_jump "$scratch/far.json --from A --to D --latest 2999-12-31" \
  '--max-days 8000' '--max-days 380' '--max-days 190'

exit $status
