#!/bin/sh
# Runs the built program, $PROGRAM, in an empty folder.
set -eu

examples=$(dirname "$0")/../examples

"$PROGRAM" "$examples/ember.json" > out
grep -q Haven out
