#!/bin/sh
# Opens the pictures that the built program, $PROGRAM, saves in Chromium, as files of their own.
set -eu

command -v chromium > /dev/null || { echo "Chromium isn't installed" > "$SKIP_FILE"; exit 0; }
cp "$(dirname "$0")/../examples/ember.json" .

# expect_in_window FILE WIDTH,HEIGHT CONDITION, where that's JavaScript. `first` is the picture's
# place in the window as it opens, and `last` its place after scrolling as far as it goes.
expect_in_window() {
  sed '$d' "$1" > probed.svg
  cat >> probed.svg <<SCRIPT
<script><![CDATA[ onload = () => {
  const svg = document.documentElement, page = svg.querySelector("rect");
  const near = (a, b) => Math.abs(a - b) < 1;
  const first = page.getBoundingClientRect();
  scrollTo(1e6, 1e6);
  const last = page.getBoundingClientRect();
  svg.setAttribute("verdict", ($3) ? "holds" : first.width + " by " + first.height);
} ]]></script></svg>
SCRIPT

  # The only page is our own, and Chromium's sandbox won't start as root.
  timeout 120 chromium --headless --no-sandbox --user-data-dir="$PWD/profile" \
    --window-size="$2" --dump-dom probed.svg > dom 2> err || { cat err; exit 1; }
  grep -q ' verdict="holds"' dom || {
    echo "expected $3 of $1 at $2, but got$(grep -o ' verdict="[^"]*"' dom)"
    exit 1
  }
}

draw() {
  "$PROGRAM" ember.json --from Haven --to Rime --earliest 2400-09-11 --latest 2400-09-11 "$@" > out
}

draw --via Veil --via Haven --via Veil --via Goliath -o four.svg
expect_in_window four.svg 1366,768 'first.width >= 1200'
