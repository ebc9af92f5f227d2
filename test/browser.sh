#!/bin/sh
# Opens the pictures that the built program, $PROGRAM, saves in Chromium, as files of their own.
set -eu

command -v chromium > /dev/null || { echo "Chromium isn't installed" > "$SKIP_FILE"; exit 0; }
. "$(dirname "$0")/setup.sh"

# expect_in_window FILE WIDTH,HEIGHT CONDITION, where that's JavaScript. `first` is the picture's
# place in the window as it opens, and `last` its place after scrolling as far as it goes.
expect_in_window() {
  sed '$d' "$1" > probed.svg
  cat >> probed.svg <<SCRIPT
<script><![CDATA[ onload = () => {
  const svg = document.documentElement, page = svg.querySelector("rect");
  const near = (a, b) => Math.abs(a - b) < 1;
  const first = page.getBoundingClientRect();
  scrollTo(1e6, 1e6);
  const last = page.getBoundingClientRect();
  svg.setAttribute("verdict", ($3) ? "holds" : first.width + " by " + first.height);
} ]]></script></svg>
SCRIPT

  # The only page is our own, and Chromium's sandbox won't start as root.
  timeout 120 chromium --headless --no-sandbox --user-data-dir="$PWD/profile" \
    --window-size="$2" --dump-dom probed.svg > dom 2> err || { cat err; exit 1; }
  grep -q ' verdict="holds"' dom || {
    echo "expected $3 of $1 at $2, but got$(grep -o ' verdict="[^"]*"' dom)"
    exit 1
  }
}

draw() {
  "$PROGRAM" ember.json --from Haven --to Rime --earliest 2400-09-11 --latest 2400-09-11 "$@" > out
}

draw --via Goliath -o one.svg
draw --via Veil --via Goliath -o two.svg
draw --via Veil --via Haven --via Goliath -o three.svg
draw --via Veil --via Haven --via Veil --via Goliath -o four.svg

for window in 1366,768 800,600 600,1800 2560,1440; do
  # One flyby is as large as the window can show whole.
  expect_in_window one.svg $window \
    'near(first.width, Math.min(innerWidth, innerHeight * 1280 / 900)) && near(last.top, 0)'

  # Several are wide enough to read, less a scroll bar, and scroll only down, and only to their end.
  for picture in two.svg three.svg four.svg; do
    expect_in_window $picture $window 'first.width >= Math.min(1200, innerWidth - 20)
      && near(first.top, 0) && last.left >= 0 && first.right <= innerWidth
      && last.bottom < innerHeight + 1 && last.bottom > Math.min(first.height, innerHeight) - 40'
  done
done
