#!/bin/sh
# The air once went wild on fine grids, and tore the second shape apart. This takes about a
# minute. Run it as: PROGRAM=tmp/main slow/fine-grid.sh
set -eu

work=$(mktemp -d)
trap 'rm -rf "$work"' EXIT
sed 's/"width": 640,/& "grid": 320,/' "$(dirname "$0")/../examples/voyage.json" > "$work/story.json"
"$PROGRAM" "$work/story.json" "$work/clip"
test "$(grep -c '%  formed$' "$work/clip/report.txt")" -eq 2
