#!/bin/sh
# Both examples, just as they are, form each of their two shapes within its allowance.
set -eu

for example in hello voyage; do
  "$PROGRAM" "$(dirname "$0")/../examples/$example.json" clip | tee report
  test "$(grep -c '%  formed$' report)" -eq 2
done

# With a pre-roll of 2 seconds, the voyage is the same clip less its first 48 frames.
sed 's/"width": 640,/& "preroll": 2,/' "$(dirname "$0")/../examples/voyage.json" > story.json
"$PROGRAM" story.json rest | grep -qx '327 frames at 24 fps, 13.63 s'
test "$(ls rest/*.ppm | wc -l)" -eq 327
for frame in $(seq 0 326); do
  cmp "$(printf 'rest/frame-%05d.ppm' "$frame")" "$(printf 'clip/frame-%05d.ppm' $((frame + 48)))"
done

awk -F, -v OFS=, 'NR == 1; NR > 49 { $1 -= 48; print }' clip/likeness.csv | diff - rest/likeness.csv
