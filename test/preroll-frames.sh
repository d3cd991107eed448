#!/bin/sh
# A pre-roll only drops frames from the start of a clip, and changes none of the rest.
set -eu
. "$(dirname "$0")/helpers.sh"

# A pre-roll of 0 makes the same files as none.
"$PROGRAM" "$stories/each-outcome.json" none > /dev/null
sed 's/"seed": 3,/& "preroll": 0,/' "$stories/each-outcome.json" > story.json
"$PROGRAM" story.json zero > /dev/null
diff -r none zero

# With a pre-roll of 2 seconds, the voyage is the same clip less its first 48 frames.
"$PROGRAM" "$examples/voyage.json" whole > /dev/null
sed 's/"width": 640,/& "preroll": 2,/' "$examples/voyage.json" > story.json
"$PROGRAM" story.json rest | grep -qx '327 frames at 24 fps, 13.63 s'
test "$(ls rest/*.ppm | wc -l)" -eq 327
for frame in $(seq 0 326); do
  cmp "$(frame_path rest "$frame")" "$(frame_path whole $((frame + 48)))"
done

awk -F, -v OFS=, 'NR == 1; NR > 49 { $1 -= 48; print }' whole/likeness.csv > shifted.csv
diff shifted.csv rest/likeness.csv
