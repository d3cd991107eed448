#!/bin/sh
# Makes the README's example on a coarser grid, and checks the report against the files.
set -eu
. "$(dirname "$0")/helpers.sh"

sed 's/"width": 640,/& "grid": 64, "fps": 12,/' "$examples/voyage.json" > story
"$PROGRAM" story clip > report
test "$(awk '/%  formed$/ { printf "%s ", $1 }' report)" = "ship whale "

length=$(awk 'NR == 1 { print $1 }' report)
test "$(awk '/%/ { sum += $8 } END { print sum }' report)" -eq "$length"
test "$(ls clip/*.ppm | wc -l)" -eq "$length"

# Each hold begins right after the first frame that reached 75%.
awk -F, '
  NR > 1 && phase == "forming" && ($3 == "hold") != (likeness >= 75) { print "frame " $1; exit 1 }
  { phase = $3; likeness = $4 }
' clip/likeness.csv
