#!/bin/sh
# A small square across the picture from the pipe forms, though a faint thread of smoke leads to it.
set -eu
. "$(dirname "$0")/helpers.sh"

cat > story.json <<'END'
{"source": {"x": 110, "y": 440},
 "shapes": [{"name": "square", "outline": "M560 40h40v40h-40z", "allowance": 15, "release": 0}]}
END

"$PROGRAM" story.json clip | tee report
grep -q '%  formed$' report

cat > story.json <<'END'
{"width": 320, "height": 240, "grid": 64, "fps": 12, "source": {"x": 55, "y": 220}, "shapes": [
  {"name": "far square", "outline": "M280 20h20v20h-20z",
   "allowance": 15, "hold": 0.25, "release": 0}
]}
END

expect_clip story.json <<'END'
96 frames at 12 fps, 8.00 s

shape       starts  first  forming  hold  release  frames  best  needed  outcome
far square  0.00 s      0       93     3        0      96   78%     75%  formed

Every shape formed.
END
