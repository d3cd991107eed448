#!/bin/sh
# A stray mark above the pipe gathers no smoke. The clip is just the one without it.
set -eu
. "$(dirname "$0")/helpers.sh"

# Takes the source, an outline, the rest of the shape, and a mark.
expect_left_out() {
  story='{"source": {"x": %s, "y": %s}, "shapes": [{"outline": "%s", "release": 0, %s}]}'
  printf "$story" "$1" "$2" "$3" "$4" > plain.json
  printf "$story" "$1" "$2" "$3 $5" "$4" > marked.json
  "$PROGRAM" plain.json plain
  "$PROGRAM" marked.json marked
  diff -rq plain marked
}

expect_left_out 110 440 "$(voyage_ship)" '"name": "ship", "allowance": 8' 'M110 400h1v1h-1z'

expect_left_out 100 400 'M120 290h80v80h-80z' \
  '"name": "square", "allowance": 3, "hold": 0.25, "threshold": 50' 'M100 386h3v3h-3z'
diff - marked/report.txt <<'END'
43 frames at 24 fps, 1.79 s

shape   starts  first  forming  hold  release  frames  best  needed  outcome
square  0.00 s      0       37     6        0      43   66%     50%  formed

Every shape formed.
END

# A shape that's only a mark keeps it, and isn't refused.
expect_report "$pipe" "$(shape mark 'M560 40h3v3h-3z' "$brief"', "release": 0')" <<'END'
12 frames at 24 fps, 0.50 s

shape  starts  first  forming  hold  release  frames  best  needed  outcome
mark   0.00 s      0        6     6        0      12    0%     75%  never formed

Never formed: mark
END
