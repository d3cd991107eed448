#!/bin/sh
# The reports and refusals of short stories with a pre-roll. It uses up allowance, and never a hold.
set -eu
. "$(dirname "$0")/helpers.sh"

# Takes an allowance, and any more settings.
ship() { shape ship "$far" '"hold": 0.25, "release": 0.25, "allowance": '"$1${2:+, $2}"; }

expect_report "$pipe"', "preroll": 0.25' \
  "$(ship 0.5)" \
  "$(shape whale "$also_far" "$brief"', "release": 0')" <<'END'
30 frames at 24 fps, 1.25 s

shape  starts  first  forming  hold  release  frames  best  needed  outcome
ship   0.00 s      0        6     6        6      18    0%     75%  never formed
whale  0.75 s     18        6     6        0      12    0%     75%  never formed

Never formed: ship
Never formed: whale
END

expect_report "$pipe"', "preroll": 0.5' "$(ship 0.25 '"at": 0.5')" <<'END'
24 frames at 24 fps, 1.00 s

shape  starts  first  wait  forming  hold  release  frames  best  needed  outcome
ship   0.00 s      0     6        6     6        6      24    0%     75%  never formed

Never formed: ship
END

expect_report "$pipe"', "preroll": 0.5, "length": 1.5' \
  "$(ship 0.5 '"at": 0.25')" \
  "$(shape whale "$also_far" "$brief"', "at": 1, "release": 0')" <<'END'
36 frames at 24 fps, 1.50 s

shape  starts  first  wait  forming  hold  release  frames  best  needed  outcome
ship   0.00 s      0     0        6     6        6      18    0%     75%  never formed
whale  0.75 s     18     0        6     6        6      18    0%     75%  never formed

Never formed: ship
Never formed: whale
END

expect_report "$pipe"', "preroll": 0.25' \
  "$(shape square "$near" "$brief"', "threshold": 1, "at": 0, "release": 0.25')" <<'END'
12 frames at 24 fps, 0.50 s

shape   starts  first  wait  forming  hold  release  frames  best  needed  outcome
square  0.00 s      0     0        0     6        6      12   40%      1%  formed

Every shape formed.
END

drifting='"source": [{"at": 0, "x": 100, "y": 400}, {"at": 1, "x": 140, "y": 400}]'
expect_report "$drifting"', "preroll": 0.001' "$(ship 0.5)" <<'END'
23 frames at 24 fps, 0.96 s

shape  starts  first  forming  hold  release  frames  best  needed  outcome
ship   0.00 s      0       11     6        6      23    0%     75%  never formed

Never formed: ship
END

# With all of its forming in the pre-roll, a clip can be just one frame.
expect_report "$pipe"', "preroll": 0.25' \
  "$(shape ship "$far" '"allowance": 0.25, "hold": 0.04, "release": 0')" <<'END'
1 frame at 24 fps, 0.04 s

shape  starts  first  forming  hold  release  frames  best  needed  outcome
ship   0.00 s      0        0     1        0       1    0%     75%  never formed

Never formed: ship
END

expect_refused "ship can't be ready before frame 96" "$pipe"', "preroll": 2' "$(ship 6 '"at": 3')"

expect_refused 'the clip needs at least 12 frames' \
  "$pipe"', "preroll": 0.25, "length": 0.25' "$(ship 0.5)"

expect_refused '"preroll": must be from 0 seconds to a day' "$pipe"', "preroll": -1' "$(ship 0.5)"
