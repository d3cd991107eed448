#!/bin/sh
# A time that's halfway between two frames rounds up, in a clip and in a refusal.
set -eu
. "$(dirname "$0")/helpers.sh"

expect_report "$pipe"', "fps": 25, "length": 2.3' \
  "$(shape ship "$far" '"allowance": 0.2, "hold": 0.2, "release": 0')" <<'END'
58 frames at 25 fps, 2.32 s

shape  starts  first  forming  hold  release  frames  best  needed  outcome
ship   0.00 s      0        5     5       48      58    0%     75%  never formed

Never formed: ship
END

expect_refused "ship can't be ready before frame 62" "$pipe"', "fps": 30' \
  "$(shape ship "$far" '"allowance": 2.05, "hold": 0.25, "release": 0, "at": 2')"
