#!/bin/sh
# The report gives each shape its own outcome, and ends with a line for each that never formed.
set -eu
. "$(dirname "$0")/helpers.sh"

# This square first passes during its hold.
expect_report "$pipe" \
  "$(shape square "$near" '"allowance": 0.04, "hold": 0.25, "release": 0, "threshold": 20')" <<'END'
7 frames at 24 fps, 0.29 s

shape   starts  first  forming  hold  release  frames  best  needed  outcome
square  0.00 s      0        1     6        0       7   24%     20%  formed late

Every shape formed.
END

# Shapes may share a name.
missed=$(shape ship "$far" "$brief"', "release": 0')
formed=$(shape ship "$near" "$brief"', "release": 0, "threshold": 1')
expect_report "$pipe" "$missed" "$formed" "$missed" <<'END'
31 frames at 24 fps, 1.29 s

shape  starts  first  forming  hold  release  frames  best  needed  outcome
ship   0.00 s      0        6     6        0      12    0%     75%  never formed
ship   0.50 s     12        1     6        0       7   28%      1%  formed
ship   0.79 s     19        6     6        0      12    0%     75%  never formed

Never formed: ship
Never formed: ship
END
