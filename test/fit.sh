#!/bin/sh
# Runs short stories that have moments, a length or a moving pipe, at their real size.
set -eu
. "$(dirname "$0")/helpers.sh"

# Each takes the shape's remaining settings. Only the square forms, and it does so at once.
ship() { shape ship "$far" "$brief${1:+, $1}"; }
whale() { shape whale "$also_far" "$brief, $1"; }
square() { shape square "$near" '"hold": 0.25, "threshold": 1, '"$1"; }

expect_report "$pipe" "$(ship '"at": 1, "release": 0.25')" "$(whale '"release": 0')" <<'END'
48 frames at 24 fps, 2.00 s

shape  starts  first  wait  forming  hold  release  frames  best  needed  outcome
ship   0.00 s      0    18        6     6        6      36    0%     75%  never formed
whale  1.50 s     36     0        6     6        0      12    0%     75%  never formed

Never formed: ship
Never formed: whale
END

expect_report "$pipe"', "length": 1' "$(square '"allowance": 0.5, "at": 0.5')" <<'END'
24 frames at 24 fps, 1.00 s

shape   starts  first  wait  forming  hold  release  frames  best  needed  outcome
square  0.00 s      0     0        1    17        6      24   54%      1%  formed

Every shape formed.
END

expect_report "$pipe"', "length": 1.75' \
  "$(ship)" \
  "$(whale '"at": 1')" \
  "$(shape gull "$far" "$brief"', "at": 1.5')" <<'END'
42 frames at 24 fps, 1.75 s

shape  starts  first  wait  forming  hold  release  frames  best  needed  outcome
ship   0.00 s      0     0        6     6        6      18    0%     75%  never formed
whale  0.75 s     18     0        6     6        0      12    0%     75%  never formed
gull   1.25 s     30     0        6     6        0      12    0%     75%  never formed

Never formed: ship
Never formed: whale
Never formed: gull
END

expect_report "$pipe"', "length": 2' \
  "$(square '"allowance": 0.25, "release": 0.25')" \
  "$(whale '"at": 1.01, "release": 0')" <<'END'
48 frames at 24 fps, 2.00 s

shape   starts  first  wait  forming  hold  release  frames  best  needed  outcome
square  0.00 s      0     0        1     6        6      13   24%      1%  formed
whale   0.54 s     13     5        6     6       18      35    0%     75%  never formed

Never formed: whale
END

moving='"source": [{"at": 0.5, "x": 100, "y": 400}, {"at": 0.75, "x": 40, "y": 440},
  {"at": 60, "x": 300, "y": 460}]'
expect_report "$moving"', "length": 1' "$(square '"allowance": 0.25, "release": 0')" <<'END'
24 frames at 24 fps, 1.00 s

shape   starts  first  forming  hold  release  frames  best  needed  outcome
square  0.00 s      0        1     6       17      24   24%      1%  formed

Every shape formed.
END

expect_refused "whale can't be ready before frame 42" "$pipe"', "length": 0.5' \
  "$(square '"allowance": 0.25, "release": 0.5')" "$(ship)" "$(whale '"at": 1.7')"

expect_refused 'the clip needs at least 30 frames' "$pipe"', "length": 1.2' "$(ship '"at": 1')"

expect_refused "the source's times don't increase" \
  '"source": [{"at": 1, "x": 100, "y": 400}, {"at": 1, "x": 200, "y": 400}]' "$(ship)"
