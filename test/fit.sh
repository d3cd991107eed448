#!/bin/sh
# Runs short stories that have moments, a length, a moving pipe or a pre-roll, at their real size.
# The square is at the pipe, so it forms at once, and the other shapes are too far off to form.
set -eu

times='"allowance": 0.25, "hold": 0.25'
ship='"name": "ship", "outline": "M560 40h40v40h-40z", '$times
gull='"name": "gull", "outline": "M560 40h40v40h-40z", '$times
whale='"name": "whale", "outline": "M500 20h60v40h-60z", '$times
square='"name": "square", "outline": "M60 340h80v80h-80z", "hold": 0.25, "threshold": 1'
still='"source": {"x": 100, "y": 400}'

# Takes the settings and the shapes, and compares their report with standard input.
expect_report() {
  printf '{%s, "shapes": [%s]}' "$1" "$2" > story.json
  "$PROGRAM" story.json clip > report
  diff - report
  test "$(ls clip/*.ppm | wc -l)" -eq "$(awk 'NR == 1 { print $1 }' report)"
}

# Takes the settings, the shapes and the message.
expect_refused() {
  printf '{%s, "shapes": [%s]}' "$1" "$2" > story.json
  status=0
  "$PROGRAM" story.json refused 2> message || status=$?
  test "$status" -eq 2
  test "$(cat message)" = "smoke: $3"
  test ! -e refused
}

expect_report "$still" '{'"$ship"', "at": 1, "release": 0.25}, {'"$whale"', "release": 0}' <<'END'
48 frames at 24 fps, 2.00 s

shape  starts  first  wait  forming  hold  release  frames  best  needed  outcome
ship   0.00 s      0    18        6     6        6      36    0%     75%  never formed
whale  1.50 s     36     0        6     6        0      12    0%     75%  never formed

Never formed: ship
Never formed: whale
END

expect_report "$still"', "length": 1' '{'"$square"', "allowance": 0.5, "at": 0.5}' <<'END'
24 frames at 24 fps, 1.00 s

shape   starts  first  wait  forming  hold  release  frames  best  needed  outcome
square  0.00 s      0     0        1    17        6      24   54%      1%  formed

Every shape formed.
END

expect_report "$still"', "length": 1.75' \
  '{'"$ship"'}, {'"$whale"', "at": 1}, {'"$gull"', "at": 1.5}' <<'END'
42 frames at 24 fps, 1.75 s

shape  starts  first  wait  forming  hold  release  frames  best  needed  outcome
ship   0.00 s      0     0        6     6        6      18    0%     75%  never formed
whale  0.75 s     18     0        6     6        0      12    0%     75%  never formed
gull   1.25 s     30     0        6     6        0      12    0%     75%  never formed

Never formed: ship
Never formed: whale
Never formed: gull
END

expect_report "$still"', "length": 2' \
  '{'"$square"', "allowance": 0.25, "release": 0.25},
   {'"$whale"', "at": 1.01, "release": 0}' <<'END'
48 frames at 24 fps, 2.00 s

shape   starts  first  wait  forming  hold  release  frames  best  needed  outcome
square  0.00 s      0     0        1     6        6      13   24%      1%  formed
whale   0.54 s     13     5        6     6       18      35    0%     75%  never formed

Never formed: whale
END

moving='"source": [{"at": 0.5, "x": 100, "y": 400}, {"at": 0.75, "x": 40, "y": 440},
  {"at": 60, "x": 300, "y": 460}]'
expect_report "$moving"', "length": 1' '{'"$square"', "allowance": 0.25, "release": 0}' <<'END'
24 frames at 24 fps, 1.00 s

shape   starts  first  forming  hold  release  frames  best  needed  outcome
square  0.00 s      0        1     6       17      24   24%      1%  formed

Every shape formed.
END

expect_refused "$still"', "length": 0.5' \
  '{'"$square"', "allowance": 0.25, "release": 0.5}, {'"$ship"'}, {'"$whale"', "at": 1.7}' \
  "whale can't be ready before frame 42"

expect_refused "$still"', "length": 1.2' '{'"$ship"', "at": 1}' 'the clip needs at least 30 frames'

expect_refused '"source": [{"at": 1, "x": 100, "y": 400}, {"at": 1, "x": 200, "y": 400}]' \
  '{'"$ship"'}' "the source's times don't increase"

slow_ship='"name": "ship", "outline": "M560 40h40v40h-40z", "allowance": 0.5, "hold": 0.25,
  "release": 0.25'

expect_report "$still"', "preroll": 0.25' '{'"$slow_ship"'}, {'"$whale"', "release": 0}' <<'END'
30 frames at 24 fps, 1.25 s

shape  starts  first  forming  hold  release  frames  best  needed  outcome
ship   0.00 s      0        6     6        6      18    0%     75%  never formed
whale  0.75 s     18        6     6        0      12    0%     75%  never formed

Never formed: ship
Never formed: whale
END

expect_report "$still"', "preroll": 0.5' '{'"$ship"', "at": 0.5, "release": 0.25}' <<'END'
24 frames at 24 fps, 1.00 s

shape  starts  first  wait  forming  hold  release  frames  best  needed  outcome
ship   0.00 s      0     6        6     6        6      24    0%     75%  never formed

Never formed: ship
END

expect_report "$still"', "preroll": 0.5, "length": 1.5' \
  '{'"$slow_ship"', "at": 0.25}, {'"$whale"', "at": 1, "release": 0}' <<'END'
36 frames at 24 fps, 1.50 s

shape  starts  first  wait  forming  hold  release  frames  best  needed  outcome
ship   0.00 s      0     0        6     6        6      18    0%     75%  never formed
whale  0.75 s     18     0        6     6        6      18    0%     75%  never formed

Never formed: ship
Never formed: whale
END

expect_report "$still"', "preroll": 0.25' \
  '{'"$square"', "allowance": 0.25, "at": 0, "release": 0.25}' <<'END'
12 frames at 24 fps, 0.50 s

shape   starts  first  wait  forming  hold  release  frames  best  needed  outcome
square  0.00 s      0     0        0     6        6      12   40%      1%  formed

Every shape formed.
END

drifting='"source": [{"at": 0, "x": 100, "y": 400}, {"at": 1, "x": 140, "y": 400}]'
expect_report "$drifting"', "preroll": 0.001' '{'"$slow_ship"'}' <<'END'
23 frames at 24 fps, 0.96 s

shape  starts  first  forming  hold  release  frames  best  needed  outcome
ship   0.00 s      0       11     6        6      23    0%     75%  never formed

Never formed: ship
END

expect_refused "$still"', "preroll": 2' \
  '{"name": "ship", "outline": "M560 40h40v40h-40z", "allowance": 6, "hold": 0.25, "release": 0.25,
    "at": 3}' "ship can't be ready before frame 96"

expect_refused "$still"', "preroll": 0.25, "length": 0.25' '{'"$slow_ship"'}' \
  'the clip needs at least 12 frames'

expect_refused "$still"', "preroll": -1' '{'"$slow_ship"'}' \
  '"preroll": must be from 0 seconds to a day'

# A time that's halfway between two frames rounds up.
far_ship='"name": "ship", "outline": "M560 40h40v40h-40z", "release": 0'
expect_report "$still"', "fps": 25, "length": 2.3' \
  '{'"$far_ship"', "allowance": 0.2, "hold": 0.2}' <<'END'
58 frames at 25 fps, 2.32 s

shape  starts  first  forming  hold  release  frames  best  needed  outcome
ship   0.00 s      0        5     5       48      58    0%     75%  never formed

Never formed: ship
END

expect_refused "$still"', "fps": 30' '{'"$far_ship"', "allowance": 2.05, "hold": 0.25, "at": 2}' \
  "ship can't be ready before frame 62"

expect_report "$still"', "preroll": 0.25' '{'"$far_ship"', "allowance": 0.25, "hold": 0.04}' <<'END'
1 frame at 24 fps, 0.04 s

shape  starts  first  forming  hold  release  frames  best  needed  outcome
ship   0.00 s      0        0     1        0       1    0%     75%  never formed

Never formed: ship
END
