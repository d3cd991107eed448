#!/bin/sh
# Makes examples/shot.json at its real size. Both shapes form, and are plain to see from their
# moments through their holds.
set -eu
. "$(dirname "$0")/helpers.sh"

"$PROGRAM" "$examples/shot.json" clip | tee report
test "$(grep -c '%  formed$' report)" -eq 2
test "$(ls clip/*.ppm | wc -l)" -eq 480

# Takes a shape's number, its moment's frame, a pixel in it, and one that's only in the other shape,
# clear of the pipe's plume.
expect_shown() {
  for frame in $(seq "$2" $(($2 + 35))); do
    test "$(sed -n "s/^$frame,$1,hold,//p" clip/likeness.csv)" -ge 75
    expect_smoke "$frame" "$3" "$4"
    expect_clear "$frame" "$5" "$6"
  done
}

expect_shown 1 168 300 335 520 220
expect_shown 2 384 520 220 300 335

# The ember is where the pipe is at 0, 8 and 14 seconds.
expect_ember 0 110 440
expect_ember 192 300 430
expect_ember 336 225 440
