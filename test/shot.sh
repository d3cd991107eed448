#!/bin/sh
# Makes the README's shot at its real size. Both shapes form, and are plain to see from their
# moments through their holds.
set -eu

"$PROGRAM" "$(dirname "$0")/../examples/shot.json" clip | tee report
test "$(grep -c '%  formed$' report)" -eq 2
test "$(ls clip/*.ppm | wc -l)" -eq 480

# Takes a frame, a pixel, and 0 for its red or 2 for its blue.
level() {
  od -An -tu1 -N1 -j $((15 + 3 * (640 * $3 + $2) + $4)) "$(printf 'clip/frame-%05d.ppm' "$1")"
}

# Takes a shape's number, its moment's frame, a pixel in it, and one that's only in the other shape,
# clear of the pipe's plume.
expect_shown() {
  for frame in $(seq "$2" $(($2 + 35))); do
    test "$(sed -n "s/^$frame,$1,hold,//p" clip/likeness.csv)" -ge 75

    # The room's blue is below 24, and solid smoke's is near 104.
    test "$(level "$frame" "$3" "$4" 2)" -gt 70
    test "$(level "$frame" "$5" "$6" 2)" -lt 40
  done
}

expect_shown 1 168 300 335 520 220
expect_shown 2 384 520 220 300 335

# The ember is where the pipe is at 0, 8 and 14 seconds.
test "$(level 0 110 440 0)" -gt 250
test "$(level 192 300 430 0)" -gt 250
test "$(level 336 225 440 0)" -gt 250
