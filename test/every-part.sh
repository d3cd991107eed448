#!/bin/sh
# Makes four drawings that each have a small part far from the rest, at their real size. Each has
# to form in time, and show that part in every frame of its hold.
set -eu
. "$(dirname "$0")/helpers.sh"

# Takes the source, the outline, and a pixel in the small part.
expect_shown() {
  write_story "\"source\": {\"x\": $1, \"y\": $2}" \
    "$(shape drawing "$3" '"allowance": 10, "release": 0')"
  "$PROGRAM" story.json clip | tee report
  grep -q '%  formed$' report

  grep ',hold,' clip/likeness.csv > held
  test "$(wc -l < held)" -eq 36
  while IFS=, read -r frame _ _ likeness; do
    test "$likeness" -ge 70
    expect_smoke "$frame" "$4" "$5"
  done < held
}

moon='M260 80 A130 130 0 1 0 340 290 A120 120 0 0 1 260 80 Z'
star='M500 80 L511 105 538 108 517 126 524 152 500 138 476 152 483 126 462 108 489 105 Z'
expect_shown 110 440 "$moon $star" 500 120

gull='M40 70q35 -35 60 0q25 -35 60 0q-35 -12 -60 22q-25 -34 -60 -22z'
expect_shown 110 440 "$(voyage_ship) $gull" 100 78

expect_shown 170 450 'M60 120h220v220h-220z M560 40h60v60h-60z' 590 70

house='M60 440V300L170 200L280 300V440z'
kite='M540 40L580 90L540 150L500 90z'
expect_shown 110 440 "$house $kite M170 208L540 138v4L170 212z" 540 90
