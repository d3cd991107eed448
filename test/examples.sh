#!/bin/sh
# Both examples, just as they are, form each of their two shapes within its allowance.
set -eu

for example in hello voyage; do
  "$PROGRAM" "$(dirname "$0")/../examples/$example.json" clip | tee report
  test "$(grep -c '%  formed$' report)" -eq 2
done
