#!/bin/sh
# HELLO and the voyage, just as they are, form each of their two shapes within its allowance. The
# third example has its own script, shot.sh.
set -eu
. "$(dirname "$0")/helpers.sh"

for example in hello voyage; do
  "$PROGRAM" "$examples/$example.json" clip | tee report
  test "$(grep -c '%  formed$' report)" -eq 2
done
