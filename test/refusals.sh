#!/bin/sh
# A run that's refused says why, and writes no frame.
set -eu
. "$(dirname "$0")/helpers.sh"

ship=$(shape ship "$far" "$brief"', "release": 0')

expect_refused 'the outline of whale, at character 6: expected a number' \
  "$pipe" "$ship" "$(shape whale 'M5 5hv90z' "$brief"', "release": 0')"

expect_refused "\"shapes[0]\": line 1: hodl isn't allowed here. Did you mean hold?" \
  "$pipe" "$(shape ship "$far" '"allowance": 0.25, "hodl": 0.25, "release": 0')"

# The story is where the report would go, and is left as it was.
write_story "$pipe" "$ship"
mkdir clip
cp story.json clip/report.txt
expect_failure 2 'the clip would replace the story file' clip/report.txt clip
test "$(ls -A clip)" = report.txt
cmp story.json clip/report.txt

# The folder can't be made.
expect_failure 1 "\"story.json/clip\": it isn't a folder" story.json story.json/clip
cmp story.json clip/report.txt
