# What the scripts in this folder share. Each runs the built program, $PROGRAM, and starts in an
# empty folder.

examples=$(dirname "$0")/../examples
stories=$(dirname "$0")/stories

# A pipe, and outlines for short stories. The pipe is in the near one, so that has smoke at once.
# None gets to the far ones in time.
pipe='"source": {"x": 100, "y": 400}'
near='M60 340h80v80h-80z'
far='M560 40h40v40h-40z'
also_far='M500 20h60v40h-60z'

# Six frames to form and six to hold, at the default frame rate.
brief='"allowance": 0.25, "hold": 0.25'

# Takes a name, an outline and the shape's other settings, and prints its JSON.
shape() {
  printf '{"name": "%s", "outline": "%s", %s}' "$1" "$2" "$3"
}

# Prints the outline of the voyage's ship.
voyage_ship() {
  awk -F'"' '/"outline"/ { print $4; exit }' "$examples/voyage.json"
}

# Takes the story's settings and then each shape, and writes story.json.
write_story() (
  settings=$1
  shift
  IFS=,
  printf '{%s, "shapes": [%s]}' "$settings" "$*" > story.json
)

# Takes a story file, and makes it into the folder clip. The report has to match standard input, and
# the folder has to have as many frames as it says.
expect_clip() {
  "$PROGRAM" "$1" clip > report
  diff - report
  test "$(ls clip/*.ppm | wc -l)" -eq "$(awk 'NR == 1 { print $1 }' report)"
}

# The same, but takes what write_story does.
expect_report() {
  write_story "$@"
  expect_clip story.json
}

# Takes an exit code, a message, a story file and a folder.
expect_failure() {
  status=0
  "$PROGRAM" "$3" "$4" > printed 2> errors || status=$?
  test "$status" -eq "$1"
  test "$(cat errors)" = "smoke: $2"
  test ! -s printed
}

# Takes a message, and then what write_story does.
expect_refused() {
  message=$1
  shift
  write_story "$@"
  expect_failure 2 "$message" story.json refused
  test ! -e refused
}

# Takes a folder and a frame's number, and prints its path.
frame_path() {
  printf '%s/frame-%05d.ppm' "$1" "$2"
}

# Takes a frame of a clip that's 640 by 480, a pixel's x and y, and 0 for its red or 2 for its blue.
level() {
  header_bytes=15
  od -An -tu1 -N1 -j $((header_bytes + 3 * (640 * $3 + $2) + $4)) "$(frame_path clip "$1")"
}

# These take a frame and a pixel. The room's blue is below 24, and solid smoke's is near 104.
expect_smoke() { test "$(level "$@" 2)" -gt 70; }
expect_clear() { test "$(level "$@" 2)" -lt 40; }

# Takes a frame and a pixel too.
expect_ember() { test "$(level "$@" 0)" -gt 250; }
