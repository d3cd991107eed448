#!/bin/sh
# A story with no moment, no length and one source keeps the very files that it had before there
# were any. Its shapes form, form late and never form, and the first has two parts.
set -eu

cat > story.json <<'END'
{"width": 128, "height": 96, "grid": 48, "fps": 10, "seed": 3, "source": {"x": 22.3, "y": 88.1},
 "shapes": [
  {"name": "boxes", "outline": "M10 30h40v40H10z M90 20h16v16H90z", "allowance": 9, "release": 0.1},
  {"name": "bar", "outline": "M40 10h70v25H40z", "allowance": 1, "hold": 4, "release": 0},
  {"name": "dot", "outline": "M5 5h12v12H5z", "allowance": 0.5, "hold": 0.5}
]}
END

"$PROGRAM" story.json clip
test "$(cat clip/*.ppm clip/likeness.csv clip/report.txt | cksum)" = '640140944 5423602'

# So does one whose pre-roll is 0.
sed 's/"seed": 3,/& "preroll": 0,/' story.json > zero.json
"$PROGRAM" zero.json zero
diff -r clip zero
