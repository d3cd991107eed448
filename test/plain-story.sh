#!/bin/sh
# A story with no moment, no length and one source keeps the very frames that it had before there
# were any, and no likeness is lower. Its shapes form, form late and never form, and the first has
# two parts. The thresholds are ones that no shape passes sooner than it did.
set -eu

cat > story.json <<'END'
{"width": 128, "height": 96, "grid": 48, "fps": 10, "seed": 3, "source": {"x": 22.3, "y": 88.1},
 "shapes": [
  {"name": "boxes", "outline": "M10 30h40v40H10z M90 20h16v16H90z", "threshold": 73,
   "allowance": 9, "release": 0.1},
  {"name": "bar", "outline": "M40 10h70v25H40z", "allowance": 1, "hold": 4, "release": 0},
  {"name": "dot", "outline": "M5 5h12v12H5z", "allowance": 0.5, "hold": 0.5}
]}
END

"$PROGRAM" story.json clip

# This leaves out the likenesses, and the report's best.
{ cat clip/*.ppm; cut -d, -f1-3 clip/likeness.csv; sed 's/ *[0-9]*%//' clip/report.txt; } > kept
test "$(cksum < kept)" = '524889012 5386308'

tr ' ' '\n' > earlier <<'END'
0 0 0 0 0 0 0 0 0 0 0 0 0 0 0 0 0 0 0 0 0 0 0 0 0 0 0 0 0 0 0 0 0 0 0 0 0 0 0 1 4 10 18 26 36 43 52
61 62 63 63 64 66 70 73 76 78 80 80 81 82 84 85 86 87 87 87 88 88 89 89 10 10 11 13 15 20 24 29 34
39 43 47 52 56 60 64 67 70 73 76 77 78 78 79 79 81 82 82 83 83 84 84 85 85 85 85 84 84 85 85 85 85
85 85 86 86 86 87 87 87 0 0 0 0 0 0 0 3 4 6 7 7 7 8 8 8 8 8 7 7 6 6 6 6 7
END

sed 1d clip/likeness.csv | paste -d, - earlier | awk -F, '$4 < $5 { print; exit 1 }'

# So does one whose pre-roll is 0.
sed 's/"seed": 3,/& "preroll": 0,/' story.json > zero.json
"$PROGRAM" zero.json zero
diff -r clip zero
