#!/bin/sh
# Shapes that have one part keep the very frames that they had before parts counted, and no likeness
# is lower. The second has a hole, and the third is two squares and a bar between them, with a thin
# tail. The thresholds are ones that no shape passes sooner than it did.
set -eu

cat > story.json <<'END'
{"width": 128, "height": 96, "grid": 48, "fps": 12, "source": {"x": 22, "y": 88}, "shapes": [
  {"name": "moon", "outline": "M52 16A26 26 0 1 0 68 58A24 24 0 0 1 52 16z", "allowance": 6},
  {"name": "ring", "outline": "M50 10h50v50H50z M65 25v20h20V25z", "allowance": 6},
  {"name": "balloon", "threshold": 76, "allowance": 6,
   "outline": "M10 30h40v40H10z M40 37h70v8H40z M105 35h12v12h-12z M20 5h2v30h-2z"}
]}
END

"$PROGRAM" story.json clip
{ cat clip/*.ppm; cut -d, -f1-3 clip/likeness.csv; } > kept
test "$(cksum < kept)" = '1101942811 8706258'

tr ' ' '\n' > earlier <<'END'
0 0 0 0 0 0 0 0 0 0 0 0 0 0 0 1 3 6 10 13 17 21 25 31 35 41 45 50 53 56 58 61 64 66 68 71 73 75 75
76 77 78 78 79 79 80 81 82 83 83 84 85 86 86 87 87 88 87 86 84 82 77 73 68 65 60 56 51 47 43 39 34
31 27 5 5 5 6 6 7 7 8 8 8 9 9 9 10 10 10 11 11 12 13 13 13 14 16 18 21 23 26 28 30 32 35 37 40 42 44
47 49 52 55 58 61 63 66 68 70 72 74 76 77 79 80 80 80 81 81 81 81 81 82 82 82 82 83 83 83 84 84 84
83 81 79 76 73 70 66 62 58 54 49 45 42 39 36 33 7 7 7 7 7 8 8 9 9 10 11 12 13 15 17 19 21 23 25 26
28 30 33 35 38 41 43 46 50 53 57 60 62 64 66 67 68 70 72 74 76 78 81 82 83 84 84 85 86 86 86 87 87
87 87 88 89 89 90 89 89 88 87 85 81 77 73 69 65 61 57 53 50 46 43 41 38
END

sed 1d clip/likeness.csv | paste -d, - earlier | awk -F, '$4 < $5 { print; exit 1 }'
