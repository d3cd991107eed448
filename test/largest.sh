#!/bin/sh
# Makes two frames of the largest picture, on the finest grid.
set -eu

cat > story.json <<'END'
{"width": 8192, "height": 8192, "grid": 1024, "fps": 1000, "source": {"x": 8192, "y": 8192},
 "shapes": [{"name": "half", "outline": "M0 0H8192V8192z",
             "allowance": 0.001, "hold": 0.001, "release": 0}]}
END

"$PROGRAM" story.json clip | grep -qx 'Never formed: half'
test "$(wc -c < clip/frame-00001.ppm)" -eq $((17 + 8192 * 8192 * 3))

# The same grid, with a shape that has two parts.
sed 's/"half"/"halves"/; s/8192z/8192z M0 99V8192H8093z/' story.json > halves.json
"$PROGRAM" halves.json clip | grep -qx 'Never formed: halves'

# The same grid, with two bars and a hundred thin strokes between them.
strokes=$(for top in $(seq 0 80 7920); do printf 'M0 %sh8192v6H0z' "$top"; done)
sed "s/M0 0H8192V8192z/M0 0h60v8192H0z M8132 0h60v8192h-60z $strokes/" story.json > ladder.json
"$PROGRAM" ladder.json clip | grep -qx 'Never formed: half'

# The same again, with a wait, and a pipe that crosses the picture from one frame to the next.
cat > moving.json <<'END'
{"width": 8192, "height": 8192, "grid": 1024, "fps": 1000, "length": 0.003,
 "source": [{"at": 0, "x": 0, "y": 0}, {"at": 0.001, "x": 8192, "y": 8192},
            {"at": 86400, "x": 0, "y": 8192}],
 "shapes": [{"name": "half", "outline": "M0 0H8192V8192z",
             "at": 0.002, "allowance": 0.001, "hold": 0.001}]}
END

"$PROGRAM" moving.json clip | grep -qx '3 frames at 1000 fps, 0.00 s'

# The same grid, with a pre-roll that takes the only frame of forming.
sed 's/"fps": 1000,/& "preroll": 0.001,/' story.json > preroll.json
"$PROGRAM" preroll.json clip | grep -qx '1 frame at 1000 fps, 0.00 s'
test "$(ls clip/*.ppm)" = clip/frame-00000.ppm
