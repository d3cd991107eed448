#!/bin/sh
# Runs the built program, $PROGRAM, on a small story. It starts in an empty folder.
set -eu

cat > story.json <<'END'
{"width": 64, "height": 48, "grid": 32, "source": {"x": 8, "y": 44},
 "shapes": [{"name": "box", "outline": "M30 8h20v20H30z", "allowance": 0.25}]}
END

"$PROGRAM" story.json clip > printed
diff printed clip/report.txt
grep -qx '78 frames at 24 fps, 3.25 s' printed
test "$(ls clip/*.ppm | wc -l)" -eq 78
test "$(wc -c < clip/frame-00077.ppm)" -eq $((13 + 64 * 48 * 3))

# The work is spread over several cores, but a second run makes the same bytes.
"$PROGRAM" story.json again > /dev/null
diff -r clip again

# So does a machine with another number of cores.
for cores in 1 3; do
  STET_CORES=$cores "$PROGRAM" story.json again > /dev/null
  diff -r clip again
done

"$PROGRAM" --help | grep -q usage
