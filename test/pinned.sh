#!/bin/sh
# Pins every byte of two small clips. The other tests ask only for what the rules say, so this is
# the one that notices when a change moves the smoke or shifts a likeness by accident. If you meant
# to, look at the new frames, and then paste in the new answers.
set -eu
. "$(dirname "$0")/helpers.sh"

# Takes a story file, and the checksums of its frames and of its likeness.csv. The report has to
# match standard input.
expect_pinned() {
  expect_clip "$1"
  frames=$(cat clip/*.ppm | cksum)
  log=$(cksum < clip/likeness.csv)
  echo "The checksums are '$frames' '$log'"
  test "$frames" = "$2"
  test "$log" = "$3"
}

# Each shape is one part, so no smoke is shared out. The second has a hole, and the third is two
# squares and a bar between them, with a thin tail.
expect_pinned "$stories/one-part.json" '2591842962 8703208' '653239885 3727' <<'END'
236 frames at 12 fps, 19.67 s

shape     starts  first  forming  hold  release  frames  best  needed  outcome
moon      0.00 s      0       38    18       18      74   88%     75%  formed
ring      6.17 s     74       49    18       18      85   84%     75%  formed
balloon  13.25 s    159       41    18       18      77   90%     76%  formed

Every shape formed.
END

# The shapes form, form late and never form, and the first has two parts.
expect_pinned "$stories/each-outcome.json" '283973813 5384188' '2358280859 2153' <<'END'
146 frames at 10 fps, 14.60 s

shape   starts  first  forming  hold  release  frames  best  needed  outcome
boxes   0.00 s      0       55    15        1      71   89%     73%  formed
bar     7.10 s     71       10    40        0      50   90%     75%  formed late
dot    12.10 s    121        5     5       15      25    6%     75%  never formed

Never formed: dot
END
