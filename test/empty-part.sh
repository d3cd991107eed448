#!/bin/sh
# Runs shapes that have one part or several, for too short a time to reach a far one. Any smoke at
# all passes their threshold, unless a part has none.
set -eu
. "$(dirname "$0")/helpers.sh"

# Takes a name, an outline, and a release if there is one.
easy_shape() {
  shape "$1" "$2" "$brief"', "threshold": 1, "release": '"${3:-0}"
}

expect_report "$pipe" "$(easy_shape 'two squares' "$near $far")" <<'END'
12 frames at 24 fps, 0.50 s

shape        starts  first  forming  hold  release  frames  best  needed  outcome
two squares  0.00 s      0        6     6        0      12    0%      1%  never formed

Never formed: two squares
END

ring='M90 40h500v370h-500z M110 60v330h460v-330z'
expect_report "$pipe" "$(easy_shape 'ring and dot' "$ring M480 100h40v40h-40z")" <<'END'
12 frames at 24 fps, 0.50 s

shape         starts  first  forming  hold  release  frames  best  needed  outcome
ring and dot  0.00 s      0        6     6        0      12    0%      1%  never formed

Never formed: ring and dot
END

expect_report "$pipe" "$(easy_shape 'cut in two' 'M80 360h40v160h440v-160h40v200h-520z')" <<'END'
12 frames at 24 fps, 0.50 s

shape       starts  first  forming  hold  release  frames  best  needed  outcome
cut in two  0.00 s      0        6     6        0      12    0%      1%  never formed

Never formed: cut in two
END

expect_report "$pipe" "$(easy_shape 'one outside' "$near M700 40h40v40h-40z")" <<'END'
7 frames at 24 fps, 0.29 s

shape        starts  first  forming  hold  release  frames  best  needed  outcome
one outside  0.00 s      0        1     6        0       7   24%      1%  formed

Every shape formed.
END

post='M560 340h40v80h-40z'
expect_report "$pipe" "$(easy_shape joined "$near M130 380h440v12h-440z $post")" <<'END'
8 frames at 24 fps, 0.33 s

shape   starts  first  forming  hold  release  frames  best  needed  outcome
joined  0.00 s      0        2     6        0       8   27%      1%  formed

Every shape formed.
END

expect_report "$pipe" \
  "$(easy_shape square "$near")" \
  "$(easy_shape 'with a dot' "$near M560 40h16v16h-16z" 0.25)" <<'END'
25 frames at 24 fps, 1.04 s

shape       starts  first  forming  hold  release  frames  best  needed  outcome
square      0.00 s      0        1     6        0       7   24%      1%  formed
with a dot  0.29 s      7        6     6        6      18    0%      1%  never formed

Never formed: with a dot
END

string='M130 384h440v4h-440z'
expect_report "$pipe" "$(easy_shape 'on a string' "$near $string $post")" <<'END'
12 frames at 24 fps, 0.50 s

shape        starts  first  forming  hold  release  frames  best  needed  outcome
on a string  0.00 s      0        6     6        0      12    0%      1%  never formed

Never formed: on a string
END

expect_report "$pipe" "$(easy_shape 'with a tail' "$near $string")" <<'END'
8 frames at 24 fps, 0.33 s

shape        starts  first  forming  hold  release  frames  best  needed  outcome
with a tail  0.00 s      0        2     6        0       8   26%      1%  formed

Every shape formed.
END

# Neither a sharp tip that touches a piece nor a string that stops just short of it makes one part.
expect_report "$pipe" \
  "$(easy_shape 'sharp tip' "$near M130 368L562 380L130 392z $post")" \
  "$(easy_shape 'short string' "$near M130 384h428v4h-428z $post")" <<'END'
24 frames at 24 fps, 1.00 s

shape         starts  first  forming  hold  release  frames  best  needed  outcome
sharp tip     0.00 s      0        6     6        0      12    0%      1%  never formed
short string  0.50 s     12        6     6        0      12    0%      1%  never formed

Never formed: sharp tip
Never formed: short string
END
