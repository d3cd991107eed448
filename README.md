# Smoke that spells things

A command that simulates rising smoke and steers it into a series of drawn shapes. Each shape forms, holds, and curls away. It writes PPM frames and a timing report.

    stet build -o tmp/smoke
    tmp/smoke examples/voyage.json tmp/voyage

That turns pipe smoke into a ship and then a whale, in about 16 seconds on four cores, and 350 MB of frames. It prints:

    386 frames at 24 fps, 16.08 s

    shape  starts  first  forming  hold  release  frames  best  needed  outcome
    ship   0.00 s      0      113    36       36     185   81%     75%  formed
    whale  7.71 s    185       93    36       72     201   83%     75%  formed

    Every shape formed.

`first` is the number of the shape's first frame, and the next four columns count frames. A shape that never formed also gets a line such as `Never formed: whale`.

The folder gets frame-00000.ppm and so on, the report as report.txt, and each frame's likeness in likeness.csv. They replace any earlier clip there. The exit code is 0 if the clip was made, even if a shape never formed, 2 for a bad story or command line, and 1 if the clip couldn't be written.

## A story

examples/hello.json spells a word, and this is about the least that a story needs:

```json
{
  "source": {"x": 320, "y": 450},
  "shapes": [
    {"name": "moon", "outline": "M360 80 A130 130 0 1 0 440 290 A120 120 0 0 1 360 80 Z", "allowance": 8}
  ]
}
```

Places are in pixels from the picture's top left corner, and times are in seconds, up to a day.

| Setting | Default | Meaning |
|-|-|-|
| `source` | required | Where the smoke comes from, inside the picture |
| `shapes` | required | The shapes, in order |
| `width`, `height` | 640, 480 | The picture's size, up to 8192 |
| `fps` | 24 | Frames a second, a whole number up to 1000 |
| `grid` | 160 | Cells along the longer side, from 16 to 1024. Try 64 for a quick draft. Twice the cells take four times as long |
| `seed` | 0 | Another number, up to 65535, makes the smoke curl differently |

| Of a shape | Default | Meaning |
|-|-|-|
| `name` | required | Its name in the report |
| `outline` | required | SVG path data, as in a path's `d`. It's filled as SVG fills it, so draw a hole in the other direction |
| `allowance` | required | The longest that it may take to form. Most shapes need 3 to 9 seconds |
| `threshold` | 75 | The likeness that starts the hold, in whole percent |
| `hold` | 1.5 | How long it's held |
| `release` | 1.5 | How long it curls away before the next begins. It may be 0 |

The likeness is the area that's both smoke and shape, as a share of the area that's either. Gaps and stray smoke both lower it, the pipe's own plume included, so it seldom gets past 90%. Strokes should be at least three cells wide.

## What's proved, and what's tested

Proved, whatever likenesses the smoke gives:
- The timeline gives frames to the shapes in order. A finished clip has every shape, each with its whole hold.
- The shapes' frame counts add up to the clip's length. That many frames are saved, numbered from 0 with no gap.
- A hold begins only after a frame that passed the threshold, or when the allowance has run out. Forming never goes on past either.
- The list of shapes that never formed has every shape that passed neither before nor during its hold, and no other.

Only tested:
- Reading stories and outlines, measuring the likeness, naming the frames' files, and printing the report, with that list in it.
- The simulation: that smoke rises, comes only from the source, and forms the shape that the timeline chose, and that the pictures show it.
- That the same story makes the same bytes.
- That an earlier clip is removed and other files aren't, and that two runs never mix their frames.

Indexes and sums are checked at run time. slow/fine-grid.sh is a longer test, to run by hand.
