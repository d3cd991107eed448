# Smoke that spells things

A command that simulates rising smoke and steers it into a series of drawn shapes. Each shape forms, holds, and curls away. It writes PPM frames and a timing report.

    stet build -o tmp/smoke
    tmp/smoke examples/voyage.json tmp/voyage

That turns pipe smoke into a ship and then a whale, in about 16 seconds on four cores, and 350 MB of frames. It prints:

    375 frames at 24 fps, 15.63 s

    shape  starts  first  forming  hold  release  frames  best  needed  outcome
    ship   0.00 s      0      108    36       36     180   81%     75%  formed
    whale  7.50 s    180       87    36       72     195   84%     75%  formed

    Every shape formed.

`first` is the number of the shape's first frame, and the next four columns count frames. A shape that never formed also gets a line such as `Never formed: whale`.

The folder gets frame-00000.ppm and so on, the report as report.txt, and each frame's likeness in likeness.csv. Any earlier clip there, and any other file that has such a name, is replaced or removed without warning. The exit code is 0 if the clip was made, even if a shape never formed, 2 for a bad story or command line, and 1 if the clip couldn't be written.

## A story

examples/hello.json spells a word, and this is about the least that a story needs:

```json
{
  "source": {"x": 320, "y": 450},
  "shapes": [
    {"name": "moon", "outline": "M360 80 A130 130 0 1 0 440 290 A120 120 0 0 1 360 80 Z", "allowance": 8}
  ]
}
```

Places are in pixels from the picture's top left corner, and times are in seconds, up to a day.

| Setting | Default | Meaning |
|-|-|-|
| `source` | required | Where the smoke comes from, inside the picture. It's one place, or a list of places with their times |
| `shapes` | required | The shapes, in order |
| `length` | none | The clip's length. Without it, the clip ends when the last release does |
| `preroll` | 0 | How long the story plays before the clip starts. Use it to open with the pipe already going, or to have the first shape sooner than its allowance |
| `width`, `height` | 640, 480 | The picture's size, up to 8192 |
| `fps` | 24 | Frames a second, a whole number up to 1000 |
| `grid` | 160 | Cells along the longer side, from 16 to 1024. Try 64 for a quick draft. Twice the cells take four times as long |
| `seed` | 0 | Another number, up to 65535, makes the smoke curl differently |

| Of a shape | Default | Meaning |
|-|-|-|
| `name` | required | Its name in the report |
| `outline` | required | SVG path data, as in a path's `d`. It's filled as SVG fills it, so draw a hole in the other direction |
| `allowance` | required | The longest that it may take to form. Most shapes need 3 to 9 seconds |
| `at` | none | Its moment, from the clip's start. Without it, it follows the shape before |
| `threshold` | 75 | The likeness that starts the hold, in whole percent |
| `hold` | 1.5 | How long it's held |
| `release` | 1.5 | How long it curls away before the next begins. It may be 0 |

## Fitting a shot

A shot runs 20 seconds. The storyteller says "ship" at 7 and "whale" at 16, and waves his pipe about. examples/shot.json is the voyage, fitted to that. Here it is without its outlines:

```json
{
  "length": 20,
  "source": [
    {"at": 0, "x": 110, "y": 440},
    {"at": 8, "x": 300, "y": 430},
    {"at": 20, "x": 150, "y": 450}
  ],
  "shapes": [
    {"name": "ship", "at": 7, "allowance": 6, "outline": "…"},
    {"name": "whale", "at": 16, "allowance": 6, "outline": "…", "release": 3}
  ]
}
```

`tmp/smoke examples/shot.json tmp/shot` prints:

    480 frames at 24 fps, 20.00 s

    shape   starts  first  wait  forming  hold  release  frames  best  needed  outcome
    ship    0.00 s      0    24      105    75       36     240   83%     75%  formed
    whale  10.00 s    240     0       78   102       60     240   91%     75%  formed

    Every shape formed.

At their moments, frames 168 and 384, the ship's likeness is 81% and the whale's is 90%. The `wait` column is there if any shape has `at`. A shape's `starts`, `first` and `frames` take in its wait, and `hold` and `release` are the frames really used.

**A moment.** A shape with `at` begins to form one `allowance` before its moment. Its hold begins as soon as it has formed, and lasts until one `hold` after its moment. The release before it is cut short if it's in the way, even to nothing. If there's time to spare, the shape waits, while the pipe smolders and nothing is steered. likeness.csv has those frames with the phase `wait`, but they can't pass the shape or count toward its `best`.

**To keep a shape from arriving too early, shorten its `allowance`,** so that it starts later. Above, the whale formed in 78 frames of its 144, so it's there nearly 3 seconds before the word. Aim for a little more than the report's `forming`, and come down half a second at a time, since a shape can take longer after a wait, when the earlier smoke has drifted off. With allowances of 4 and 4.5, the ship forms at 6.8 seconds and the whale at 15.4. If the report says "formed late" or "never formed", you've gone too far. A higher `threshold` won't help: it only delays the hold, and the smoke takes the shape just as soon.

**A length** cuts or stretches the last release, to give exactly that many frames.

**What doesn't fit.** No allowance, hold or other release is ever shortened. A story is refused if it wouldn't fit with every shape using its whole allowance. The message has the first misfit and the least number that would do, as in `whale can't be ready before frame 348` or `the clip needs at least 420 frames`. Divide by `fps` for the seconds.

**A moving pipe** goes straight from each place to the next, at a steady speed. It rests at the first until that one's time, and at the last afterward. The times have to increase, aren't rounded, and may be past the clip's end. Frame n shows the ember where the pipe is at n / `fps` seconds, and its new smoke is puffed along the pipe's way since the frame before. Earlier smoke and the shapes don't move with it.

**A pre-roll** starts the story that long before frame 0, and those frames aren't saved. With `"preroll": 2`, the voyage is the same clip less its first 48 frames. The first shape begins in the pre-roll, by forming or by waiting for its moment, and forming there uses up allowance. So a ship with an `allowance` of 6 fits `"at": 3` if the `preroll` is 3. To open on smoke that isn't steered yet, give the first shape an `at` of at least its allowance.

- Moments, `length`, the pipe's times and the frames in refusals all count from frame 0. Until then, the pipe rests at its first place.
- likeness.csv and the report's times and counts have only the saved frames. `best` and `outcome` take in the pre-roll too.
- A pre-roll never uses up a hold. If the first shape has no `at` and its forming ends before frame 0, the clip opens on it, and it stays for its whole `hold` from there.
- The pre-roll has to be simulated, so it takes nearly as long to make as that much clip. Ten seconds is enough for a pipe that's been going all evening.

## The likeness

A frame's likeness is the lower of two figures, rounded down to a whole percent:

- **The overlap** is the area that's both smoke and shape, as a share of the area that's either. Gaps and stray smoke both lower it, so it seldom gets much past 90%. Strokes should be at least three cells wide.
- **The fullness of the emptiest part** is the share of that part's own area that's smoke.

Smoke that's both faint and far doesn't count against the overlap. A cell's smoke is faint if it's under 30% of what reads as solid. It's far if it's more than 12% of the picture's longer side from the shape, give or take half a cell. The rest of the pipe's plume still counts. So a 40-pixel square across the picture from the pipe forms, but a still smaller shape may need a lower `threshold`.

A part is one connected piece of the filled outline, as seen inside the picture. Loops that touch or overlap make one part, unless it's only by a thin stroke. A hole isn't a part, but an island in it is. Pieces that only join outside the picture are separate parts, and what's wholly outside is none.

The grid sets some limits. With the default size and grid, a cell is 4 pixels wide.

- Pieces less than three cells apart may count as one part.
- Pieces of nine cells or more that are joined only by strokes less than two cells wide are separate parts, like a house and a kite on a string. Each bit of such a stroke goes with the nearest piece. A stroke at least three cells wide joins them, and one in between may go either way. A thin stroke that leads to no such piece makes no new part.
- A long, narrow neck may count as a thin stroke. So may a sharp tip that touches another piece, and a thin stroke that stops just short of a piece or runs close beside it. The pieces are then separate parts, and their smoke moves differently than if they were one.
- A part with less area than nine cells counts only toward the overlap. A shape can pass without such a speck, and it may get no smoke. A finer `grid` makes it count. If a speck, such as an 11-pixel eye, is near the plume, it may swell into a much larger blob.
- A part with less area than one cell is a stray mark. If its shape has a part of one cell or more, the mark is left out altogether, as if you hadn't drawn it.

**A `best` of 0%** may mean that just one part had no smoke, even if the rest looked right, or that the smoke hadn't reached the shape at all. Look at the held frames to see which. Then try a longer `allowance`, since a part across the picture from the rest can take 10 seconds. Or move that part or the source nearer, or remove it if you didn't mean to draw it. A lower `threshold` won't help.

## What's proved, and what's tested

These rules are proved for every story. They're about timing, steering and reporting. **None of them says that the smoke looks like your shape.** A shape is "held" while the smoke is steered toward it, and its likeness can fall in that time, even after it has formed. likeness.csv shows how each frame did.

- **Your story.** Each shape keeps its turn, name, threshold and outline, and the pipe keeps its places and times. All times but the pipe's are rounded to the nearest frame. One that's written as exactly halfway between two frames rounds up, and one that isn't zero gets at least a frame.
- **The order.** The shapes come in order, and none is skipped. Each frame is steered toward its own shape's outline, if it's steered at all.
- **The length.** The shapes' counts of saved frames add up to the clip's length, which is exactly the story's `length` if it has one. That many frames are saved, numbered from 0 with no gap.
- **The pre-roll.** All of its frames are played before frame 0, and none is saved. Moments and `length` count from frame 0. That the pipe rests until then is only tested.
- **When a hold begins.** It begins as soon as a frame of the forming passes the threshold or the allowance runs out, and never sooner.
- **A hold** is steered at full strength throughout. Every shape is held for at least its `hold` of saved frames, however long the pre-roll is.
- **Moments.** A shape with `at` begins to form one allowance before its moment. It's held at its moment, and for exactly its `hold` from there.
- **A wait** has the steering's strength at zero, and can't pass a shape or count toward its `best`. Only a shape with `at` waits.
- **Releases.** Each runs just as asked, except one before a shape with `at`, and the last in a story with a `length`. It's only tested that one before an `at` is never stretched, or cut more than it has to be.
- **What doesn't fit.** The check passes a story if, and only if, its moments and `length` can be kept when every shape uses its whole allowance and has its whole `hold` in the clip. Otherwise it finds the first misfit, and the least frame number that would do.
- **Each likeness is its own frame's.** It's measured from the smoke that the frame is painted from, against that frame's shape. It's the lower of the overlap and the fullness of the emptiest part, leaving out specks.
- **"Formed" takes every part but the specks.** A shape is only formed, or formed late, if every part of nine cells or more was as full as the threshold in one frame of its forming or its hold. That frame may be in the pre-roll, so it's possible that no saved frame passes. That thin strokes leave their pieces as separate parts is only tested. Pieces that a wide stroke joins are one part, so one of them can still be empty, and so can a tiny piece whose string is most of its part.
- **The shapes that never formed.** The report ends with a line for each shape that passed in neither its forming nor its hold, or says that every shape formed if there's none.
- **The report is the clip's.** The report and likeness.csv are made from that clip, and saved only after its last frame. If a run makes a clip and exits with 0, it has printed that same report.
- **Puffs come from the pipe.** Each is centered where the pipe is at some time since the frame before. Its radius is at most 4% of the picture's longer side, or one cell if that's more, and it changes nothing beyond the square around it. It's only tested that nothing else makes smoke, moves it by a leap or paints it in the picture.

The compiler also checks that a clip depends on nothing but its story: no clock, random number, environment variable or other file.

Those rules rely on these jobs, which are only tested:
- Reading the JSON and the path data, accepting every good story, and wording a refusal.
- Filling an outline, finding its parts, their areas and what's far from them, and measuring the overlap and each part's fullness.
- Working out where the pipe is at a given time.
- Moving the smoke as the steering asks, and painting it. One test judges a small clip's saved pixels, and finds each logged likeness within 4 points.
- Writing likeness.csv, and all of the report above its last lines. That includes leaving the pre-roll out of them.
- Naming the files, and what ends up on the disk.

Also only tested:
- That smoke rises and curls away, that its density stays finite, and that the pipe puffs more when a shape needs it.
- That smoke reaches a small, far part and stays there, even on a string, and that all three examples form every shape.
- That the ember is where the pipe is, that a moving pipe's trail has no gaps, and that a resting pipe acts like a source that's one place.
- That a longer hold, or a cut or stretched release, has the same frames as one that was asked for.
- That a clip with a pre-roll has the same frames as the end of one that starts that much sooner.
- That a stray mark that's left out changes nothing in the frames, likeness.csv or the report.
- That a `preroll` of 0 changes nothing.
- That two small stories, whose shapes pass no sooner than they once did, keep the frames that they had, and no likeness is lower.
- That the same story makes the same bytes, on different numbers of cores.
- That an earlier clip is removed and other files aren't, and that two runs never mix their frames, even if the folder is moved.
- That after a kill, a power cut or a failing disk, a folder with a report has just that report's clip.

The proofs don't show that a run finishes. Indexes, sums and a few ranges in the simulation are checked at run time, and stop the run if they're wrong. slow/fine-grid.sh is a longer test, to run by hand.
