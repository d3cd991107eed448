# Smoke that spells things

This command is for an animator who wants pipe smoke to become a ship, and then a whale. You give it a story, which has the outlines, the pipe's place and the time that each shape may take. It simulates rising smoke and steers it so that each shape forms, holds and curls away. It writes PPM frames and a timing report.

## Making a clip

    stet build -o tmp/smoke
    tmp/smoke examples/voyage.json tmp/voyage

That takes up to about 16 seconds on four cores, and writes 350 MB of frames. It prints:

    375 frames at 24 fps, 15.63 s

    shape  starts  first  forming  hold  release  frames  best  needed  outcome
    ship   0.00 s      0      108    36       36     180   81%     75%  formed
    whale  7.50 s    180       87    36       72     195   84%     75%  formed

    Every shape formed.

`first` is the shape's first frame, and the next four columns count frames. `best` is its highest likeness while it was forming or held. A shape that first reaches the `needed` likeness during its hold has "formed late". One that doesn't by then gets a line such as `Never formed: whale`.

The folder gets frame-00000.ppm and so on, the report as report.txt, and each frame's likeness in likeness.csv. **Any earlier clip there, and any other file with such a name, is replaced or removed without warning.** The exit code is 0 if the clip was made, even if a shape never formed, 2 for a bad story or command line, and 1 if the clip couldn't be written.

## Writing a story

This is the least that a story needs. For one that spells a word, see examples/hello.json.

```json
{
  "source": {"x": 320, "y": 450},
  "shapes": [
    {"name": "moon", "outline": "M360 80 A130 130 0 1 0 440 290 A120 120 0 0 1 360 80 Z", "allowance": 8}
  ]
}
```

Places are in pixels from the top left corner, and times are in seconds, up to a day. The smoke is simulated on a grid of square cells. With the default size and grid, a cell is 4 pixels wide.

| Setting | Default | Meaning |
|-|-|-|
| `source` | required | The pipe's place inside the picture, or a list of places with their times |
| `shapes` | required | The shapes, in order |
| `length` | none | The clip's length. Without it, the clip ends when the last release does |
| `preroll` | 0 | How long the story plays before the clip starts |
| `width`, `height` | 640, 480 | The picture's size, up to 8192 |
| `fps` | 24 | Frames a second, a whole number up to 1000 |
| `grid` | 160 | Cells along the longer side, from 16 to 1024. Try 64 for a draft. Twice the cells take four times as long |
| `seed` | 0 | Another number, up to 65535, makes the smoke curl differently |

| Of a shape | Default | Meaning |
|-|-|-|
| `name` | required | Its name in the report |
| `outline` | required | SVG path data. It's filled as SVG fills it, so draw a hole in the other direction |
| `allowance` | required | The longest that it may take to form. Most shapes need 3 to 9 seconds |
| `at` | none | Its moment, from the clip's start. Without it, it follows the shape before |
| `threshold` | 75 | The likeness that starts the hold, in whole percent |
| `hold` | 1.5 | How long it's held |
| `release` | 1.5 | How long it curls away before the next begins. It may be 0 |

## Fitting a shot

In this shot of 20 seconds, the storyteller says "ship" at 7 and "whale" at 16, and waves his pipe about. examples/shot.json has the same timing, with finer drawings.

```json
{
  "length": 20,
  "source": [{"at": 0, "x": 110, "y": 440}, {"at": 8, "x": 300, "y": 430}, {"at": 20, "x": 150, "y": 450}],
  "shapes": [
    {"name": "ship", "at": 7, "allowance": 6, "outline": "M190 290H520L460 350H240z M340 60L470 270H220z"},
    {"name": "whale", "at": 16, "allowance": 6, "release": 3,
     "outline": "M240 240Q400 100 550 240Q400 380 240 260L160 310V190z"}
  ]
}
```

Save it as tmp/shot.json, and `tmp/smoke tmp/shot.json tmp/shot` prints:

    480 frames at 24 fps, 20.00 s

    shape   starts  first  wait  forming  hold  release  frames  best  needed  outcome
    ship    0.00 s      0    24       84    96       36     240   87%     75%  formed
    whale  10.00 s    240     0       78   102       60     240   93%     75%  formed

    Every shape formed.

**A moment.** A shape with `at` begins to form one `allowance` before its moment. Its hold begins as soon as it has formed, and lasts until one `hold` after its moment. The release before it is cut short if it's in the way, even to nothing. With time to spare, the shape waits, and nothing is steered. likeness.csv gives those frames the phase `wait`. If any shape has `at`, the report has a `wait` column, and a shape's `starts`, `first` and `frames` take in its wait. Its `hold` and `release` are the frames really used.

**If a shape arrives too early,** shorten its `allowance`, so that it starts later. Aim for a little more than the report's `forming`. Come down half a second at a time, since a shape can take longer after a wait, and go back if it forms late or never. A higher `threshold` won't help, since it only delays the hold.

**A length** cuts or stretches the last release. No allowance or hold is ever shortened, so a story is refused if it wouldn't fit with every shape using its whole allowance. The message gives the first misfit and the least number that would do, as in `whale can't be ready before frame 348`.

**A moving pipe** goes straight from each place to the next at a steady speed, and rests before the first and after the last. Its times have to increase, and may be past the clip's end. Frame n shows the ember where the pipe is at n / `fps` seconds. Earlier smoke and the shapes don't move with it.

**A pre-roll** starts the story that long before frame 0, and those frames aren't saved. Forming there uses up allowance, so a ship with an `allowance` of 6 fits `"at": 3` if the `preroll` is 3. To open on smoke that isn't steered yet, give the first shape an `at` of at least its allowance.

- Moments, `length`, the pipe's times and the frames in refusals all count from frame 0. Until then, the pipe rests at its first place.
- likeness.csv and the report have only the saved frames, but `best` and `outcome` take in the pre-roll too.
- If a first shape with no `at` ends its forming before frame 0, the clip opens on it, and it has its whole `hold` from there.
- A pre-roll takes nearly as long to make as that much clip. Ten seconds is enough for a pipe that's been going all evening.

## The likeness

A frame's likeness is the lower of two figures, rounded down to a whole percent:

- **The overlap** is the area that's both smoke and shape, as a share of the area that's either. It seldom gets much past 90%. Strokes should be at least three cells wide.
- **The fullness of the emptiest part** is the share of that part's own area that's smoke.

The overlap leaves out smoke that's both faint and far. That means under 30% of solid, and more than 12% of the picture's longer side from the shape, give or take half a cell. The rest of the plume still counts, so a far shape that's smaller than a 40-pixel square may need a lower `threshold`.

A part is one connected piece of the filled outline, as seen inside the picture, so loops that touch or overlap make one part. A hole isn't a part, but an island in it is. Pieces that only join outside the picture are separate parts. The grid sets these limits:

- Pieces less than three cells apart may count as one part.
- Pieces of nine cells or more are separate parts if only thin strokes join them, like a house and a kite on a string. A thin stroke is less than two cells wide. Each bit of it goes with the nearest piece, and one that leads to no such piece makes no new part. A stroke of three cells joins the pieces, and one in between may go either way.
- A long, narrow neck may count as a thin stroke. So may a sharp tip that touches another piece, and a thin stroke that stops just short of a piece or runs close beside it.
- A piece can still be empty in a shape that formed, if a wide stroke joins it to another, or if its string is most of its part.
- A part of less than nine cells is a speck, which counts only toward the overlap. A shape can pass without it. It may get no smoke, or swell into a much larger blob if it's near the plume. A finer `grid` makes it count.
- A part of less than one cell is a stray mark. It's left out altogether if its shape has a part of one cell or more.

**A `best` of 0%** may mean that just one part had no smoke, or that none had reached the shape yet, so look at the held frames. Try a longer `allowance`, since a far part can take 10 seconds, or move that part or the source nearer. A lower `threshold` won't help.

## What's proved

These rules are proved for every story. **None of them says that the smoke looks like your shape.** A shape's likeness can fall while it's held, even after it has formed, and only likeness.csv shows that.

- Each shape keeps its turn, name, threshold and outline, and the pipe keeps its places and times. Every other time is rounded to the nearest frame, and up from exactly halfway, but one that isn't zero gets at least a frame.
- The shapes come in order, and none is skipped. A frame is only steered toward its own shape.
- The shapes' counts of saved frames add up to the clip's length, which is the story's `length` if it has one. That many frames are saved, numbered from 0 with no gap.
- The whole pre-roll is played before frame 0, and none of it is saved. Moments and `length` count from frame 0.
- A hold begins as soon as a frame of the forming passes the threshold or the allowance runs out, and never sooner. It's steered at full strength, and has at least its `hold` of saved frames.
- A shape with `at` begins to form one allowance before its moment, and is held for exactly its `hold` from that moment. Only such a shape waits. A wait has the steering's strength at zero, and can't pass a shape or count toward its `best`.
- Each release runs just as asked, except one before a shape with `at`, and the last in a story with a `length`.
- The check of a story's times passes it if, and only if, they can be kept when every shape has its whole allowance and hold. Otherwise it finds the first misfit, and the least number that would do.
- Each likeness is measured from the smoke that its frame is painted from, against that frame's shape. It's the lower of the overlap and the fullness of the emptiest part, leaving out specks.
- A shape has only formed, even late, if every part but the specks was as full as the threshold in one frame of its forming or its hold. That frame may be in the pre-roll, so it's possible that no saved frame passes.
- The report ends with a line for each shape that passed in neither its forming nor its hold, or else says that every shape formed.
- The report and likeness.csv are made from that clip, and saved only after its last frame. A run that makes a clip and exits with 0 has printed that report.
- Each puff is centered where the pipe is at some time since the frame before. Its radius is at most 4% of the picture's longer side, or one cell if that's more, and it changes nothing beyond the square around it.

The compiler also checks that a clip depends on no clock, random number, environment variable or file but its story. The proofs don't show that a run finishes. Indexes, sums and a few ranges are checked at run time, and stop the run if they're wrong.

## What's only tested

The proved rules rely on these jobs, which are only tested:

- Reading the JSON and the path data, accepting every good story, and wording a refusal.
- Filling an outline, finding its parts and thin strokes, and measuring areas, distances, the overlap and fullness.
- Working out where the pipe is, and that it rests through the pre-roll.
- Moving the smoke and painting it. One test finds each likeness of a small clip within 4 points of what its pixels show.
- Writing likeness.csv and the report above its last lines, and getting the files onto the disk.

These rules are only tested too:

- Smoke rises, curls away and stays finite, and the pipe puffs more when a shape needs it. Nothing but a puff makes smoke, and none leaps or is painted in.
- Smoke reaches a small, far part and stays there, and all three examples form every shape.
- The ember follows the pipe, a moving pipe's trail has no gaps, and a resting pipe acts like a source that's one place.
- A release before an `at` is never stretched, or cut more than it has to be.
- A longer hold, or a cut or stretched release, looks as if you'd asked for it. A clip with a pre-roll is the end of one that starts that much sooner, and a `preroll` of 0 changes nothing.
- A stray mark that's left out changes nothing.
- The same story makes the same bytes on any number of cores. Two small stories have every byte pinned.
- An earlier clip is removed and other files aren't. Two runs never mix their frames, even if the folder is moved. After a kill, a power cut or a failing disk, a folder with a report has just that report's clip.

`stet prove` checks the proofs, and `stet test --scripts` runs the tests. slow/fine-grid.sh is a longer test, to run by hand.
