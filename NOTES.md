# Notes

## Rules that must always hold
1. My shapes appear in the order that I gave, and none is skipped.
2. The shapes' frame counts add up to the clip's length, which is exactly the story's `length` if it has one. The folder has just those frames.
3. A hold begins only when the likeness passes the threshold or the allowance runs out, and then at once. A frame of a wait can't pass.
4. Every shape is held for its whole `hold` in the clip, from its moment if it has one. That's so whatever the seed, the grid, the pre-roll or the likeness, and no allowance or hold is shortened to make a story fit.
5. The report names every shape that never formed, and accuses no other.
6. A shape is only called formed, or formed late, if in one frame of its forming or its hold every part that's large enough was as full as its threshold, however many thin strokes tie those parts together.
7. Smoke comes only from where the pipe is at the time. It's carried to each part of a shape, and never painted there.
8. The same story always makes the same clip.
9. No frame of the pre-roll is saved, and moments and `length` count from the first frame that is.
10. A stray mark that's left out changes nothing in the frames, likeness.csv or the report.

## Other rules

### Timing
- A likeness that equals the threshold passes. One such frame is enough, even if the smoke is only moving through the shape. It's the last of the forming, and the hold starts with the next.
- Only the first shape is ever in the pre-roll, so a pre-roll that's longer than its allowance makes no more room for later shapes, or for a shorter `length`. An `at` of 0 only fits that shape, and only if the pre-roll covers its whole allowance.

### The smoke
- An allowance below about 6 seconds makes the steering tighten sooner, so it changes how the smoke moves as well as when it's cut off.
- A moving pipe's trail follows every turn, even between two frames. The faster it goes, the thinner the trail.
- In a shape with several parts, one that lacks smoke draws it from the others, even during the hold, and spare smoke around a full one fades quickly. Specks get neither.

### Outlines
- Only what's inside the picture counts, of both an outline and the smoke.
- An open path is closed with a straight line. A line that encloses nothing joins nothing.
- A piece has to be a little more than two cells across somewhere. A drawing that's all thin strokes is no piece, however large it is.
- Where thin strokes overlap or cross, they're as thick as the spot that they make. So a nearly solid mesh may join two pieces, and the crossing of two wide or nearly parallel strokes may be a piece.
- The nearest piece to a bit of thin stroke is found in a straight line, among the pieces that are tied together. A part's fullness takes in those bits.
- A part's area is measured at 16 points in each cell. So one that's near one cell or nine, or is thinner than a quarter of a cell, may fall on either side of that limit.
- A mark that's close enough to count as one part with another piece isn't a stray mark.

### Refusals
- The whole story is checked before the folder is touched. A late shape is reported before a short clip.
- A misspelled or null setting is refused. So is a name that's blank or has control characters. Two shapes may have the same name.
- An outline is refused if it covers nothing inside the picture, or too little for the grid to see. A number in its path may be up to a billion in size.
- A run refuses a folder that another run is using, and a story file that the clip would replace.

### The folder
- The old report is removed first, and the new one is written last. A frame that an interrupted run left half saved is removed with the earlier clip.
- A run keeps to the folder that it opened, even if that's moved or renamed.
- A link that has the name of a clip's file is replaced, and what it leads to isn't touched.
