# Notes

## Open question
What else counts as a thin stroke between two pieces? The ticket doesn't say. For now, a long, narrow neck does, as where a sharp tip touches another piece. So does a thin stroke that stops just short of a piece, or runs close beside it. Such pieces are separate parts, so that neither can be missing from a shape that's called formed, but their smoke moves differently than if they were one.

## Rules that must always hold
1. My shapes appear in the order that I gave, and none is skipped.
2. The shapes' frame counts add up to the clip's length, and the folder has just those frames.
3. A hold begins only when the likeness passes the threshold or the allowance runs out, and then at once. A frame of a wait can't pass.
4. Every shape is held for at least as long as I asked, formed or not. No allowance or hold is shortened to make a story fit, and a pre-roll never uses up a hold.
5. The report names every shape that never formed, and accuses no other.
6. Smoke comes only from where the pipe is at the time. It's carried to each part of a shape, and never painted there.
7. The same story always makes the same clip.
8. A shape is only called formed, or formed late, if in one frame of its forming or its hold every part that's large enough was as full as its threshold, however many thin strokes tie those parts together.
9. Leaving out faint, far smoke lowers no likeness, and only changes how the smoke moves once a shape passes sooner.
10. Whatever the seed or grid, a shape is held from its moment for its whole `hold`, and a clip with a `length` has exactly that many frames.
11. No frame of the pre-roll is saved, and moments and `length` count from the first frame that is.
12. A `preroll` of 0 makes the same files as none.
13. A stray mark that's left out changes nothing in the frames, likeness.csv or the report.

## Other rules
- Without a `length`, the clip's length is found, so a shape that forms early makes it shorter, unless it or a later one has a moment.
- Only two kinds of release give way: the one before a shape that has a moment, and the last in a story that has a `length`.
- A longer hold, or a cut or stretched release, looks just as if I'd asked for that many frames.
- Whether a story fits is judged with every shape using its whole allowance. A late shape is reported before a short clip.
- An `at` of 0 only fits the first shape, and only if the pre-roll covers its whole allowance.
- Only the first shape is ever in the pre-roll, since its whole `hold` comes after frame 0. So a pre-roll that's longer than that shape's allowance makes no more room for later shapes, or for a shorter `length`.
- A clip with a pre-roll has the same frames as the end of one that starts that much sooner. A first hold that's lengthened to reach into the clip looks as if I'd asked for that many frames.
- A shape's `best` may be from a frame of the pre-roll, and so be higher than any in likeness.csv.
- A wait has no steering from its first frame, even if the release before it was too short to let go gently.
- A story has one pipe, for all its shapes. While it rests, it acts just like a source that's one place.
- A moving pipe leaves an unbroken trail that follows every turn, even between two frames. The faster it goes, the thinner the trail.
- The smoke of the pre-roll and of frame 0 is all puffed at the pipe's first place.
- A likeness that equals the threshold passes. It's rounded down to a whole percent first.
- One passing frame is enough, even if the smoke is only moving through the shape.
- A shape that first passes during its hold is "formed late". One that passes in neither its forming nor its hold is "never formed".
- A time is rounded to the nearest frame, and up from exactly halfway, but one that isn't zero gets at least a frame. The pipe's times aren't rounded.
- The frame that passes the threshold is the last of the forming, and the hold starts with the next.
- A hold runs its full time, with the steering at full strength from its first frame, even if the likeness falls again.
- A shape's `best` likeness leaves out its wait and its release.
- An allowance below about 6 seconds makes the steering tighten sooner, so it changes how the smoke moves as well as when it's cut off.
- Only what's inside the picture counts, of both an outline and the smoke. An outline that covers nothing there, or too little for the grid to see, is refused.
- The nearest piece to a bit of thin stroke is found in a straight line, among the pieces that are tied together. A part's fullness takes in those bits, so a tiny piece with a long string counts for less than its string.
- A piece has to be a little more than two cells across somewhere. A drawing that's all thin strokes is no piece, however large it is.
- Where thin strokes overlap or cross, they're as thick as the spot that they make. So a nearly solid mesh may join two pieces, and the crossing of two wide or nearly parallel strokes may be a piece.
- A line that encloses nothing joins nothing.
- A part's area is measured at 16 points in each cell. So one that's near one cell or nine, or is thinner than a quarter of a cell, may fall on either side of that limit.
- A mark that's close enough to count as one part with another piece isn't a stray mark.
- In a shape with several parts, one that lacks smoke draws it from the others, even during the hold, and spare smoke around a full one fades quickly. Specks get neither.
- An open path is closed with a straight line. A number in a path may be up to a billion in size.
- A misspelled or null setting is refused. So is a name that's blank or has control characters. Two shapes may have the same name.
- The whole story is checked before the folder is touched.
- Files with a clip's names are an earlier clip's, and are replaced or removed without warning.
- A frame that an interrupted run left half saved is removed with the earlier clip.
- The old report is removed first and the new one is written last, so a folder with a report has a whole clip.
- A run keeps to the folder that it opened, even if that's moved or renamed.
- A link that has the name of a clip's file is replaced, and what it leads to isn't touched.
- A run refuses a folder that another run is using, and a story file that the clip would replace.
