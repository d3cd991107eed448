# Notes

## Open questions about the spec
- **Is the clip's length given, or found?** The spec lists no length among the inputs, so it's found: a shape that forms early makes the clip shorter.
- **Is there one source, or one for each shape?** One for the story, since it's one pipe.
- **Does a likeness that equals the threshold pass it?** Yes. It's rounded down to a whole percent first, so nothing below the threshold passes.
- **Has a shape formed if it only passes during its hold, after its allowance ran out?** The audience does see it, so the report calls it "formed late", and keeps "never formed" for a shape that passed neither before nor during its hold.

## Rules that must always hold
1. My shapes appear in the order that I gave, and none is skipped.
2. The shapes' frame counts add up to the clip's length, and the folder has just those frames.
3. A hold begins only when the likeness passes the threshold or the allowance runs out, and then at once.
4. Every shape is held for as long as I asked, formed or not.
5. The report names every shape that never formed, and accuses no other.
6. Smoke comes only from the source. It's carried into a shape, and never painted there.
7. The same story always makes the same clip.
