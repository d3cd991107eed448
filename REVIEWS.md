# Reviews

## 2027-01-09, of e4cd0b0 (with the pre-roll)

**No bug found.**

### What I tried
- **Timing.** 1,500 random stories with pre-rolls, moments and lengths. Each refusal matched a separate model, and in each clip the table, likeness.csv and the files agreed, and the moments, holds and length were kept.
- **The pre-roll.** The voyage with 2 to 20 seconds, and the ship alone with 120. Bad and tiny values. The shot with a pre-roll of 5 has the same frames as the end of one that starts 5 seconds sooner. All three examples make the same files as before the pre-roll, and the shot does on one core too.
- **Input.** Odd JSON, sources and names. 300 random paths, with every command, gave the same picture as a separate flattening of each.
- **Smoke.** 1 to 1,000 fps, a pipe on the edge or leaping about, a hold of a minute, and 60 random stories with several parts and a moving pipe.
- **Size.** 8192 pixels square at a grid of 1024, 20,000 shapes, 20,000 curves, 1,485 parts and 100,000 places. None was slow for its size. I didn't try a time as long as a day.
- **The folder.** Links, a FIFO, a socket, names that aren't UTF-8, 100,000 other files, one clip inside another, the story in the way, two runs at once, and a run after a kill.

### For the owner to decide
README.md or NOTES.md allows each of these, so none is counted as a bug. The likeliest to hurt is first.

1. **Should a long pre-roll play "as usual", as the ticket says?** This is the open question in NOTES.md. By the ticket's words, the voyage with `"preroll": 10` is today's less 240 frames, so 135 frames with no ship. The program makes 269, and opens on the finished ship, which it has kept waiting. So a longer pre-roll doesn't bring the whale sooner: with `"preroll": 20` and the whale `"at": 3`, it says `whale can't be ready before frame 228`. I'd keep this, since otherwise a shape drops out of the clip unannounced.

2. **Should "formed" allow a large piece to be missing, if a thin stroke joins it to the rest?** This is two squares and a string:

       {"source": {"x": 160, "y": 460}, "shapes": [{"name": "a", "allowance": 10,
        "outline": "M60 250h200v200h-200z M250 300h300v2h-300z M540 270h70v70h-70z"}]}

   The report says 84% and `Every shape formed.`, but the hold ends with no smoke in the 70-pixel square. For a `best` of 0%, README.md suggests joining the part to the rest, which can hide the trouble in this way. A speck can go missing too: the large square with only `M600 20h11v11h-11z` forms at 96% without it.

3. **Should the report warn when a "formed" shape is below its threshold where it matters?** One passing frame is enough, and with a pre-roll or a moment, that frame can be far from the ones that you care about.
   - Add `"preroll": 5` to the story above. The report says 84% and formed, but no saved frame is above 72%, and it needs 75%.
   - This one says 87% and formed, but is at most 73% from its moment to the end of its hold:

         {"source": [{"at": 6, "x": 320, "y": 200}, {"at": 8, "x": 20, "y": 470}],
          "shapes": [{"name": "a", "outline": "M300 100h40v40h-40z", "allowance": 9, "at": 9}]}

   Of 155 random shapes that formed with a threshold of 60%, ten were below it at their moment, and the worst was at 36%. Only likeness.csv shows this.

4. **Should a run warn before it removes files that aren't a clip's?** A report.txt of my own was replaced, and a frame-00900.ppm of my own was removed, without a word. NOTES.md has this as an agreed rule, but it's the one way that I found to lose work.

## 2027-01-09, of fc361b7 (the same code, where the last review didn't look)

**No bug found.**

### What I tried
- **A day.** A `preroll` of 86,400 at a grid of 16 took 24 minutes on one core. The shape then formed as it does after a pre-roll of 300.
- **The frames, by eye.** About 30 shapes: a face, a spiral, cut-out letters, a border, the whole picture, specks, a banner, a portrait, and a shape below the pipe. Also E then F, a disc then a face, and large then small, with no release between.
- **One story, played many ways.** The voyage at grids of 16 to 248, at 60 to 240 fps, and with the pipe at the top or inside the ship. The ship at grids of 500 and 1016. HELLO with four more seeds. All formed, but for the ship at a grid of 16. README.md's figures for allowances of 4 and 4.5 are right.
- **A pre-roll with a moving pipe.** 276 random stories, with moments, lengths, slivers of shapes and pictures down to a pixel wide. None panicked, and each had the same frames and likenesses as the end of one that starts that much sooner. Another 224 were refused for an outline that encloses too little, and I didn't check those.
- **Input.** Names in Persian, Hebrew, Chinese and emoji, NaN, tiny and huge numbers, arcs that are nearly flat or nearly closed, and a story from a pipe or through a link.
- **The folder.** Forty runs while another wrote to a folder inside it, 1,500 nested folders, a folder with a frame's name, a limit on file size, a full standard output, and paths with links and `..`.

### For the owner to decide
README.md or NOTES.md allows both, so neither is counted as a bug. The last review's four questions are still open.

1. **Should a speck be able to gather a blob of smoke?** Add one stray pixel above the pipe, `M110 400h1v1h-1z`, to the outline of the voyage's ship. The plume turns into a solid blob about 70 pixels wide, which is still there after a hold of 15 seconds. The report says formed, at 80% in place of 81%, so only the frames show it. Stars that are 12 pixels wide also swell to several times their size if they're near the pipe. NOTES.md says that spare smoke doesn't fade quickly around a speck, but README.md only warns that a speck may get no smoke.

2. **Should a small shape that's plain to see be "never formed"?** This ends with a crisp, full square and a faint thread of smoke from the pipe:

       {"source": {"x": 110, "y": 440},
        "shapes": [{"name": "a", "outline": "M560 40h40v40h-40z", "allowance": 25}]}

   The report says 64% and `Never formed: a`. An allowance of 60 gives 64% too, and a grid of 320 gives 65%. A 50-pixel square near there fails as well, and a 60-pixel one passes. README.md says that the plume counts against a shape, but not that a small, far one may be unable to reach the default threshold. So the whole allowance is spent, where a `threshold` of 55 passes in under 10 seconds.
