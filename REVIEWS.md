# Reviews

## 2027-01-09, of 652ea29

One small bug. No panic, lost data or missing slack warning was found.

### Bug: with a length, a mirrored routine can wind down lopsided

    length = 13
    A: arm 1 cw, string 2 ccw, opposite

**Right answer.** Her hands mirror each other from rest up to count 11, and both end hanging down.
So they should wind down as mirror images too, and both strings should get the same verdict. No rule
gives the wind-down's path, but README.md says that `opposite` is mirrored, and nothing in this
routine tells her left from her right.

**What it did.** From count 11 to 13, her left arm stops and backs down a quarter of a turn. Her
right arm doubles its speed, and goes on over her head for three quarters. The sheet says
`SLACK: right string at counts 11.00-11.08, 11.74-12.04`, while the left string stays taut. The
warning is true of what's drawn.

A routine and its own mirror image disagree in the same way. With `length = 13`,
`A: arm 1 cw, string 2 ccw` warns of both strings, and `A: arm 1 ccw, string 2 cw` says "The strings
stay taut."

Of 256 everyday mirrored flowers with lengths from 12 to 19, 32 ended lopsided, and 10 of those
warned of the two strings differently. None of 512 mirrored pairs without a length was lopsided.

### For the owner to decide

These all follow NOTES.md or README.md.
- **Should a light that would hit the floor get a warning?** With `string = 100`,
  `A: arm 1 cw, string 3 ccw` swings 160 cm below her shoulders, and her feet are drawn at 135. The
  sheet only says "The strings stay taut."
- **Should she take an ease that goes slack, when a stall wouldn't?** `A: arm 1 cw, string 3 ccw` and
  then `B: arm 1 cw, string 5 ccw, 2 counts` have no slack. With `ease = 50` they flow, with a slack
  warning at 5.97. That happened to 16 of 576 everyday pairs.
- **Should a length be allowed to cut the last repeat short?** This is NOTES.md's open question. A
  strict fit can also surprise her. One routine's sheet ended at 45.00, but it lasted 45.003 counts,
  so `length = 45` was refused.

### What was tried
- About 3,700 random routines, a third of them with extreme settings, and 3,400 of them again with a
  length at or near the shortest. A separate model checked the repeats, the counts, the limits, flows
  that a stall might have missed, and slack by Newton's law on the SVG's own frames. Each animation
  looped on its count, a length changed no earlier row, and one count under the shortest was refused.
- About 15,000 more, looking for an exact fit that's refused as a length. There was none.
- Markup, control characters, emoji, a byte order mark and mixed line endings in names and titles,
  patterns called `STALL` and `flow`, and the sheet and the SVG as input.
- Saving through links, to a pipe, to standard output and to a folder, and a full or closed output.
  `cat r.txt | lights - -o r.txt` does replace the routine, but the program can't see that file.
- Large inputs. Two patterns of 100 turns took 4 seconds. A length of 1,000 took 0.2 seconds for an
  everyday flower, 7 seconds and 780 MB for a picture at 50 turns a count, and 47 seconds for the
  sheet alone at 1,000.
- One frame in Chromium, near the end of a 1,000-count routine. The trails were still on their lights.
