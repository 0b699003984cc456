# Reviews

## 2027-01-09, of 652ea29

One small bug. No panic, lost data or missing slack warning was found.

### Bug: with a length, a mirrored routine can wind down lopsided

    length = 13
    A: arm 1 cw, string 2 ccw, opposite

**Right answer.** Her hands mirror each other from rest up to count 11, and both end hanging down.
So they should wind down as mirror images too, and both strings should get the same verdict. No rule
gives the wind-down's path, but README.md says that `opposite` is mirrored, and nothing in this
routine tells her left from her right.

**What it did.** From count 11 to 13, her left arm stops and backs down a quarter of a turn. Her
right arm doubles its speed, and goes on over her head for three quarters. The sheet says
`SLACK: right string at counts 11.00-11.08, 11.74-12.04`, while the left string stays taut. The
warning is true of what's drawn.

A routine and its own mirror image disagree in the same way. With `length = 13`,
`A: arm 1 cw, string 2 ccw` warns of both strings, and `A: arm 1 ccw, string 2 cw` says "The strings
stay taut."

Of 256 everyday mirrored flowers with lengths from 12 to 19, 32 ended lopsided, and 10 of those
warned of the two strings differently. None of 512 mirrored pairs without a length was lopsided.

### For the owner to decide

These all follow NOTES.md or README.md.
- **Should a light that would hit the floor get a warning?** With `string = 100`,
  `A: arm 1 cw, string 3 ccw` swings 160 cm below her shoulders, and her feet are drawn at 135. The
  sheet only says "The strings stay taut."
- **Should she take an ease that goes slack, when a stall wouldn't?** `A: arm 1 cw, string 3 ccw` and
  then `B: arm 1 cw, string 5 ccw, 2 counts` have no slack. With `ease = 50` they flow, with a slack
  warning at 5.97. That happened to 16 of 576 everyday pairs.
- **Should a length be allowed to cut the last repeat short?** This is NOTES.md's open question. A
  strict fit can also surprise her. One routine's sheet ended at 45.00, but it lasted 45.003 counts,
  so `length = 45` was refused.

### What was tried
- About 3,700 random routines, a third of them with extreme settings, and 3,400 of them again with a
  length at or near the shortest. A separate model checked the repeats, the counts, the limits, flows
  that a stall might have missed, and slack by Newton's law on the SVG's own frames. Each animation
  looped on its count, a length changed no earlier row, and one count under the shortest was refused.
- About 15,000 more, looking for an exact fit that's refused as a length. There was none.
- Markup, control characters, emoji, a byte order mark and mixed line endings in names and titles,
  patterns called `STALL` and `flow`, and the sheet and the SVG as input.
- Saving through links, to a pipe, to standard output and to a folder, and a full or closed output.
  `cat r.txt | lights - -o r.txt` does replace the routine, but the program can't see that file.
- Large inputs. Two patterns of 100 turns took 4 seconds. A length of 1,000 took 0.2 seconds for an
  everyday flower, 7 seconds and 780 MB for a picture at 50 turns a count, and 47 seconds for the
  sheet alone at 1,000.
- One frame in Chromium, near the end of a 1,000-count routine. The trails were still on their lights.

## 2027-01-09, of 428992c

A second look at the same code. Three bugs, worst first. No panic or lost file was found.

### Bug 1: a flow that reverses a string can drop a turn of the next pattern

    string = 15
    A: arm 1 cw, string 3 ccw, 2 counts
    B: arm 0, string 3 cw, 2 counts

**Right answer.** B's one repeat is one clockwise circle. By rule 6 in NOTES.md she has to make it,
give or take the flow's gap, and "played" has to be how much of it she draws.

**What it did.** The sheet lists a flow at count 4.04, and says that B is "played 1x". But in the
animation the strings go on counterclockwise for 182 degrees, turn back, and go clockwise for only
246. They end 0.18 of a turn from where they began, so B's circle is never drawn. Chromium shows
the same. The sheet warns of slack there, but not of the missing turn.

It happens with the default strings too, under a loose limit. Here B's strings make 0.19 of their
one turn, and B is "played 1x":

    position limit = 50
    A: arm 1 cw, string 2 ccw
    B: arm 1 ccw, string 1 cw, 2 counts

Among 864 everyday pairs, a turn was lost in none of the 86 flows at the defaults, in 3 of 225 with
`string = 15`, in 17 of 203 with `position limit = 60`, and in 87 of 338 with `position limit = 100`.

### Bug 2: stalls and the wind-up can be lopsided too, with no length

The review above saw this only in a length's wind-down.

    A: arm 1 cw, string 3 ccw, 3 counts, opposite
    B: arm 1 cw, string 5 cw, 3 counts, opposite

**Right answer.** Both patterns are mirrored, so the stall between them should be. As above, no rule
gives its path, but nothing in the routine tells her left from her right.

**What it did.** From count 6.50 to 7.50 she holds her left arm straight up, and her right arm
straight down. Of 1,024 mirrored pairs in 2, 3, 4 or 6 counts, 88 were lopsided, all with a stall.

In the wind-up, a routine and its mirror image get different verdicts, where they should get the
same. `A: arm 1 cw, string 2 ccw, quarter` says "The strings stay taut", and her left arm backs up a
quarter turn. `A: arm 1 ccw, string 2 cw, quarter` takes it three quarters over her head, and says
`SLACK: left string at counts 1.12-1.40`. Of 600 single patterns, 44 had other warnings than their
mirror images, and 6 of those were taut one way and slack the other.

### Bug 3: a long name or title in capitals is cut off in the picture

    title = MIDSUMMER NIGHT SHOWCASE AT THE OLD MARKET HALL, ACT TWO
    MOONWALK WINDMILL ONE: arm 1 cw, string 3 ccw
    B: arm 1 cw, string 3 ccw

**Right answer.** NOTES.md says that the SVG shortens long names and titles to fit.

**What it did.** It shortens neither. In Chromium, with DejaVu Sans as the system's font, the title
is 1,090 pixels wide and runs off the 1,000-pixel picture. The name is 250 wide on a card of 231, and
the next card hides its end. This is only cosmetic, and depends on the font: both just stay in view
in Liberation Sans.

### For the owner to decide
- **Should a comment that reads as a pattern be skipped in silence?** A numbered name, as in
  `#1 Opener: arm 1 cw, string 3 ccw`, makes its line a comment. The pattern is left out, and the
  exit code is 0. That's also how she'd leave one out on purpose.

### What was tried
- The turns that each joint really makes after a flow, read from the SVG and set against "played",
  since README.md names that as a gap in the proofs. About 4,000 flows, at many limits and strings.
- 1,500 random pairs, each reversed, mirrored, given looser limits, written with multiplied turns
  and counts, followed by a third pattern, and with one pattern twice. Flows and stalls all agreed.
- 1,500 routines with very tight or very loose limits, most with `ease = 75`. The slowest took 0.7
  seconds.
- 60 random routines played in Chromium, at 100 moments each over three loops. There was always one
  caption, and each trail ended within 2 pixels of its light. An hour's routine is 49 MB, and played
  at 30 frames a second with no GPU. One of over three hours is 164 MB, and still opened.
- Saving when interrupted, past a file size limit, six times at once, over a private file, and to an
  output that's appended to. The old picture was never lost. Ctrl-C during a save can leave a hidden
  `.saving~` file beside it.
