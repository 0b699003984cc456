# Spinning Lights on Strings

`lights` helps a performer plan a routine with poi, which are weighted lights that are swung on a
string from each hand. The performer, called "she" here, circles her arms while the strings turn,
and each light draws a figure in the air. A figure with petals is called a *flower*.

You list the patterns that she's to play, in order. For each change of pattern, `lights` looks for a
moment when the two patterns have her lights in nearly the same place, moving in nearly the same
way. There she can go straight from one to the other, which is called a *flow*. If there's no such
moment, it inserts a *stall*, in which she brakes, lets the lights hang still and starts again. It
also warns wherever a string would go slack.

It prints a count sheet, which says what to do on each count, or beat, of the music. It can also
save an SVG picture with the animated performer, her glowing trails, a card for each pattern and the
same sheet.

## A first routine

The file examples/first.txt holds this routine. In its first pattern, her arms make one turn
clockwise while the strings make three counterclockwise, and she draws that flower twice.

    title = First routine
    tempo = 120
    Four petals: arm 1 cw, string 3 ccw, 2 repeats
    Big circles: arm 1 ccw, string 1 ccw
    Slow wheel:  arm 0, string 1 cw, 4 counts

Build the program with Stet, and run it on that file:

    stet build -o out/lights
    out/lights examples/first.txt -o out/first.svg

It prints this sheet, and saves the picture. Open out/first.svg in a browser to see it move.

    First routine
    Tempo 120, arms 60 cm, strings 60 cm. A flow has to be within 10 cm and 75 cm/s.

    Count    Time  Move         Notes
     0.00  0:00.0  wind up      from rest
     2.00  0:01.0  Four petals  4-petal antispin: arm 1 cw, string 3 ccw in 4 counts, together-same
                                repeats every 4 counts, played 2x
    10.00  0:05.0  flow         with the right hand at 6 o'clock, off by 0.0 cm and 0.0 cm/s
    10.00  0:05.0  Big circles  circle: arm 1 ccw, string 1 ccw in 4 counts, together-same
                                repeats every 4 counts, played 1x
    14.00  0:07.0  STALL        no smooth moment: the closest is off by 61.3 cm and 460.5 cm/s
                                brake, hang still from count 15.50 to 16.50, and launch
    18.00  0:09.0  Slow wheel   circle: arm 0, string 1 cw in 4 counts, together-same
                                repeats every 4 counts, played 1x
                                SLACK: both strings at counts 19.41-20.59
    22.00  0:11.0  wind down    to rest

    24.00 counts in 0:12.0, with 1 flow and 1 stall. A string would go slack where marked.

She takes two counts to wind up from rest, and two to wind down. On count 10 she flows into the
circles. A flow's row gives its *gap*, which is how far apart the two patterns are in place and in
velocity. She closes any gap as the new pattern begins. The wheel turns the other way, so she has to
stall before it, and it's too slow to keep the strings taut at the top. A flower is *antispin* if
the string turns against the arm, and *inspin* if it turns the same way.

Without `-o`, the program only prints the sheet. Give it `-` as the file to read the routine from
standard input. It exits with 1 for a mistake in the routine, and with 2 for a wrong option or a
file that it can't read or write. Slack is only a warning, so the exit code is still 0. There's a
longer routine in examples/evening.txt.

## Writing a routine

A routine has a line for each pattern, and may have settings too.

    # Every setting is optional, and these are the defaults.
    title = Spinning lights
    tempo = 90
    arm = 60
    string = 60
    position limit = 10
    velocity limit = 75
    ease = 0

    Four petals: arm 1 cw, string 3 ccw, opposite, 2 repeats
    Big circles: arm 1 ccw, string 1 ccw, opposite
    Triquetra:   arm 1 cw, string 2 ccw, split, 2 counts

The tempo is in counts a minute, and the arm and the string are in centimeters. The two limits give
the widest gap that a flow may have, in cm and cm/s. Numbers are whole, up to 1,000.

A line that begins with `#` is a comment, even `#1 Opener: arm 1 cw, string 3 ccw`, so a name can't
begin with one. Only a whole line can be a comment.

A pattern is a name, a colon, and these parts in any order. Only `arm` and `string` are needed.

| Write | Meaning |
|-|-|
| `arm 1 cw` | The right arm makes this many turns, `cw` or `ccw` as she sees it. Write `arm 0` for none. |
| `string 3 ccw` | The right string makes this many turns, measured against the room and not the arm. |
| `4 counts` | Those turns take this long. The default is 4. |
| `together`, `quarter`, `split` | The left hand is level with the right (the default), or a quarter or half a turn behind. |
| `same`, `opposite` | The left hand turns the same way (the default), or is mirrored. |
| `2 repeats` | She draws the whole figure this many times. The default is 1. |
| `ease 20` | This replaces the `ease` setting, for the change out of this pattern. It does nothing on the last. |

A figure may close before its counts are up, so `arm 2 cw, string 4 ccw, 5 counts` repeats every 5/2
counts. To reach its smoothest flow, a pattern may run on for part of one more repeat.

### Changing speed to avoid a stall
`ease = 50` lets her change speed by up to 50% where she would otherwise stall. It can be from 0 to
75. In an *ease*, she speeds up or slows down through one pattern's last count, and joins the next
as much slower or faster. Then she *settles* to that pattern's written speed through its first
count. She eases as little as will flow, in steps of 5%. A pattern that's too short for this gets as
many more whole repeats as it needs.

### Fitting a piece of music
`length = 64` makes the whole routine 64 counts long, from the start of the wind-up to the end of
the wind-down. It has no default. She keeps to the last pattern until two counts before the end,
even partway through a repeat, and nothing before that pattern changes. A length that leaves no time
for its repeats is a mistake, and the message says how many counts she needs.

## Limits

The picture shortens a title or a name with "…" until it fits its place in DejaVu Sans, or in DejaVu
Sans Mono on its count sheet. A browser uses its system's font, so with a wider one, or a character
that those fonts lack, text may still be cut off. The printed sheet has every name whole.

A browser keeps time to about a ten-millionth of the whole routine. An hour's routine plays
smoothly, but one that lasts most of a day begins to drop frames.

An ordinary routine takes a few hundredths of a second to work out. The search for a flow slows with
the square of the turns in one repeat, to about 3 seconds for two patterns of 100 turns, and 45 for
two of 400. It can also take most of a minute over two very fast circles whose speeds differ by a
thousandth, if they only just miss the limit. Twenty everyday patterns at `ease = 75` take about
half a second, or up to 5 if the position limit is so loose that it rules nothing out. A length of
1,000 counts takes a tenth of a second for an everyday flower, and 80 seconds for the sheet alone at
1,000 turns a count.

## What's proved

The program plans a routine as a series of short stretches. The plan says how long each one takes,
how her arms and strings stand and move at its two ends, and how far they turn in between. Stet's
compiler proves these things about the plan of every routine.

- **A repeat is exact.** It's the shortest time in which the arm and the string both make whole
  turns, and its fraction is in lowest terms. Her right arm and string make just those turns, and
  never stand the same way twice within a repeat.
- **She plays what you listed.** She winds up, plays every pattern in order for at least its
  repeats, and winds down. She runs on for less than one more repeat, except to fill a length or to
  make room for an ease. For an ease, she adds the fewest repeats that give the room that was worked
  out.
- **No turn is lost.** In each pattern, every arm and string makes the turns that it's played for,
  give or take at most half a turn while she closes a gap.
- **Nothing jumps where two stretches meet.** Each begins when the last one ends, with exactly the
  same angles and turning speeds. She ends just as she began.
- **Every change of pattern is a flow or a stall.** A flow's measured gap is within your limits, at
  the moments and the speeds at which she leaves one pattern and joins the next.
- **She takes the best flow among the moments that are compared.** Those are every 2 degrees of each
  pattern's arm or string, whichever is faster. She stalls only if no two of them are within the
  limits at any speeds that you allowed. She eases only if no two are at the written speeds or with
  a smaller ease. At the chosen speeds, no two are smoother than her flow, or as smooth and earlier.
- **An ease is planned within what you allowed.** The speeds for leaving and joining add up to 200%.
  She's on the figure when an ease begins, and again once she has settled and closed the gap.
- **A stall comes to a full stop,** with both arms still and both strings hanging. The stop lasts
  for 0.5 to 1.5 counts, give or take a thousandth, in a routine's first billion counts.
- **A length that's accepted is met.** She begins to wind down two counts before it and is at rest
  on it, both to a billionth of a count. She still has room to close the last gap and settle. A
  routine with no length is never refused as too short.
- **The rule for choosing a way round has no favorite side.** Of two equally good ways for an arm or
  a string to go, it takes the shorter or the longer, as it's asked. It sends the mirror image of
  one that's turning just the other way.
- **The sheet has an entry for everything that she does.** A stall's entry is labeled STALL, a
  flow's is labeled flow, and a pattern's has its name.

The proofs don't rule out a crash, or a run that never finishes. That numbers stay finite and in
range, and that each stretch takes some time, is checked as the program runs.

## What's only tested

Everything else is only tested, on generated routines and worked examples.

- **Her path and speed during a stretch** are compared with a separate model, for both hands. The
  tests check that she really moves at an ease's speeds, that an ease costs no time, that the lights
  never jump, even when the animation loops, and that nothing is whipped around to close a gap. An
  ease's count is rounded to a 3,600,000th of a repeat, and so is the point where a length ends a
  figure.
- **The measurements that the proofs rely on** are tested. They are where her left hand is, the size
  of a gap, the room that closing it and easing take, and the counts that some repeats last for.
- **The search between the moments that are compared** is tested. She never stalls where any two
  moments at all are within 99% of the limits, at speeds that you allowed.
- **A length that's long enough** is accepted, and changes nothing before the last pattern.
- **Left and right are treated alike.** If every pattern is `together, opposite`, her left side
  mirrors her right. Swapping `cw` and `ccw` mirrors a routine, and keeps its counts, gaps and
  warnings. Of two equally good ways round, winding up or down takes the shorter, and a stall takes
  the longer.
- **Arms and strings keep their lengths.** The plan holds only their angles, and the picture only
  rotates them.
- **Slack warnings** are compared with Newton's law, even for very brief slack.
- **The picture** is played by a small viewer. The tests look at its captions, lights, trails, stall
  rings, red strings, progress bar and cards, count its turns, and check that it loops on a length.
  They measure titles and names by some forty characters of DejaVu Sans. No test runs a browser, so
  the glow is checked only by eye.
- **The printed sheet** is read back for its counts, times, cues, gaps, eases and warnings.
- **The command** is tested for reading a routine, counting petals, its exit codes and saving the
  picture.
