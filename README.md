# Spinning Lights on Strings

`lights` works out a routine of poi flowers. You list the patterns. It finds where each one can flow
into the next, with a change of speed if you allow one, and inserts a stall where it can't. It warns
where a string would go slack. It prints a count sheet, and saves an SVG with the animated performer,
her glowing trails, each pattern's petals and the same sheet. Open the SVG in a browser to see it
move.

    stet build -o out/lights
    out/lights examples/evening.txt -o out/evening.svg
    echo 'Flower: arm 1 cw, string 3 ccw, split' | out/lights -

Without `-o` it only prints the sheet. It exits with 1 for a mistake in the routine, and with 2 for
a wrong option or a file that it can't read or write.

The picture shortens a title or a name with "…" until it fits its place in DejaVu Sans, or in DejaVu
Sans Mono on its count sheet. No rule can suit every font. A browser uses its system's, so with a
wider one, or a character that those fonts lack, text may still be cut off. The printed sheet has
every name whole.

## Writing a routine

    # Every setting is optional, and these are the defaults.
    title = Spinning lights
    tempo = 90
    arm = 60
    string = 60
    position limit = 10
    velocity limit = 75
    ease = 0

    Four petals: arm 1 cw, string 3 ccw, opposite, 2 repeats
    Big circles: arm 1 ccw, string 1 ccw, opposite
    Triquetra:   arm 1 cw, string 2 ccw, split, 2 counts

The tempo is in counts a minute, and lengths are in centimeters. The two limits say how far apart, in
cm and cm/s, two patterns may be where one flows into the next. Numbers are whole, up to 1,000.

`ease = 50` lets her change speed by up to 50% where a change would otherwise stall. It's from 0 to
75. She speeds up or slows down through one pattern's last count, joins the next as much slower or
faster, and settles through its first count. She eases as little as will flow, in steps of 5%.

`length = 64` makes the whole routine 64 counts long, from the start of the wind-up to the end of the
wind-down. It has no default. She keeps to the last pattern until two counts before the end, even
partway through a repeat, and nothing before that pattern changes. A length that leaves no time for
its repeats is a mistake, and the message says how many counts she needs.

A line that begins with `#` is a comment, even `#1 Opener: arm 1 cw, string 3 ccw`, so a name can't
begin with one. Only a whole line can be a comment.

A pattern is a name, a colon, and these in any order. Only `arm` and `string` are needed.

| Write | Meaning |
|-|-|
| `arm 1 cw` | The right arm's turns: `cw` or `ccw` as she sees it, or just `arm 0`. |
| `string 3 ccw` | The right string's turns, measured against the room and not the arm. |
| `4 counts` | How long those turns take. The default is 4. |
| `together`, `quarter`, `split` | The left hand is level with the right (the default), or a quarter or half a turn behind. |
| `same`, `opposite` | The left hand turns the same way (the default), or is mirrored. |
| `2 repeats` | How many times to draw the whole figure. The default is 1. |
| `ease 20` | Replaces the setting, for the change out of this pattern. It does nothing on the last. |

A figure may close before its counts are up: `arm 2 cw, string 4 ccw, 5 counts` repeats every 5/2
counts. To reach its smoothest exit, a pattern may run on for part of one more repeat. If it's too
short for an ease, it gets as many more whole repeats as that needs.

An ordinary routine takes a few hundredths of a second. The search slows with the square of the
turns in one repeat, to about 3 seconds for two patterns of 100 turns, and 45 for two of 400. It can
also take most of a minute over two very fast circles whose speeds differ by a thousandth, if they
only just miss the limit. Twenty everyday patterns at `ease = 75` take about half a second, or up to
5 if the position limit is so loose that it rules nothing out. A length costs what the repeats that
fill it would: 1,000 counts take a tenth of a second for an everyday flower, and 80 seconds for the
sheet alone at 1,000 turns a count.

## What's proved, and what's tested

The proofs cover her plan. That's a chain of moves, each with a starting pose, an ending pose, the
angle that each arm and string turns through, and a time. They don't cover her path and speed during
a move. Those are only tested, and so are reading the routine, the sheet's numbers and the animation.

Proved of the plan:
- **Repeats.** A repeat length is the shortest time in which the arm and the string both make whole
  turns, and it's in lowest terms. The right hand's poses go through just those turns, and none comes
  twice in a repeat. The left hand's poses are only tested.
- **Patterns.** She winds up, plays every pattern in order for at least its repeats, and winds down.
  She runs on for less than one more repeat, except to fill a length or to make room for an ease. For
  an ease, she adds the fewest repeats that leave room to close the gap, settle and then ease. How
  much room those take is only tested, and so is converting repeats to counts.
- **Turns.** In each pattern, every arm and string makes the turns that it's played for, give or take
  at most half a turn while she closes a flow's gap.
- **Ways round.** Where a joint has two equally good ways round, the rule that chooses takes the
  shorter or the longer, as it's asked. It sends a turning joint's mirror image just the other way.
  That winds ask for the shorter and stalls for the longer is only tested.
- **A length.** If it's accepted, she begins to wind down two counts before it and is at rest on it,
  both to a billionth of a count. She still has room to close the last gap and settle. A routine with
  no length is never refused as too short. It's only tested that a long enough length is accepted,
  and that it changes nothing before the last pattern.
- **Flows.** Each transition is a stall, or else its gap is within the limit, at the moments and the
  speeds at which she leaves one pattern and joins the next. Measuring a gap is only tested.
- **Eases.** The speeds chosen for leaving and joining are within what you allowed, and add up to
  200%. She's on the figure when an ease begins, and again once she has settled and closed the gap.
  It's only tested that she really moves at those speeds, and that an ease costs no time.
- **The search.** It tries every 2 degrees of each pattern's faster joint. She stalls only if none of
  those tries is within the limit, at the written speeds or with any allowed ease. She eases only if
  none is at the written speeds or with a smaller ease. At the chosen speeds, no try is smoother than
  the flow that she takes, and none that's as smooth comes earlier. Looking between the tries is only
  tested.
- **Stalls.** In every stall, she holds a pose with both arms still and both strings hanging. The hold
  is 0.5 to 1.5 counts, give or take a thousandth, in a routine's first billion counts.
- **No jumps between moves.** Each move begins when the last one ends, with exactly the same angles
  and turning speeds, and its turns bring each joint to its ending pose. She ends in the pose that
  she began in.
- **The sheet.** Every move belongs to one entry of the count sheet. A stall's entry is labeled STALL,
  a flow's is labeled flow, and a pattern's has its name. Printing the entries is only tested.

The proofs don't rule out a crash, or a run that never finishes. That numbers stay finite and in
range, and that each move takes some time, is checked as the program runs.

Only tested, on generated routines and worked examples:
- Where each hand and light is on any count, her speed through each ease, and each gap, against a
  separate model (src/model.tests). An ease's count is rounded to a 3,600,000th of a repeat, and so
  is the point of the figure where a length ends it.
- That she never stalls where any two moments at all are within 99% of the limit, at the written
  speeds or at allowed ones.
- That lights never jump in place or velocity, even when the animation loops, and that no joint is
  whipped around to close a gap.
- That the animation makes the turns that are planned, read back from the SVG.
- That her left side mirrors her right from rest to rest if every pattern is `together, opposite`,
  and that swapping `cw` and `ccw` mirrors a routine and keeps its counts, gaps and warnings.
- That arms and strings keep their lengths. A pose holds only angles, and the SVG only rotates them.
- Slack warnings, against Newton's law applied to the lights' paths, and for slack so brief that it
  falls between two of the program's checks.
- What the SVG shows. A small viewer (src/viewer.tests) plays it, and the tests look at the
  captions, lights, trails, stall rings, red strings and progress bar at chosen seconds, and at each
  card's flowers and marks, and that it loops on a length. No test runs a browser, so the glow is
  checked only by eye.
- That titles and names fit their places, by the widths of some forty characters of DejaVu Sans.
- The sheet's counts, times, cues, gaps, eases and warnings, by reading them back.
- Reading the routine, counting petals, the exit codes, and saving the picture.

A browser keeps time to about a ten-millionth of the whole routine. An hour's routine plays
smoothly, but one that lasts most of a day begins to drop frames.
