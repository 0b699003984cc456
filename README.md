# Spinning Lights on Strings

`lights` works out a routine of poi flowers. You list the patterns. It finds where each one can flow
into the next, inserts a stall where it can't, and warns where a string would go slack. It prints a
count sheet, and saves an SVG with the animated performer, her glowing trails, each pattern's petals
and the same sheet. Open the SVG in a browser to see it move.

    stet build -o out/lights
    out/lights examples/evening.txt -o out/evening.svg
    echo 'Flower: arm 1 cw, string 3 ccw, split' | out/lights -

Without `-o` it only prints the sheet. It exits with 1 for a mistake in the routine, and with 2 for
a wrong option or a file that it can't read or write.

## Writing a routine

    # Every setting is optional, and these are the defaults.
    title = Spinning lights
    tempo = 90
    arm = 60
    string = 60
    position limit = 10
    velocity limit = 75

    Four petals: arm 1 cw, string 3 ccw, opposite, 2 repeats
    Big circles: arm 1 ccw, string 1 ccw, opposite
    Triquetra:   arm 1 cw, string 2 ccw, split, 2 counts

The tempo is in counts a minute, and lengths are in centimeters. The two limits say how far apart, in
cm and cm/s, two patterns may be where one flows into the next. Numbers are whole, up to 1,000.

A pattern is a name, a colon, and these in any order. Only `arm` and `string` are needed.

| Write | Meaning |
|-|-|
| `arm 1 cw` | The right arm's turns: `cw` or `ccw` as she sees it, or just `arm 0`. |
| `string 3 ccw` | The right string's turns, measured against the room and not the arm. |
| `4 counts` | How long those turns take. The default is 4. |
| `together`, `quarter`, `split` | The left hand is level with the right (the default), or a quarter or half a turn behind. |
| `same`, `opposite` | The left hand turns the same way (the default), or is mirrored. |
| `2 repeats` | How many times to draw the whole figure. The default is 1. |

A figure may close before its counts are up: `arm 2 cw, string 4 ccw, 5 counts` repeats every 5/2
counts. To reach its smoothest exit, a pattern may run on for part of one more repeat.

An ordinary routine takes a few hundredths of a second. The search slows with the square of the
turns in one repeat, to about 3 seconds for two patterns of 100 turns, and 45 for two of 400.

## What's proved, and what's tested

Proved:
- In a pattern's repeat length, the arm and the string each make whole turns, and they both do so in
  no shorter time.
- The routine is arranged with every pattern in its order, for its repeats and less than one more.
- In that arrangement, each transition is a stall, or else its gap is within the limit at the very
  moments where one pattern is left and the next is joined. Measuring the gap is only tested, against
  a separate model.
- A stall is chosen only if none of the matches that were found is within the limit. Finding them is
  only tested.
- Each move begins with exactly the angles and rates that the last one ended with, and the turn that's
  planned for each joint lands it on its next angle.
- Every part of the performance has an entry for the count sheet, and a stall's is labeled STALL.

Only tested, on generated routines and worked examples:
- Turning the arrangement into moves, with a full stop in each stall, and the curves between their
  ends. So is the result that lights never jump in place or velocity, even when the animation loops.
- Arms and strings keep their lengths. A pose holds only angles, and the SVG only rotates them.
- Slack warnings, against Newton's law applied to the lights' paths.
- Reading the routine, counting petals, and what the sheet and the SVG show.
