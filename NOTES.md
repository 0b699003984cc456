# Notes

## Open questions about the spec
- **What is the smoothness limit?** The spec names one and gives no number. Here each hand and each
  light has to be within 10 cm of its place in the next pattern, and each light's velocity within
  75 cm/s. A routine can set both.
- **Should a hand's own velocity be limited?** Here it isn't, since she drives her hands and only
  the lights have momentum. So a flow can reverse her arm in a third of a turn, and that can slacken
  a string. At tempo 120, `arm 1 cw, string 3 ccw, 2 counts` flows into `arm 1 ccw, string 1 ccw, 2
  counts` with no gap, and with a slack warning that neither has alone. The alternative is a stall.
- **How large may a number be?** The spec doesn't say. Every number in a routine is at most 1,000,
  which is far beyond a human performer, and keeps the exact arithmetic from overflowing.

## Rules that must always hold
1. My arms and my strings never change length.
2. A light never jumps, at a transition or anywhere else.
3. A pattern's repeat length is exact: both arm and string are back where they began, and they
   weren't any sooner.
4. Every transition meets the smoothness limit, or it's shown and listed as a stall.
5. I'm warned wherever a string would go slack.
6. I get every pattern that I listed, in order, for at least the repeats that I asked for.

## Other rules that a user would notice
- Everything happens in one upright plane, drawn from behind. Nothing checks whether a light would
  hit her body, the floor or the other light.
- Counts start at 0. She winds up from rest in 2 counts and winds down in 2, so the animation loops.
- The first pattern, and any after a stall, starts with the right arm and string hanging down.
- An arm or a string with 0 turns hangs down, whatever the timing. They can't both have 0.
- The search tries every 2 degrees of each pattern's faster joint, and looks between those before it
  stalls. It can miss only a flow that uses over 99% of the limit. Gaps are measured to the nearest
  mm and mm/s, and one at the limit flows.
- Both hands change pattern at the same moment: the smoothest that was tried, and of equals the
  earliest. A stall's "closest" is also the closest that was tried.
- A flow's small gap is closed in the next pattern's first third of a turn, measured by the fastest
  joint of either pattern. That time counts toward the new pattern's repeats.
- A stall brakes for 1.5 counts, holds with the strings hanging for 0.5 to 1.5 so that it ends on a
  whole count, and launches for 1.5.
- A string is slack where gravity and the hand's motion would need it to push. That's checked in
  transitions too, and its start and end are rounded outward to about a degree of a turn. It's only
  a warning: the exit code is 0, and the animation keeps the string straight and turns it red.
- The sheet gives counts to the nearest hundredth, so a very brief slack can read as `2.13-2.13`.
- A card dots its pattern's slack every 3 degrees, so a briefer one may be missing there. The count
  sheet and the animation have them all.
- A setting applies to the whole routine, wherever it stands. Giving one twice is a mistake, and so
  is repeating part of a pattern. Only a whole line can be a comment, and a name can't hold `:` or
  `=`.
- The SVG shortens long names and titles to fit. The printed sheet doesn't.
- `-o` replaces its file all at once, and refuses to overwrite the routine's file, even one that's
  redirected to standard input.
- If `-o` leads to standard output, as `/dev/stdout` does, the sheet is printed to standard error.
