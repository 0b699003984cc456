# Notes

## Open questions about the spec
None.

## Rules that must always hold
1. My arms and my strings never change length.
2. A light never jumps in place or velocity, at a transition or anywhere else.
3. A pattern's repeat length is exact: both arm and string are back where they began, and they
   weren't any sooner.
4. Every transition meets the smoothness limit at the speeds that I really have, or it's shown and
   listed as a stall.
5. I'm warned wherever a string would go slack.
6. I get every pattern that I listed, in order, for at least the repeats that I asked for.
7. An ease never changes my speed by more than I allowed, and my petals keep their shape.
8. Apart from added repeats, an ease costs no time: once settled, I'm where a plain flow between the
   same two points would have put me.
9. When I give a length, any sheet and animation that I get end on that count.
10. A length changes nothing before my last pattern: not the tempo, and no earlier pattern, flow or
    stall.
11. In the animation, every arm and string makes the turns that the sheet lists, give or take a
    flow's gap.
12. Left and right are treated alike: a mirrored routine stays mirrored, and a routine's mirror image
    gets the same warnings.

## Other rules that a user would notice
- Everything happens in one upright plane, drawn from behind. Nothing checks whether a light would
  hit her body, the floor or the other light.
- Counts start at 0. She winds up from rest in 2 counts and winds down in 2, so the animation loops.
- The first pattern, and any after a stall, starts with the right arm and string hanging down.
- An arm or a string with 0 turns hangs down, whatever the timing. They can't both have 0.
- The position limit covers each hand and each light, and the velocity limit only the lights. So a
  flow can reverse her arm in a third of a turn, and that can slacken a string.
- The search tries every 2 degrees of each pattern's faster joint, and looks between those before it
  stalls. It can miss only a flow that uses over 99% of the limit. Gaps are measured to the nearest
  mm and mm/s, and one at the limit flows.
- Both hands change pattern at the same moment: the smoothest that was tried, and of equals the
  earliest. A stall's "closest" is also the closest that was tried.
- A change that can flow at the written speeds does. Otherwise she tries leaving at 105% and joining
  at 95%, then 95% and 105%, then 110% and 90%, and so on in fives, as far as its `ease` allows. Each
  is searched like the written speeds, and she takes the first that flows, even if it goes slack. If
  none does, the stall's "closest" is that of the written speeds.
- Her speed goes evenly from 100% to the leaving speed through the last count before an eased flow,
  and from the joining speed to 100% through the first count after it. Both arms and both strings
  change by the same share.
- A flow's small gap is closed in the next pattern's first third of a turn, measured by the fastest
  joint of either pattern. That time counts toward the new pattern's repeats. In an ease, the old
  pattern is measured at its leaving speed, and the new at its joining speed or 100%, whichever is
  faster. She closes the gap while she settles, and either may end first. If they'd end within a
  hundredth of a count, they end together.
- Each arm and string closes its gap the short way round, on top of the new pattern's turns. Across a
  wide gap, it can briefly go nearly four times as fast as either pattern.
- A pattern needs room to close any gap and settle, and after that for its own ease. If it's too
  short, she adds the fewest whole repeats that make room, and an exact fit is enough. "Played" is
  how much of the figure she draws, with those repeats. A flow that's off by 0.0 needs that room
  too, since her hands may still have to change speed.
- A length has to leave time for the last pattern's own repeats, for closing any gap and settling,
  and for the wind-down. An exact fit is enough, and repeats that would only be added to make room
  needn't be finished. A shorter length is a mistake on its line, which names the shortest that
  would do. That goes by the exact counts, so a routine whose sheet ends at 14.00 may need 15.
- An eased flow is a `flow` row with its gap at the eased speeds, and a second line for the ease. The
  summary counts the eased flows, if there are any. Through both counts the stage says "ease", and
  the progress bar marks them. The card says "eases into the next", and marks where she could flow
  at the chosen speeds.
- A stall brakes for 1.5 counts, holds with the strings hanging for 0.5 to 1.5 so that it ends on a
  whole count, and launches for 1.5.
- In a wind or a stall, each arm and string takes the way round that's nearest to changing speed
  evenly. Of two that are equally good, to a twentieth of a degree, it takes the shorter in a wind and
  the longer in a stall. An arm's way is counted through the whole stall.
- Where it's half a turn either way, in a flow's gap or a stall that reverses an arm, a joint goes
  the way that it was turning. If it was still, or is speeding up, it drops back by half a turn.
- A string is slack where gravity and the hand's motion would need it to push. That's checked in
  transitions and eases too, and its start and end are rounded outward to about a degree of a turn.
  It's only a warning: the exit code is 0, and the animation keeps the string straight and turns it
  red. Slack in an ease is listed under the pattern where it happens.
- The sheet gives counts to the nearest hundredth, so a very brief slack can read as `2.13-2.13`.
- A card dots its pattern's slack at the written speed, every 3 degrees, so a briefer one or one in
  an ease may be missing there. The count sheet and the animation have them all.
- A setting applies to the whole routine, wherever it stands. Giving one twice is a mistake, and so
  is repeating part of a pattern. A name can't hold `:` or `=`.
- In the SVG, a title has the page's width, a name has its card's, and a caption ends before the
  circle that the lights can reach. The SVG's count sheet has 20 columns for a name.
- `-o` replaces its file all at once, and refuses to overwrite the routine's file, even one that's
  redirected to standard input.
- If `-o` leads to standard output, as `/dev/stdout` does, the sheet is printed to standard error.
