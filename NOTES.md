# Notes

## Rules that must always hold
1. My arms and my strings never change length.
2. A light never jumps in place or velocity, at a transition or anywhere else.
3. A pattern's repeat length is exact: both arm and string are back where they began, and they
   weren't any sooner.
4. Every transition meets the smoothness limit at the speeds that I really have, or it's shown and
   listed as a stall.
5. I'm warned wherever a string would go slack.
6. I get every pattern that I listed, in order, for at least the repeats that I asked for.
7. An ease never changes my speed by more than I allowed, and my petals keep their shape.
8. Apart from added repeats, an ease costs no time: once settled, I'm where a plain flow between the
   same two points would have put me.
9. When I give a length, any sheet and animation that I get end on that count.
10. A length changes nothing before my last pattern: not the tempo, and no earlier pattern, flow or
    stall.
11. In the animation, every arm and string makes the turns that the sheet lists, give or take a
    flow's gap.
12. Left and right are treated alike: a mirrored routine stays mirrored, and a routine's mirror image
    gets the same warnings.

## Other rules that a user would notice
- **The space.** Everything happens in one upright plane, drawn from behind. Nothing checks whether
  a light would hit her body, the floor or the other light.
- **The routine's text.** A setting applies to the whole routine, wherever it stands. Giving one
  twice is a mistake, and so is repeating part of a pattern. A name can't hold `:` or `=`.
- **Hanging down.** The first pattern, and any after a stall, starts with the right arm and string
  hanging down. An arm or a string with 0 turns always hangs down, whatever the timing. They can't
  both have 0.
- **Measuring a gap.** The position limit covers each hand and each light, and the velocity limit
  only the lights, so a flow can reverse her arm and slacken a string. Gaps are measured to the
  nearest mm and mm/s, and one at the limit flows.
- **Choosing a moment.** Both hands change pattern at the same moment. If none of the moments 2
  degrees apart will flow, the search looks between them, so it can miss only a flow that uses over
  99% of the limit. A stall's "closest" is the closest that was tried at the written speeds.
- **Eases.** After the written speeds, she tries leaving at 105% and joining at 95%, then 95% and
  105%, then 110% and 90%, and so on. Each pair is searched in the same way, and she takes the first
  that flows, even if it goes slack. Her speed changes evenly through both counts, by the same share
  for both arms and both strings.
- **Closing a gap.** She closes it in the next pattern's first third of a turn, on top of that
  pattern's own turns, and the time counts toward its repeats. The third is measured by the fastest
  arm or string of either pattern. Across a wide gap, one can briefly go nearly four times as fast
  as that. In an ease, the old pattern is measured at its leaving speed, and the new at its joining
  speed or 100%, whichever is faster. She closes the gap while she settles, and either may end
  first. If they'd end within a hundredth of a count, they end together.
- **Making room.** A pattern needs room to close any gap and settle, and after that for its own
  ease. Even a flow that's off by 0.0 needs it, since her hands may still have to change speed. An
  exact fit is enough. "Played" is how much of the figure she draws, with any repeats that were
  added. A length has to leave the last pattern that room too, but she needn't finish its added
  repeats. A length that's too short is a mistake on the setting's line. That goes by the exact
  counts, so a routine whose sheet ends at 14.00 may need 15.
- **Stalls.** A stall brakes for 1.5 counts, holds still until it can end on a whole count, and
  launches for 1.5.
- **Ways round.** Each arm and string closes a gap the short way round. In a wind or a stall, it
  takes the way that's nearest to changing speed evenly, and an arm's way is counted through the
  whole stall. Two ways count as equally good to a twentieth of a degree. Where it's half a turn
  either way, in a gap or a stall that reverses an arm, it goes the way that it was turning. If it
  was still, or is speeding up, it drops back by half a turn.
- **Slack.** A string is slack where gravity and the hand's motion would need it to push. That's
  checked in transitions and eases too, and an ease's is listed under the pattern where it happens.
  Its start and end are rounded outward to about a degree of a turn, and then printed to a hundredth
  like every count, so a very brief one can read as `2.13-2.13`. The animation keeps the string
  straight and turns it red. A card dots its pattern's slack at the written speed, every 3 degrees,
  so a briefer one or one in an ease may be missing there.
- **Showing an ease.** An eased flow is a `flow` row with its gap at the eased speeds, and a second
  line for the ease. The summary counts the eased flows, if there are any. Through both counts the
  stage says "ease", and the progress bar marks them. The card says "eases into the next", and marks
  where she could flow at the chosen speeds.
- **Room for names.** In the SVG, a title has the page's width, a name has its card's, and a caption
  ends before the circle that the lights can reach. The SVG's count sheet has 20 columns for a name.
- **Saving.** `-o` replaces its file all at once, and refuses to overwrite the routine's file, even
  one that's redirected to standard input. If it leads to standard output, as `/dev/stdout` does,
  the sheet is printed to standard error.
