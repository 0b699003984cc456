# Notes

## Open questions about the spec
- **What is the smoothness limit?** The spec names one and gives no number. Here each hand and each
  light has to be within 10 cm of its place in the next pattern, and each light's velocity within
  75 cm/s. A routine can set both. A hand's own velocity isn't limited, since she drives her hands
  and only the lights have momentum.
- **How large may a number be?** The spec doesn't say. Every number in a routine is at most 1,000,
  which is far beyond a human performer, and keeps the exact arithmetic from overflowing.

## Rules that must always hold
1. My arms and my strings never change length.
2. A light never jumps, at a transition or anywhere else.
3. A pattern's repeat length is exact: both arm and string are back where they began, and they
   weren't any sooner.
4. Every transition meets the smoothness limit, or it's shown and listed as a stall.
5. I'm warned wherever a string would go slack.
6. I get every pattern that I listed, in order, for at least the repeats that I asked for.
