# Notes

## Open questions about the spec
- **How close is "close enough"?** Taken as 0.02% of the chord, in thickness and in camber. That's
  0.04 mm on a 200 mm rib, which is finer than a knife cut.
- **Does offering the nearest shape include drawing it?** Not unless the user asks with
  `--accept-nearest`, since a template that looks right might be cut without the message being read.
- **When do the two figures for lift agree?** Taken as lift coefficients within 0.0005 of each other.

## Rules that must always hold
1. My template prints at the chord that I asked for, with none of it off the paper.
2. I never get a template of another thickness or camber unless I asked for the nearest one.
3. I'm told when no circle gives my shape, and what the nearest one is.
4. I'm never shown a lift figure on which pressure and circulation disagree.
5. Nothing is drawn or added up from a point that didn't map back to where it started on the circle.
6. Every report reminds me that ideal flow leaves out drag and stall.
