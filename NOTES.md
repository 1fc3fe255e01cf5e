# Notes

## Open questions about the spec
- **How close is "close enough"?** Taken as 0.02% of the chord, in thickness and in camber. That's
  0.04 mm on a 200 mm rib, which is finer than a knife cut.
- **Does offering the nearest shape include drawing it?** Not unless the user asks with
  `--accept-nearest`, since a template that looks right might be cut without the message being read.
- **When do the two figures for lift agree?** Taken as lift coefficients within 0.0005 of each other.
- **May a template replace an older file without asking?** Taken as yes. So drawing a root rib and
  then a tip rib without `--out` leaves only the tip's.

## Rules that must always hold
1. My template prints at the chord that I asked for, with none of it off the paper.
2. I never get a template of another thickness or camber unless I asked for the nearest one.
3. I'm told when no circle gives my shape, and what the nearest one is.
4. I'm never shown a lift figure on which pressure and circulation disagree.
5. Nothing is drawn or added up from a point that didn't map back to where it started on the circle.
6. Every report reminds me that ideal flow leaves out drag and stall.

## Other rules
- The chord runs from the trailing edge to the point farthest from it. Thickness, camber and the
  angle of attack are all measured from that line. Negative camber bows downward.
- Thickness and camber are the greatest along the chord. Where they fall can't be chosen, and the
  trailing edge is drawn as the mapping gives it, with no thickness.
- "Nearest" weighs a miss in thickness and one in camber equally. If the nearest isn't close enough
  but a slightly farther one is, that one is used.
- An outline that hooks back under itself doesn't count as a section, so camber stops short of 50%.
- Nor does a circle whose center is less than 0.00001 left of the origin, as rounding could mix up
  its two surfaces. That only rules out the thinnest plates with over 49.8% of camber.
- The chord is from 1 to 10,000 mm, to at most three decimals. Thickness is from 0 to 100%, camber
  from -100 to 100%, an angle from -90 to 90 degrees, and the speed above 0 and up to 100 m/s.
- Lift in newtons is per meter of span, in air of 1.225 kg per cubic meter.
- Lift is withheld angle by angle. That happens to sections under about 0.2% thick, or under about
  1% when the camber nears 50%.
- A run that draws no template leaves an older one as it was.
- A template is saved to a file. A named pipe is refused, and on /dev/stdout it's mixed with the report.
- A template of the nearest shape says so on every sheet, in the margin that's trimmed off when
  sheets are joined.
