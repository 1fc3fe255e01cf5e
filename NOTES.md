# Notes

## Rules that must always hold
1. Every rib prints at its own chord, and every notch and cut at the size I gave, with none of it off
   the paper or over another rib.
2. I never get a template of another thickness or camber unless I asked for the nearest one.
3. I'm told when no circle gives my shape, and what the nearest one is.
4. I'm never shown a lift figure on which pressure and circulation disagree.
5. Nothing is drawn or added up from a point that didn't map back to where it started on the circle.
6. Every report reminds me that ideal flow leaves out drag and stall.
7. I never get a template with a rib that lacks 1 mm of wood: along the chord between its ends, and
   between a notch and either end; from a notch's floor to the opposite surface; and between two
   notches, along the chord or, for a top and a bottom one, from floor to floor.
8. Apart from its notches and cut ends, every rib is the section in the report.
9. Any angle that I'm given for my glider is from -10 to 10 degrees, and is the one, to a tenth of a
   degree, at which the section in the report carries it in ideal flow. The limits are judged before
   anything is rounded, so 10.01 and -10.03 degrees are past them, and -9.97 is given as -10.0.
10. Weight and span never change the template.
11. No rib's top is drawn more than 0.002 mm below its underside.
12. A rib's label is at most half as far from it as from any other rib. That's measured from the
    lettering to each rib's whole outline, as it is before notches and strips. The label hangs about
    1 mm under its rib, at the first place from the nose where the other ribs are four times as far,
    or failing that, twice.

## Other rules

### The section
- The chord runs from the trailing edge to the point farthest from it. Thickness, camber and the
  angle of attack are all measured from that line. Negative camber bows downward.
- Thickness and camber are the greatest along the chord. Where they fall can't be chosen, and the
  trailing edge has no thickness unless it's cut off.
- "Nearest" weighs a miss in thickness and one in camber equally. If the nearest isn't close enough
  but a slightly farther one is, that one is used.
- An outline has 256 straight pieces on each surface, and more in two cases. If the nearest such
  outline only just misses, one with shorter pieces at the nose and tail is used if it's close enough.
  And if the pieces would cut through the other surface, as on thin or very deeply curved sections,
  each surface gets a point straight above or below each of the other's.
- Two kinds of circle don't count. One gives an outline that hooks back under itself, so camber stops
  short of 50%. The other has its center less than 0.00001 left of the origin, where rounding could mix
  up the two surfaces. That only rules out the thinnest plates with over 49.8% of camber.

### The limits on options
- The chord is from 1 to 10,000 mm. In a set, both chords are from 1 to 1,000 mm.
- Thickness is from 0 to 100%, camber from -100 to 100%, and an angle from -90 to 90 degrees.
- An edge strip, and a spar's width and depth, are above 0 and up to 100 mm. A spar's center is from
  0 to 100% of the chord.
- Chords, strips and a spar's numbers have at most three decimals.

### Lift
- Lift in newtons is per meter of span, in air of 1.225 kg per cubic meter. If the tip chord differs,
  it's for the mean of the two chords, rounded to 0.001 mm, halves up. The rest of the report
  describes rib 1.
- Lift is withheld angle by angle. That happens to sections under about 0.2% thick, and to thicker
  ones as the camber passes 40%, up to about 3% thick when it nears 50%.
- A kilogram weighs 9.81 newtons. A glider takes the coefficient at which the table's newtons per
  meter, times the span, equal its weight. Its angle doesn't depend on the table's angles.
- Where pressure and circulation disagree at a limit of a glider's angle, "less than that" or "more
  than that" is still said if it's true of both. The angle is withheld if only one gives too much at
  -10 degrees, or only circulation gives too little at 10.

### Wood
- A notch's depth counts from the top surface's lowest point across it, or the bottom's highest.
- Wood along the chord is measured exactly, before a notch is moved to the nearest 0.001 mm to be
  drawn. Heights are measured on the drawn line, and rounded to 0.001 mm toward less wood.
- If a rib lacks wood, the message names the first such rib and one thing that doesn't fit. Exit
  code 1 comes before 6, and 6 before 4.
- If `--ribs` or any wood is given, each rib is labeled with its number and chord, and the table of
  ribs is printed, except with exit code 1 or 6. Its Nose and Tail are 0.0 for an end that isn't cut.

### The template
- Ribs lie in order, with their noses in line, 6 mm from the lowest point of one to the highest of the
  next, dashed ends included. One that's up to 235 mm long and 145 mm tall is always whole on one sheet.
- Joined sheets get no more rows than their tallest rib needs alone, and no more columns than their
  longest needs. In a set, each sheet's title says which ribs it's for.
- The warning on a template of the nearest shape is in the margin that's trimmed off when sheets are
  joined.
- A run that draws no template leaves an older file as it was.
- A template is saved to a file. A named pipe is refused, and on /dev/stdout it's mixed with the report.
