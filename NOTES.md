# Notes

## Open questions about the spec
None.

## Rules that must always hold
1. Every rib prints at its own chord, and every notch and cut at the size I gave, with none of it off
   the paper or over another rib.
2. I never get a template of another thickness or camber unless I asked for the nearest one.
3. I'm told when no circle gives my shape, and what the nearest one is.
4. I'm never shown a lift figure on which pressure and circulation disagree.
5. Nothing is drawn or added up from a point that didn't map back to where it started on the circle.
6. Every report reminds me that ideal flow leaves out drag and stall.
7. I never get a template with a rib that lacks 1 mm of wood: along the chord between its ends, and
   between a notch and either end; from a notch's floor to the opposite surface; and between two
   notches, along the chord or, for a top and a bottom one, from floor to floor.
8. Apart from its notches and cut ends, every rib is the section in the report.
9. The angle that I'm given is the one, to a tenth of a degree, at which the section in the report
   carries my glider in ideal flow.
10. Weight and span never change the template.
11. Any angle that I'm given for my glider is from -10 to 10 degrees.
12. No rib's top is drawn more than 0.002 mm below its underside.
13. A rib's label is at most half as far from it as from any other rib. That's measured from the
    lettering to each rib's whole outline, as it is before notches and strips.

## Other rules
- The chord runs from the trailing edge to the point farthest from it. Thickness, camber and the
  angle of attack are all measured from that line. Negative camber bows downward.
- Thickness and camber are the greatest along the chord. Where they fall can't be chosen, and the
  trailing edge has no thickness unless it's cut off.
- "Nearest" weighs a miss in thickness and one in camber equally. If the nearest isn't close enough
  but a slightly farther one is, that one is used.
- An outline has 256 straight pieces on each surface. If the nearest of those only just misses, the
  search tries outlines with shorter pieces at the nose and tail, and uses one if it's close enough.
- Where those pieces would cut through the other surface, as on thin or very deeply curved sections,
  each surface also gets a point straight above or below each of the other's.
- An outline that hooks back under itself doesn't count as a section, so camber stops short of 50%.
- Nor does a circle whose center is less than 0.00001 left of the origin, as rounding could mix up
  its two surfaces. That only rules out the thinnest plates with over 49.8% of camber.
- The chord is from 1 to 10,000 mm, to at most three decimals. Thickness is from 0 to 100%, camber
  from -100 to 100%, an angle from -90 to 90 degrees, and the speed from 0.1 to 100 m/s.
- A set has 2 to 50 ribs, with chords from 1 to 1,000 mm. They step evenly from `--chord` to
  `--tip-chord`, each rounded to 0.001 mm, halves up.
- An edge strip, and a spar's width and depth, are above 0 and up to 100 mm. A spar's center is from
  0 to 100% of the rib's whole chord. All have at most three decimals.
- A notch's depth counts from the top surface's lowest point across it, or the bottom's highest.
- Wood along the chord is measured exactly, before a notch is moved to the nearest 0.001 mm to be
  drawn. Heights are measured on the drawn line, and rounded to 0.001 mm toward less wood.
- If a rib lacks wood, the message names the first such rib and one thing that doesn't fit. Exit
  code 1 comes before 6, and 6 before 4.
- The table of ribs is printed if `--ribs` or any wood is given, except with exit code 1 or 6. Its
  Nose and Tail are the heights of the cut ends, or 0.0 if uncut.
- Lift in newtons is per meter of span, in air of 1.225 kg per cubic meter. If the tip chord differs,
  it's for the mean of the two chords, rounded as above. The rest of the report describes rib 1.
- A glider's weight in grams and its span in millimeters are each from 1 to 100,000, to at most three
  decimals. On their own they bring no table of ribs and no labels.
- A kilogram weighs 9.81 newtons. A glider takes the coefficient at which the table's newtons per
  meter, times the span, equal its weight.
- A glider's angle is found before it or the coefficient is rounded, and doesn't depend on the table's
  angles. So 10.01 and -10.03 degrees are past the limits, and -9.97 is given as -10.0.
- Where pressure and circulation disagree at a glider's angle, the second line is "The angle is
  withheld, as pressure and circulation disagree.", and the exit code is 4. If they disagree at a limit,
  "less than that" or "more than that" is still said if it's true of both. The angle is withheld if
  only one gives too much at -10 degrees, or only circulation gives too little at 10.
- Ribs lie in order, with their noses in line, 6 mm from the lowest point of one to the highest of the
  next, dashed ends included. As many share a sheet, or joined sheets, as fit. One that's up to 235 mm
  long and 145 mm tall is always whole on one sheet.
- Joined sheets get no more rows than their tallest rib needs alone, and no more columns than their
  longest needs.
- With `--ribs` or any wood, each rib's number and chord are written about 1 mm under it, clear of
  every line to cut and whole on a sheet. The label starts at the first place from the nose where
  the other ribs are four times as far, or failing that, twice.
- In a set, each sheet's title says which ribs it's for, and only sheets with the same title are joined.
- Lift is withheld angle by angle. That happens to sections under about 0.2% thick, or under about
  1% when the camber nears 50%.
- A template replaces an older file without asking. A run that draws none leaves that file as it was.
- A template is saved to a file. A named pipe is refused, and on /dev/stdout it's mixed with the report.
- A template of the nearest shape says so on every sheet, in the margin that's trimmed off when
  sheets are joined.
