# Glider wing section maker

Give it a thickness, a camber and a chord. It finds the circle that the Joukowski mapping turns into
that wing section, prints a table of ideal lift, and saves a full-size rib template as a PDF.
It can also draw a wing's whole set of ribs, cut for spars and edge strips, and find the angle that
carries your glider.

## Running it
It needs Linux, the GNU C library (for `cexp` and `csqrt`) and a C compiler. Build it with
`stet release -o out/wing`, and keep the files in out/ together.

    out/wing --thickness 12 --camber 4 --chord 180
    out/wing -t 9 -c 2.5 --chord 304.8 --paper letter -o root.pdf --speed 7 -a 0 -a 3

Thickness and camber are percentages of the chord, which is in millimeters. The template goes in
rib.pdf unless you name another file, and **replaces any file of that name** without asking.
`--speed` is from 0.1 to 100 m/s. `--help` lists the options.

**Print at actual size (100%), and measure both 100 mm rulers before you cut.** A long rib takes
several sheets, which overlap so that their crosses meet.

The lift is for ideal flow, which leaves out drag and stall, so a real wing does worse.

### The angle that carries your glider

    out/wing -t 12 -c 4 --chord 180 --weight 500 --span 1200

`--weight` is the whole glider's, in grams, and `--span` the whole wing's, in millimeters. Each is from
1 to 100,000, with at most three decimals, and needs the other. They add two lines below the table of
lift, for the same speed, air and chord:

    Carrying 500 g on a span of 1200 mm takes a lift coefficient of 0.371.
    The section gives that at -1.5 degrees.

If it would take more than 10 degrees, where you'd expect a stall, the second line is "The section
gives less than that even at 10 degrees." Below -10 degrees, where it would stall nose down, it's "The
section gives more than that even at -10 degrees." Neither is an error. On the thinnest sections,
pressure and circulation may disagree at your angle. It's then withheld, as a row of the table would be.

Weight and span work with all the other options, and never change the template.

### Sets of ribs, spars and edge strips

    out/wing -t 12 -c 4 --chord 225 --tip-chord 135 --ribs 7 \
      --leading-edge 6 --trailing-edge 24 --spar top,25,5,3 --spar bottom,25,5,3

- `--ribs` draws 2 to 50 ribs, whose chords step evenly from `--chord` to `--tip-chord`. They share
  sheets, and each has its label just under it. Only join sheets that have the same title.
- `--leading-edge` and `--trailing-edge` cut that many millimeters off the nose or tail. What comes
  off is dashed. The report's table of ribs has the height of each cut end, for choosing strips.
- `--spar top,25,5,3` notches the top at 25% of each rib's whole chord, 5 mm wide and 3 mm deep.
  Repeat it for more spars.

Strips and spars work on a single rib too. If any rib would be left with under 1 mm of wood between
its ends or around a notch, nothing is saved. NOTES.md says how that's measured.

### Exit codes

| Exit code | Meaning |
|-|-|
| 0 | The report is printed and the template is saved. |
| 1 | No circle is close enough. The report is for the nearest, which `--accept-nearest` will draw. |
| 2 | There's a mistake on the command line, or one of the files from out/ is missing. |
| 3 | The report or the template couldn't be written. |
| 4 | The template is saved, but some lift or the glider's angle is withheld, as pressure and circulation disagree. |
| 5 | A point didn't map back to the circle, so nothing is reported or saved. No input is known to do this. |
| 6 | A rib would lack 1 mm of wood, so nothing is saved. The message says which rib, and where. |
| 101 | The program crashed. |

## How sure you can be
The proofs cover what happens between reading your options and writing out the results. These jobs,
which the rules below rely on, are **only tested:**
- reading the command line, such as which of a spar's numbers is its width
- measuring a section's thickness and camber, which is done on the outline as it's drawn
- the formulas for lift, for newtons and for the coefficient that a glider needs
- rounding the report's numbers and lining them up
- writing the sheets as a PDF at full scale, with its rulers, its marks for joining and its file name

**Proved**
- **Size.** A template has one line to cut for each rib, in order. Their chords step evenly from
  `--chord` to `--tip-chord`, rounded to 0.001 mm, halves up. With no strips or spars, the line is the
  section's outline: it's exactly its chord long, and each point is within 0.001 mm of its place.
- **Cuts.** The line is closed, and stops short of the nose and tail by exactly the strips' sizes. Each
  notch is exactly as wide as its spar. Its place and depth are right to 0.001 mm, and it's never too
  shallow. No other point of the outline is lost, and no stray one is added. That the points are joined
  in the right order, with the ends square, is only tested.
- **Wood.** Every rib that's drawn keeps 1 mm between its ends, between a notch and either end, from a
  notch's floor to the opposite surface, and between any two notches. That's measured along the chord
  or straight up and down, so there can be less on the slant, and the rib itself can be thinner.
  Ribs are only refused for wood if one of them lacks that 1 mm. Then nothing is saved, and the exit
  code is 6. That the message names the first such rib is only tested.
- **Sheets.** Every part of each line to cut is on a sheet of the paper that you chose, at least 10 mm
  from the edges, and at least 5 mm above the next rib there. The file that's saved is made from those
  sheets.
- **Shape.** A template is saved if the section's thickness and camber are each within 0.02% of the
  chord of what you asked for, or if you pass `--accept-nearest`, and never otherwise. Only exit codes
  3, 5 and 6, or a crash, can keep it from being saved.
- **A shape that wasn't found.** The report begins "No circle gives a close enough shape" exactly
  when the section that was found misses by more than that, and it gives that section's thickness and
  camber. The exit code is then 1, unless you accept it. If you do, every sheet's top margin says that
  it's not the shape asked for. That the search didn't overlook a better circle is only tested.
- **Lift.** The table has a row for each angle that you gave, in order. Each lift coefficient is worked
  out twice, from pressure and from circulation. If the two agree to within 0.0005, the row shows the
  one from pressure. If not, it says "withheld".
- **Your glider's angle.** You get one of four answers.
  - An angle is from -10 to 10 degrees. Before it's rounded, it's within a millionth of a degree of
    where the section's lift from circulation reaches your coefficient, and pressure agrees there. That
    no other angle in that range gives the same lift is only tested.
  - "Less than that even at 10 degrees" is only said if circulation gives too little there, and
    pressure either agrees with it or gives too little as well.
  - "More than that even at -10 degrees" is only said if circulation gives too much there, and
    pressure either agrees with it or gives too much as well.
  - "Withheld" is only said if the two disagree at your angle, on whether 10 degrees is enough, or on
    whether -10 is too much. The exit code then isn't 0.
- **Weight and span** have no say in the section, ribs, labels or paper that a template is drawn from.
- **The warning.** Every report says that ideal flow leaves out drag and stall.

**Checked on every run:** each sampled point of the outline and of the pressure sum maps back to
within 0.000001 of where it started on the circle. It's proved that those are the very points that
are drawn and added up, and that no report or template comes out unless they all pass. The mapping's
formulas, the complex arithmetic, and that the starting points lie on the circle are only tested.

It's also checked that a whole rib's top is nowhere more than 0.001 mm below its underside. If it
were, the program would crash and save nothing. No input is known to do that. That a cut rib stays
within 0.002 mm, so that Nose and Tail are never negative, is only tested.

A label only goes where it's been measured to be at most half as far from its rib as from any other
on those sheets. If there were no such place, that would be a crash too, and none is known. The
measuring is only tested.

**Also only tested**
- The search finds a close enough shape if any circle gives one, even at the edge of what circles
  can give, and otherwise offers a near one. That may not be the very nearest. NOTES.md says which
  circles don't count. It's also given the shapes of true curves, measured at 40,000 points. At the edge,
  one that's only just within 0.02% of such a curve can still be refused, as the drawn line differs.
- The lift matches textbook formulas, in the printed table too, and a separate panel method that's
  run on the template's outline. So does a glider's angle, and its template is the same, byte for
  byte, as without weight and span.
- Ribs are at most 12 mm apart, as many share a sheet as fit, and one that fits on a sheet isn't
  split. Their labels are clear of the lines to cut and whole on a sheet, and the ends that come off
  are dashed.
- The table of ribs, and that a tapered wing's newtons are for its mean chord.
- A script compares the built program's sets, up to the largest, with a separate model of the rules
  for chords, cuts and wood.
- Generated drawings read back from the PDF unchanged. A script also reads the built program's PDF,
  joins its sheets and measures the rib. It hasn't been tried in a PDF viewer or on a printer.
- A save that's cut short leaves the old template or the new one.
- The rest of the report's wording, and the messages.

Nothing is proved about the C library, which runs in a sandbox.
