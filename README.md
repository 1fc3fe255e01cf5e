# Glider wing section maker

This command is for people who build model gliders and cut their own wing ribs. You give it the
thickness, camber and chord that you want, and it finds the circle that the Joukowski mapping turns
into that wing section. It prints a table of the section's ideal lift, and saves a full-size rib
template as a PDF. It can also draw a wing's whole set of ribs, cut for spars and edge strips, and
find the angle that carries your glider.

## Running it
You need Stet, Linux, a C compiler and the GNU C library, which supplies `cexp` and `csqrt`. Build
the program with `stet release -o out/wing`, and keep the files in out/ together. Then ask for a
section:

    out/wing --thickness 12 --camber 4 --chord 180

The chord is the rib's length in millimeters. The thickness and the camber, which is how far the
section bows upward, are percentages of the chord. That command prints:

    Wing section, with a chord of 180 mm

               Asked for   Found  On the rib
    Thickness     12.00%  12.00%    21.60 mm
    Camber         4.00%   4.00%     7.20 mm

    It's mapped from the circle with center (-0.10146, 0.08964) and radius 1.10510.
    Every point mapped back to within 0.000001 of where it started on that circle.

    Ideal lift at 10 m/s, at sea level

    Angle (degrees)  Lift coefficient  Newtons per meter of span
                 -4             0.069                       0.76
                 -2             0.309                       3.41
                  0             0.549                       6.05
                  2             0.788                       8.69
                  4             1.026                      11.31
                  6             1.263                      13.93
                  8             1.499                      16.52
                 10             1.732                      19.10

    Lift is the total of the surface pressure. It's only shown where its coefficient is
    within 0.0005 of the one from circulation.

    These figures are for ideal flow, which leaves out drag and stall. A real wing has
    drag and lifts less than this, more so if it's small and slow or has short wings.
    It also stalls, often at about 10 degrees, where this table just keeps rising.

    The template is in rib.pdf, on 1 sheet of A4 paper. Print it at actual size.

**Print at actual size (100%), and measure both 100 mm rulers before you cut.** A long rib takes
several sheets, which overlap so that their crosses meet.

The template goes in rib.pdf unless you name another file, and it **replaces any file of that name**
without asking. If no circle gives a close enough shape, the program says so, reports on the nearest
one that it found, and saves nothing. Add `--accept-nearest` to draw that one.

You can also choose the paper, the file, the table's angles and the speed, which is from 0.1 to
100 m/s. `--help` lists all the options, and NOTES.md has the limits that aren't given here.

    out/wing -t 9 -c 2.5 --chord 304.8 --paper letter -o root.pdf --speed 7 -a 0 -a 3

### The angle that carries your glider

    out/wing -t 12 -c 4 --chord 180 --weight 500 --span 1200

`--weight` is the whole glider's, in grams, and `--span` is the whole wing's, in millimeters. Each is
from 1 to 100,000, with at most three decimals, and needs the other. They add two lines below the
table of lift, for the same speed, air and chord:

    Carrying 500 g on a span of 1200 mm takes a lift coefficient of 0.371.
    The section gives that at -1.5 degrees.

If it would take more than 10 degrees, where you'd expect a stall, the second line is "The section
gives less than that even at 10 degrees." Below -10 degrees, where it would stall nose down, it's "The
section gives more than that even at -10 degrees." Neither is an error. On the thinnest sections, the
line may be "The angle is withheld, as pressure and circulation disagree." The exit code is then 4.

Weight and span work with all the other options, and never change the template.

### Sets of ribs, spars and edge strips

    out/wing -t 12 -c 4 --chord 225 --tip-chord 135 --ribs 7 \
      --leading-edge 6 --trailing-edge 24 --spar top,25,5,3 --spar bottom,25,5,3

- `--ribs` draws 2 to 50 ribs, whose chords step evenly from `--chord` to `--tip-chord`. They share
  sheets, and each has its label just under it. Only join sheets that have the same title.
- `--leading-edge` and `--trailing-edge` cut that many millimeters off the nose or tail. What comes
  off is dashed.
- `--spar top,25,5,3` notches the top at 25% of each rib's whole chord, 5 mm wide and 3 mm deep.
  Repeat it for more spars.

The report then ends with a table of the ribs. Nose and Tail are the heights of the cut ends, which
you need for choosing strips.

    Rib  Chord (mm)  Thickness (mm)  Nose (mm)  Tail (mm)
      1         225            27.0       13.0        2.8
      2         210            25.2       12.6        2.9
      3         195            23.4       12.1        3.0
      4         180            21.6       11.5        3.1
      5         165            19.8       11.0        3.2
      6         150            18.0       10.4        3.3
      7         135            16.2        9.8        3.5

    The template is in rib.pdf, on 2 sheets of A4 paper. Print it at actual size.

Strips and spars work on a single rib too. If any rib would be left with under 1 mm of wood between
its ends or around a notch, nothing is saved. NOTES.md says how that's measured.

### Exit codes

| Exit code | Meaning |
|-|-|
| 0 | The report is printed and the template is saved. |
| 1 | No circle is close enough. The report is for the nearest, which `--accept-nearest` will draw. |
| 2 | There's a mistake on the command line, or one of the files from out/ is missing. |
| 3 | The report or the template couldn't be written. |
| 4 | The template is saved, but some lift or the glider's angle is withheld, as pressure and circulation disagree. |
| 5 | A point didn't map back to the circle, so nothing is reported or saved. No input is known to do this. |
| 6 | A rib would lack 1 mm of wood, so nothing is saved. The message says which rib, and where. |
| 101 | The program crashed. |

## How sure you can be
Some rules are proved for every input, some are checked each time that the program runs, and the rest
are only tested. The proofs cover what happens between reading your options and writing out the
results, so they rely on several of the jobs that are only tested.

### What is proved
- **Size.** A template has one line to cut for each rib, in order. Their chords step evenly from
  `--chord` to `--tip-chord`, rounded to 0.001 mm, halves up. With no strips or spars, the line is the
  section's outline: it's exactly its chord long, and each point is within 0.001 mm of its place, both
  along the chord and across it.
- **Cuts.** The line is closed, and stops short of the nose and tail by exactly the strips' sizes. Each
  notch is exactly as wide as its spar. Its place and depth are right to 0.001 mm, and it's never too
  shallow. No other point of the outline is lost, and no stray one is added.
- **Wood.** Every rib that's drawn keeps 1 mm between its ends, between a notch and either end, from a
  notch's floor to the opposite surface, and between any two notches. That's measured along the chord
  or straight up and down, so there can be less on the slant, and the rib itself can be thinner.
  Ribs are only refused for wood if one of them lacks that 1 mm. Then nothing is saved, and the exit
  code is 6.
- **Sheets.** Every part of each line to cut is on a sheet of the paper that you chose, at least 10 mm
  from the edges, and at least 5 mm above the next rib there. The file that's saved is made from those
  sheets.
- **Shape.** A template is saved if the section's measured thickness and camber are each within 0.02%
  of the chord of what you asked for, or if you pass `--accept-nearest`, and never otherwise. Only exit
  codes 3, 5 and 6, or a crash, can keep it from being saved.
- **A shape that wasn't found.** The report begins "No circle gives a close enough shape" exactly
  when the section that was found misses by more than that, and it gives that section's thickness and
  camber. The exit code is then 1, unless you accept it. If you do, every sheet's top margin says that
  it's not the shape asked for.
- **Lift.** The table has a row for each angle that you gave, in order. Each lift coefficient is worked
  out twice, from pressure and from circulation. If the two agree to within 0.0005, the row shows the
  one from pressure. If not, it says "withheld".
- **Your glider's angle.** You get one of four answers.
  - An angle is from -10 to 10 degrees. Before it's rounded, it's within a millionth of a degree of
    one at which the section's lift from circulation reaches your coefficient, and pressure agrees there.
  - "Less than that even at 10 degrees" is only said if circulation gives too little there, and
    pressure either agrees with it or gives too little as well.
  - "More than that even at -10 degrees" is only said if circulation gives too much there, and
    pressure either agrees with it or gives too much as well.
  - "Withheld" is only said if the two disagree at your angle, on whether 10 degrees is enough, or on
    whether -10 is too much. The exit code then isn't 0.
- **Weight and span.** They have no say in the section, ribs, labels or paper that a template is drawn
  from.
- **The warning.** Every report says that ideal flow leaves out drag and stall.

### What is checked on every run
No input is known to fail any of these checks. If one did, nothing would be saved.
- **The round trip.** Each sampled point of the outline and of the pressure sum maps back to within
  0.000001 of where it started on the circle. It's proved that those are the very points that are
  drawn and added up, and that no report or template comes out unless they all pass.
- **Surfaces.** A whole rib's top is nowhere more than 0.001 mm below its underside. If it were, the
  program would crash.
- **Labels.** A label only goes where it's been measured to be at most half as far from its rib as from
  any other on those sheets. If there were no such place, the program would crash.

### What is only tested
- **Options.** Tests check how the command line is read, such as which of a spar's numbers is its width.
- **The mapping.** Tests check its formulas, the complex arithmetic, and that the round trip starts on
  the circle. Nothing is proved about the C library, which runs in a sandbox.
- **Thickness and camber.** Tests check how they're measured, which is on the outline as it's drawn.
- **The search.** It finds a close enough shape if any circle gives one, even at the edge of what
  circles can give. Otherwise it offers a near one, which may not be the very nearest. NOTES.md says
  which circles don't count. Tests also ask for the shapes of true curves, measured at 40,000 points.
  At the edge, a shape that's only just within 0.02% of such a curve can still be refused, because the
  drawn line differs from the curve.
- **Lift.** The coefficients and newtons match textbook formulas, in the printed table too, and a
  tapered wing's newtons are for its mean chord. The lift also matches a separate panel method that's
  run on the template's outline.
- **Your glider's angle.** The coefficient and the angle match textbook formulas, and the panel method
  confirms the angle. No other angle from -10 to 10 degrees gives the same lift. The template is the
  same, byte for byte, as without weight and span.
- **Cuts.** A cut rib's points are joined in the right order, with its ends square, and the ends that
  come off are dashed. Its top is never more than 0.002 mm below its underside, so Nose and Tail are
  never negative. A script compares the built program's sets, up to the largest, with a separate model
  of the rules for chords, cuts and wood.
- **Sheets.** Ribs are at most 12 mm apart, as many share a sheet or joined sheets as fit, and one that
  fits on a sheet isn't split.
- **Labels.** Each is clear of the lines to cut and whole on a sheet. Tests also measure its distance
  from each rib in a way of their own.
- **The PDF.** The sheets are written at full scale, with their rulers and their marks for joining.
  Generated drawings read back from the PDF unchanged, and a script reads the built program's PDF,
  joins its sheets and measures the rib. It hasn't been tried in a PDF viewer or on a printer.
- **Saving.** The file gets the name that you gave, and a save that's cut short leaves the old template
  or the new one.
- **The report and the messages.** Tests check the rest of their wording, how their numbers are rounded
  and lined up, and the table of ribs. If several ribs lack wood, the message names the first.

## Working on it
SPEC.md is the owner's brief, and NOTES.md has the rules that a change has to keep. The program starts
in src/main.stet, and each module's tests are beside it. The tests of the whole command are in
src/command/, with a file for each subject, and the scripts in test/ check the built program's PDFs.
A change has to pass `stet prove --thorough`, and then `stet test --thorough --scripts`.
