# Glider wing section maker

Give it a thickness, a camber and a chord. It finds the circle that the Joukowski mapping turns into
that wing section, prints a table of ideal lift, and saves a full-size rib template as a PDF.

## Running it
It needs Linux, the GNU C library (for `cexp` and `csqrt`) and a C compiler. Build it with
`stet release -o out/wing`, and keep the files in out/ together.

    out/wing --thickness 12 --camber 4 --chord 180
    out/wing -t 9 -c 2.5 --chord 304.8 --paper letter -o root.pdf --speed 7 -a 0 -a 3

Thickness and camber are percentages of the chord, which is in millimeters. The template goes in
rib.pdf unless you name another file. `--help` lists the options.

**Print at actual size (100%), and measure both 100 mm rulers before you cut.** A long rib takes
several sheets, which overlap so that their crosses meet.

The lift is for ideal flow, which leaves out drag and stall, so a real wing does worse.

| Exit code | Meaning |
|-|-|
| 0 | The report is printed and the template is saved. |
| 1 | No circle is close enough. The report is for the nearest, which `--accept-nearest` will draw. |
| 2 | There's a mistake on the command line. |
| 3 | The report or the template couldn't be written. |
| 4 | The template is saved, but some lift is withheld, as pressure and circulation disagree. |
| 5 | A point didn't map back to the circle, so nothing is reported or saved. No input is known to do this. |

## How sure you can be
**Proved**
- A rib's outline is exactly as long as its chord, and each of its points is within a micrometer of
  the section's at that scale. Each point falls inside the drawing area of one of the sheets that
  are laid out for it. Writing those sheets as a PDF is only tested.
- A template is only drawn for the chord that you gave, and for a section whose measured thickness
  and camber are within 0.02% of the chord of yours, unless you pass `--accept-nearest`. The
  measuring is only tested.
- The lift calculation gives out a coefficient exactly when its pressure and circulation figures are
  within 0.0005 of each other. Working out those figures, and putting them in the table, is only tested.

**Checked on every run:** each sampled point of the outline and of the pressure sum maps back to
within 0.000001 of where it started on the circle.

**Only tested**
- The search finds a shape if any circle gives it, and otherwise offers a near one. That may not be
  the very nearest.
- The lift matches textbook formulas, and a separate panel method that's run on the template's outline.
- A script reads the PDF back, joins its sheets and measures the rib. It hasn't been tried in a PDF
  viewer or on a printer.
- The report's wording, including its warning about drag and stall.

Nothing is proved about the C library, which runs in a sandbox.
