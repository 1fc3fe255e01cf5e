# Reviews

## 2027-01-06, of commit 0e4c625

One bug, and a slight one: it's in sections that are all but round, which no glider would use.

### Bug: a shape that a circle gives is called impossible
- **Input:** `wing -t 99.59 -c 1.47 --chord 200`. Also `-t 99.57 -c 1.54` and `-t 99.6 -c 1.45`.
- **Right answer:** a template, and exit code 0. The circle through 1 with center (-99, 48.5) maps to
  a section that's 99.593% thick with 1.469% camber. That was measured by NOTES.md's rules, in a
  separate model, at 20,000 and at 300,000 points a surface, and the outline doesn't hook back.
  README.md says that the search finds a close enough shape if any circle gives one, even at the edge.
- **What it did:** "no circle gives a section 99.59% thick with 1.47% camber. The nearest found is
  99.56% thick with 1.46% camber", no template, and exit code 1.
- It was only seen from 99.57% to 99.60% thick, with nearly the most camber that circles give there.

### For the owner to decide
Each of these is allowed by NOTES.md, but could hurt a user.
1. **Wood round a notch can be under 1 mm on the slant.** It's measured along the chord and straight
   up and down. `-t 12 -c 4 --chord 180 --spar top,1.2,2,4.285` is drawn with 0.66 mm from a corner of
   the notch to the underside. The deepest 5 mm notch at 25% leaves 0.997 mm.
2. **A rib or a cut end can be too thin to cut.** `-t 6 -c 2 --chord 100 --trailing-edge 3` leaves an
   end 0.1 mm high, and `-t 0.5 -c 2 --chord 100` a whole rib 0.5 mm thick. Both exit with 0.
3. **Any file is replaced without asking.** `-o notes.txt` turned a text file into a PDF. And a run
   that's refused leaves the last rib.pdf in place, where it could be printed by mistake.
4. **"NOT the shape asked for" is in the margin that's trimmed off** when sheets are joined, as in
   `-t 12 -c 60 --chord 400 --accept-nearest`. The joined template doesn't show it.
5. **There's no stall limit on a negative angle.** `-t 12 -c 15 --chord 180 --weight 500 --span 1200`
   gives -13.7 degrees, with only the usual warning.
6. **A flat plate may get no angle.** `-t 0 -c 0 --chord 180 --weight 500 --span 1200` withholds it.
   That's the open question in NOTES.md.

### What was tried
- **Known answers.** About 2,100 random circles, many at the edge of those that count, were measured
  by a separate model and then asked for. Lift, newtons and a glider's coefficient and angle were
  compared with the textbook's formulas. The differences that were followed up were all at that edge,
  where the drawn outline strays from the true curve: `-t 95.3 -c 11.28` is right as drawn, but its
  circle has 11.31% of camber.
- **A grid of 1,750 shapes** over the whole range gave no panic, no exit code 5 and no run over 0.6 s.
  The nearest shape that's offered was at most 0.4% of the chord farther off than another in the grid.
  Near 50% of camber, lift is withheld on thicker sections than NOTES.md's "about 1%": at 1.5% for
  the usual angles, and up to 2.6% with -90 and 90 degrees among them.
- **About 1,500 random sets,** with sizes of 0.001 mm, chords at a sheet's limit and cambers to 30%
  either way, matched the model in test/sets.py for cuts, wood, labels and sheets. One had a point
  fewer, on the same line to within 0.001 mm.
- **The largest inputs** each took under a second: a 10 m rib on 3,124 sheets, 50 ribs with 800 spars,
  and 9,001 angles.
- **Odd numbers and files:** each limit of weight, exponents, signs, repeated options, links, folders,
  a pipe, odd names, a full or closed standard output, and 20 runs saving one file at once.
- **Not tried:** a PDF viewer or a printer, as there was none.

## 2027-01-06, a second review, of commit e0078ad

This looked where the first didn't. It found one more bug, also slight: it's in thin plates that are
bent almost to a half circle. The code is unchanged, so the bug and the questions above still stand.

### Bug: a cut tail has a negative height, and its line to cut crosses itself
- **Input:** `wing -t 0.1 -c 49.5 --chord 10000 --trailing-edge 3`. Also
  `-t 0.3 -c 49.8 --chord 1000 --trailing-edge 0.1` and `-t 0 -c 40 --chord 10000 --trailing-edge 70`.
- **Right answer:** a Tail of 0.0 or more. NOTES.md says that it's the height of the cut end, and a
  section's two surfaces never cross.
- **What it did:** the table of ribs gave a Tail of -0.3, and -0.1 for the other two. The templates were
  saved, with exit code 4 for the lift alone. In the first, the top ends 0.257 mm below the underside.
- It was only seen up to 0.3% thick, with 40% of camber or more and chords from 1,000 mm. The worst was
  -0.4. With up to 15% of camber, the surfaces crossed by less than 0.001 mm on a 1,000 mm chord.

### For the owner to decide
7. **A label can be nearer to the next rib than to its own.** It's under its own nose, as NOTES.md says.
   But with `-t 12 -c -4 --chord 200 --tip-chord 180 --ribs 5`, "Rib 1: 200 mm chord" is about 5 mm from
   rib 1 and 2 mm from rib 2, so it reads as rib 2's heading. With no camber it's about midway. Ribs
   that differ by a few millimeters could be misnumbered. Positive camber was fine where it was tried.
8. **A limit on file size makes it crash.** Under `ulimit -f 512`, `-t 12 -c 4 --chord 180` panics with
   "cexp failed" and exit code 101, though its template would fit. 1024 is enough. Nothing is saved, but
   README.md has no such exit code. Few users have such a limit, so it isn't counted as a bug.

### What was tried
Most of this used the released program, built as README.md says.
- **Its own answers, put back in.** Of 1,200 random shapes, each was drawn or refused alike with its
  camber reversed. 633 were refused, and the nearest that was offered was always drawn when asked for.
  For 600 gliders, half of them tapered, the table's newtons at 0.05 degrees either side of the angle
  lay either side of the weight, or fell short at 10 degrees where the report said so.
- **The printed circle.** For 200 sections, the center in the report was mapped by a separate model.
  The template's line was within 0.012 mm of that curve, on a 1,000 mm chord.
- **The order of the line to cut,** which isn't proved. On about 2,000 random ribs, most with strips or
  spars, the table's Nose and Tail matched the drawn ends. The crossings that were followed up were all
  in the thin tail, as above.
- **Joining sheets by their crosses.** In 250 sets on both papers, all 2,760 seams lined up, the report
  counted the sheets rightly, and no rib that fits on a sheet was split.
- **Stopping it.** 240 runs that save 8 MB were ended by four kinds of signal at random moments. Each
  left the old template or the new one, whole. Some left a hidden file, but those didn't pile up. A run
  that was paused for 70 s finished normally.
- **Its surroundings:** run through a link, moved, renamed, and without its other files; an empty
  environment, closed standard input and error, few open files, a deleted folder, and a shell loop.
- **About 40 odd command lines,** such as `-o -`, `--accept-nearest=false` and `--weight 1,200`. None
  was misread. Extra zeros, as in `--weight 500.0000`, are accepted.
- **Not tried:** a PDF viewer or a printer, as there's still none.

## 2027-01-06, what became of those
Both bugs are fixed, and so are questions 5 and 7. The owner settled the others with no change to the
program. README.md now says that a template replaces any file of its name, and that a crash exits with 101.
