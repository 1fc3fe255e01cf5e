#!/usr/bin/env python3
"""Checks the built program's sets of ribs: their chords, cuts and wood against a plain model of the
rules in README.md and NOTES.md, and how they lie on their sheets.

The model starts from the section's outline in a plain template, which templates.py measures. It
works in exact fractions, and shares no code with the program.
"""
import itertools
import os
import random
import re
import subprocess
from fractions import Fraction
from typing import NamedTuple

from printer import PAPERS, is_inside, read_objects, run, sheets_of, stream_of

SLACK = 0.003  # The template is drawn to 0.001 mm.


def whole_rib(shape, chord):
    """Returns each surface from nose to tail."""
    run(f"{shape} --chord {float(chord)} -a 0 -o whole.pdf")
    places = re.findall(r"(\S+) (\S+) [ml]\n", stream_of(read_objects("whole.pdf")[4]).split("0 G")[-1])
    line = [(Fraction(x), Fraction(y)) for x, y in places]
    return {"top": line[:257], "bottom": line[:255:-1]}


def stretch(surface, start, end):
    def at(x):
        (x0, y0), (x1, y1) = next(p for p in zip(surface, surface[1:]) if p[0][0] <= x < p[1][0])
        return x, y0 + (y1 - y0) * (x - x0) / (x1 - x0)

    if start > 0:
        surface = [at(start)] + [point for point in surface if point[0] > start]
    if end < surface[-1][0]:
        surface = [point for point in surface if point[0] < end] + [at(end)]
    return surface


def model(rib, chord, nose, tail, spars):
    """Returns the line to cut, or None if the rib lacks wood."""
    notches = []
    if chord - nose - tail < 1:
        return None
    for side, percent, width, depth in spars:
        start = chord * percent / 100 - width / 2
        if start - nose < 1 or chord - tail - (start + width) < 1:
            return None
        top = min(y for _, y in stretch(rib["top"], start, start + width))
        bottom = max(y for _, y in stretch(rib["bottom"], start, start + width))
        if top - bottom - depth < 1:
            return None
        notches.append((start, start + width, side, top - depth if side == "top" else bottom + depth))
    notches.sort()
    for a, b in itertools.combinations(notches, 2):
        floors = {a[2]: a[3], b[2]: b[3]}
        if b[0] - a[1] < 1 and (len(floors) == 1 or floors["top"] - floors["bottom"] < 1):
            return None

    edges = {}
    for side, surface in rib.items():
        edges[side], x = [], nose
        for start, end, _, floor in (notch for notch in notches if notch[2] == side):
            edges[side] += [*stretch(surface, x, start), (start, floor), (end, floor)]
            x = end
        edges[side] += stretch(surface, x, chord - tail)
    line = edges["top"] + edges["bottom"][::-1][0 if tail else 1:] + edges["top"][:1 if nose else 0]
    return [complex(x, y) for x, y in line]


# From here on, a point is a complex number, in millimeters on the paper.
class Label(NamedTuple):
    text: str
    low: complex  # These are opposite corners of the box round it.
    high: complex


class Rib(NamedTuple):
    label: Label
    cut: list  # the line to cut
    points: list  # those of that line and of the dashed ends

    def box(self):
        xs, ys = [p.real for p in self.points], [p.imag for p in self.points]
        return complex(min(xs), min(ys)), complex(max(xs), max(ys))

    def size(self):
        low, high = self.box()
        return high - low


class Sheet(NamedTuple):
    """It has every rib of its figure, even those that its window doesn't show."""
    title: str
    window: tuple  # This and the figure's box are each two opposite corners.
    figure_box: tuple
    ribs: list


def all_inside(points, box):
    return all(is_inside(point, *box) for point in points)


def read_labels(figure, shift):
    assert "/Font" in figure
    labels = []
    for height, x, y, text in re.findall(r"(\S+) Tf (\S+) (\S+) Td \((.*)\) Tj", figure):
        low = complex(float(x), float(y)) + shift
        labels.append(Label(text, low, low + complex(0.6 * len(text), 1) * float(height)))
    return labels


def read_ribs(lines, labels):
    """A rib's other lines come before its line to cut. Those with two points are guides."""
    drawn, points = [], []
    for gray, line in lines:
        if len(line) > 2:
            points += line
        if gray == 0:
            drawn.append((line, points))
            points = []
    assert len(labels) == len(drawn)
    return [Rib(label, cut, points) for label, (cut, points) in zip(labels, drawn)]


def read_sheets(path, paper):
    objects = read_objects(path)
    figures = [objects[int(n)] for n in re.findall(r"/Figure (\d+) 0 R", "".join(objects.values()))]
    for (content, lines), figure in zip(sheets_of(path, paper), figures):
        title = re.search(r"\(Wing rib.*", content)[0]
        [window] = {clip for _, _, clip in lines if clip}
        shift = complex(*map(float, re.search(r"(\S+) (\S+) cm /Figure", content).groups()))
        reach = float(re.search(r"/BBox \[\S+ \S+ (\S+)", figure)[1]) * (1 + 1j)
        figure_lines = [(gray, points) for gray, points, clip in lines if clip]
        ribs = read_ribs(figure_lines, read_labels(figure, shift))
        yield Sheet(title, window, (shift - reach, shift + reach), ribs)


def join_sheets(sheets):
    """Yields each list of sheets that have one title."""
    for _, joined in itertools.groupby(sheets, lambda sheet: sheet.title):
        yield list(joined)


def check_shown(joined, at):
    """All of that rib is on the sheets, and its label whole on one. So is the rib, if it would fit."""
    seen, has_label, is_unsplit = set(), False, False
    for sheet in joined:
        rib = sheet.ribs[at]
        seen |= {n for n, point in enumerate(rib.points) if is_inside(point, *sheet.window)}
        if all_inside([rib.label.low, rib.label.high], sheet.window):
            has_label = True
            is_unsplit |= all_inside(rib.points, sheet.window)
    assert len(seen) == len(rib.points) and has_label, "something is on no sheet"
    assert is_unsplit or rib.size().real > 235 or rib.size().imag > 145


def check_figure(sheet):
    """The ribs are inside the figure's box and 5 to 12 mm apart, with each label under its rib."""
    for rib in sheet.ribs:
        label = rib.label
        assert all_inside([*rib.box(), label.low, label.high], sheet.figure_box)
        over_label = [p for p in rib.points if label.low.real <= p.real <= label.high.real]
        assert all(label.high.imag < p.imag for p in over_label)
    for rib, next_rib in zip(sheet.ribs, sheet.ribs[1:]):
        (low, _), (_, next_high) = rib.box(), next_rib.box()
        assert 5 <= low.imag - next_high.imag <= 12 and rib.label.low.imag - 1 > next_high.imag


def check_sheets(joined, paper):
    printable = (10 + 10j, complex(*PAPERS[paper]) - (10 + 10j))
    assert all(all_inside(sheet.window, printable) for sheet in joined)
    last = joined[-1]  # They all have the same figure.
    check_figure(last)
    for at in range(len(last.ribs)):
        check_shown(joined, at)


def check_rib(rib, number, chord, expected, arguments):
    """The rib has its label and its chord, and is cut along the model's line."""
    assert rib.label.text == f"Rib {number}: {float(chord):.7g} mm chord", (arguments, rib.label)
    assert abs(rib.size().real - chord) < 1e-4 and abs(rib.cut[0] - rib.cut[-1]) < 1e-9, arguments
    low, _ = rib.box()
    nose = complex(low.real, (rib.cut[0] - expected[0]).imag)
    assert len(rib.cut) == len(expected), arguments
    assert all(abs(a - nose - b) < SLACK for a, b in zip(rib.cut, expected)), arguments


def check_set(shape, root, tip, count, nose=0, tail=0, spars=(), paper="a4"):
    """Returns whether the set was drawn."""
    arguments = f"{shape} -a 0 --chord {root} --tip-chord {tip} --ribs {count} --paper {paper} -o set.pdf"
    arguments += f" --leading-edge {nose}" * bool(nose) + f" --trailing-edge {tail}" * bool(tail)
    arguments += "".join(f" --spar {spar}" for spar in spars)
    root, tip, nose, tail = (Fraction(str(number)) for number in (root, tip, nose, tail))
    spars = [(side, *map(Fraction, rest)) for side, *rest in (spar.split(",") for spar in spars)]
    chords = [root + (tip - root) * at / (count - 1) for at in range(count)]
    chords = [Fraction(int(chord * 1000 + Fraction(1, 2)), 1000) for chord in chords]
    wholes = {chord: whole_rib(shape, chord) for chord in set(chords)}
    expected = [model(wholes[chord], chord, nose, tail, spars) for chord in chords]

    if os.path.exists("set.pdf"):
        os.remove("set.pdf")
    if None in expected:
        done = subprocess.run([os.environ["PROGRAM"], *arguments.split()], capture_output=True, text=True)
        assert done.returncode == 6 and f"rib {expected.index(None) + 1}," in done.stderr, arguments
        assert not os.path.exists("set.pdf")
        return False

    run(arguments)
    ribs = []
    for joined in join_sheets(read_sheets("set.pdf", paper)):
        check_sheets(joined, paper)
        ribs += joined[-1].ribs
    assert len(ribs) == count, arguments
    for at, rib in enumerate(ribs):
        check_rib(rib, at + 1, chords[at], expected[at], arguments)
    return True


def random_set(rng):
    def size(most):
        return round(rng.uniform(0.001, most), rng.choice([1, 3])) or 1

    shape = f"-t {rng.choice([6, 12, 25, 80])} -c {rng.choice([-6, 0, 4, 8])}"
    spars = [f"{rng.choice(['top', 'bottom'])},{size(70)},{size(12)},{size(9)}" for _ in range(rng.randrange(4))]
    nose, tail = (rng.choice([0, size(30)]) for _ in range(2))
    return shape, 30 + round(size(400)), 30 + round(size(400)), rng.randint(2, 5), nose, tail, spars


assert check_set("-t 12 -c 4", 225, 135, 7, 6, 24, ["top,25,5,3", "bottom,25,5,3"], "letter")
assert check_set("-t 12 -c 4", 100, 300.001, 7, spars=["bottom,70,20,0.5", "top,30,3.175,3.175"])
assert check_set("-t 90 -c 0", 40, 260, 4, 5)
assert check_set("-t 6 -c 20", 240, 205, 3, 100, 100)  # The dashed ends hang far below the rib.
assert check_set("-t 9 -c 0", 1, 1, 50)
assert check_set("-t 99 -c 0", 1000, 1000, 50, 100, 100, ["top,50,100,100"])  # the largest set
assert not check_set("-t 9 -c 3", 200, 80, 5, spars=["top,30,5,5", "bottom,30,5,5"])

rng = random.Random(11)
assert {check_set(*random_set(rng)) for _ in range(int(os.environ.get("SET_COUNT", 25)))} == {True, False}
