#!/usr/bin/env python3
"""Checks the built program's sets of ribs against a plain model of the ticket's rules.

The model starts from the section's outline in a plain template, which templates.py measures. It
works in exact fractions, and shares no code with the program.
"""
import itertools
import os
import random
import re
import subprocess
from fractions import Fraction

from printer import PAPERS, is_inside, read_objects, run, sheets_of, stream_of

SLACK = 0.003  # The template is drawn to 0.001 mm.


def whole_rib(shape, chord):
    """Returns each surface from nose to tail."""
    run(f"{shape} --chord {float(chord)} -a 0 -o whole.pdf")
    places = re.findall(r"(\S+) (\S+) [ml]\n", stream_of(read_objects("whole.pdf")[4]).split("0 G")[-1])
    line = [(Fraction(x), Fraction(y)) for x, y in places]
    return {"top": line[:257], "bottom": line[:255:-1]}


def stretch(surface, start, end):
    def at(x):
        (x0, y0), (x1, y1) = next(p for p in zip(surface, surface[1:]) if p[0][0] <= x < p[1][0])
        return x, y0 + (y1 - y0) * (x - x0) / (x1 - x0)

    if start > 0:
        surface = [at(start)] + [point for point in surface if point[0] > start]
    if end < surface[-1][0]:
        surface = [point for point in surface if point[0] < end] + [at(end)]
    return surface


def model(rib, chord, nose, tail, spars):
    """Returns the line to cut, or None if the rib lacks wood."""
    notches = []
    if chord - nose - tail < 1:
        return None
    for side, percent, width, depth in spars:
        start = chord * percent / 100 - width / 2
        if start - nose < 1 or chord - tail - (start + width) < 1:
            return None
        top = min(y for _, y in stretch(rib["top"], start, start + width))
        bottom = max(y for _, y in stretch(rib["bottom"], start, start + width))
        if top - bottom - depth < 1:
            return None
        notches.append((start, start + width, side, top - depth if side == "top" else bottom + depth))
    notches.sort()
    for a, b in itertools.combinations(notches, 2):
        floors = {a[2]: a[3], b[2]: b[3]}
        if b[0] - a[1] < 1 and (len(floors) == 1 or floors["top"] - floors["bottom"] < 1):
            return None

    edges = {}
    for side, surface in rib.items():
        edges[side], x = [], nose
        for start, end, _, floor in (notch for notch in notches if notch[2] == side):
            edges[side] += [*stretch(surface, x, start), (start, floor), (end, floor)]
            x = end
        edges[side] += stretch(surface, x, chord - tail)
    line = edges["top"] + edges["bottom"][::-1][0 if tail else 1:] + edges["top"][:1 if nose else 0]
    return [complex(x, y) for x, y in line]


def box(points):
    xs, ys = [p.real for p in points], [p.imag for p in points]
    return complex(min(xs), min(ys)), complex(max(xs), max(ys))


def joined_ribs(path, paper):
    """Joins the sheets that have one title, and returns each rib's label and line to cut."""
    objects = read_objects(path)
    figures = [objects[int(n)] for n in re.findall(r"/Figure (\d+) 0 R", "".join(objects.values()))]
    ribs = []
    pages = zip(sheets_of(path, paper), figures)
    for _, sheets in itertools.groupby(pages, lambda page: re.search(r"\(Wing rib.*", page[0][0])[0]):
        seen, unsplit = set(), set()
        for (content, lines), figure in sheets:
            shown = [(gray, points) for gray, points, clip in lines if clip]
            clip = lines[0][2]
            assert all(is_inside(corner, 10 + 10j, complex(*PAPERS[paper]) - (10 + 10j)) for corner in clip)
            shift = complex(*map(float, re.search(r"(\S+) (\S+) cm /Figure", content).groups()))
            labels = [
                (text, complex(float(x), float(y)) + shift, complex(0.6 * len(text), 1) * float(size))
                for size, x, y, text in re.findall(r"(\S+) Tf (\S+) (\S+) Td \((.*)\) Tj", figure)
            ]

            # A rib's other lines come before its line to cut. Those with two points are guides.
            drawn, cuts = [[]], []
            for gray, points in shown:
                drawn[-1] += points if len(points) > 2 else []
                if gray == 0:
                    cuts.append(points)
                    drawn.append([])
            drawn.pop()
            for at, points in enumerate(drawn):
                seen |= {(at, n) for n, point in enumerate(points) if is_inside(point, *clip)}
                _, corner, size = labels[at]
                if all(is_inside(point, *clip) for point in (corner, corner + size)):
                    seen.add((at, "label"))
                    if all(is_inside(point, *clip) for point in points):
                        unsplit.add(at)

        assert len(seen) == sum(len(points) + 1 for points in drawn), "something is on no sheet"
        assert len(labels) == len(cuts) and "/Font" in figure
        reach = float(re.search(r"/BBox \[\S+ \S+ (\S+)", figure)[1]) * (1 + 1j)
        boxes = [box(points) for points in drawn]
        for at, (low, high) in enumerate(boxes):
            text, corner, size = labels[at]
            assert all(is_inside(p - shift, -reach, reach) for p in (low, high, corner, corner + size))
            assert at in unsplit or (high - low).real > 235 or (high - low).imag > 145
            over_label = [p for p in drawn[at] if corner.real <= p.real <= corner.real + size.real]
            assert all(corner.imag + size.imag < p.imag for p in over_label)
            if at + 1 < len(boxes):
                next_top = boxes[at + 1][1].imag
                assert 5 <= low.imag - next_top <= 12 and corner.imag - 1 > next_top
            nose = min(drawn[at], key=lambda point: point.real)
            ribs.append((text, (high - low).real, [point - nose.real for point in cuts[at]]))
    return ribs


def check_set(shape, root, tip, count, nose=0, tail=0, spars=(), paper="a4"):
    """Returns whether the set was drawn."""
    arguments = f"{shape} -a 0 --chord {root} --tip-chord {tip} --ribs {count} --paper {paper} -o set.pdf"
    arguments += f" --leading-edge {nose}" * bool(nose) + f" --trailing-edge {tail}" * bool(tail)
    arguments += "".join(f" --spar {spar}" for spar in spars)
    root, tip, nose, tail = (Fraction(str(number)) for number in (root, tip, nose, tail))
    spars = [(side, *map(Fraction, rest)) for side, *rest in (spar.split(",") for spar in spars)]
    chords = [root + (tip - root) * at / (count - 1) for at in range(count)]
    chords = [Fraction(int(chord * 1000 + Fraction(1, 2)), 1000) for chord in chords]
    wholes = {chord: whole_rib(shape, chord) for chord in set(chords)}
    expected = [model(wholes[chord], chord, nose, tail, spars) for chord in chords]

    if os.path.exists("set.pdf"):
        os.remove("set.pdf")
    if None in expected:
        done = subprocess.run([os.environ["PROGRAM"], *arguments.split()], capture_output=True, text=True)
        assert done.returncode == 6 and f"rib {expected.index(None) + 1}," in done.stderr, arguments
        assert not os.path.exists("set.pdf")
        return False

    run(arguments)
    ribs = joined_ribs("set.pdf", paper)
    assert len(ribs) == count, arguments
    for at, (label, length, cut) in enumerate(ribs):
        assert label == f"Rib {at + 1}: {float(chords[at]):.7g} mm chord", (arguments, label)
        assert abs(length - chords[at]) < 1e-4 and abs(cut[0] - cut[-1]) < 1e-9, arguments
        level = (cut[0] - expected[at][0]).imag * 1j
        assert len(cut) == len(expected[at]), arguments
        assert all(abs(a - level - b) < SLACK for a, b in zip(cut, expected[at])), arguments
    return True


def random_set(rng):
    def size(most):
        return round(rng.uniform(0.001, most), rng.choice([1, 3])) or 1

    shape = f"-t {rng.choice([6, 12, 25, 80])} -c {rng.choice([-6, 0, 4, 8])}"
    spars = [f"{rng.choice(['top', 'bottom'])},{size(70)},{size(12)},{size(9)}" for _ in range(rng.randrange(4))]
    nose, tail = (rng.choice([0, size(30)]) for _ in range(2))
    return shape, 30 + round(size(400)), 30 + round(size(400)), rng.randint(2, 5), nose, tail, spars


assert check_set("-t 12 -c 4", 225, 135, 7, 6, 24, ["top,25,5,3", "bottom,25,5,3"], "letter")
assert check_set("-t 12 -c 4", 100, 300.001, 7, spars=["bottom,70,20,0.5", "top,30,3.175,3.175"])
assert check_set("-t 90 -c 0", 40, 260, 4, 5)
assert check_set("-t 6 -c 20", 240, 205, 3, 100, 100)  # The dashed ends hang far below the rib.
assert check_set("-t 9 -c 0", 1, 1, 50)
assert check_set("-t 99 -c 0", 1000, 1000, 50, 100, 100, ["top,50,100,100"])  # the largest set
assert not check_set("-t 9 -c 3", 200, 80, 5, spars=["top,30,5,5", "bottom,30,5,5"])

rng = random.Random(11)
assert {check_set(*random_set(rng)) for _ in range(int(os.environ.get("SET_COUNT", 25)))} == {True, False}
