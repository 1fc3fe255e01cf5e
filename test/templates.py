#!/usr/bin/env python3
"""Runs the built program, $PROGRAM, and measures its templates as a printer would lay them out.

It shares no code with the program: it follows the PDF's own index and transformations, joins the
sheets by their crosses, and works out the lift from the line that would be cut.
"""
import filecmp
import math
import os
import re

from printer import PAPERS, is_inside, run, sheets_of


def joined_outline(path, paper):
    """Lays the sheets cross upon cross, and returns the cutting line as it then appears."""
    seen = {}
    printable = (10 + 10j, complex(*PAPERS[paper]) - (10 + 10j))
    for content, lines in sheets_of(path, paper):
        marks = [points for _, points, clip in lines if clip is None]
        assert all(is_inside(point, *printable) for points in marks for point in points)
        for ruler in (100, 100j):
            assert any(abs(points[1] - points[0] - ruler) < 1e-6 for points in marks)

        place = 0j
        if label := re.search(r"Row (\d+) of \d+, column (\d+)", content):
            crosses = [(p[0] + p[1]) / 2 for p in marks if abs(p[1] - p[0] - 8) < 1e-6]
            assert len(crosses) == 4
            apart = crosses[3] - crosses[0]
            place = complex((int(label[2]) - 1) * apart.real, (1 - int(label[1])) * apart.imag)

        [(cut, clip)] = [(points, clip) for gray, points, clip in lines if gray == 0]
        assert is_inside(clip[0], *printable) and is_inside(clip[1], *printable)
        for at, point in enumerate(cut):
            if is_inside(point, *clip):
                assert abs(seen.setdefault(at, point + place) - (point + place)) < 0.001
    assert len(seen) == len(cut), "part of the line is on no sheet"
    return [seen[at] - seen[0] for at in range(len(cut))]


def measure(outline):
    """Returns the chord, thickness and camber."""
    tail = max(range(len(outline)), key=lambda at: outline[at].real)
    under = outline[tail:]
    pairs = [
        (top.imag, b.imag + (a.imag - b.imag) * (top.real - b.real) / (a.real - b.real))
        for top in outline[:tail]
        for a, b in zip(under, under[1:])
        if b.real <= top.real < a.real
    ]
    chord = outline[tail].real - min(point.real for point in outline)
    return chord, max(a - b for a, b in pairs), max(((a + b) / 2 for a, b in pairs), key=abs)


def panel_lift(outline, degrees):
    """A vortex panel method, which knows nothing of circles: the outline is made a streamline."""
    nodes = outline[::4]
    panels = list(zip(nodes, nodes[1:]))
    stream = complex(math.cos(math.radians(degrees)), -math.sin(math.radians(degrees)))

    def mean_log_distance(point, a, b):
        local = (point - a) / (b - a) * abs(b - a)
        ends = (local, local - abs(b - a))
        area = [z.real * math.log(abs(z)) - z.real - z.imag * math.atan2(z.imag, z.real) for z in ends]
        return (area[0] - area[1]) / abs(b - a)

    # The unknowns are each panel's circulation, and the stream function on the outline.
    middles = [(a + b) / 2 for a, b in panels]
    rows = [
        [mean_log_distance(point, a, b) / math.tau for a, b in panels] + [-1, -(point * stream).imag]
        for point in middles
    ]
    tail = len(panels) // 2  # The air leaves both sides of the trailing edge at the same speed.
    rows.append([1 / abs(b - a) if at in (tail - 1, tail) else 0 for at, (a, b) in enumerate(panels)])
    rows[-1] += [0, 0]
    for at in range(len(rows)):
        rows[at:] = sorted(rows[at:], key=lambda row: -abs(row[at]))
        pivot = [value / rows[at][at] for value in rows[at]]
        rows = [[value - row[at] * other for value, other in zip(row, pivot)] for row in rows]
        rows[at] = pivot
    return 2 * sum(row[-1] for row in rows[:-1]) / max(point.real for point in outline)


def check_size(thickness, camber, chord, paper):
    run(f"-t {thickness} -c {camber} --chord {chord} --paper {paper} -o size.pdf")
    found = measure(joined_outline("size.pdf", paper))
    assert abs(found[0] - chord) < 0.0001, found
    assert abs(found[1] - chord * thickness / 100) < 0.002 + 2e-5 * chord, found
    assert abs(found[2] - chord * camber / 100) < 0.002 + 2e-5 * chord, found


def check_lift(thickness, camber, degrees):
    report = run(f"-t {thickness} -c {camber} --chord 2000 -a {degrees}")
    reported = float(re.search(rf"^ +{degrees} +(\S+) +\S+$", report, re.MULTILINE)[1])
    expected = panel_lift(joined_outline("rib.pdf", "a4"), degrees)
    assert abs(reported - expected) < 0.01, (reported, expected)


def check_angle(thickness, camber, grams):
    """The line that would be cut carries the glider at the angle given, and is the same without it."""
    wing = f"-t {thickness} -c {camber} --chord 2000 --speed 5"
    run(f"{wing} -o without.pdf")
    report = run(f"{wing} --weight {grams} --span 8000")
    assert filecmp.cmp("rib.pdf", "without.pdf", shallow=False)

    degrees = float(re.search(r"^The section gives that at (\S+) degrees\.$", report, re.MULTILINE)[1])
    needed = grams / 1000 * 9.81 / (0.5 * 1.225 * 5**2 * 2 * 8)
    outline = joined_outline("rib.pdf", "a4")
    assert panel_lift(outline, degrees - 0.1) < needed < panel_lift(outline, degrees + 0.1), degrees


check_size(12, 4, 180, "a4")
check_size(8, 2.5, 180.975, "letter")
check_size(6, -3, 235.001, "a4")
check_size(9, 0, 1, "a4")
check_size(20, 10, 1200, "letter")
check_size(99, 0, 10000, "a4")  # This is about the largest, at over 3,000 sheets.

check_lift(12, 4, 0)
check_lift(12, 0, 6)
check_lift(20, -8, 10)

check_angle(12, 4, 9000)
check_angle(10, -2, 20000)

run("-t 40 -c 60 --chord 100 -o impossible.pdf", exit_code=1)
assert not os.path.exists("impossible.pdf")
