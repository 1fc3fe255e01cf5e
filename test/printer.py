"""Runs the built program, $PROGRAM, and reads its PDFs as a printer would. The scripts share this."""
import os
import re
import subprocess

MM_PER_POINT = 25.4 / 72
PAPERS = {"a4": (297, 210), "letter": (279.4, 215.9)}


def run(arguments, exit_code=0):
    done = subprocess.run([os.environ["PROGRAM"], *arguments.split()], capture_output=True, text=True)
    assert done.returncode == exit_code, (arguments, done.returncode, done.stderr)
    return done.stdout


def read_objects(path):
    with open(path, encoding="ascii", newline="") as file:
        text = file.read()
    index = text[int(text.split()[-2]):]
    objects = {}
    for number, offset in enumerate(re.findall(r"(\d{10}) 00000 n \n", index), 1):
        start = int(offset)
        assert text.startswith(f"{number} 0 obj\n", start)
        objects[number] = text[start:text.index("\nendobj", start)]
    return objects


def stream_of(body):
    size = int(re.search(r"/Length (\d+)", body)[1])
    content = body.split("\nstream\n", 1)[1]
    assert content[size:] == "\nendstream"
    return content[:size]


def strokes(content, figure, scale=MM_PER_POINT, shift=0j, clip=None):
    """Yields each line as (gray, points, clip). Points are complex, in millimeters on the paper."""
    numbers, points, saved, gray = [], [], [], 0
    for word in re.sub(r"BT .* ET|\[.*?\]", "", content).split():
        if re.fullmatch(r"-?[\d.]+", word):
            numbers.append(float(word))
            continue
        if word in ("m", "l"):
            points.append(complex(*numbers) * scale + shift)
        elif word == "S":
            yield gray, points, clip
            points = []
        elif word == "G":
            gray = numbers[0]
        elif word == "cm":
            assert numbers[0] == numbers[3] and numbers[1] == numbers[2] == 0
            scale, shift = scale * numbers[0], shift + complex(*numbers[4:]) * scale
        elif word == "re":
            corner = complex(*numbers[:2]) * scale + shift
            clip = (corner, corner + complex(*numbers[2:]) * scale)
        elif word == "q":
            saved.append((scale, shift, clip))
        elif word == "Q":
            scale, shift, clip = saved.pop()
        elif word == "Do":
            yield from strokes(figure, None, scale, shift, clip)
        numbers = []


def sheets_of(path, paper):
    """Yields each page's text and lines."""
    objects = read_objects(path)
    for number in re.findall(r"(\d+) 0 R", objects[2]):
        page = objects[int(number)]
        box = re.search(r"/MediaBox \[0 0 (\S+) (\S+)\]", page).groups()
        assert all(abs(float(a) * MM_PER_POINT - b) < 0.001 for a, b in zip(box, PAPERS[paper]))
        content, figure = (
            stream_of(objects[int(re.search(rf"/{name} (\d+)", page)[1])])
            for name in ("Contents", "Figure")
        )
        yield content, list(strokes(content, figure))


def is_inside(point, low, high):
    return low.real < point.real < high.real and low.imag < point.imag < high.imag
