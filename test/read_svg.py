#!/usr/bin/env python3
"""Reads --print's files back from their shapes and text, and compares them with the terminal's.

It also measures everything that's drawn, to check the margins and that nothing overlaps.
"""
import filecmp
import itertools
import os
import random
import re
import subprocess
from collections import namedtuple
from xml.etree import ElementTree

from read_page import GLYPHS, SIDES, STEPS, beside, name_of, place_of, read_picture, tiles_to_give

SVG = "{http://www.w3.org/2000/svg}"
PAGE = re.compile(r"(.*?)\n\n(.*?)(\n(?:Hints|Key hints)\n.*)?\nSolution\n\n(.*)", re.DOTALL)
GLYPH_OF = {wires: glyph for glyph, wires in GLYPHS.items()}

# The most that a letter of the page's fonts takes up, as parts of its size.
ADVANCE, ASCENT, DESCENT = 0.603, 0.93, 0.24

Box = namedtuple("Box", "left top right bottom")


def near(first, second):
    return abs(first - second) < 0.011


def numbers(element, *names):
    return [float(element.get(name, 0)) for name in names]


def strokes(path):
    """Returns the ends of each straight part of a path."""
    steps = re.findall(r"([ML])([\d.]+) ([\d.]+)", path.get("d"))
    assert "".join(f"{verb}{x} {y}" for verb, x, y in steps) == path.get("d")
    points = [(verb, (float(x), float(y))) for verb, x, y in steps]
    return [(start, end) for (_, start), (verb, end) in itertools.pairwise(points) if verb == "L"]


def box_of(element, with_stroke=True):
    if element.tag == SVG + "text":
        x, y, size = numbers(element, "x", "y", "font-size")
        assert size >= 8 * 25.4 / 72 and element.text.isascii()
        assert element.text == " ".join(element.text.split())
        width = len(element.text) * size * ADVANCE
        left = x - width * {"start": 0, "middle": 0.5, "end": 1}[element.get("text-anchor")]
        return Box(left, y - size * ASCENT, left + width, y + size * DESCENT)
    if element.tag == SVG + "rect":
        x, y, width, height = numbers(element, "x", "y", "width", "height")
        xs, ys = [x, x + width], [y, y + height]
    elif element.tag == SVG + "circle":
        x, y, radius = numbers(element, "cx", "cy", "r")
        xs, ys = [x - radius, x + radius], [y - radius, y + radius]
    else:
        xs, ys = zip(*itertools.chain(*strokes(element)))
    half = float(element.get("stroke-width", 0)) / 2 * with_stroke
    return Box(min(xs) - half, min(ys) - half, max(xs) + half, max(ys) + half)


def middle_of(element):
    box = box_of(element)
    return ((box.left + box.right) / 2, (box.top + box.bottom) / 2)


def read_wires(path, square):
    """Each stroke has to run between the square's middle and the middle of an edge."""
    (x, y), half = middle_of(square), float(square.get("width")) / 2
    assert square.get("width") == square.get("height") and square.get("fill") == "none"
    spots = {side: (x + dx * half, y + dy * half) for side, (dx, dy) in STEPS.items()}
    spots["middle"] = (x, y)
    wires = set()
    for ends in strokes(path):
        names = {name for name, spot in spots.items() for end in ends if all(map(near, spot, end))}
        assert len(names) == 2 and "middle" in names
        wires |= names - {"middle"}
    return frozenset(wires)


def read_line(group):
    """Returns a line's text, with a space wherever there's a gap, and the boxes of its parts."""
    text, boxes, wires = "", [], None
    for element in group:
        kind, box = element.get("class"), box_of(element)
        if kind == "wires":
            wires = element
            continue
        if boxes and box.left - boxes[-1].right > 1.2:
            text += " "
        if kind == "tile":
            text += GLYPH_OF[read_wires(wires, element)]
        else:
            text += {"lamp": "○", "supply": "■", None: element.text}[kind]
        boxes.append(box)
    return text, boxes


def check_border(border, squares, tiles, corner, side):
    """The border has to be heavier than a square, on just the edges with no tile beyond them."""
    weight = float(border.get("stroke-width"))
    assert all(weight > 2 * float(square.get("stroke-width")) for square in squares)
    drawn = [
        tuple(round((start[k] + end[k] - 2 * corner[k]) / side) for k in (0, 1))
        for start, end in strokes(border)
    ]
    assert sorted(drawn) == sorted(
        (2 * x + 1 + STEPS[edge][0], 2 * y + 1 + STEPS[edge][1])
        for x, y in tiles
        for edge in SIDES
        if beside((x, y), edge) not in tiles
    )


def read_board(shapes, labels, given):
    """Returns the tiles and the supply as read_picture does, the board's box and a tile's side."""
    def of_kind(kind):
        return [shape for shape in shapes if shape.get("class") == kind]

    squares, [supply], [border] = of_kind("tile"), of_kind("supply"), of_kind("border")
    [side] = {float(square.get("width")) for square in squares}
    letters = [label for label in labels if label.text.isalpha()]
    rows = [label for label in labels if label.text.isdigit()]
    left, top = 105 - side * len(letters) / 2, min(box_of(s, False).top for s in squares)
    top -= side * round((top + side / 2 - middle_of(rows[0])[1]) / side)

    def place_at(element):
        x, y = middle_of(element)
        place = (int((x - left) / side), int((y - top) / side))
        assert near(x, left + (place[0] + 0.5) * side) and near(y, top + (place[1] + 0.5) * side)
        return place

    for x, label in enumerate(letters):
        assert place_of(label.text + "1")[0] == x and box_of(label).bottom < top
        assert near(middle_of(label)[0], left + (x + 0.5) * side)
    for y, label in enumerate(rows):
        assert int(label.text) == y + 1 and box_of(label).right < left
        assert abs(middle_of(label)[1] - top - (y + 0.5) * side) < 0.3

    pairs = zip(of_kind("wires"), squares, strict=True)
    tiles = {place_at(square): read_wires(wires, square) for wires, square in pairs}
    lamps = {place for place, wires in tiles.items() if len(wires) == 1} - {place_at(supply)}
    assert sorted(map(place_at, of_kind("lamp"))) == sorted(lamps)

    # The shades come first, so they hide nothing.
    shades = of_kind("given")
    assert sorted(map(place_at, shades)) == sorted(given) and shapes[:len(shades)] == shades
    for shade in shades:
        assert numbers(shade, "width", "height") == [side, side] and shade.get("fill") == "#ddd"
    assert len(shapes) == 2 * len(tiles) + len(lamps) + len(given) + 2
    check_border(border, squares, tiles, (left, top), side)
    box = Box(left - 0.3, top - 0.3, 210.3 - left, top + side * len(rows) + 0.3)
    return (tiles, place_at(supply)), box, side


def overlap(a, b):
    return a.left < b.right and b.left < a.right and a.top < b.bottom and b.top < a.bottom


def read_svg(name, given=()):
    """Returns the page's words and its board, after checking how they're laid out."""
    root = ElementTree.parse(name).getroot()
    size = [root.get(key) for key in ["width", "height", "viewBox"]]
    assert root.tag == SVG + "svg" and size == ["210mm", "297mm", "0 0 210 297"]
    for element in root.iter():
        for color in [element.get("fill", "none"), element.get("stroke", "none")]:
            assert re.fullmatch(r"none|black|white|#(.)\1\1", color)

    paper, *parts = root
    assert paper.get("fill") == "white" and box_of(paper) == (0, 0, 210, 297)
    lines = [read_line(part) for part in parts if part.tag == SVG + "g"]
    labels = [part for part in parts if part.tag == SVG + "text"]
    shapes = [part for part in parts if part.tag not in (SVG + "g", SVG + "text")]
    board, board_box, side = read_board(shapes, labels, given)

    boxes = [board_box, *map(box_of, labels), *(box for _, line in lines for box in line)]
    for box in [*boxes, *map(box_of, shapes)]:
        assert 15 <= box.left and box.right <= 195 and 15 <= box.top and box.bottom <= 282, box
    for pair in itertools.combinations(boxes, 2):
        assert not overlap(*pair), pair
    for (_, upper), (_, lower) in itertools.pairwise(lines):
        assert upper[0].bottom < lower[0].top

    # Tiles of under 14 mm have to be stopped by the bottom margin or the left one.
    is_full = max(box.bottom for box in boxes) > 280 or min(box.left for box in boxes) < 15.3
    assert 6 <= side <= 14 and (side == 14 or is_full)
    return " ".join(text for text, _ in lines), board


def run(arguments):
    command = [os.environ["PROGRAM"], *arguments.split()]
    return subprocess.run(command, capture_output=True, encoding="utf-8")


def check_pages(arguments, given=()):
    print(arguments)
    page = run(f"{arguments} --solution").stdout
    result = run(f"{arguments} --solution --print page")
    assert (result.returncode, result.stdout) == (0, page), result.stderr
    opening, puzzle, hints, solution = PAGE.fullmatch(page).groups("")
    words = " ".join(f"{opening} {hints}".split())
    assert read_svg("page.svg", given) == (words, read_picture(puzzle))
    title = opening.splitlines()[0]
    assert read_svg("page-solution.svg") == (f"{title} Solution", read_picture(solution))


def check_fullest_pages(arguments, given=()):
    """Takes the command's advice if the hints don't fit, and checks that one more wouldn't."""
    advice = run(f"{arguments} --print page").stderr
    if advice:
        most = int(re.fullmatch(r"wires: too many hints .*, so try --hints (\d+)\n", advice)[1])
        assert run(f"{arguments} --hints {most + 1} --print page").stderr == advice
        arguments += f" --hints {most}"
    check_pages(arguments, given)


def check_given(arguments, count):
    """Gives the supply if it may, and other tiles at random, and compares with the usual pages."""
    def parts(more):
        return PAGE.fullmatch(run(f"{arguments} {more} --solution").stdout).groups()

    opening, puzzle, hints, answer = parts("")
    (tiles, supply), (solution, _) = read_picture(puzzle), read_picture(answer)
    rng = random.Random(arguments)
    difficulty = re.search(r"\((\w+), seed", opening)[1]
    places = [supply, *rng.sample(sorted(tiles), len(tiles))]
    given = tiles_to_give(solution, difficulty, places, count + 1)
    *names, last = map(name_of, sorted(given, key=lambda place: place[::-1]))
    typed = [rng.choice([name, name.lower()]) for name in [*names, last, last]]
    rng.shuffle(typed)
    option = f"--given {','.join(typed)}"

    new_opening, new_puzzle, new_hints, new_answer = parts(option)
    listed = f"{', '.join(names)} and {last}" if names else last
    assert new_opening == f"{opening}\nAlready turned the right way: {listed}."
    assert read_picture(new_puzzle) == (tiles | {at: solution[at] for at in given}, supply)

    # Key hints depend on the given tiles, and read_page.py checks how.
    assert new_hints == hints or ". Fitting leaves " in hints
    assert new_answer == answer

    check_fullest_pages(f"{arguments} {option}", given)
    assert run(f"{arguments} --hints 0 --print usual").returncode == 0
    assert filecmp.cmp("page-solution.svg", "usual-solution.svg", shallow=False)


for kind in ["", "--key-hints"]:
    for difficulty in ["easy", "medium", "hard"]:
        for seed, outline in enumerate(["rectangle", "oval", "diamond", "frame", "house", "bulb"]):
            for width in [7, 13, 24]:
                check_fullest_pages(f"-o {outline} -w {width} -d {difficulty} -s {seed} {kind}")
    for size in ["-w 2 --height 1", "-w 1 --height 40", "-w 29 --height 9", "-w 28 --height 40"]:
        check_fullest_pages(f"{size} -d easy -s 1 {kind}")

for seed in range(20):
    check_pages(f"--width 10 --difficulty hard --seed {seed} --key-hints --hints 16")
check_pages(f"--width 25 --difficulty medium --seed {2**64 - 1} --hints 0")

with open("ring", "w") as drawing:
    drawing.write("\n..####...\n..#..#\n..####\n.........\n")
check_pages("--drawing ring --difficulty easy --seed 1")

check_given("--drawing ring --difficulty easy --seed 1", 3)
for seed, outline in enumerate(["rectangle", "oval", "diamond", "frame", "house", "bulb"]):
    check_given(f"-o {outline} -w 7 -d easy -s {seed}", seed)
    check_given(f"-o {outline} -w 13 -d hard -s {seed} --key-hints", 10 * seed)
check_given("-w 29 --height 9 -d medium -s 1", 200)
check_given("-w 28 --height 40 -d easy -s 1 --key-hints", 8)
