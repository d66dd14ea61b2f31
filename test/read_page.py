#!/usr/bin/env python3
"""Reads printed puzzles as a reader would, and checks every sentence of every hint.

The proofs end at the data that's printed, so this covers the pictures and the English. It also
checks that easier reasoning doesn't solve the board.
"""
import os
import random
import re
import string
import subprocess

STEPS = {"north": (0, -1), "east": (1, 0), "south": (0, 1), "west": (-1, 0)}
SIDES = list(STEPS)
GLYPHS = {
    glyph: frozenset(side for bit, side in enumerate(SIDES) if number >> bit & 1)
    for number, glyph in enumerate(" ╹╺┗╻┃┏┣╸┛━┻┓┫┳╋")
}
EXAMPLES = {"lamp": "╹", "straight": "┃", "elbow": "┗", "tee": "┣"}
HINT = re.compile(
    r"(\d+)\. The (\w+) at (\w+) ([^.]*)\."
    r"(?: Pointing (.*) would (close a loop through|seal off) ([^.]*)\.)? So it ([^.]*)\."
)
KEY_HINT = re.compile(
    r"(\d+)\. Fitting leaves the (\w+) at (\w+) as ([^.]*)\."
    r" (Pointing (.*) would (close a loop through|seal off) ([^.]*)\. So it ([^.]*)\.)"
)


def rotated(side, quarters):
    return SIDES[(SIDES.index(side) + quarters) % 4]


def turns(wires):
    return {frozenset(rotated(side, quarters) for side in wires) for quarters in range(4)}


def beside(place, side):
    return (place[0] + STEPS[side][0], place[1] + STEPS[side][1])


def sides_in(text):
    return frozenset(re.findall("|".join(SIDES), text))


def glyphs_in(text):
    return {GLYPHS[char] for char in text if char != " " and char in GLYPHS}


def place_of(name):
    letters, row = re.fullmatch(r"([A-Z]+)(\d+)", name).groups()
    column = 0
    for letter in letters:
        column = column * 26 + ord(letter) - ord("A") + 1
    return (column - 1, int(row) - 1)


def name_of(place):
    letters = ["", *string.ascii_uppercase][place[0] // 26] + string.ascii_uppercase[place[0] % 26]
    return f"{letters}{place[1] + 1}"


def read_picture(text):
    """Returns each tile's wires, and the supply's place."""
    heading, *lines = text.splitlines()
    left = heading.index("A")
    columns = heading[left - 2:]
    width = (len(columns) + 3) // 4
    assert all(place_of(columns[4 * x:4 * x + 4].strip() + "1")[0] == x for x in range(width))
    lines = [line.ljust(left + 4 * width) for line in lines]
    tiles, supplies = {}, []
    for y in range(len(lines) // 2):
        above, line, below = lines[2 * y:2 * y + 3]
        assert int(line[:left - 2]) == y + 1
        for x in range(width):
            at = left + 4 * x
            if line[at] == " ":
                continue
            strokes = [above[at] in "╻┃", line[at + 1] == "━", below[at] in "╹┃", line[at - 1] == "━"]
            wires = frozenset(side for side, is_drawn in zip(SIDES, strokes) if is_drawn)
            tiles[x, y] = wires
            if line[at] == "■":
                supplies.append((x, y))
            else:
                assert line[at] == "○" if len(wires) == 1 else GLYPHS[line[at]] == wires
    [supply] = supplies
    return tiles, supply


def check_solution(tiles, supply):
    reached, waiting = {supply}, [supply]
    while waiting:
        place = waiting.pop()
        for side in tiles[place]:
            other = beside(place, side)
            assert rotated(side, 2) in tiles[other], "a loose end"
            if other not in reached:
                reached.add(other)
                waiting.append(other)
    assert len(reached) == len(tiles), "a dark tile"
    assert sum(map(len, tiles.values())) == 2 * (len(tiles) - 1), "a loop"


def check_trial(tiles, known, place, supposed, fault, group):
    def must_point(cell, side):
        return (cell == place and side in supposed) or all(side in wires for wires in known[cell])

    for member in group:
        within = sum(
            beside(member, side) in group
            and (must_point(member, side) or must_point(beside(member, side), rotated(side, 2)))
            for side in SIDES
        )
        assert within == (len(tiles[member]) if fault == "seal off" else 2)
    assert 0 < len(group) <= 24 and (fault != "seal off" or len(group) < len(tiles))


def check_conclusion(conclusion, options):
    assert options == glyphs_in(conclusion)
    wired, bare = re.fullmatch(r"(.*?)((?:but not|doesn't).*)?", conclusion).groups("")
    assert all(sides_in(wired) <= wires and not sides_in(bare) & wires for wires in options)


def check_hint(number, line, tiles, supply, known, latest):
    label, kind, name, premises, supposed, fault, group, conclusion = HINT.fullmatch(line).groups()
    place = place_of(name)
    options = turns(tiles[place])
    assert int(label) == number
    assert kind == "supply" if place == supply else GLYPHS[EXAMPLES[kind]] in options

    if earlier := re.match(r"is (.*?) \(hint (\d+)\)", premises):
        options = glyphs_in(earlier[1])
        assert options == known[place] and int(earlier[2]) == latest[place]
    if border := re.search(r"the border to its (.*)", premises):
        for side in sides_in(border[1]):
            assert beside(place, side) not in tiles
            options = {wires for wires in options if side not in wires}
    for article, other, source in re.findall(r"(a|no) wire from (\w+) \((.*?)\)", premises):
        other = place_of(other)
        [side] = [side for side in SIDES if beside(place, side) == other]
        assert source == (f"hint {latest[other]}" if len(tiles[other]) < 4 else "a cross")
        assert all((rotated(side, 2) in wires) == (article == "a") for wires in known[other])
        options = {wires for wires in options if (side in wires) == (article == "a")}
    if fault:
        members = {place_of(member) for member in re.findall(r"[A-Z]+\d+", group)}
        check_trial(tiles, known, place, sides_in(supposed), fault, members)
        options = {wires for wires in options if not sides_in(supposed) <= wires}

    check_conclusion(conclusion, options)
    known[place], latest[place] = options, number


def drop_misfits(known, waiting):
    while waiting:
        place = waiting.pop()
        kept = known[place]
        for side in SIDES:
            others = known.get(beside(place, side), [frozenset()])
            offers = {rotated(side, 2) in wires for wires in others}
            kept = {wires for wires in kept if (side in wires) in offers}
        if kept != known[place]:
            known[place] = kept
            waiting |= {beside(place, side) for side in SIDES} & known.keys()


def first_fit(tiles, given):
    """Returns the turns that are left when a reader who leaves the given tiles alone gets stuck."""
    known = {place: {wires} if place in given else turns(wires) for place, wires in tiles.items()}
    drop_misfits(known, set(tiles))
    return known


def check_key_hints(command, tiles, supply, solution, full_hints, given=()):
    """Starts from the given tiles, and fits until stuck before each key hint and after the last.

    There has to be one for just those of the whole list's trials that rule out a turn by then.
    """
    page = subprocess.run(
        [*command, "--key-hints"], check=True, capture_output=True, encoding="utf-8"
    ).stdout
    _, puzzle, heading, preface, *hints, _, answer = page.split("\n\n")
    assert read_picture(puzzle) == (tiles, supply) and read_picture(answer) == (solution, supply)
    with_trials = [line for line in full_hints.splitlines() if " would " in line]
    assert heading == "Key hints" and preface.startswith("Before" if with_trials else "Fitting")

    def is_useful(full):
        name, supposed = HINT.fullmatch(full).group(3, 5)
        return not given or any(sides_in(supposed) <= wires for wires in known[place_of(name)])

    # The filter is lazy, so it judges each trial by what's known when its turn comes.
    known = first_fit(tiles, given)
    lines, useful = "".join(hints).splitlines(), filter(is_useful, with_trials)
    for number, (line, full) in enumerate(zip(lines, useful, strict=True), 1):
        label, kind, name, left, rest, supposed, fault, group, conclusion = KEY_HINT.fullmatch(
            line
        ).groups()
        assert int(label) == number and f" The {kind} at {name} " in full
        assert rest.split(" So it ")[0] in full if given else full.endswith(rest)
        place = place_of(name)
        assert glyphs_in(left) == known[place], line
        members = {place_of(member) for member in re.findall(r"[A-Z]+\d+", group)}
        check_trial(tiles, known, place, sides_in(supposed), fault, members)
        known[place] = {wires for wires in known[place] if not sides_in(supposed) <= wires}
        assert known[place] != glyphs_in(left), line
        check_conclusion(conclusion, known[place])
        drop_misfits(known, {place, *(beside(place, side) for side in SIDES)} & known.keys())
    assert known == {place: {wires} for place, wires in solution.items()}


def closes_loop(known, place, wires):
    """Whether this turn and the wires that are certain make a loop of at most 24 tiles."""
    paths = [(place, beside(place, side)) for side in wires]
    for _ in range(23):
        paths = [
            (cell, beside(cell, side))
            for last, cell in paths
            for side in SIDES
            if beside(cell, side) != last and (
                rotated(side, 2) in wires if beside(cell, side) == place
                else all(side in turn for turn in known[cell])
            )
        ]
        if any(cell == place for _, cell in paths):
            return True
    return False


def can_be_solved(tiles, with_loops, given=()):
    """Whether a reader who never looks for sealed groups gets through, in any order of steps."""
    known = first_fit(tiles, given)
    has_changed = with_loops
    while has_changed:
        has_changed = False
        for place in tiles:
            if len(known[place]) == 1:
                continue
            wrong = {wires for wires in known[place] if closes_loop(known, place, wires)}
            if wrong:
                known[place] -= wrong
                drop_misfits(known, {beside(place, side) for side in SIDES} & known.keys())
                has_changed = True
    assert all(known.values())
    return all(len(options) == 1 for options in known.values())


def tiles_to_give(solution, difficulty, places, count):
    """Returns the first of these places that can be given together and keep the difficulty."""
    given = set()
    for place in places:
        more = given | {place}
        if difficulty == "easy" or not can_be_solved(solution, difficulty == "hard", more):
            given = more
        if len(given) == count:
            return given
    raise AssertionError("too few tiles can be given")


def check_page(arguments, difficulty, given_count=0):
    command = [os.environ["PROGRAM"], *arguments.split(), "--difficulty", difficulty, "--solution"]
    print(*command[1:])
    page = subprocess.run(command, check=True, capture_output=True, encoding="utf-8").stdout
    _, puzzle, _, hints, _, answer = page.split("\n\n")
    (tiles, supply), (solution, solved_supply) = read_picture(puzzle), read_picture(answer)
    assert tiles != solution and supply == solved_supply
    check_solution(solution, supply)

    known, latest = {place: turns(wires) for place, wires in tiles.items()}, {}
    for number, line in enumerate(hints.splitlines(), 1):
        try:
            check_hint(number, line, tiles, supply, known, latest)
        except AssertionError as error:
            raise AssertionError(line) from error
    assert known == {place: {wires} for place, wires in solution.items()}
    assert ("seal off" in hints) == (difficulty == "hard")
    assert ("would" in hints) == (difficulty != "easy")
    check_key_hints(command, tiles, supply, solution, hints)

    # The hints show that the board is no harder than was asked, and this that it's no easier.
    assert can_be_solved(tiles, with_loops=False) == (difficulty == "easy")
    assert can_be_solved(tiles, with_loops=True) == (difficulty != "hard")

    if given_count:
        places = random.Random(arguments).sample(sorted(tiles), len(tiles))
        given = tiles_to_give(solution, difficulty, places, given_count)
        command += ["--given", ",".join(map(name_of, given))]
        tiles |= {place: solution[place] for place in given}
        check_key_hints(command, tiles, supply, solution, hints, given)


if __name__ == "__main__":
    for difficulty in ["easy", "medium", "hard"]:
        for outline in ["rectangle", "oval", "diamond", "frame", "house", "bulb"]:
            for seed, width in enumerate([7, 8, 11, 16]):
                arguments = f"--outline {outline} --width {width} --seed {seed}"
                check_page(arguments, difficulty, given_count=1 + 6 * seed)
        check_page("--width 130 --height 101 --seed 1", difficulty)
        check_page("--width 70 --height 6 --seed 1", difficulty, given_count=40)
        check_page("--outline bulb --width 90 --seed 2", difficulty)
        check_page("--width 800 --height 5 --seed 1", difficulty)
