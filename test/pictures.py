#!/usr/bin/env python3
# Runs the built program on random and on very large files, reads each picture with a real XML
# parser, and compares it and its table with the spec's rules, worked out here in exact fractions.
import csv
import io
import itertools
import os
import random
import subprocess
import xml.etree.ElementTree as xml
from fractions import Fraction

SVG = "{http://www.w3.org/2000/svg}"


def draw(names, columns, *options):
    text = io.StringIO()
    csv.writer(text).writerows(itertools.chain([names], zip(*columns)))
    command = [os.environ["PROGRAM"], *options]
    run = subprocess.run(command, input=text.getvalue().encode(), capture_output=True, timeout=50)
    assert run.returncode == 0, run.stderr

    # From a file, each run replaces the last one's table, and is otherwise the same.
    with open("in.csv", "wb") as data:
        data.write(text.getvalue().encode())
    command += ["in.csv", "--table", "changes.csv"]
    again = subprocess.run(command, capture_output=True, timeout=50)
    assert (again.returncode, again.stdout, again.stderr) == (0, run.stdout, run.stderr), again.stderr
    return xml.fromstring(run.stdout)


def with_class(element, name):
    return [part for part in element.iter() if name in part.get("class", "").split()]


def steps(cells):
    values = [None if cell == "" else Fraction(cell) if type(cell) is str else cell for cell in cells]
    return [None if a is None or b is None else (b > a) - (b < a) for a, b in zip(values, values[1:])]


# Each stranger's step, going by where it stands. The one that faces right is first.
def drawn_steps(scene):
    found = {}
    for stranger in with_class(scene, "stranger"):
        _, y, facing, _ = map(int, stranger.get("transform").replace("translate(", "")
                              .replace(") scale(", " ").rstrip(")").split())
        found[facing] = (y < 0) - (y > 0) if with_class(stranger, "clay") else None
    return found[1], found[-1]


def check_ending(picture, changes):
    seen = [(a, b) for a, b in changes if a is not None and b is not None]
    share = Fraction(sum(a == b != 0 for a, b in seen), max(len(seen), 1))
    colors = [bytes.fromhex(clay.get("fill")[1:]) for clay in with_class(picture, "clay")]
    for own, other, final in [(colors[0], colors[1], colors[-2]), (colors[1], colors[0], colors[-1])]:
        for start, goal, end in zip(own, other, final):
            assert abs(start + (goal - start) * share / 2 - end) <= Fraction(1, 2)


# Adds up the counts in the stretches' captions, such as "1,204 bumps".
def captioned(picture, *words):
    texts = (text.text.partition(" ") for scene in with_class(picture, "scene")
             for text in scene.iter(SVG + "text"))
    return sum(int(count.replace(",", "")) for count, _, word in texts if word in words)


def check_stretches(picture, changes):
    scenes = with_class(picture, "scene")
    size = -(-len(changes) // 60)
    assert len(scenes) == -(-len(changes) // size)
    for at, scene in enumerate(scenes):
        assert drawn_steps(scene) in changes[at * size:(at + 1) * size]
    assert captioned(picture, "bump", "bumps") == changes.count((1, 1)) + changes.count((-1, -1))
    assert captioned(picture, "pass", "passes") == changes.count((1, -1)) + changes.count((-1, 1))
    assert captioned(picture, "gap", "gaps") == sum(None in change for change in changes)


def encounter(a, b):
    if a is None or b is None:
        return "gap"
    return "bump" if a * b > 0 else "pass" if a * b < 0 else "sidestep" if a or b else "standoff"


def check_table(picture, names, columns, changes):
    expected = io.StringIO()
    writer = csv.writer(expected, lineterminator="\n")
    values = [f"{' '.join(name.split())} {when}" for name in names for when in ["before", "after"]]
    writer.writerow(["From", "To", *values, "Encounter"])
    kinds = [encounter(*change) for change in changes]
    for at, kind in enumerate(kinds):
        writer.writerow([f"row {at + 2}", f"row {at + 3}", *columns[0][at:at + 2], *columns[1][at:at + 2], kind])
    with open("changes.csv", "rb") as table:
        assert table.read() == expected.getvalue().encode()

    for kind in ["bump", "pass", "sidestep", "standoff", "gap"]:
        if len(changes) <= 60:
            drawn = sum(scene.get("class") == f"scene {kind}" for scene in with_class(picture, "scene"))
        else:
            drawn = captioned(picture, kind, kind + "s", kind + "es")
        assert drawn == kinds.count(kind)


rng = random.Random(1)
names = ["</title><b>", "R&D \"costs\"", "咖啡 ☕", "bell\a", "]]>", "x" * 500, "two\nlines"]
cells = ["", "0", "-0.0", "1", "1.00", "-2.5", "1e2", "99.9", "9007199254740992", "9007199254740993"]
for _ in range(100):
    row_count = rng.choice([2, 3, 9, 61, 62, 500, 3000])
    columns = [["1"] + rng.choices(cells, k=row_count - 1) for _ in range(2)]
    changes = list(zip(*map(steps, columns)))
    pair = rng.sample(names, 2)
    picture = draw(pair, columns)
    check_table(picture, pair, columns, changes)
    check_ending(picture, changes)
    if len(changes) <= 60:
        assert [drawn_steps(scene) for scene in with_class(picture, "scene")] == changes
    else:
        check_stretches(picture, changes)

# A million rows.
columns = [rng.choices(range(9), k=1_000_000) for _ in range(2)]
changes = list(zip(*map(steps, columns)))
picture = draw(["a", "b"], columns)
check_table(picture, ["a", "b"], columns, changes)
check_ending(picture, changes)
check_stretches(picture, changes)

# A thousand columns, of which two are twins.
columns = [rng.choices(range(99), k=500) for _ in range(1000)]
columns[871] = [3 * value + 1 for value in columns[204]]
picture = draw([f"c{at}" for at in range(1000)], columns)
assert picture.find(SVG + "desc").text.startswith("c204 and c871 moved together")
