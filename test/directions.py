#!/usr/bin/env python3
# Opens the built program's pictures in Chromium, and measures where their captions' letters land.
import html
import json
import os
import pathlib
import random
import shutil
import subprocess
import sys

JANUARY, FEBRUARY, RIAL = "ינואר", "פברואר", "\ufdfc"

# This measures each picture's lines that have an arrow, and each cell as it reads when it's alone. A
# line is its visible characters, in the order that they're written, each with where it lands.
MEASURE = r"""
function places(element) {
  return [...element.textContent.matchAll(/[^\p{C}\p{Z}]/gu)].map(found => {
    const range = new Range();
    range.setStart(element.firstChild, found.index);
    range.setEnd(element.firstChild, found.index + found[0].length);
    const box = range.getBoundingClientRect();
    return [found[0], (box.left + box.right) / 2];
  });
}

function arrows(svg) {
  document.body.replaceChildren(new DOMParser().parseFromString(svg, "image/svg+xml").documentElement);
  return [...document.querySelectorAll("text")].filter(text => text.textContent.includes("→")).map(places);
}

function alone(cell) {
  document.body.innerHTML = "<p style='unicode-bidi: plaintext'>";
  document.body.firstChild.textContent = cell.replace(/[\x85\u2029]/g, " ");
  return places(document.body.firstChild);
}

document.body.textContent = JSON.stringify([pictures.map(arrows), cells.map(alone)]);
"""

browser = shutil.which("chromium")
if not browser:
    pathlib.Path(os.environ["SKIP_FILE"]).write_text("it needs Chromium")
    sys.exit()


def draw(rows, *options):
    text = "Month,Coffee,Rent\n" + "".join('"%s","%s","%s"\n' % row for row in rows)
    command = [os.environ["PROGRAM"], *options]
    return subprocess.run(command, input=text.encode(), capture_output=True, check=True).stdout.decode()


def measure(pictures, cells=()):
    page = pathlib.Path("page.html").resolve()
    script = f"const [pictures, cells] = {json.dumps([pictures, cells])};{MEASURE}"
    page.write_text(f"<meta charset=utf-8><body><script>{script}</script>", "utf-8")
    command = [browser, "--headless", "--no-sandbox", "--user-data-dir=profile", "--dump-dom", page.as_uri()]
    dump = subprocess.run(command, capture_output=True, check=True, timeout=120).stdout.decode()
    return json.loads(html.unescape(dump.partition("<body>")[2].partition("</body>")[0]))


def from_left(line):
    return "".join(character for character, _ in sorted(line, key=lambda place: place[1]))


[lines], _ = measure([draw([(JANUARY, 1, RIAL + "100"), (FEBRUARY, 2, RIAL + "200")])])
seen = [from_left(line) for line in lines]
assert seen == [f"{JANUARY[::-1]}→{FEBRUARY[::-1]}", "1→2", f"100{RIAL}→200{RIAL}"], seen

# Any mix of scripts, direction marks and line breaks. Marks needn't be closed, or ever have been opened.
WORDS = ["xy", "Жб", "12", "אב", "دو", "٣٤", RIAL, "\ufb21", "\ufe8d", "\U00010900", "\U0001e900", "-"]
MARKS = "\u200e\u200f\u061c\u202a\u202b\u202c\u202d\u202e\u2066\u2067\u2068\u2069"
BREAKS = " \t\n\r\x85\u2028\u2029"
rng = random.Random(1)


def cell(size):
    words = ("".join(rng.choices(MARKS, k=rng.choice([0, 0, 1, 2]))) + rng.choice(WORDS) for _ in range(size))
    return rng.choice(["", *BREAKS]).join(words) + rng.choice(["", rng.choice(MARKS)])


# Returns a picture, and the lead, earlier and later text of its lines for labels and for Rent. Rent's
# words come after enough numbers to keep it a column of those.
def example(size, is_bunched):
    first, second, third, before, after = (cell(size) for _ in range(5))
    rows = [(first, 1, 1), ("b", "", 2), ("c", "", 3), (second, 4, before), (third, 5, after)]
    if is_bunched:
        return draw(rows, "--scenes", "1"), {0: ("", first, third), 1: ("shown:", second, third), -1: ("", before, after)}
    return draw(rows), {0: ("", first, "b"), 6: ("", "c", second), 9: ("", second, third), -1: ("", before, after)}


examples = [example(rng.randint(1, 3), at % 2) for at in range(400)]
cells = sorted({text for _, spans in examples for span in spans.values() for text in span[1:]})
pictures, lone = measure([picture for picture, _ in examples], cells)
alone = dict(zip(cells, map(from_left, lone)))
for lines, (_, spans) in zip(pictures, examples):
    for at, (lead, earlier, later) in spans.items():
        assert from_left(lines[at]) == f"{lead}{alone[earlier]}→{alone[later]}", ascii((earlier, later, lines[at]))

# Cutting a long one short may drop a mark's partner, but each still keeps to its own side.
pictures, _ = measure([example(30, at % 2)[0] for at in range(100)])
for at, lines in enumerate(pictures):
    assert len(lines) == (4 if at % 2 else 12)
    for line in lines:
        written = "".join(character for character, _ in line)
        assert sorted(from_left(line).partition("→")[0]) == sorted(written.partition("→")[0]), ascii(line)
