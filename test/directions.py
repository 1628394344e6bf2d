#!/usr/bin/env python3
# Opens the built program's pictures in Chromium, and measures where their captions' letters land.
import html
import json
import os
import pathlib
import shutil
import subprocess
import sys

JANUARY, FEBRUARY, RIAL = "ינואר", "פברואר", "\ufdfc"

# For each picture, this finds the lines that have an arrow. A line is its visible characters, in the
# order that they're written, each with how far across the page it lands.
MEASURE = r"""
function places(element) {
  return [...element.textContent.matchAll(/[^\p{C}\p{Z}]/gu)].map(found => {
    const range = new Range();
    range.setStart(element.firstChild, found.index);
    range.setEnd(element.firstChild, found.index + found[0].length);
    const box = range.getBoundingClientRect();
    return [found[0], (box.left + box.right) / 2];
  });
}

document.body.textContent = JSON.stringify(pictures.map(svg => {
  document.body.replaceChildren(new DOMParser().parseFromString(svg, "image/svg+xml").documentElement);
  return [...document.querySelectorAll("text")].filter(text => text.textContent.includes("→")).map(places);
}));
"""

browser = shutil.which("chromium")
if not browser:
    pathlib.Path(os.environ["SKIP_FILE"]).write_text("it needs Chromium")
    sys.exit()


def draw(rows, *options):
    text = "Month,Coffee,Rent\n" + "".join('"%s","%s","%s"\n' % row for row in rows)
    command = [os.environ["PROGRAM"], *options]
    return subprocess.run(command, input=text.encode(), capture_output=True, check=True).stdout.decode()


def measure(pictures):
    page = pathlib.Path("page.html").resolve()
    page.write_text(f"<meta charset=utf-8><body><script>pictures = {json.dumps(pictures)};{MEASURE}</script>", "utf-8")
    command = [browser, "--headless", "--no-sandbox", "--user-data-dir=profile", "--dump-dom", page.as_uri()]
    dump = subprocess.run(command, capture_output=True, check=True, timeout=120).stdout.decode()
    return json.loads(html.unescape(dump.partition("<body>")[2].partition("</body>")[0]))


def from_left(line):
    return "".join(character for character, _ in sorted(line, key=lambda place: place[1]))


[lines] = measure([draw([(JANUARY, 1, RIAL + "100"), (FEBRUARY, 2, RIAL + "200")])])
seen = [from_left(line) for line in lines]
assert seen == [f"{JANUARY[::-1]}→{FEBRUARY[::-1]}", "1→2", f"100{RIAL}→200{RIAL}"], seen
