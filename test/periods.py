#!/usr/bin/env python3
# Runs the built program with --by on random and on very large files, and compares each picture
# and table with the rules in README.md and NOTES.md, worked out here with Python's calendar and in
# exact fractions.
import csv
import itertools
import os
import random
import subprocess
import xml.etree.ElementTree as xml
from datetime import date, timedelta
from fractions import Fraction

SVG = "{http://www.w3.org/2000/svg}"
NAMES = ["Tea", "Rent", "Soup"]
LABELS = {
    "day": lambda day: day.isoformat(),
    "week": lambda day: "%04d-W%02d" % day.isocalendar()[:2],
    "month": lambda day: day.isoformat()[:7],
    "quarter": lambda day: "%04d-Q%d" % (day.year, (day.month + 2) // 3),
    "year": lambda day: day.isoformat()[:4],
}


def run(lines, *options):
    with open("in.csv", "w") as data:
        data.write("\n".join(["When," + ",".join(NAMES), *lines]))
    command = [os.environ["PROGRAM"], "in.csv", "--table", "changes.csv", *options]
    return subprocess.run(command, text=True, capture_output=True, timeout=50)


def days_between(first, last):
    return (first + timedelta(days) for days in range((last - first).days + 1))


# Each period's label and rows, found by walking from the first day to the last.
def gather(rows, unit, skip_empty):
    days = [day for day, _ in rows]
    periods = {LABELS[unit](day): [] for day in days_between(min(days), max(days))} if days else {}
    for day, cells in rows:
        periods[LABELS[unit](day)].append(cells)
    return {label: found for label, found in periods.items() if found or not skip_empty}


def combined(rows, column, how):
    numbers = [Fraction(cells[column]) for cells in rows if cells[column] not in ("", "NA")]
    return sum(numbers) / (len(numbers) if how == "mean" else 1) if numbers else None


def steps(values):
    return ["?" if a is None or b is None else "=▲▼"[(b > a) - (b < a)] for a, b in zip(values, values[1:])]


def counts(first, second):
    seen = [a + b for a, b in zip(first, second) if "?" not in a + b]
    bumps, passes = seen.count("▲▲") + seen.count("▼▼"), seen.count("▲▼") + seen.count("▼▲")
    return bumps, passes, sum(both.count("=") == 1 for both in seen), len(seen)


def merit(first, second):
    bumps, passes, sidesteps, seen = counts(first, second)
    return bumps > 0, seen > 0, bumps - passes, -sidesteps


def check_value(shown, value, how):
    if value is None:
        assert shown == "missing"
    elif how == "sum" and "…" not in shown:
        assert Fraction(shown) == value, (shown, value)
    else:
        assert abs(Fraction(shown.replace("…", "")) - value) <= abs(value) / 100_000, (shown, value)


def check_table(labels, names, values, moves, how):
    with open("changes.csv", newline="") as table:
        header, *lines = csv.reader(table)
    assert header[2:6] == [f"{name} {when}" for name in names for when in ["before", "after"]]
    assert [tuple(line[:2]) for line in lines] == list(zip(labels, labels[1:]))
    kinds = {"▲▲": "bump", "▼▼": "bump", "▲▼": "pass", "▼▲": "pass", "==": "standoff"}
    for at, line in enumerate(lines):
        both = moves[0][at] + moves[1][at]
        assert line[6:] == ["gap" if "?" in both else kinds.get(both, "sidestep")]
        for cell, value in zip(line[2:6], values[0][at:at + 2] + values[1][at:at + 2]):
            assert (cell == "") == (value is None) and "…" not in cell
            check_value(cell or "missing", value, how)


def check(result, periods, unit, how):
    assert result.returncode == 0, result.stderr
    values = [[combined(rows, column, how) for rows in periods.values()] for column in range(3)]
    moves = [steps(column) for column in values]
    pair = max(itertools.combinations(range(3), 2), key=lambda pair: merit(moves[pair[0]], moves[pair[1]]))
    bumps, _, _, seen = counts(moves[pair[0]], moves[pair[1]])
    outcome = f"moved together in {bumps:,} of {seen:,} change" if seen else "were never seen"
    verb = "Summed" if how == "sum" else "Averaged"
    summary = result.stderr.splitlines()[-1]
    assert summary.startswith(f"{verb} by {unit}, {NAMES[pair[0]]} and {NAMES[pair[1]]} {outcome}"), summary
    check_table(list(periods), *([whole[at] for at in pair] for whole in [NAMES, values, moves]), how)

    picture = xml.fromstring(result.stdout)
    assert picture.find(SVG + "desc").text == summary
    scenes = [part for part in picture.iter() if part.get("class", "").startswith("scene ")]
    labels, size = list(periods), -(-(len(periods) - 1) // 60)
    assert len(scenes) == -(-(len(periods) - 1) // size)
    for at, scene in enumerate(scenes):
        texts = [text.text for text in scene.iter(SVG + "text")]
        assert f"{labels[at * size]} → {labels[min((at + 1) * size, len(labels) - 1)]}" in texts
        change = labels.index(texts[-7].split()[1]) if size > 1 else at
        for column, (name, move, span) in zip(pair, [texts[-6:-3], texts[-3:]]):
            assert (name, move) == (NAMES[column], moves[column][change])
            for shown, value in zip(span.split(" → "), values[column][change:]):
                check_value(shown, value, how)


def written(day, order):
    mark = rng.choice("-/.")
    year_last = (day.day, day.month, day.year) if order == "dmy" else (day.month, day.day, day.year)
    forms = [day.isoformat().replace("-", mark), mark.join(map(str, year_last))]
    if day.day == 1:
        forms.append(day.isoformat()[:7])
    return '"%s"' % (rng.choice(forms) + rng.choice(["", " 00:10", ", 9:00:00 AM", "T23:30:00-08:00"]))


rng = random.Random(1)
cells = ["", "NA", "0", "0.1", "0.2", "0.3", "-0.3", "0.15", "1", "1e2", "9007199254740993", "1e-30"]
drawn = 0
for _ in range(300):
    unit, how, order = rng.choice(list(LABELS)), rng.choice(["sum", "mean"]), rng.choice(["dmy", "mdy"])
    start = date(rng.choice([1899, 1969, 1999, 2020, 2026]), 12, 20)
    days = list(days_between(start, start + timedelta(rng.choice([20, 120, 900, 3000]))))
    rows = [(rng.choice(days), rng.choices(cells, k=3)) for _ in range(rng.choice([4, 12, 60, 400]))]
    options = ["--by", unit, "--combine", how, "--dates", order]
    lines = [",".join([written(day, order), *row]) for day, row in rows] + ["Total,9,9,9", ",5,5,5"]

    first, last = sorted(rng.choice(rows)[0] for _ in range(2))
    if rng.random() < 0.3:
        options += ["--from", first.isoformat()]
        rows = [row for row in rows if row[0] >= first]
    if rng.random() < 0.3:
        options += ["--to", last.isoformat()]
        rows = [row for row in rows if row[0] <= last]
    skip_empty = rng.random() < 0.5
    options += ["--skip-empty"] * skip_empty

    periods = gather(rows, unit, skip_empty)
    result = run(lines, *options)
    assert result.stderr.startswith(f"warning: 2 rows have no date, starting with row {len(lines)}\n")
    if len(periods) < 2:
        assert (result.returncode, result.stdout) == (1, "")
        continue
    check(result, periods, unit, how)
    rng.shuffle(lines)
    assert run(lines, *options).stdout == result.stdout
    drawn += 1
assert drawn > 200

# The most periods, newest first, and then one more.
days = list(days_between(date(2000, 1, 1), date(2273, 10, 15)))
rows = [(day, rng.choices(cells, k=3)) for day in reversed(days * 2)]
lines = [",".join([day.isoformat(), *row]) for day, row in rows]
periods = gather(rows, "day", False)
assert len(periods) == 100_000
check(run(lines, "--by", "day", "--combine", "mean"), periods, "day", "mean")
for options in [[], ["--skip-empty"]]:
    result = run(lines + ["2273-10-16,1,1,1"], "--by", "day", *options)
    assert result.returncode == 1 and "100,001 days" in result.stderr
