# Sorry, After You

Give it a CSV file, and it finds the two columns that move most alike and traps them in a corridor
as clay strangers trying to pass. The result is an SVG picture.

Each stranger steps to the top wall when its number rises, and to the bottom wall when it falls. If
they go the same way they bump, swap a smear of color and apologize. If they go opposite ways they
stride free. An unchanged number stands still, and a missing one leaves a gap in the floor. They
start red and blue, and end the same purple if they moved together every time.

## Running it

    stet build -o tmp/sorry

    tmp/sorry examples/budget.csv -o tmp/budget.svg               # it picks the pair
    tmp/sorry examples/budget.csv -c Sleep -c Coffee > tmp/a.svg  # you pick the pair
    tmp/sorry examples/budget.csv -c Savings > tmp/b.svg          # it finds a match for Savings
    tmp/sorry --scenes 4 < examples/budget.csv > tmp/c.svg        # bunched into four stretches

Open the picture in a browser. The result also goes to standard error:

    Coffee and Rent moved together in 14 of 18 changes (78%), not counting 2 gaps.

| Option | What it does |
|-|-|
| `-o`, `--out SVG` | Saves the picture, which is otherwise printed. |
| `-c`, `--column NAME` | Chooses a column, by its name or its number from 1. Give it once or twice. |
| `--label NAME` | Chooses the column that names the rows. |
| `--scenes N` | Draws at most N pairs of figures, 60 by default. |

The file is UTF-8 with a header row, separated by commas, semicolons, tabs or bars. Numbers can be
written as `1200`, `$1,200.50`, `12%`, `(45)`, `1e6` or `1.200,5`.

A file with more changes than scenes is bunched into stretches. Each is labeled with its first and
last row, counts all its changes in a strip, and has one pair of figures acting out a typical one.

It exits with 1 if the data can't be drawn as asked, and with 2 for a bad option or a file that can't
be read or written.

## What's proved

- A step is a gap just when one of its two values is missing, and is otherwise a rise, a fall or
  standing still as those values compare. Reading and comparing the numbers is only tested.
- They bump just when both dodge the same way, and pass just when they dodge opposite ways.
- The final blend is worked out from every bump in the file, out of every change without a gap,
  however the file is bunched. The colors are in that proportion, to within rounding: untouched for
  never, and identical for always. It says 0% only for never, and 100% only for always.
- No pair that was considered scores higher than the one that's picked. The score itself, listing the
  pairs and finding the columns that you name are only tested.
- Each change is in exactly one stretch, and a file that fits isn't bunched. The change that's picked
  to stand for a stretch is of its commonest kind, except that it's a gap only if most of them are.

## What's only tested

All of the drawing. Tests read the SVG back, and compare where the figures stand, their colors and
the captions' counts with the data, on random files, on a million rows and with hostile column names.
Reading CSV, the error messages and never overwriting the input are tested too.
