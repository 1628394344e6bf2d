# Sorry, After You

Give it a CSV file, and it finds the two columns that move most alike and traps them in a corridor
as clay strangers trying to pass. The result is an SVG picture.

Each stranger steps to the top wall when its number rises, and to the bottom wall when it falls. If
they go the same way they bump, swap a smear of color and apologize. If they go opposite ways they
stride free. An unchanged number stands still, and a missing one leaves a gap in the floor. They
start red and blue, and end the same purple if they moved together every time.

## Running it

    stet build -o tmp/sorry

    tmp/sorry examples/budget.csv -o tmp/budget.svg               # it picks the pair
    tmp/sorry examples/budget.csv -c Sleep -c Coffee > tmp/a.svg  # you pick the pair
    tmp/sorry examples/budget.csv -c Savings > tmp/b.svg          # it finds a match for Savings
    tmp/sorry --scenes 4 < examples/budget.csv > tmp/c.svg        # bunched into four stretches
    tmp/sorry shop.csv --by month > tmp/d.svg                     # your daily rows, month by month
    tmp/sorry examples/budget.csv -o tmp/e.svg --table tmp/e.csv  # the numbers behind it too

Open the picture in a browser. The result also goes to standard error:

    Coffee and Rent moved together in 14 of 18 changes (78%), not counting 2 gaps.

| Option | What it does |
|-|-|
| `-o`, `--out SVG` | Saves the picture, which is otherwise printed. |
| `--table CSV` | Saves a table of every change as well, or with `-` prints it. See below. |
| `-c`, `--column NAME` | Chooses a column, by its name or its number from 1. Give it once or twice. |
| `--label NAME` | Chooses the column that names the rows. |
| `--decimal point`, `--decimal comma` | Reads every column with that decimal mark alone. A cell that doesn't fit it is missing, with a warning. |
| `--scenes N` | Draws at most N pairs of figures, 60 by default. |
| `--by PERIOD` | Gathers the rows by `day`, `week`, `month`, `quarter` or `year`. See below. |

The file is UTF-8 with a header row, separated by commas, semicolons, tabs or bars. Numbers can be
written as `1200`, `$1,200.50`, `12%`, `(45)`, `1e6` or `1.200,5`. An accountant's `$ -` or `- €` is
zero, but a dash alone is missing.

The separator is a guess. Inch marks, as in `Pizza 12"`, count as letters for it, so long as no quote
in the file could open a quoted cell. One could if it starts a line or follows any of the four
separators, with or without spaces between. In such a file, without `--by`, the guess only goes by the
rows before the first stray quote. So an early inch mark can still get it refused, or split at its
decimal commas with no warning. To avoid that, quote that cell too, as in `"Pizza 12"""`.

A value such as `1,200` can be read two ways. Without `--decimal` the mark is a guess, with a warning
if it decides a step and the file points both ways. The guess can be wrong. One typo such as `3,5`,
even in another column, can turn `1,200` into 1.2. And if nothing in the file points the other way
there's no warning: between semicolons, 950 to `1,200` is drawn as a fall, and so is 950 to `1.200`
between any other separators.

Between commas, `1,200` needs quotes, or it's two cells. The file is refused if that pushes a value
past the header's last column, or makes the row longer than another whole row. Two cases can't be
caught, and are read as 1 and 200 with no warning: when every whole row is split equally often and
only empty cells are pushed out, and when a short row is split to no more than the usual length.

A file with more changes than scenes is bunched into stretches. Each is labeled with its first and
last row, counts all its changes in a strip, and has one pair of figures acting out a typical one.

`--out` replaces only an empty file or a picture, and `--table` only an empty file or a table, as
NOTES.md defines those. If any other file is in the way, or the data's own, it exits 2 and writes
nothing. Devices and pipes, such as /dev/null, can be written to.

It exits with 1 if the data can't be drawn as asked, and with 2 for a bad option or a file that can't
be read or written.

## Following the calendar

Without `--by`, rows are drawn in the file's order. With it, they're gathered into calendar periods,
oldest first, whatever their order, and each step goes from one period to the next:

    Summed by month, Coffee and Rent moved together in 3 of 3 changes (100%).

These options need `--by`, and `--label` can't be used with it.

| Option | What it does |
|-|-|
| `--date NAME` | Chooses the column of dates, by name or number. Otherwise it's the leftmost where over half the cells that aren't missing are dates. It's never drawn. |
| `--dates dmy`, `--dates mdy` | Says whether 9/3/2026 is in March or September. A date whose year is last is refused without it. |
| `--combine sum`, `--combine mean` | Combines a column's numbers in each period, skipping missing cells. The default is `sum`. |
| `--from DATE`, `--to DATE` | Keeps only the rows in that range, ends included. Each is a full date with its year first. |
| `--skip-empty` | Leaves out the periods that have no rows, so that Friday leads to Monday. Otherwise they're gaps. |

A date is written as `2026-03-09` or `9/3/2026`, with `-`, `/` or `.` between its parts, or as
`2026-03` for that month's first day. It ends at a space, a `T`, or a comma and a space, as in
`3/9/2026, 10:00:00 AM`, and the rest is ignored, time zones included. An impossible date is refused.
A row without a date, such as a total, is left out with a warning.

Whatever follows a date has to have a digit from 0 to 9 in it, as a time does, so a subtotal labeled
`2026-01-05 Total` has no date. The same goes for finding the column of dates, and for `--from` and
`--to`. This rule has limits: `2026-01-05 Mon` isn't a date either, and `2026-01-05 Total of 2` is one,
so that row is added in. If half the rows or more are subtotals, choose the column with `--date`.

Periods are labeled 2026-03-09, 2026-W11 (ISO weeks, from Monday), 2026-03, 2026-Q1 or 2026. They run
from the earliest row that's kept to the latest, and there have to be from 2 to 100,000 of them. One
with no number is missing, and never zero.

**A partly covered period's sum comes out short.** If your rows stop on the 10th, that month will
probably be drawn as a fall in both columns, and count as a bump. The same goes for a period that
`--from` or `--to` cuts, or that has missing cells. Choose a range of whole periods, or use
`--combine mean`.

Sums and means are compared exactly, so 0.1 plus 0.2 against 0.3 stands still. Only captions round a
mean. For that, a number can have **at most 400 digits before its decimal mark and 400 after**, when
it's written out without an exponent or needless zeros. So `9e399` and `1e-400` are added, and `1e400`
is refused.

## The numbers behind the picture

`--table changes.csv` saves a line for each change, gaps included, however the picture is bunched:

    From,To,Coffee before,Coffee after,Rent before,Rent after,Encounter
    Jan,Feb,3,4,$950,"$1,200",bump
    Feb,Mar,4,,"$1,200",$990,gap

From and To are the labels of the two rows or periods. A value is your file's cell without its
surrounding spaces, even if it isn't a number. With `--by`, it's the sum or mean as captions write it,
or empty if there's none. Nothing is cut short. Encounter is `bump`, `pass`, `sidestep`, `standoff` or
`gap`. The table is UTF-8 with commas and line feeds, and a cell is quoted just when it holds a comma,
a quote or a line break. Cells aren't altered, so a spreadsheet may run one that starts with `=`.

`--table -` prints the table, and needs `--out` for the picture. If the data is refused, no table is
written. It exits 2 if the table would go to the same place as the picture.

If you name the data's file, or give it with `<`, a new table replaces the old one. **Piped data never
replaces a table,** since it could have come from that one. It exits 2, so use `--table -` or another
name. Data that's given with `<<<`, `<<` or `<>`, or was partly read before the command started, counts
as piped.

## What's proved

The proofs cover every input, but only for runs that finish: they don't rule out a crash. Each is
about one stage of the work. These parts, which they all rely on, are only tested:

- reading the file: splitting it into cells, reading a cell as a number or a date, and refusing a
  file that's malformed
- handing your options and the chosen pair on from one stage to the next
- showing the results, in the picture and in the summary

Given those, this is proved:

- **Steps.** Without `--by`, a column has one step for each change, from one cell's number to the
  next one's. It's a gap just when either is missing. Otherwise it's a rise, a fall or standing
  still, by an exact comparison with no rounding.
- **The decimal mark.** With `--decimal`, every column is read with that mark, and a step between rows
  depends only on the mark and the text of its two cells. It's only tested that the option leaves the
  separator alone. Guessing the mark without it, and warning of a doubtful guess, are only tested too.
- **Periods.** Every dated row in range is in exactly one period, once, and no other row is in any.
  Two rows share a period just when they share a day, a week from Monday, a month, a quarter or a
  year. Periods come oldest first, and the first and last have rows. With `--skip-empty` they all do.
  They're refused just when there are under 2 or over 100,000. Finding the column of dates, the
  periods' labels, and that every empty period between two rows is there once, are only tested.
- **Sums and means.** With `--by`, each step compares the exact sums or means of its two periods, and
  is a gap just when either has no number. The column of dates is never drawn. The sums and means
  that you read in captions and in the table are only tested. So is that adding refuses only an
  extreme number, and that shuffling the rows leaves the picture the same.
- **Encounters.** They bump just when both dodge the same way, and pass just when they dodge opposite
  ways. It's a standoff just when both stand still, and a gap just when either step is one.
- **The pair.** It's two different columns of numbers. No other pair that may be picked moves more
  alike, as NOTES.md defines that, and a tie goes to the leftmost. Which columns count as numbers,
  and which as dates or ids, is only tested.
  - If you choose no column, the two are in the file's order. If just one column of numbers isn't a
    date or an id, it's one of them.
  - If you choose one, you get it and its best match. If you choose two, you get those, in your order.
  - A name that just one column has always finds that column. Finding it with other spacing, in
    another case or by its number is only tested.
  - Once your names are found, it refuses only if they aren't different columns of numbers, or the
    file doesn't have two columns of numbers.
- **Stretches.** Each change is in exactly one, all but the last are the same size, and a file that
  fits isn't bunched. A stretch's counts are those of its own changes, and together they add up to
  the file's. Its figures act out the last change of its commonest kind, which is a gap only if most
  of them are. The bumps and streaks that mark the figures are those up to that stretch. That
  stretches are no longer than they need to be is only tested.
- **The blend.** It's the share of bumps among all the changes without a gap, however the file is
  bunched. The colors are in that proportion, to within rounding: untouched for never, and identical
  for always. The percentage is 0 only for never, and 100 only for always.
- **The table.** It's made with one line for each change, in order, ending in that change's encounter,
  and those add up to the stretches' counts. Its header, labels, values and quoting are only tested.
  So is that every line reaches the file, and that asking for a table leaves the picture and the
  summary the same.
- **Your file.** The picture and the table go only to places that were checked first, and no other
  file is written. Keeping the two out of each other's place is only tested.
  - However the data arrives, `--out` replaces only an empty file or one that it takes for a picture,
    which has to start with `<svg `, and `--table` only an empty file or one that it takes for a table.
    The rest of knowing a picture or a table is only tested. So is that a refusal writes nothing, and
    that a file behind /dev/stdout or /dev/stderr is only added to.
  - If you name the data's file, or give it with a plain `< data.csv`, neither is saved or printed to
    that file.
  - If the data is piped, `--table` replaces only an empty file. That a shell's copy counts as piped is
    only tested.

**The check on your files has limits.** It's made when the data has been read, so it can miss a file
that appears later. It can't stop the shell's `>` from emptying your file. Nor does it stop `>>` from
adding to a file that's piped, opened with `<>`, or partly read before the command starts. A shell's
copy is known by having no name, as with bash's `<<<`. One that keeps a name, as with zsh's `=(…)`,
can't be told from any other file, so a table that's copied that way can still be replaced.

## What's only tested

All of the drawing, and so whether the picture shows what was proved above. Tests read the SVG back,
work out where each shape lands and in what color, and compare that with a plain model of the rows:

- the walls' signs, and the order of the scenes along the floor
- where each figure stands, that noses touch only in a bump, and that they get beyond each other only
  in a pass
- each figure's color, smears, marbling and nose
- each caption's rows, values and counts, and a stretch's strip and beads
- that a caption tells apart two names, or two row labels, that begin alike, and that the title and
  the name tags tell the names apart
- that full timestamps get a line each, in a size that can be read
- the line under the title that says how rows were combined
- the title's portraits, and the ending's figures, balls and words

Scripts run the built program on random files, hostile column names, a million rows and a thousand
columns, and read its pictures with a real XML parser. One compares `--by` with Python's calendar and
exact fractions, up to 100,000 periods. They check each run's table too, apart from that of the
thousand columns. The errors and warnings are tested, and so is that a damaged file gives a picture or
a message, and that a crash while saving leaves the old table or the new one.

If Chromium is installed, a script measures captions in it, with Hebrew, Arabic and direction marks:
the earlier label or value is left of the arrow, and each reads as it would alone. No other test
renders a picture, so nothing else checks how it looks.
