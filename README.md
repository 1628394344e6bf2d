# Sorry, After You

Give it a CSV file, and it finds the two columns that move most alike and traps them in a corridor
as clay strangers trying to pass. The result is an SVG picture.

## Drawing a picture

Build the program, and give it a file:

    stet build -o tmp/sorry
    tmp/sorry examples/budget.csv -o tmp/budget.svg

Open tmp/budget.svg in a browser. The program also sums it up on standard error:

    Coffee and Rent moved together in 14 of 18 changes (78%), not counting 2 gaps.

The picture has a scene for each change from one row to the next. A stranger steps to the top wall
when its number rises, and to the bottom wall when it falls. An unchanged number stands still, and a
missing one leaves a gap in the floor, both on the way in and on the way out. If the two go the same
way they bump, swap a smear of color and apologize. If they go opposite ways they stride free. They
start red and blue, and end the same purple if they bumped at every change that had no gap.

A file with more changes than scenes is bunched into stretches of one size, apart from the last. Each
is labeled with its first and last row, and counts all its changes in a strip. Its figures act out the
last change of its commonest kind, and wear the marks of all the bumps up to its end.

You can choose the columns and the number of scenes yourself:

    tmp/sorry examples/budget.csv -c Sleep -c Coffee > tmp/a.svg  # You pick the pair.
    tmp/sorry examples/budget.csv -c Savings > tmp/b.svg          # It finds a match for Savings.
    tmp/sorry --scenes 4 < examples/budget.csv > tmp/c.svg        # It draws four stretches.

| Option | What it does |
|-|-|
| `-o`, `--out SVG` | Saves the picture, which is otherwise printed. |
| `-c`, `--column NAME` | Chooses a column, by its name or its number from 1. Give it once or twice. |
| `--label NAME` | Chooses the column that names the rows. |
| `--scenes N` | Draws at most N pairs of figures, 60 by default. |
| `--decimal point`, `--decimal comma` | Reads every column with that decimal mark, which is otherwise guessed. A cell that doesn't fit it is missing, with a warning. |
| `--by PERIOD` | Gathers the rows by `day`, `week`, `month`, `quarter` or `year`. |
| `--table CSV` | Saves a table of every change as well, or with `-` prints it. |

The file has to be UTF-8, with a header as its first row and at least two columns of numbers. Commas,
semicolons, tabs or bars can separate its cells. Numbers can be written as `1200`, `$1,200.50`, `12%`,
`(45)`, `1e6` or `1.200,5`, and are compared exactly. An accountant's `$ -` or `- €` is zero, but a dash
alone is missing. NOTES.md has the finer rules.

The program exits with 1 if the data can't be drawn as asked, and with 2 for a bad option or a file
that can't be read or written.

## Following the calendar

Rows are normally drawn in the file's order. With `--by`, they're gathered into calendar periods,
oldest first, and each step goes from one period to the next:

    tmp/sorry examples/shop.csv --by month -o tmp/shop.svg

The summary then says how the rows were combined:

    Summed by month, Coffee and Cake moved together in 2 of 3 changes (67%).

These options need `--by`, and `--label` can't be used with it.

| Option | What it does |
|-|-|
| `--date NAME` | Chooses the column of dates, by name or number. Otherwise it's the leftmost where over half the cells that aren't missing are dates. It's never drawn. |
| `--dates dmy`, `--dates mdy` | Says whether 9/3/2026 is in March or September. A date whose year is last is refused without it. |
| `--combine sum`, `--combine mean` | Combines a column's numbers in each period, skipping missing cells. The default is `sum`. |
| `--from DATE`, `--to DATE` | Keeps only the rows in that range, ends included. Each is a full date with its year first. |
| `--skip-empty` | Leaves out the periods that have no rows, so that Friday leads to Monday. Otherwise they're gaps. |

A date is written as `2026-03-09` or `9/3/2026`, with `-`, `/` or `.` between its parts, or as
`2026-03` for that month's first day. It ends at a space, a `T`, or a comma and a space, as in
`3/9/2026, 10:00:00 AM`. The rest is ignored, time zones included, but it has to have a digit from 0
to 9, so `2026-01-05 Total` isn't a date. A row without a date is left out with a warning, and an
impossible date is refused.

Periods are labeled 2026-03-09, 2026-W11 (ISO weeks, from Monday), 2026-03, 2026-Q1 or 2026. They run
from the earliest row that's kept to the latest. One with no number is missing, and never zero. Sums
and means are compared exactly, so 0.1 plus 0.2 against 0.3 stands still. A mean is only rounded where
it's shown.

## Getting the numbers behind the picture

`--table` saves a line for each change, gaps included, however the picture is bunched. With `-` it
prints them instead, and the picture then needs `--out`:

    tmp/sorry examples/shop.csv --by month -o tmp/shop.svg --table -

That prints this table:

    From,To,Coffee before,Coffee after,Cake before,Cake after,Encounter
    2026-01,2026-02,37.5,44.5,18,24,bump
    2026-02,2026-03,44.5,31.5,24,15,bump
    2026-03,2026-04,31.5,42,15,12,pass

From and To are the labels of the two rows or periods. A value is your file's cell without its
surrounding spaces, even if it isn't a number. With `--by`, it's the sum or mean as captions write it,
or empty if there's none. Nothing is cut short. Encounter is `bump`, `pass`, `sidestep` (only one
moves), `standoff` (neither does) or `gap`. The table is UTF-8 with commas and line feeds, and a cell
is quoted just when it holds a comma, a quote or a line break.

## Keeping your files safe

`--out` replaces only an empty file or a picture, and `--table` only an empty file or a table. The
program exits with 2 and writes nothing if any other file is in the way, if an output would go to the
data's own file, or if both would go to the same place. Nothing is written if the data is refused,
either. Devices and pipes, such as /dev/null, can be written to.

Piped data never replaces a table, since it could have come from that one. Use `--table -` or another
name, or else name the data's file or give it with `<`. Data that's given with `<<<`, `<<` or `<>`, or
was partly read before the command started, counts as piped.

## Limits

- **The decimal mark is a guess,** unless you give `--decimal`. One typo such as `3,5`, even in another
  column, can turn `1,200` into 1.2. You get a warning if the guess decides a step and the file points
  both ways. If it doesn't, you get none: between semicolons, 950 to `1,200` is drawn as a fall, and so
  is 950 to `1.200` between any other separators.
- **Between commas, `1,200` needs quotes,** or it's two cells. The file is refused if that pushes a
  value past the header's last column, or makes the row longer than another whole row. It's read as 1
  and 200, with no warning, if every whole row is split equally often and only empty cells are pushed
  out, or if a short row is split to no more than the usual length.
- **The separator is a guess.** Inch marks, as in `Pizza 12"`, count as letters for it, unless some
  quote in the file starts a line or follows one of the four separators, with or without spaces
  between. Then, without `--by`, the guess only goes by the rows before the first stray quote. So an
  early inch mark can get the file refused, or split at its decimal commas with no warning. To avoid
  that, quote that cell too, as in `"Pizza 12"""`.
- **An id is only known by a few exact names,** such as "id" and "index". A name such as "Order ID"
  isn't one of them, so that column can be picked. Choose the pair with `-c` if it is.
- **Without `--by`, every row counts, in the file's order.** So a file that has its newest row first is
  drawn backward in time, and a row of totals makes a step.
- **A partly covered period's sum comes out short.** If your rows stop on the 10th, that month will
  probably be drawn as a fall in both columns, and count as a bump. The same goes for a period that
  `--from` or `--to` cuts, or that has missing cells. Choose a range of whole periods, or use
  `--combine mean`.
- **A subtotal is only known by having no digit after its date.** So `2026-01-05 Total of 2` is added
  in, and `2026-01-05 Mon` is left out. If half the rows or more are subtotals, choose the column of
  dates with `--date`.
- **`--by` needs from 2 to 100,000 periods,** and numbers of at most 400 digits before their decimal
  mark and 400 after, when they're written out without an exponent or needless zeros. So `9e399` and
  `1e-400` are added, and `1e400` is refused.
- **A name in wide letters can overrun its tag,** as one in Cyrillic capitals may. The width of text is
  an estimate, since your browser chooses the font.
- **The table's cells aren't altered,** so a spreadsheet may run one that starts with `=`.
- **The check on your files can't see everything.** It's made when the data has been read, so it can
  miss a file that appears later. It can't stop the shell's `>` from emptying your file, or `>>` from
  adding to one whose data counts as piped. A shell's copy that keeps a name, as with zsh's `=(…)`,
  can't be told from any other file, so a table that's copied that way can still be replaced.

## What's proved, and what's only tested

`stet prove` checks these for every input, in runs that finish. It doesn't rule out a crash.

- Each step is the exact rise, fall or standstill between two cells' numbers, or two periods' sums or
  means, and is a gap just when either is missing. With `--decimal`, only that mark is used.
- Every dated row in range counts once, in its own period, and periods come oldest first. The column
  of dates is never drawn.
- The two bump just when they dodge the same way, and pass just when they dodge opposite ways.
- The pair is two different columns of numbers, and has any that you chose, in your order. No other
  pair that may be picked moves more alike.
- Each change is counted in exactly one stretch. A stretch acts out the last change of its commonest
  kind, which is a gap only if most of them are.
- The final colors and the percentage are the share of bumps among the changes without a gap, to
  within rounding. The percentage is 0 only for never, and 100 only for always.
- The table is made with one line for each change, in order, and each ends in that change's encounter.
- No file is written but the picture and the table. Each replaces only an empty file or one that's
  taken for its own kind, and never a data file that you named or gave with a plain `<`. Piped data's
  table replaces only an empty file.

Each proof is about one stage of the work. The rest is only tested, by `stet test --scripts`:

- Reading the file is only tested. That covers splitting it, reading numbers and dates, guessing the
  separator and the decimal mark, and deciding which columns hold numbers, dates or ids.
- So is handing your options and the results from one stage to the next, and finding a column by
  anything but its exact name.
- So is all that you see: the drawing, the labels, the sums and means as they're written, the table's
  other cells, the summary, and the warnings and errors. That includes the empty periods between rows.
- So is recognizing a picture, a table or a shell's copy, and keeping the two outputs apart. Tests
  also check that a refusal writes nothing, and that a crash leaves the old table or the new one.

The tests read each picture back and compare it with a plain model of the rows. Scripts run the built
program on random files, a million rows, a thousand columns and 100,000 periods. If Chromium is
installed, one measures right-to-left captions in it. Nothing else checks how a picture looks.
