# Notes

## Open questions
- Should a file that's given with `<`, but partly read first, replace an old table? An example is
  `{ read title; sorry --table t.csv; } < data.csv`. For now it counts as piped, and is refused. To tell
  it from a pipe, and from the table itself, the program would need leave to look at /dev/stdin.

## Rules that must always hold
1. Every step matches my data: up to one wall for a rise, down to the other for a fall, standing
   still for an unchanged value, and a gap for a missing one.
2. They bump when both dodge the same way, stride free when they dodge opposite ways, and do neither
   at any other time.
3. The final colors say how often they moved together: untouched for never, the same purple for
   always, and in proportion between.
4. No other pair that may be picked moves more alike than the one that is, and if I choose the pair,
   I get that pair.
5. Bunching a long file loses no change and counts none twice.
6. Whatever is in my file, I get a picture that opens or a message that says what's wrong, and my
   file is never overwritten, whatever its header starts with.
7. With `--decimal`, a cell's value depends only on that mark and its own text.
8. If I name no column, a lone ordinary column of numbers is always drawn.
9. With `--by`, every dated row in range counts exactly once, in the period that holds its date, and
   the order of the rows makes no difference to the picture.
10. With `--by`, every step matches the exact sums or means of its two periods, and is a gap if
    either has no number.
11. The table has every change exactly once, in order, however the picture is bunched, and its
    encounters add up to the picture's counts.
12. Asking for a table changes neither the picture nor the summary.
13. Saving replaces nothing but an empty file, a picture with a picture, or a table with a table.
    Piped data never replaces a table.
14. A row whose date is followed only by words never counts in a period.
15. Every arrow leads from the earlier row or value to the later.

## Other rules
- The first row is always the header, and every later row is data. Without `--by`, they stay in the
  file's order, so a file that has its newest row first is drawn backward in time, and a row of
  totals counts as a row.
- The separator is the one that leaves the most digits in cells that are numbers, going by the first
  64 KB. In a tie, the shape of the first rows decides. With `--by`, all the rows count, and a tie
  goes to the first of comma, semicolon, tab and bar that splits the header into the most names.
  `--decimal` plays no part in it.
- Blank lines are skipped, even if they have spaces, but a line of separators is a row of missing
  values.
- A short row's last cells are missing. The first row with an extra cell that isn't empty is refused.
  Failing that, between commas, the data rows that are at least as long as the header must all be
  one length, not counting rows with nothing in them. If they aren't, the first of the longest is
  refused.
- In a column's name, any run of spaces or line breaks counts as one space, in the file and in an
  option.
- An empty cell is missing, as are NA, N/A, #N/A, NaN, null, none, missing, ?, a dash alone and up to
  three dots. Any other cell that isn't a number is missing too, with a warning if its column is
  drawn.
- A step never reaches across a missing value. The change into it and the change out of it are both
  gaps.
- A column holds numbers if it has more numbers than other words.
- Numbers are compared exactly, so 1.0 equals 1.00. Currency and percent signs are ignored, but a
  cell with a cent sign or with letters, as in R$ 5 or 5 kr, isn't a number.
- One dash with one currency sign, before or after it and with or without spaces, is zero. Any dash
  or minus sign will do, and so will a cent sign, but not a percent sign.
- Without `--decimal`, a column uses a decimal comma if that reads more of its cells than a point
  does. In a tie it follows the other columns of numbers if they agree, not counting one with leading
  zeros such as 01.2026. Failing that, it uses a comma only in a file that's separated by semicolons.
- A drawn column whose mark was guessed gets a warning, which names `--decimal`, if the other mark
  would change one of its steps, and the separator or another column suggests that mark.
- Columns named date, datetime, timestamp, time, period, year, quarter, month, week, day, hour, id,
  index, row or #, and a first column with no name, are picked only if there aren't enough others.
  The user can choose them, unless one holds the dates for `--by`. Any other column of numbers is an
  ordinary one.
- A lone ordinary column's partner is the date or id that moves most alike, and the two are in the
  file's order. With no other column of numbers at all, the file is refused.
- The pair that moves most alike has the most bumps minus passes, but a pair that bumps at all beats
  one that never does.
- Between pairs with the same score, the one with fewer sidesteps wins, and then the leftmost. A pair
  that's never seen together comes last.
- Rows are labeled by the first three of those date and time columns, or else the first column of
  words, or else an id, or else the row number that a spreadsheet would show.
- How often they moved together is out of the changes where neither has a gap. Standing still, even
  together, counts as a change but adds no color.
- Anything but a bump ends a streak. Noses flatten from 2 bumps in a row, and marbling starts at 3.
  Both stay to the end.
- Stretches are all one size, apart from the last. Up to 40 changes, a stretch's strip has a bead for
  every step. Beyond that it's a bar of proportions.
- A stretch acts out one real change, the last of its commonest kind, and never its net change. Its
  caption counts all its changes, and its figures wear all the marks up to its end.
- Names, labels and values that don't fit are set smaller, and then cut short with "…". A number
  that would then read as another is written with an exponent, as in 2.14332…e13.
- If a caption's two names, or the row labels on either side of an arrow, differ but would both be
  cut before they do, they lose their start instead, as in "…north" and "…south". They keep the word
  that they first differ in, or if that's too long, up to three characters before the difference.
- The title and the name tags tell two long names apart in the same way.
- If any caption has a label with a time of day, as in 14:30 or T1430, and would have to be set
  smaller, every caption gives each label a line of its own. One that still doesn't fit is cut short
  before it gets tiny.
- Where two labels or two values share a line, the earlier is on the left, whatever script or
  direction marks they hold. Each reads in its own direction, which is that of its first letter or
  direction mark that wasn't cut.
- The message for an unknown column lists the first twenty columns.
- It refuses to save or print to the data's file, under any name. Nothing can stop the shell's `>`
  from emptying the data, or its `>>` from adding to a file that's behind a pipe.
- /dev/stdout, /dev/stderr, /dev/fd/1 and /dev/fd/2 are added to, so they count as devices even if the
  shell aims them at a file. With piped data, that file is judged as if it had been named.
- A picture is a file that starts with `<svg ` and ends with `>`, unless its first line has a comma,
  semicolon, tab or bar and more lines follow, since that could be a header and its rows.
- The same file and options always give the same picture.

### With `--by`
- Periods take the place of rows for steps, the pair, the blend, bunching and the warning of a
  doubtful mark. Which columns hold numbers, their decimal marks and the warning of cells that aren't
  numbers come from the whole file, even from rows that are left out.
- A mark is doubtful if `--decimal` with the other one would give a different step between two
  periods, and neither step is a gap.
- A date's month and day have one or two digits, and its two marks needn't be the same.
- A comma and a space end a date, as a space does, in `--from` and `--to` too. A cell loses its
  surrounding spaces first, so one that ends with its comma isn't a date.
- A cell is written as a date if it has a date's form, even if there's no such day. So 2025-26 and
  0000-00-00 are impossible dates, and not rows without one.
- The first row whose date is impossible, or needs `--dates`, is refused, whatever the range.
  `--dates` has no effect on a year-first date.
- `--from` and `--to` are written as a cell's year-first date is, so a time after one is ignored. Rows
  outside them get no warning.
- A `--date` that names no column exits 1, as `--column` does.
- `--skip-empty` leaves out only periods without rows, and the limit of 100,000 counts the periods
  that are left. One whose rows have no number is still a gap.
- A number that's too extreme to add is refused in any column of numbers, drawn or not, but only in a
  row that's kept.
- A caption's value has its column's decimal mark, and no currency sign, marks between thousands or
  zeros at the end of its fraction. A mean is rounded to six digits, or to two decimal places if
  that's more, with a half going away from zero. So two means can read the same beside a rise or a
  fall.

### With `--table`
- Its names are those of the summary, so they're single-spaced, and a column with none is "Column 2".
- A line break, for quoting, is a line feed or a carriage return. One inside a cell is kept as it is.
- A file is a table if it has a table's header, for any pair, and each later line has seven cells and
  ends with an encounter.
- It exits 2 if the table and the picture would go to the same place under any names, unless one is
  named as /dev/null. Nothing is written then, except that a link to a file that doesn't exist yet is
  only found out once the picture is saved.
- The picture is saved before the table, but printed after it, and a failure stops the run. So a
  table that can't be saved leaves a saved picture, but no printed one and no summary.
