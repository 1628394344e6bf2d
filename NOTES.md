# Notes

## Rules that must always hold
1. Every step matches my data: up to one wall for a rise, down to the other for a fall, standing
   still for an unchanged value, and a gap for a missing one. With `--by`, the values are the exact
   sums or means of two periods, and a period with no number is missing.
2. They bump when both dodge the same way, stride free when they dodge opposite ways, and do neither
   at any other time.
3. The final colors say how often they moved together: untouched for never, the same purple for
   always, and in proportion between.
4. No other pair that may be picked moves more alike than the one that is, and if I choose the pair,
   I get that pair. If I name no column, a lone ordinary column of numbers is always drawn.
5. Bunching a long file loses no change and counts none twice.
6. Whatever is in my file, I get a picture that opens or a message that says what's wrong.
7. My files are safe. Nothing is saved or printed to the data's file, under any name and whatever its
   header starts with. A save replaces nothing but an empty file, a picture with a picture, or a table
   with a table, and piped data never replaces a table. README.md says what this check can't see.
8. With `--decimal`, a cell's value depends only on that mark and its own text.
9. With `--by`, every dated row in range counts exactly once, in the period that holds its date, and
   the order of the rows makes no difference to the picture. A row whose date is followed only by
   words never counts.
10. The table has every change exactly once, in order, however the picture is bunched, and its
    encounters add up to the picture's counts. Asking for it changes neither the picture nor the
    summary.
11. Every arrow leads from the earlier row or value to the later. Where the two share a line, the
    earlier is on the left, whatever script or direction marks they hold.

## Other rules

### Reading the file
- The separator is the one that leaves the most digits in cells that are numbers, going by the first
  64 KB. In a tie, the shape of the first rows decides. With `--by`, all the rows count, and a tie
  goes to the first of comma, semicolon, tab and bar that splits the header into the most names.
- Blank lines are skipped, even if they have spaces, but a line of separators is a row of missing
  values.
- A short row's last cells are missing. The first row with an extra cell that isn't empty is refused.
  Failing that, between commas, the data rows that are at least as long as the header must all be
  one length, not counting rows with nothing in them. If they aren't, the first of the longest is
  refused.
- In a column's name, any run of spaces or line breaks counts as one space, in the file, in an option
  and in all that's shown. A column with no name is called by its number, as in "Column 2".

### Numbers
- An empty cell is missing, as are NA, N/A, #N/A, NaN, null, none, missing, ?, a dash alone and up to
  three dots. Any other cell that isn't a number is missing too, with a warning if its column is
  drawn.
- A column holds numbers if it has more numbers than other words.
- Currency and percent signs are ignored, but a cell with a cent sign or with letters, as in R$ 5 or
  5 kr, isn't a number.
- One dash with one currency sign, before or after it and with or without spaces, is zero. Any dash
  or minus sign will do, and so will a cent sign, but not a percent sign.
- Without `--decimal`, a column uses a decimal comma if that reads more of its cells than a point
  does. In a tie it follows the other columns of numbers if they agree, not counting one with leading
  zeros such as 01.2026. Failing that, it uses a comma only in a file that's separated by semicolons.
- A drawn column whose mark was guessed gets a warning, which names `--decimal`, if the separator or
  another column suggests the other mark, and that would give a different step between two rows or
  periods. A step that's a gap with either mark doesn't count.

### The pair
- Columns named date, datetime, timestamp, time, period, year, quarter, month, week, day, hour, id,
  index, row or #, and a first column with no name, are picked only if there aren't enough others,
  though the user can choose them. Any other column of numbers is an ordinary one. A lone ordinary
  column's partner is the date or id that moves most alike.
- The pair that moves most alike has the most bumps minus passes, but a pair that bumps at all beats
  one that never does. Between pairs with the same score, the one with fewer sidesteps wins, and then
  the leftmost. A pair that's never seen together comes last.
- If no column is chosen, the two are in the file's order. Otherwise the chosen ones come first.
- An option finds a column by its exact name, or else by its name in any case, or else by its number.
  If it finds none, the program exits 1 and lists the first twenty columns.

### The picture
- Rows are labeled by the first three of those date and time columns, or else the first column of
  words, or else an id, or else the row number that a spreadsheet would show.
- Anything but a bump ends a streak. Noses flatten from 2 bumps in a row, and marbling starts at 3.
  Both stay to the end.
- Stretches are as short as `--scenes` allows. Up to 40 changes, a stretch's strip has a bead for
  every step. Beyond that it's a bar of proportions.
- Names, labels and values that don't fit are set smaller, and then cut short with "…". A number
  that would then read as another is written with an exponent, as in 2.14332…e13.
- If the two names, or the labels on either side of an arrow, differ but would both be cut before they
  do, they lose their start instead, as in "…north" and "…south". They keep the word that they first
  differ in, or if that's too long, up to three characters before the difference. That goes for the
  captions, the title and the name tags.
- If any caption has a label with a time of day, as in 14:30 or T1430, and would have to be set
  smaller, every caption gives each label a line of its own. One that still doesn't fit is cut short
  before it gets tiny.
- Each label or value reads in its own direction, which is that of its first letter or direction mark
  that wasn't cut.
- The same file and options always give the same picture.

### With `--by`
- Periods take the place of rows for the pair, the blend and bunching. Which columns hold numbers,
  their decimal marks and the warning of cells that aren't numbers come from the whole file, even
  from rows that are left out.
- A date's month and day have one or two digits, and its two marks needn't be the same. A cell loses
  its surrounding spaces first, so one that ends with a comma and a space isn't a date.
- A cell is written as a date if it has a date's form, even if there's no such day. So 2025-26 and
  0000-00-00 are impossible dates, and not rows without one.
- The first row whose date is impossible, or needs `--dates`, is refused, whatever the range.
  `--dates` has no effect on a year-first date.
- `--from` and `--to` are written as a cell's year-first date is, so a time after one is ignored. Rows
  outside them get no warning.
- With `--skip-empty`, a period whose rows have no number is still a gap, and the limit of 100,000
  counts the periods that are left.
- A number that's too extreme to add is refused in any column of numbers, drawn or not, but only in a
  row that's kept.
- A caption's value has its column's decimal mark, and no currency sign, marks between thousands or
  zeros at the end of its fraction. A mean is rounded to six digits, or to two decimal places if
  that's more, with a half going away from zero. So two means can read the same beside a rise or a
  fall.

### Saving
- A file is a picture if it starts with `<svg ` and ends with `>`, unless its first line has a comma,
  semicolon, tab or bar and more lines follow, since that could be a header and its rows. It's a table
  if it has a table's header, for any pair, and each later line has seven cells and ends with an
  encounter.
- /dev/stdout, /dev/stderr, /dev/fd/1 and /dev/fd/2 are added to, so they count as devices even if the
  shell aims them at a file. With piped data, that file is judged as if it had been named.
- The table and the picture can't share a place under any names, unless one is named as /dev/null.
  Nothing is written then, except that a link to a file that doesn't exist yet is only found out once
  the picture is saved.
- The picture is saved before the table, but printed after it, and a failure stops the run. So a
  table that can't be saved leaves a saved picture, but no printed one and no summary.
- In the table, a line feed or a carriage return gets its cell quoted, and is kept as it is.
