# Reviews

## 2027-01-06, at 2ba1812

### What I tried
- 2,500 random files against a model in Python, with each separator, both decimal marks, odd names
  and labels, and each kind of period. Every table matched, every picture parsed, and `--table` never
  changed the picture or the summary.
- Odd text: byte-order marks, lone carriage returns, control characters, stray quotes, files cut
  short, a file twice over, extreme exponents and years, and a table drawn as data.
- Some fifty ways to aim the table or the picture at the data or at each other, or to make a save
  fail, with links, pipes, redirections and a full output.
- A million rows (1 to 2 s), 3,000 columns of 750 rows (1.4 s), 16,000 columns of 20 rows (6 s), and
  cells of 2 MB. I also looked at the example's picture in a browser, bunched and not.

I found no wrong step, count or cell beyond the gaps listed for the owner below.

### Bugs
Both need the user to aim an output at their own data by mistake, with a less common redirection.

1. **Data that's given as a large here-string is overwritten.** In bash 5.2:

       (echo Coffee,Rent; seq 10000 | sed 's/.*/&,&/') > d.csv
       sorry -o o.svg --table d.csv <<< "$(cat d.csv)"

   It should exit 2 and leave d.csv alone, by rule 6 in NOTES.md, and it does with `seq 5000`. With
   10,000 rows (98 KB) it exits 0 with no warning, and d.csv is now the table. The same goes for
   `-o d.csv`, which leaves the picture there, and for `--table` with a here-document.

2. **It prints into the data's file if a line of that was read first.** With a title to skip:

       printf 'My budget\nCoffee,Rent\n1,10\n2,20\n' > e.csv
       { read title; sorry -o o.svg --table -; } < e.csv >> e.csv

   It should exit 2, as `sorry < e.csv >> e.csv` does. NOTES.md says that it refuses to print to the
   data's file, and excepts only one that's behind a pipe. It exits 0, and the table is added to the
   end of e.csv. `sorry <> e.csv >> e.csv` adds the picture in the same way.

### For the owner to decide
Each of these follows README.md or NOTES.md, or the rules of CSV, and I saw each one happen.

Wrong numbers, with no warning:
- **A subtotal that starts with a date is added in.** With `--by month`, two rows for 2026-01-05 with
  1 and 2, and a row `2026-01-05 Total` with 3, make January 6. Spreadsheets label subtotals that way,
  and README.md says that a row "such as a total" is left out. `2026-01 Total` is counted too.
- **A guessed mark can put the table's sums out by a thousand.** In a comma-separated file, a month
  with `"1,200"` and `"1,300"` sums to `2,5` if a column that isn't drawn has one `"1,2"`. The warning
  only comes if a step changes, though the sums now go into a spreadsheet.
- **950 to `1,200` is a fall** between semicolons, and so is 950 to `1.200` between tabs.
- **An unquoted `1,200` can be read as 1 and 200,** as in `Feb,1,200,2` under `Month,Coffee,Rent,Note`.
- **Two ditto marks swallow a row.** With `2026-01-02,",20,3` and then `2026-02-03,",1,4`, the text
  between the quotes is one cell. The 20 is lost, and February's 1 counts in January.
- **A partly covered period counts as a fall,** and so as a bump. Without `--by`, a row of totals is
  a step, and a file that has its newest row first is drawn backward.
- **Units are ignored,** so `$5` to `¥100` is a rise, and `50%` to `0.6` is a fall.

Files:
- **A monthly pipe of joined files works only once.** If q1.csv and q2.csv each have a header,
  `cat q1.csv q2.csv | sorry -o o.svg --table changes.csv` exits 2 the second time, saying that the
  data may have come from changes.csv. So does a pipe whose columns are `Price` and `Price after`.
  The ticket asks that a new table replace the old one.
- **An old table that's piped in under a new header is replaced,** which is NOTES.md's open question.
  `tr a-z A-Z < t.csv | sorry -o o.svg --table t.csv` is enough.
- **A file that the pipe itself makes can be replaced.** `… | tee new.csv | sorry -o new.csv` left
  the picture in new.csv. And `cat d.csv | sorry -o o.svg --table - >> d.csv` adds to the data.

The table:
- **A label such as `=1+1` is written as it is,** so a spreadsheet may run it.
- **Lines can't always be told apart.** Columns Year, Month, Day and Hour give `2026 1 1,2026 1 1`
  for each change within a day, since only three are used.
- **A bump can show no change.** Means of 1000000.001 and 1000000.002 are both written as 1000000.

## 2027-01-06, at 3e7e824

### What I tried
I looked where the review above didn't. The code hasn't changed since, so its two bugs are still open.
- Pictures in Chromium, with Hebrew, Arabic and Cyrillic text, long numbers and timestamps, measuring
  where the text lands.
- 8,000 random files with a known separator and pair, whose names and notes hold other separators and
  inch marks. 40 were misread or refused, all with bare quoting and without `--by`.
- Things that resemble data: title rows, `sep=` lines, Markdown tables, addresses and order numbers.
- Saving over a private or hard-linked file, to a 255-byte name, and to other descriptors.
- 60,000 columns, 100,000 scenes, a stray date in a wide file, and half a million stray quotes.

### Bugs
1. **With Hebrew or Arabic labels, a caption's arrow points backward in time.** For January and
   February:

       printf '%s\n' Coffee,Rent,Month 1,10,ינואר \
         2,20,פברואר | sorry -o o.svg

   The arrow should lead from January to February, as the values under it do. In Chromium, February
   is on the left and the arrow points right, at January, above `1 → 2`. So it reads as if February
   had the 1. Values with the rial sign (U+FDFC) before them are turned round too: a rise from 100 to
   200 is shown as `▲ 200 → 100`. The figures and the table are right.

2. **An inch mark can make it split a file at its decimal commas, and draw the pieces.** This is rare,
   since the names need commas too.

       printf 'Rain (");Price, net, EUR\n2976,77;3,87\n5,86;2836,48\n1312,15;8,51\n' | sorry -o o.svg

   Rain falls and rises while Price rises and falls, so by rule 1 in NOTES.md that's two passes. It
   exits 0 with no warning, and says `Rain (");Price and EUR moved together in 2 of 2 changes (100%).`
   With `(in)` for `(")` it's right. A cell such as `12" pizza` in the first row can do the same, or
   get a sound file refused. NOTES.md does say that the choice of separator stops at a stray quote,
   but no owner would want this answer.

3. **A name in Cyrillic capitals runs off the page.** With the header `Кофе,КОММУНАЛЬНЫЕ ПЛАТЕЖИ`, the
   second name tag should be set smaller, as NOTES.md says of names that don't fit. In Chromium it ends
   at 1456 on a page that's 1440 wide, so its last letter is lost. This depends on the viewer's font.

### For the owner to decide
I saw each of these happen, and none breaks a written rule.
- **Codes are drawn as amounts.** With `--by month`, a column named `Order ID` is summed, and was
  picked with Qty at 100%. A column of addresses such as 192.168.10.100 is read as numbers and picked
  too. Neither gets a warning.
- **A column with many errors drops out in silence.** With three numbers and three `#DIV/0!`, it isn't
  considered, and a pair that never bumps is drawn in its place.
- **A first line of only separators is the header.** With `,,` above `Month,2025,2026`, the years are
  drawn as the first values and make a bump, with no warning.
- **A forgotten table name costs a file.** `sorry -o o.svg --table {jan,feb}.csv` reads feb.csv and
  replaces jan.csv, though that isn't an old table.
- **`sorry d.csv -o o.svg &>> d.csv` adds the summary to the data.** Standard error isn't checked.
- **A cut can hide the part that matters.** A rise from 1234567890123 to 1234567890124 shows
  `1.234567…e12` twice, and "Monday, September 28, 2026" can become "Monday, September…".
- **Very wide files are slow.** I stopped 60,000 columns of 12 rows (2.5 MB) after 150 s. With `--by day`,
  one date of 1900-01-01 takes 1,000 columns of 30 rows from 0.1 s to 9 s.
- **`--scenes` has no upper limit,** and 100,000 scenes take 3.4 GB.
