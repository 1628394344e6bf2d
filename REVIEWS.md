# Reviews

## 2027-01-06, at 2ba1812

### What I tried
- 2,500 random files against a model in Python, with each separator, both decimal marks, odd names
  and labels, and each kind of period. Every table matched, every picture parsed, and `--table` never
  changed the picture or the summary.
- Odd text: byte-order marks, lone carriage returns, control characters, stray quotes, files cut
  short, a file twice over, extreme exponents and years, and a table drawn as data.
- Some fifty ways to aim the table or the picture at the data or at each other, or to make a save
  fail, with links, pipes, redirections and a full output.
- A million rows (1 to 2 s), 3,000 columns of 750 rows (1.4 s), 16,000 columns of 20 rows (6 s), and
  cells of 2 MB. I also looked at the example's picture in a browser, bunched and not.

I found no wrong step, count or cell beyond the gaps listed for the owner below.

### Bugs
Both need the user to aim an output at their own data by mistake, with a less common redirection.

1. **Data that's given as a large here-string is overwritten.** In bash 5.2:

       (echo Coffee,Rent; seq 10000 | sed 's/.*/&,&/') > d.csv
       sorry -o o.svg --table d.csv <<< "$(cat d.csv)"

   It should exit 2 and leave d.csv alone, by rule 6 in NOTES.md, and it does with `seq 5000`. With
   10,000 rows (98 KB) it exits 0 with no warning, and d.csv is now the table. The same goes for
   `-o d.csv`, which leaves the picture there, and for `--table` with a here-document.

2. **It prints into the data's file if a line of that was read first.** With a title to skip:

       printf 'My budget\nCoffee,Rent\n1,10\n2,20\n' > e.csv
       { read title; sorry -o o.svg --table -; } < e.csv >> e.csv

   It should exit 2, as `sorry < e.csv >> e.csv` does. NOTES.md says that it refuses to print to the
   data's file, and excepts only one that's behind a pipe. It exits 0, and the table is added to the
   end of e.csv. `sorry <> e.csv >> e.csv` adds the picture in the same way.

### For the owner to decide
Each of these follows README.md or NOTES.md, or the rules of CSV, and I saw each one happen.

Wrong numbers, with no warning:
- **A subtotal that starts with a date is added in.** With `--by month`, two rows for 2026-01-05 with
  1 and 2, and a row `2026-01-05 Total` with 3, make January 6. Spreadsheets label subtotals that way,
  and README.md says that a row "such as a total" is left out. `2026-01 Total` is counted too.
- **A guessed mark can put the table's sums out by a thousand.** In a comma-separated file, a month
  with `"1,200"` and `"1,300"` sums to `2,5` if a column that isn't drawn has one `"1,2"`. The warning
  only comes if a step changes, though the sums now go into a spreadsheet.
- **950 to `1,200` is a fall** between semicolons, and so is 950 to `1.200` between tabs.
- **An unquoted `1,200` can be read as 1 and 200,** as in `Feb,1,200,2` under `Month,Coffee,Rent,Note`.
- **Two ditto marks swallow a row.** With `2026-01-02,",20,3` and then `2026-02-03,",1,4`, the text
  between the quotes is one cell. The 20 is lost, and February's 1 counts in January.
- **A partly covered period counts as a fall,** and so as a bump. Without `--by`, a row of totals is
  a step, and a file that has its newest row first is drawn backward.
- **Units are ignored,** so `$5` to `¥100` is a rise, and `50%` to `0.6` is a fall.

Files:
- **A monthly pipe of joined files works only once.** If q1.csv and q2.csv each have a header,
  `cat q1.csv q2.csv | sorry -o o.svg --table changes.csv` exits 2 the second time, saying that the
  data may have come from changes.csv. So does a pipe whose columns are `Price` and `Price after`.
  The ticket asks that a new table replace the old one.
- **An old table that's piped in under a new header is replaced,** which is NOTES.md's open question.
  `tr a-z A-Z < t.csv | sorry -o o.svg --table t.csv` is enough.
- **A file that the pipe itself makes can be replaced.** `… | tee new.csv | sorry -o new.csv` left
  the picture in new.csv. And `cat d.csv | sorry -o o.svg --table - >> d.csv` adds to the data.

The table:
- **A label such as `=1+1` is written as it is,** so a spreadsheet may run it.
- **Lines can't always be told apart.** Columns Year, Month, Day and Hour give `2026 1 1,2026 1 1`
  for each change within a day, since only three are used.
- **A bump can show no change.** Means of 1000000.001 and 1000000.002 are both written as 1000000.
