// Splits a file into rows and cells, and refuses one whose rows can't be trusted.
import csv
import unicode
import ./cells { Cells }

pub data Grid {
  header: List<Text>,
  columns: List<Cells>,
  row_numbers: List<Size>,  // What a spreadsheet shows beside each row.
}

pub type Problem = too_few_rows | extra_cells(line: Size)

pub const leniency = csv.Leniency {
  quotes: :allow_bare,
  trim_around_quotes: true,
  allow_lone_cr: true,
}

pub fn split(text: Str, separator: csv.Separator) -> Grid {
  claim if succeeds {
    result.row_numbers.size >= 2
      and every column in result.columns { column.size() == result.row_numbers.size }
  }

  repaired = csv.repair(text, separator, leniency)
  var reader = csv.reader(repaired, separator)
  if not next_row(edit reader) { fail Problem.too_few_rows }
  header = copy reader.row

  var columns = List.filled(header.size, Cells()), row_numbers = List<Size>()
  var lengths = RowLengths {}
  while next_row(edit reader) {
    invariant every column in columns { column.size() == row_numbers.size }

    if has_extra_cells(reader.row, header.size) { fail Problem.extra_cells(reader.line) }
    if separator == ',' and reader.row.size >= header.size { lengths.add(reader.row, reader.line) }
    for at, edit column in columns {
      invariant every done in 0..at { columns[done].size() == row_numbers.size + 1 }
      invariant every left in at..columns.size { columns[left].size() == row_numbers.size }

      column.push(if at < reader.row.size { unicode.trim(reader.row[at]) } else { "" })
    }

    row_numbers.push(reader.row_number)
  }

  if lengths.overlong_line() is some(line) { fail Problem.extra_cells(line) }
  if row_numbers.size < 2 { fail Problem.too_few_rows }
  Grid { header, columns, row_numbers }
}

// An extra cell usually means that a value was split at a comma, which shifts all after it.
pub fn has_extra_cells(row: [Text], width: Size) -> Bool {
  row.size > width and row[width..].any(cell => not cell.is_blank())
}

// Empty extra cells are harmless if every row has them. If only some rows do, a value that was
// split at a comma may have pushed them out.
type RowLengths { first_line_by_length: Map<Size, Size> = Map() }

fn RowLengths.add(edit self, row: [Text], line: Size) {
  if @first_line_by_length.has(row.size) or row.all(cell => unicode.trim(cell).is_empty()) {
    return
  }

  @first_line_by_length[row.size] = line
}

// The first of the longest rows, unless they're all one length.
fn RowLengths.overlong_line(self) -> Size? {
  if @first_line_by_length.size < 2 { return none }
  @first_line_by_length.entry_list().max_by(entry => entry.key)?.value
}

// The reader skips empty lines, but takes a line of spaces for a row, which would make a false gap.
pub fn next_row(edit reader: csv.Reader) -> Bool {
  while reader.next() {
    is_only_spaces = reader.row is [cell] and cell.is_blank() and not cell.is_empty()
    if not is_only_spaces { return true }
  }

  false
}
