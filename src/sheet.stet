// Reads a CSV file into columns, and works out the steps of those that hold numbers.
import csv
import unicode
import ./moves { Step }
import ./number { Notation, Number }

// Rows are counted from 0, below the header. Change n goes from row n to row n + 1.
pub data Sheet {
  columns: List<Column>,
  row_numbers: List<Size>,  // What a spreadsheet shows beside each row.
}

pub data Column {
  name: Text,
  cells: Cells,
  steps: List<Step>,  // One for each change.
  number_count: Size,
  unreadable: List<Size>,  // The rows whose cell is neither a number nor marked as missing.
}

// A column's cells, end to end, since a Text for each would take several times the memory.
pub type Cells { text: Text = "", ends: List<Size> = [] }

pub type Problem = not_utf8 | too_few_rows | extra_cells(line: Size)

// In lower case.
const missing_marks: List<Text> = [
  "", "-", "--", "–", "—", ".", "..", "?", "na", "n/a", "#n/a", "nan", "null", "none", "missing",
]

pub fn Cells.size(self) -> Size { @ends.size }

pub fn Cells.at(self, row: Int) -> Str {
  @text[if row == 0 { 0 } else { @ends[row - 1] }..@ends[row]]
}

fn Cells.push(edit self, cell: Str) {
  @text.add(cell)
  @ends.push(@text.size)
}

// A stray word doesn't spoil a column of numbers, and a stray number doesn't make one.
pub fn Column.is_numeric(self) -> Bool { @number_count > @unreadable.size }

pub fn parse(bytes: [u8]) -> Sheet {
  text = bytes.utf8() else fail Problem.not_utf8
  separator = csv.guess_separator(text)
  leniency = csv.Leniency { quotes: :allow_bare, trim_around_quotes: true, allow_lone_cr: true }
  repaired = csv.repair(text, separator, leniency)
  var reader = csv.reader(repaired, separator)
  if not reader.next() { fail Problem.too_few_rows }
  names = List.filled_by(reader.row.size, at => column_name(reader.row[at], at))

  var all_cells = List.filled(names.size, Cells {}), row_numbers = List<Size>()
  while reader.next() {
    // An extra cell usually means that a value was split at a comma, which shifts all after it.
    if reader.row.size > names.size and reader.row[names.size..].any(cell => not cell.is_blank()) {
      fail Problem.extra_cells(reader.line)
    }

    for at, edit cells in all_cells {
      cells.push(if at < reader.row.size { unicode.trim(reader.row[at]) } else { "" })
    }

    row_numbers.push(reader.row_number)
  }

  if row_numbers.size < 2 { fail Problem.too_few_rows }
  usual: Notation = if separator == ';' { :comma } else { :point }
  var columns = List<Column>()
  for at, cells in take all_cells { columns.push(read_column(names[at], cells, usual)) }
  Sheet { columns, row_numbers }
}

fn column_name(header: Str, at: Int) -> Text {
  words = unicode.words(header)
  if words.is_empty() { "Column {at + 1}" } else { words.join(" ") }
}

// A whole column is read in one notation: the file's usual one, unless the other reads more cells.
fn read_column(name: Str, take cells: Cells, usual: Notation) -> Column {
  column = read_column_in(name, cells, usual)
  if column.unreadable.is_empty() { return column }
  other = read_column_in(name, cells, if usual == :point { :comma } else { :point })
  if other.number_count > column.number_count { other } else { column }
}

fn read_column_in(name: Str, cells: Cells, notation: Notation) -> Column {
  var steps = List<Step>(), unreadable = List<Size>(), number_count: Size = 0
  var previous: Number? = none
  for row in 0..cells.size() {
    cell = cells.at(row)
    value = number.parse(cell, notation)
    if value is not none {
      number_count += 1
    } else if not missing_marks.any(mark => cell.equals_no_case_ascii(mark)) {
      unreadable.push(row)
    }

    if row > 0 { steps.push(moves.step(previous, value)) }
    previous = value
  }

  Column { name, cells, steps, number_count, unreadable }
}
