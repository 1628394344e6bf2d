// Reads a CSV file into columns, and works out the steps of those that hold numbers.
import csv
import unicode
import ./cells { Cells, is_marked_missing }
import ./grid { Grid, has_extra_cells, leniency, next_row }
import ./moves { Step }
import ./number { Notation, Number }

// Rows are counted from 0, below the header. Change n goes from row n to row n + 1.
pub data Sheet {
  columns: List<Column>,
  row_numbers: List<Size>,  // What a spreadsheet shows beside each row.
  // What goes with the file's separator, or none if the user gave the notation and it's no guess.
  usual_notation: Notation?,
}

// With --by, a column's cells and steps are those of periods. The rest still describes its rows.
pub data Column {
  name: Text,
  // It comes first and has no name, as pandas and R write their row numbers.
  is_index: Bool = false,
  cells: Cells,
  notation: Notation,
  steps: List<Step>,  // One for each change.
  number_count: Size,
  unreadable: List<Size>,  // The rows whose cell is neither a number nor marked as missing.
}

pub data NotUtf8 {}

// What the separator is chosen by. With all the rows, their order makes no difference.
pub type Evidence = first_rows | all_rows

const separators: List<csv.Separator> = [',', ';', '\t', '|']
const line_breaks = ascii_set("\r\n")

// How much of the file's start is used to choose its separator.
const sample_bytes = 64 << 10

// A stray word doesn't spoil a column of numbers, and a stray number doesn't make one.
pub fn Column.is_numeric(self) -> Bool { @number_count > @unreadable.size }

// It keeps its place and its name, but can't be drawn.
pub fn Column.without_numbers(self) -> Column {
  Column {
    name: @name,
    cells: Cells(),
    notation: @notation,
    steps: [],
    number_count: 0,
    unreadable: [],
  }
}

// Each step is the one from a cell's value to the next cell's.
spec fn are_steps_of(steps: [Step], cells: Cells, notation: Notation) -> Bool {
  every change, step in steps {
    if cells.value(change, notation) returns before
        and cells.value(change + 1, notation) returns after {
      step == moves.step(before, after)
    }
  }
}

spec fn Column.follows_its_cells(self) -> Bool {
  @steps.size == @cells.size() - 1 and are_steps_of(@steps, @cells, @notation)
}

// `given` is the user's decimal mark. Without it, each column's is guessed.
pub fn parse(bytes: [u8], given: Notation? = none, evidence: Evidence = :first_rows) -> Sheet {
  claim if succeeds {
    result.row_numbers.size >= 2 and every column in result.columns {
      column.cells.size() == result.row_numbers.size and column.follows_its_cells()
    }
  }

  // With a given mark, a step depends on nothing but that mark and the text of its two cells.
  claim if succeeds and given is some(notation) {
    every column in result.columns {
      column.notation == notation and are_steps_of(column.steps, column.cells, notation)
    }
  }

  text = bytes.utf8() else fail NotUtf8 {}
  separator = match evidence {
    // Such quotes would hide the rows after them from the guess. No number has an x in it.
    :first_rows if has_only_bare_quotes(text) => choose_separator(text.replace("\"", "x"))
    :first_rows => choose_separator(text)
    :all_rows => choose_separator_by_all_rows(text)
  }

  Grid { header, columns: all_cells, row_numbers } = grid.split(text, separator)
  names = List.filled_by(header.size, at => column_name(header[at], at))
  has_index = header.first() is some(corner) and unicode.words(corner).is_empty()
  usual: Notation = if separator == ';' { :comma } else { :point }
  var columns = List<Column>()
  for at, cells in take all_cells {
    columns.push(match given {
      some(notation) => read_column_in(names[at], cells, notation)
      none => read_column(names[at], cells, usual)
    })
  }

  if given is none and agree_on(columns, usual.other()) {
    columns = columns.map(column => read_column(column.name, column.cells, usual.other()))
  }

  if has_index { columns[0].is_index = true }
  Sheet { columns, row_numbers, usual_notation: if given is none { usual } else { none } }
}

// Whether the first line has a separator, and more comes after it. The rows needn't be sound.
pub fn could_be_data(bytes: [u8]) -> Bool {
  header_end = bytes.trim_end().find_in(line_breaks) else return false
  separators.any(separator => bytes[..header_end].has(separator))
}

// Whether there are quotes, such as inch marks, but none that could open a quoted cell, whichever
// the separator.
fn has_only_bare_quotes(text: Str) -> Bool {
  if not text.has('"') { return false }
  var previous: u8 = '\n'
  for byte in text.trim_prefix("\u{feff}").bytes {
    if byte == '"'
        and (line_breaks.has(previous) or separators.any(separator => separator == previous)) {
      return false
    }

    if byte != ' ' { previous = byte }
  }

  true
}

// The library's guess goes by the shape of the rows, and commas in both the names and the numbers
// can look like a table. A wrong split spoils the numbers beside the real separator, so the guess
// only settles a tie.
fn choose_separator(text: Str) -> csv.Separator {
  candidates: List<csv.Separator> = [csv.guess_separator(text)] + separators

  // The count stops at a stray quote, which is what a split inside a quoted cell leaves.
  candidates.max_by(
    separator => digits_in_numbers(text.first_bytes(sample_bytes), separator, :strict)
  ) else panic("there are separators")
}

// The library's guess only sees the first rows, so here the header settles a tie.
fn choose_separator_by_all_rows(text: Str) -> csv.Separator {
  candidates = separators.filter(separator => header_width(text, separator) >= 2)
  if candidates is [only] { return only }
  best = candidates.max_by(separator => {
    (digits_in_numbers(text, separator, leniency.quotes), header_width(text, separator))
  })

  best else ','
}

// A broken header is reported when the whole file is read.
fn header_width(text: Str, separator: csv.Separator) -> Size {
  repaired = csv.repair(text, separator, leniency)
  var reader = csv.reader(repaired, separator)
  has_header = next_row(edit reader) catch csv.ParseError(_) { false }
  if has_header { reader.row.size } else { 0 }
}

// Counts the digits of the cells that are numbers, in the rows that fit the header.
fn digits_in_numbers(sample: Str, separator: csv.Separator, quotes: csv.QuoteMode) -> Int {
  repaired = csv.repair(sample, separator, csv.Leniency { ..leniency, quotes })
  var reader = csv.reader(repaired, separator), digits = 0

  // The sample may end inside a quote. A real mistake is reported when the whole file is read.
  {
    if not next_row(edit reader) or reader.row.size < 2 { return 0 }
    width = reader.row.size
    while next_row(edit reader) {
      if has_extra_cells(reader.row, width) { continue }
      for cell in reader.row {
        if Notation.all.any(notation => number.parse(unicode.trim(cell), notation) is not none) {
          digits += cell.bytes.count(byte => byte.is_digit())
        }
      }
    }
  } catch csv.ParseError(_) {}

  digits
}

fn column_name(header: Str, at: Int) -> Text {
  name = single_spaced(header)
  if name.is_empty() { "Column {at + 1}" } else { name }
}

pub fn single_spaced(name: Str) -> Text { unicode.words(name).join(" ") }

// Whether some columns chose this notation by their own cells, and none needs the other. If so, it
// also holds for a column such as 950 and 1,200, which could be read either way.
fn agree_on(columns: [Column], notation: Notation) -> Bool {
  proved require every column in columns { column.cells.size() > 0 }

  columns.any(column => column.notation == notation and column.shows_notation())
    and not columns.any(column => {
      column.shows_notation()
        and read_column(column.name, column.cells, notation).notation != notation
    })
}

// A leading zero marks a date or a code, such as 01.2026, whose point isn't a decimal one.
fn Column.shows_notation(self) -> Bool {
  for row in 0..@cells.size() {
    if @cells.at(row).bytes is ['0', '0'..='9', ..] { return false }
  }

  @is_numeric()
}

// Whether the separator or another column suggests the notation that this column isn't read in. A
// notation that the user gave is never in doubt.
pub fn Sheet.doubts_notation(self, column: Column) -> Bool {
  usual = @usual_notation else return false
  other = column.notation.other()
  usual == other or @columns.any(neighbor => neighbor.notation == other and neighbor.is_numeric())
}

// The first change of this column whose step depends on its notation, if that's in doubt.
pub fn Sheet.doubtful_change(self, column: Column) -> Size? {
  if not @doubts_notation(column) { return none }

  other = column.notation.other()
  for change, step in column.steps {
    otherwise = moves.step(column.cells.value(change, other), column.cells.value(change + 1, other))
    if moves.disagree(step, otherwise) { return change }
  }

  none
}

// A whole column is read in one notation: the file's usual one, unless the other reads more cells.
fn read_column(name: Str, take cells: Cells, usual: Notation) -> Column {
  proved require cells.size() > 0
  claim result.cells == cells and result.follows_its_cells()

  column = read_column_in(name, cells, usual)
  if column.unreadable.is_empty() { return column }
  other = read_column_in(name, column.cells, usual.other())
  if other.number_count > column.number_count { other } else { column }
}

fn read_column_in(name: Str, take cells: Cells, notation: Notation) -> Column {
  proved require cells.size() > 0
  claim result.cells == cells and result.notation == notation and result.follows_its_cells()

  var steps = List<Step>(), unreadable = List<Size>(), number_count: Size = 0
  var previous: Number? = none
  for row in 0..cells.size() {
    invariant steps.size == max(row - 1, 0)
    invariant if row > 0 { previous == cells.value(row - 1, notation) }

    value = cells.value(row, notation)
    if value is not none {
      number_count += 1
    } else if not is_marked_missing(cells.at(row)) {
      unreadable.push(row)
    }

    if row > 0 { steps.push(moves.step(previous, value)) }
    previous = value
  }

  Column { name, cells, notation, steps, number_count, unreadable }
}
