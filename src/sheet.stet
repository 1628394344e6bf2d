// Reads a CSV file into columns, and works out the steps of those that hold numbers.
import unicode
import ./cells { Cells, is_marked_missing }
import ./grid { Grid }
import ./moves { Step }
import ./number { Notation, Number }
import ./separators { Evidence }

// Rows are counted from 0, below the header. Change n goes from row n to row n + 1.
pub data Sheet {
  columns: List<Column>,
  row_numbers: List<Size>,  // What a spreadsheet shows beside each row.
  // What goes with the file's separator, or none if the user gave the notation and it's no guess.
  usual_notation: Notation?,
}

// With --by, a column's cells and steps are those of periods. The rest still describes its rows.
pub data Column {
  name: Text,
  // It comes first and has no name, as pandas and R write their row numbers.
  is_index: Bool = false,
  cells: Cells,
  notation: Notation,
  steps: List<Step>,  // One for each change.
  number_count: Size,
  unreadable: List<Size>,  // The rows whose cell is neither a number nor marked as missing.
}

pub data NotUtf8 {}

// A stray word doesn't spoil a column of numbers, and a stray number doesn't make one.
pub fn Column.is_numeric(self) -> Bool { @number_count > @unreadable.size }

// It keeps its place and its name, but can't be drawn.
pub fn Column.without_numbers(self) -> Column {
  Column {
    name: @name,
    cells: Cells(),
    notation: @notation,
    steps: [],
    number_count: 0,
    unreadable: [],
  }
}

// Each step is the one from a cell's value to the next cell's.
spec fn are_steps_of(steps: [Step], cells: Cells, notation: Notation) -> Bool {
  every change, step in steps {
    if cells.value(change, notation) returns before
        and cells.value(change + 1, notation) returns after {
      step == moves.step(before, after)
    }
  }
}

spec fn Column.follows_its_cells(self) -> Bool {
  @steps.size == @cells.size() - 1 and are_steps_of(@steps, @cells, @notation)
}

// `given` is the user's decimal mark. Without it, each column's is guessed.
pub fn parse(bytes: [u8], given: Notation? = none, evidence: Evidence = :first_rows) -> Sheet {
  claim if succeeds {
    result.row_numbers.size >= 2 and every column in result.columns {
      column.cells.size() == result.row_numbers.size and column.follows_its_cells()
    }
  }

  // With a given mark, a step depends on nothing but that mark and the text of its two cells.
  claim if succeeds and given is some(notation) {
    every column in result.columns {
      column.notation == notation and are_steps_of(column.steps, column.cells, notation)
    }
  }

  text = bytes.utf8() else fail NotUtf8 {}
  separator = separators.guess(text, evidence)
  Grid { header, columns: all_cells, row_numbers } = grid.split(text, separator)
  names = List.filled_by(header.size, at => column_name(header[at], at))
  has_index = header.first() is some(corner) and unicode.words(corner).is_empty()
  usual: Notation = if separator == ';' { :comma } else { :point }
  var columns = List<Column>()
  for at, cells in take all_cells {
    columns.push(match given {
      some(notation) => read_column_in(names[at], cells, notation)
      none => read_column(names[at], cells, usual)
    })
  }

  if given is none and agree_on(columns, usual.other()) {
    columns = columns.map(column => read_column(column.name, column.cells, usual.other()))
  }

  if has_index { columns[0].is_index = true }
  Sheet { columns, row_numbers, usual_notation: if given is none { usual } else { none } }
}

fn column_name(header: Str, at: Int) -> Text {
  name = single_spaced(header)
  if name.is_empty() { "Column {at + 1}" } else { name }
}

pub fn single_spaced(name: Str) -> Text { unicode.words(name).join(" ") }

// Whether some columns chose this notation by their own cells, and none needs the other. If so, it
// also holds for a column such as 950 and 1,200, which could be read either way.
fn agree_on(columns: [Column], notation: Notation) -> Bool {
  proved require every column in columns { column.cells.size() > 0 }

  columns.any(column => column.notation == notation and column.shows_notation())
    and not columns.any(column => {
      column.shows_notation()
        and read_column(column.name, column.cells, notation).notation != notation
    })
}

// A leading zero marks a date or a code, such as 01.2026, whose point isn't a decimal one.
fn Column.shows_notation(self) -> Bool {
  for row in 0..@cells.size() {
    if @cells.at(row).bytes is ['0', '0'..='9', ..] { return false }
  }

  @is_numeric()
}

// Whether the separator or another column suggests the notation that this column isn't read in. A
// notation that the user gave is never in doubt.
pub fn Sheet.doubts_notation(self, column: Column) -> Bool {
  usual = @usual_notation else return false
  other = column.notation.other()
  usual == other or @columns.any(neighbor => neighbor.notation == other and neighbor.is_numeric())
}

// The first change of this column whose step depends on its notation, if that's in doubt.
pub fn Sheet.doubtful_change(self, column: Column) -> Size? {
  if not @doubts_notation(column) { return none }

  other = column.notation.other()
  for change, step in column.steps {
    otherwise = moves.step(column.cells.value(change, other), column.cells.value(change + 1, other))
    if moves.disagree(step, otherwise) { return change }
  }

  none
}

// A whole column is read in one notation: the file's usual one, unless the other reads more cells.
fn read_column(name: Str, take cells: Cells, usual: Notation) -> Column {
  proved require cells.size() > 0
  claim result.cells == cells and result.follows_its_cells()

  column = read_column_in(name, cells, usual)
  if column.unreadable.is_empty() { return column }
  other = read_column_in(name, column.cells, usual.other())
  if other.number_count > column.number_count { other } else { column }
}

fn read_column_in(name: Str, take cells: Cells, notation: Notation) -> Column {
  proved require cells.size() > 0
  claim result.cells == cells and result.notation == notation and result.follows_its_cells()

  var steps = List<Step>(), unreadable = List<Size>(), number_count: Size = 0
  var previous: Number? = none
  for row in 0..cells.size() {
    invariant steps.size == max(row - 1, 0)
    invariant if row > 0 { previous == cells.value(row - 1, notation) }

    value = cells.value(row, notation)
    if value is not none {
      number_count += 1
    } else if not is_marked_missing(cells.at(row)) {
      unreadable.push(row)
    }

    if row > 0 { steps.push(moves.step(previous, value)) }
    previous = value
  }

  Column { name, cells, notation, steps, number_count, unreadable }
}
