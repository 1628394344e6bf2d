// Settles each column's decimal mark, which is guessed unless the user gave one.
import csv
import ./cells { Cells }
import ./columns { Column }
import ./number { Notation }

pub fn usual_with(separator: csv.Separator) -> Notation {
  if separator == ';' { :comma } else { :point }
}

spec fn are_read_from(columns: [Column], all_cells: [Cells]) -> Bool {
  columns.size == all_cells.size and every at, column in columns {
    column.cells.value == all_cells[at] and column.follows_its_cells()
  }
}

pub fn read_in(names: [Text], take all_cells: List<Cells>, notation: Notation) -> List<Column> {
  proved require every cells in all_cells { cells.size() > 0 }
  claim are_read_from(result, all_cells) and every column in result { column.notation == notation }

  var columns = List<Column>()
  for at, cells in take all_cells {
    columns.push(Column.read(names[at], Frozen.of(cells), notation))
  }

  columns
}

// Each column's own cells come first, then its neighbors, and then what's usual.
pub fn read_by_guess(names: [Text], take all_cells: List<Cells>, usual: Notation) -> List<Column> {
  proved require every cells in all_cells { cells.size() > 0 }
  claim are_read_from(result, all_cells)

  var columns = List<Column>()
  for at, cells in take all_cells {
    columns.push(read_column(names[at], Frozen.of(cells), usual))
  }

  if not agree_on(columns, usual.other()) { return columns }
  columns.map(column => read_column(column.name, column.cells, usual.other()))
}

// A whole column is read in one notation: the file's usual one, unless the other reads more cells.
fn read_column(name: Str, take cells: Frozen<Cells>, usual: Notation) -> Column {
  proved require cells.size() > 0
  claim result.cells == cells and result.follows_its_cells()

  column = Column.read(name, cells, usual)
  if column.unreadable.is_empty() { return column }
  other = Column.read(name, column.cells, usual.other())
  if other.number_count > column.number_count { other } else { column }
}

// Whether some columns chose this notation by their own cells, and none needs the other. If so, it
// also holds for a column such as 950 and 1,200, which could be read either way.
fn agree_on(columns: [Column], notation: Notation) -> Bool {
  proved require every column in columns { column.cells.size() > 0 }

  columns.any(column => column.notation == notation and shows_notation(column))
    and not columns.any(column => {
      shows_notation(column)
        and read_column(column.name, column.cells, notation).notation != notation
    })
}

// A leading zero marks a date or a code, such as 01.2026, whose point isn't a decimal one.
fn shows_notation(column: Column) -> Bool {
  for row in 0..column.cells.size() {
    if column.cells.at(row).bytes is ['0', '0'..='9', ..] { return false }
  }

  column.is_numeric()
}

// Whether the separator or a column of numbers points to this notation.
pub fn is_suggested(notation: Notation, columns: [Column], usual: Notation) -> Bool {
  usual == notation or columns.any(column => column.notation == notation and column.is_numeric())
}
