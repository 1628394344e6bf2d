// Reads a CSV file into columns, and works out the steps of those that hold numbers.
import unicode
import ./columns { Column, are_steps_of }
import ./grid { Grid }
import ./moves
import ./notations
import ./number { Notation }
import ./separators { Evidence }

// Rows are counted from 0, below the header. Change n goes from row n to row n + 1.
pub data Sheet {
  columns: List<Column>,
  row_numbers: List<Size>,  // What a spreadsheet shows beside each row.
  // What goes with the file's separator, or none if the user gave the notation and it's no guess.
  usual_notation: Notation?,
}

pub data NotUtf8 {}

// `given` is the user's decimal mark. Without it, each column's is guessed.
pub fn parse(bytes: [u8], given: Notation? = none, evidence: Evidence = :first_rows) -> Sheet {
  claim if succeeds {
    result.row_numbers.size >= 2 and every column in result.columns {
      column.cells.size() == result.row_numbers.size and column.follows_its_cells()
    }
  }

  // With a given mark, a step depends on nothing but that mark and the text of its two cells.
  claim if succeeds and given is some(notation) {
    every column in result.columns {
      column.notation == notation and are_steps_of(column.steps, column.cells, notation)
    }
  }

  text = bytes.utf8() else fail NotUtf8 {}
  separator = separators.guess(text, evidence)
  Grid { header, columns: all_cells, row_numbers } = grid.split(text, separator)
  names = List.filled_by(header.size, at => column_name(header[at], at))
  has_index = header.first() is some(corner) and unicode.words(corner).is_empty()
  usual = notations.usual_with(separator)
  var columns = match given {
    some(notation) => notations.read_in(names, all_cells, notation)
    none => notations.read_by_guess(names, all_cells, usual)
  }

  if has_index { columns[0].is_index = true }
  Sheet { columns, row_numbers, usual_notation: if given is none { usual } else { none } }
}

fn column_name(header: Str, at: Int) -> Text {
  name = single_spaced(header)
  if name.is_empty() { "Column {at + 1}" } else { name }
}

pub fn single_spaced(name: Str) -> Text { unicode.words(name).join(" ") }

pub fn Sheet.names(self) -> List<Text> {
  claim result.size == @columns.size and every at, name in result { name == @columns[at].name }

  @columns.map(column => column.name)
}

// A notation that the user gave is never in doubt.
pub fn Sheet.doubts_notation(self, column: Column) -> Bool {
  @usual_notation is some(usual)
    and notations.is_suggested(column.notation.other(), @columns, usual)
}

// The first change of this column whose step depends on its notation, if that's in doubt.
pub fn Sheet.doubtful_change(self, column: Column) -> Size? {
  if not @doubts_notation(column) { return none }

  other = column.notation.other()
  for change, step in column.steps {
    otherwise =
      moves.step(column.cells.number_at(change, other), column.cells.number_at(change + 1, other))
    if moves.disagree(step, otherwise) { return change }
  }

  none
}
