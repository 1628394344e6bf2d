// Stores a column's cells, and says what each one holds.
import ./number { Notation, Number }

// A column's cells, end to end, since a Text for each would take several times the memory.
pub type Cells { text: Text = "", ends: List<Size> = [] }
  claim every end in @ends { end <= @text.size }
  claim (@ends.last() else 0) == @text.size

// In lower case. Any one dash is a mark too.
const missing_marks: List<Text> = [
  "", "--", ".", "..", "...", "…", "?", "na", "n/a", "#n/a", "nan", "null", "none",
  "missing",
]

pub fn Cells.new() -> Cells { Cells {} }

pub fn Cells.size(self) -> Size { @ends.size }

pub fn Cells.at(self, row: Int) -> Str {
  @text[if row == 0 { 0 } else { @ends[row - 1] }..@ends[row]]
}

pub fn Cells.push(edit self, cell: Str) {
  // The cell reads back as it went in, and so do all the earlier ones.
  claim @size() == (old self).size() + 1 and @at(@size() - 1) == cell
  claim every row in 0..@size() - 1 {
    if (old self).at(row) returns earlier { @at(row) == earlier }
  }

  @text.add(cell)
  @ends.push(@text.size)
}

pub fn Cells.of(texts: [Text]) -> Cells {
  var cells = Cells {}
  for text in texts { cells.push(text) }
  cells
}

pub fn Cells.number_at(self, row: Int, notation: Notation) -> Number? {
  number.parse(@at(row), notation)
}

pub fn Cells.numbers(self, notation: Notation) -> List<Number?> {
  claim result.size == @size()
  claim every row, value in result {
    if @number_at(row, notation) returns read { value == read }
  }

  List.filled_by(@size(), row => @number_at(row, notation))
}

pub fn is_marked_missing(cell: Str) -> Bool {
  is_dash =
    cell.decode_char(0) is some((first, size)) and size == cell.size and number.is_dash(first)
  is_dash or missing_marks.any(mark => cell.equals_no_case_ascii(mark))
}
