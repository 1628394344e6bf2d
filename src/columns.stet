// Reads a column's cells as numbers in one notation, and works out its steps.
import ./cells { Cells, is_marked_missing }
import ./moves { Step }
import ./number { Notation, Number }
import ./series { Series }

// All of this describes the file's rows, even with --by.
pub data Column {
  name: Text,
  // It comes first and has no name, as pandas and R write their row numbers.
  is_index: Bool = false,
  cells: Frozen<Cells>,  // Shared, so that a series needs no copy of them.
  notation: Notation,
  steps: List<Step>,  // One from each row to the next.
  number_count: Size,
  unreadable: List<Size>,  // The rows whose cell is neither a number nor marked as missing.
}

pub fn Column.read(name: Str, take cells: Frozen<Cells>, notation: Notation) -> Column {
  proved require cells.size() > 0
  claim result.cells == cells and result.notation == notation and result.follows_its_cells()

  var steps = List<Step>(), unreadable = List<Size>(), number_count: Size = 0
  var previous: Number? = none
  for row in 0..cells.size() {
    invariant steps.size == max(row - 1, 0)
    invariant if row > 0 { previous == cells.number_at(row - 1, notation) }

    value = cells.number_at(row, notation)
    if value is not none {
      number_count += 1
    } else if not is_marked_missing(cells.at(row)) {
      unreadable.push(row)
    }

    if row > 0 { steps.push(moves.step(previous, value)) }
    previous = value
  }

  Column { name, cells, notation, steps, number_count, unreadable }
}

// A stray word doesn't spoil a column of numbers, and a stray number doesn't make one.
pub fn Column.is_numeric(self) -> Bool { @number_count > @unreadable.size }

pub fn Column.series_by_row(self) -> Series {
  Series { name: @name, values: @cells, notation: @notation, steps: @steps }
}

// Each step is the one from a cell's value to the next cell's.
pub spec fn are_steps_of(steps: [Step], cells: Cells, notation: Notation) -> Bool {
  every change, step in steps {
    if cells.number_at(change, notation) returns before
        and cells.number_at(change + 1, notation) returns after {
      step == moves.step(before, after)
    }
  }
}

pub spec fn Column.follows_its_cells(self) -> Bool {
  @steps.size == @cells.size() - 1 and are_steps_of(@steps, @cells, @notation)
}
