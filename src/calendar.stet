// Puts periods in the place of a sheet's rows.
import time { Date }
import ./casting
import ./cells { Cells }
import ./columns { Column }
import ./moves { Step }
import ./number { Notation }
import ./periods { Period, Range, Unit }
import ./sheet { Sheet }
import ./totals { Combine, Totals }

pub const max_periods = 100_000

pub data Request { unit: Unit, range: Range, skip_empty: Bool, combine: Combine }

pub type Calendar { unit: Unit, combine: Combine, periods: List<Period> }
  claim 2 <= @periods.size <= max_periods

pub type Problem =
  | too_few_periods(unit: Unit, only: Text?)
  | too_many_periods(unit: Unit, count: Size, first: Text, last: Text)
  | too_extreme(name: Text, cell: Text, row: Size)
  | dates_chosen(name: Text)

// `dates` has each row's date.
pub fn Calendar.new(dates: [Date?], request: Request) -> Calendar {
  claim if periods.gather(dates, request.unit, request.range, request.skip_empty) returns all {
    succeeds == (2 <= all.size <= 100_000)
      and if succeeds { result.periods == all and result.combine == request.combine }
  }

  unit = request.unit
  gathered = periods.gather(dates, unit, request.range, request.skip_empty)
  [first, .., last] = gathered
    else fail Problem.too_few_periods(unit, gathered.first().map(only => unit.label(only.number)))
  if gathered.size > max_periods {
    fail Problem.too_many_periods(
      unit,
      gathered.size,
      unit.label(first.number),
      unit.label(last.number),
    )
  }

  Calendar { unit, combine: request.combine, periods: gathered }
}

pub fn Calendar.labels(self) -> List<Text> { @periods.map(period => @unit.label(period.number)) }

// As in "Summed by month".
pub fn Calendar.method(self) -> Text { "{@combine.verb} by {@unit.name}" }

// Each of the column's steps is the exact one between two periods of the original's numbers.
spec fn Calendar.is_followed_by(self, column: Column, original: Column) -> Bool {
  column.steps.size == @periods.size - 1
    and if original.cells.values(original.notation) returns values {
      any places: Int {
        totals.are_exact(column.steps, values, @periods, @combine, places)
      }
    }
}

// The sheet's columns in their places, with a cell for each period in those that can be drawn.
pub fn Calendar.columns(self, data: Sheet, date_column: Size) -> List<Column> {
  claim if succeeds {
    result.size == data.columns.size and every at, column in result {
      column.name == data.columns[at].name
        and column.is_numeric() == (at != date_column and data.columns[at].is_numeric())
        and if column.is_numeric() { @is_followed_by(column, data.columns[at]) }
    }
  }

  var columns = List<Column>()
  for at, column in data.columns {
    can_be_drawn = at != date_column and column.is_numeric()
    columns.push(
      if can_be_drawn { @combined(column, data.row_numbers) } else { column.without_numbers() }
    )
  }

  columns
}

fn Calendar.combined(self, column: Column, row_numbers: [Size]) -> Column {
  claim if succeeds {
    result.name == column.name
      and result.is_numeric() == column.is_numeric()
      and @is_followed_by(result, column)
  }

  sums = @add_up(column.cells, column.notation) catch totals.TooExtreme(extreme) {
    fail Problem.too_extreme(column.name, column.cells.at(extreme.row), row_numbers[extreme.row])
  }

  Column {
    ..column,
    cells: Cells.of(sums.texts(@combine, column.notation)),
    steps: sums.steps(@combine),
  }
}

// The first of a column's `steps` between periods that depends on its notation, if that's in doubt.
pub fn Calendar.doubtful_change(self, data: Sheet, at: Size, steps: [Step]) -> Size? {
  column = data.columns[at]
  if not data.doubts_notation(column) { return none }

  // If the other notation would be refused, it has no steps to disagree with.
  sums = @add_up(column.cells, column.notation.other()) catch totals.TooExtreme(_) { return none }
  for change, otherwise in sums.steps(@combine) {
    if moves.disagree(steps[change], otherwise) { return change }
  }

  none
}

fn Calendar.add_up(self, cells: Cells, notation: Notation) -> Totals {
  totals.add_up(cells.values(notation), @periods)
}

// It would be refused anyway, but not for the real reason.
pub fn refuse_dates_as_stranger(columns: [Column], wanted: [Text], date_column: Size) {
  for name in wanted {
    if casting.find(columns, name) == date_column {
      fail Problem.dates_chosen(columns[date_column].name)
    }
  }
}
