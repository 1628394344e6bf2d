// Puts periods in the place of a sheet's rows.
import time { Date }
import ./casting { Candidate }
import ./cells { Cells }
import ./columns { Column }
import ./moves { Step }
import ./number { Notation }
import ./periods { Period, Range, Unit }
import ./series { Series }
import ./sheet { Sheet }
import ./totals { Combine, Totals }

pub const max_periods = 100_000

pub data Request { unit: Unit, range: Range, skip_empty: Bool, combine: Combine }

pub type Calendar { unit: Unit, combine: Combine, periods: List<Period> }
  claim 2 <= @periods.size <= max_periods

pub type Problem =
  | too_few_periods(unit: Unit, only: Text?)
  | too_many_periods(unit: Unit, count: Size, first: Text, last: Text)
  | too_extreme(name: Text, cell: Text, row: Size)
  | dates_chosen(name: Text)

// `dates` has each row's date.
pub fn Calendar.new(dates: [Date?], request: Request) -> Calendar {
  claim if periods.gather(dates, request.unit, request.range, request.skip_empty) returns all {
    succeeds == (2 <= all.size <= 100_000)
      and if succeeds { result.periods == all and result.combine == request.combine }
  }

  unit = request.unit
  gathered = periods.gather(dates, unit, request.range, request.skip_empty)
  [first, .., last] = gathered
    else fail Problem.too_few_periods(unit, gathered.first().map(only => unit.label(only.number)))
  if gathered.size > max_periods {
    fail Problem.too_many_periods(
      unit,
      gathered.size,
      unit.label(first.number),
      unit.label(last.number),
    )
  }

  Calendar { unit, combine: request.combine, periods: gathered }
}

pub fn Calendar.label(self, at: Size) -> Text { @unit.label(@periods[at].number) }

pub fn Calendar.labels(self) -> List<Text> { List.filled_by(@periods.size, at => @label(at)) }

// As in "Summed by month".
pub fn Calendar.method(self) -> Text { "{@combine.verb} by {@unit.name}" }

// Each step of the series is the exact one between two periods of the column's numbers.
spec fn Calendar.is_followed_by(self, series: Series, column: Column) -> Bool {
  series.steps.size == @periods.size - 1
    and if column.cells.numbers(column.notation) returns values {
      any places: Int {
        totals.are_exact(series.steps, values, @periods, @combine, places)
      }
    }
}

// Every column of numbers can be drawn period by period, unless it holds the dates.
pub fn Calendar.candidates(self, data: Sheet, date_column: Size) -> List<Candidate> {
  claim if succeeds {
    result.size == data.columns.size and every at, candidate in result {
      candidate.stands_for(data.columns[at])
        and (candidate.series is not none) == (at != date_column and data.columns[at].is_numeric())
        and if candidate.series is some(series) { @is_followed_by(series, data.columns[at]) }
    }
  }

  var candidates = List<Candidate>()
  for at, column in data.columns {
    can_be_drawn = at != date_column and column.is_numeric()
    candidates.push(
      Candidate.of(column, if can_be_drawn { @series_of(column, data.row_numbers) } else { none })
    )
  }

  candidates
}

fn Calendar.series_of(self, column: Column, row_numbers: [Size]) -> Series {
  claim if succeeds {
    result.name == column.name
      and result.notation == column.notation
      and @is_followed_by(result, column)
  }

  sums = @add_up(column.cells, column.notation) catch totals.TooExtreme(extreme) {
    fail Problem.too_extreme(column.name, column.cells.at(extreme.row), row_numbers[extreme.row])
  }

  Series {
    name: column.name,
    values: Frozen.of(Cells.of(sums.texts(@combine, column.notation))),
    notation: column.notation,
    steps: sums.steps(@combine),
  }
}

// The first of a column's `steps` between periods that depends on its notation, if that's in doubt.
pub fn Calendar.doubtful_change(self, data: Sheet, at: Size, steps: [Step]) -> Size? {
  column = data.columns[at]
  if not data.doubts_notation(column) { return none }

  // If the other notation would be refused, it has no steps to disagree with.
  sums = @add_up(column.cells, column.notation.other()) catch totals.TooExtreme(_) { return none }
  for change, otherwise in sums.steps(@combine) {
    if moves.disagree(steps[change], otherwise) { return change }
  }

  none
}

fn Calendar.add_up(self, cells: Cells, notation: Notation) -> Totals {
  totals.add_up(cells.numbers(notation), @periods)
}

// It would be refused anyway, but not for the real reason.
pub fn refuse_dates_as_stranger(names: [Text], wanted: [Text], date_column: Size) {
  for name in wanted {
    if casting.find(names, name) == date_column { fail Problem.dates_chosen(names[date_column]) }
  }
}
