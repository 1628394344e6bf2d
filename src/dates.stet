// Finds a file's column of dates, and reads them.
import time { Date }
import ./cells
import ./columns { Column }
import ./sheet { Sheet }

// Which comes first in a date whose year is last.
pub type Order = dmy | mdy

// A row is numbered as a spreadsheet would show it.
pub type Problem =
  | no_column
  | needs_order(cell: Text, row: Size)
  | impossible(cell: Text, row: Size)

// What has a date's form, whether or not there's such a day.
type Written =
  | year_first(year: Int, month: Int, day: Int)
  | year_and_month(year: Int, month: Int)
  | year_last(first: Int, second: Int, year: Int)

// An end of a range, as it's given in an option: a full date, with its year first.
pub data Bound { date: Date }

pub Bound is Shown, FromText {
  misfit = "has to be a real date with its year first, such as 2026-03-09"

  fn text(self) -> Text { "{@date}" }

  fn read(text: Str) -> Bound? {
    some(:year_first(year, month, day)) = written(text) else return none
    Bound { date: try Date.of(year, month, day) }
  }
}

const marks = ascii_set("-/.")
const before_time = ascii_set(" T")

// A date ends at a space, a T, or a comma that's followed by a space. This is none if what follows
// has no digit, since that's no time, and a spreadsheet labels a subtotal "2026-01-05 Total".
fn without_time(cell: Str) -> Str? {
  end = cell.find_in(before_time) else return cell
  if not cell[end..].bytes.any(byte => byte.is_digit()) { return none }
  if cell[end] == ' ' { cell[..end].trim_suffix(",") } else { cell[..end] }
}

fn written(cell: Str) -> Written? {
  text = try without_time(cell)
  match text.split_in(marks).list() {
    [a, b] if text.has('-') => :year_and_month(try year(a), try month_or_day(b))
    [a, b, c] if a.size == 4 => :year_first(try year(a), try month_or_day(b), try month_or_day(c))
    [a, b, c] => :year_last(try month_or_day(a), try month_or_day(b), try year(c))
    else => none
  }
}

fn year(part: Str) -> Int? {
  if part.size == 4 { part.parse_digits(10) } else { none }
}

fn month_or_day(part: Str) -> Int? {
  if part.size <= 2 { part.parse_digits(10) } else { none }
}

// The leftmost column in which over half the cells that aren't missing are written as dates.
pub fn find_column(columns: [Column]) -> Size {
  claim if succeeds { result < columns.size }

  columns.find_where(column => is_mostly_dates(column)) else fail Problem.no_column
}

fn is_mostly_dates(column: Column) -> Bool {
  var dates = 0, others = 0
  for row in 0..column.cells.size() {
    cell = column.cells.at(row)
    if written(cell) is not none {
      dates += 1
    } else if not cells.is_marked_missing(cell) {
      others += 1
    }
  }

  dates > others
}

// Each row's date, if it has one.
pub fn read_column(data: Sheet, at: Size, order: Order?) -> List<Date?> {
  claim if succeeds { result.size == data.row_numbers.size }

  var dates = List<Date?>()
  for row, row_number in data.row_numbers {
    dates.push(read(data.columns[at].cells.at(row), row_number, order))
  }

  dates
}

fn read(cell: Str, row_number: Size, order: Order?) -> Date? {
  // The order of a day and a month is never guessed.
  claim if order is none and written(cell) is some(:year_last(_, _, _)) { fails }

  // What's written as a date is never left out in silence.
  claim if succeeds { (result is none) == (written(cell) is none) }

  date = match (try written(cell), order) {
    (:year_first(year, month, day), _) => Date.of(year, month, day)
    (:year_and_month(year, month), _) => Date.of(year, month, 1)
    (:year_last(day, month, year), some(:dmy)) => Date.of(year, month, day)
    (:year_last(month, day, year), some(:mdy)) => Date.of(year, month, day)
    (:year_last(_, _, _), none) => fail Problem.needs_order(cell, row_number)
  }

  if date is none { fail Problem.impossible(cell, row_number) }
  date
}
