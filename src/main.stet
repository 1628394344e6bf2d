// The command: it reads the file, and saves or prints what the other modules make of it.
import cli
import csv
import file_details
import io
import system
import time { Date }
import ./calendar { Calendar }
import ./casting
import ./changes
import ./dates { Bound, Order }
import ./grid
import ./labels { Labels }
import ./number { Notation }
import ./periods { Range, Unit }
import ./picture
import ./separators { Evidence }
import ./series { Series }
import ./sheet { Sheet }
import ./story { Story }
import ./stretches { Limit }
import ./timeline { Timeline }
import ./totals { Combine }
import ./user_files { Place, Places }

// Finds the two columns of a CSV file that move most alike, and draws them as clay strangers trying
// to pass in a corridor.
data Options {
  file: cli.FileOrDash?,  // a CSV file with a header row, or else standard input
  out: cli.FileOrDash?,  // where to save the SVG, which is otherwise printed
  table_file: cli.FileOrDash?,  // where to save a table of every change
  columns: Names,  // a column, by name or number: one to find its match, or two for a pair
  label: Text?,  // the column that names the rows
  decimal: Notation?,  // the decimal mark of every column, which is otherwise guessed
  scenes: Limit = 60,  // the most pairs of figures, beyond which changes are bunched
  by: Unit?,  // gather the rows into calendar periods, oldest first
  date: Text?,  // the column of dates, which is otherwise the first that has them
  dates: Order?,  // whether the day or the month comes first in a date such as 9/3/2026
  combine: Combine?,  // how a period's numbers are combined, which is otherwise by their sum
  from: Bound?,  // leave out the rows before this date
  to: Bound?,  // leave out the rows after this date
  skip_empty: Bool,  // leave out the periods that have no rows, which are otherwise gaps
}
  where by is not none or (date is none and dates is none and combine is none),
    "--date, --dates and --combine need --by",
    by is not none or (from is none and to is none and not skip_empty),
    "--from, --to and --skip-empty need --by",
    not (from is some(start) and to is some(end) and start.date > end.date),
    "--from is later than --to",
    by is none or label is none, "--label can't be used with --by, which labels the periods itself",
    not (table_file is some(table) and table.path() is none and out?.path() is none),
    "--table - prints the table, so save the picture with --out"

type Names = List<Text> where it.size <= 2, "can be given at most twice"

Options is cli.Cli {
  file as "FILE",
  out as "-o --out SVG",
  table_file as "--table CSV",
  columns as "-c --column NAME",
  label as "--label NAME",
  decimal as "--decimal MARK",
  by as "--by PERIOD",
  date as "--date NAME",
  dates as "--dates ORDER",
  combine as "--combine HOW",
  from as "--from DATE",
  to as "--to DATE"
}

const most_listed_columns = 20
const date_forms = "2026-03-09, 9/3/2026 or 2026-03, with -, / or . between the parts of a full one"

// The picture and the table are the only files that are written, and only to paths that were
// checked against the data.
claim never uses files except [
  file_details.metadata,
  file_details.metadata_of,
  io.stat,
  io.read,
  io.is_same_file,
  io.is_within,
  io.open,
  io.open_stdin,
  io.reader_or_stdin,
  io.File.stat,
  io.File.read_all,
  io.File.read_exact,
  io.Reader.read_all,
  io.save_or_print,
]

claim before io.save_or_print(path, _) { user_files.is_checked_place(path) }

// Saving replaces nothing but an empty file, a picture with a picture, or a table with a table.
claim before io.save_or_print(path, _) {
  if path is some(target) { user_files.is_free_or_own_kind(target) }
}

// Any file may be behind a pipe, and only a picture can't be the data.
claim before io.save_or_print(path, _) {
  if path is some(target) { user_files.cannot_be_hidden_data(target) }
}

fn run(options: Options) {
  claim before user_files.read_and_check(file, _) { identical(file, options.file?.path()) }
  claim before sheet.parse(_, given, _) { given == options.decimal }

  places = Places {
    picture: Place { path: options.out?.path() },
    table: options.table_file.map(table => Place { path: table.path() }),
  }

  evidence: Evidence = if options.by is none { :first_rows } else { :all_rows }
  data = sheet.parse(
    user_files.read_and_check(options.file?.path(), places).bytes,
    options.decimal,
    evidence,
  )
  (tale, labels) = tell(data, options)
  user_files.write(places, picture.draw(tale, labels), () => changes.lines(tale, labels))
  io.print_error(tale.summary())
}

fn tell(data: Sheet, options: Options) -> (Story, Labels) {
  proved require data.row_numbers.size >= 2
  proved require every column in data.columns { column.steps.size == data.row_numbers.size - 1 }

  // The story is that of the pair that was chosen, in its order.
  claim if succeeds {
    any casting.choose(candidates, _) returned pair {
      candidates[pair.first].series == result.0.first
        and candidates[pair.second].series == result.0.second
    }
  }

  timeline: Timeline = if options.by is some(unit) { gather(data, unit, options) } else { :rows }
  candidates = timeline.candidates(data)
  pair = casting.choose(candidates, options.columns)
  (first, second) = (candidates[pair.first].drawn(), candidates[pair.second].drawn())
  for column in [pair.first, pair.second] {
    warn_of_unreadable_cells(data, column)
    warn_of_doubtful_notation(data, timeline, column, candidates[column].drawn())
  }

  tale = story.tell(first, second, options.scenes, timeline.basis(data))
  (tale, timeline.labels(data, options.label))
}

fn gather(data: Sheet, unit: Unit, options: Options) -> Timeline {
  date_column = match options.date {
    some(name) => casting.find(data.names(), name)
    none => dates.find_column(data.columns)
  }

  calendar.refuse_dates_as_stranger(data.names(), options.columns, date_column)
  row_dates = dates.read_column(data, date_column, options.dates)
  warn_of_undated_rows(data, row_dates)

  request = calendar.Request {
    unit,
    range: Range { from: options.from?.date, to: options.to?.date },
    skip_empty: options.skip_empty,
    combine: options.combine else :sum,
  }

  :periods(Calendar(row_dates, request), date_column)
}

fn warn_of_undated_rows(data: Sheet, row_dates: [Date?]) {
  first = row_dates.find_where(date => date is none) else return
  rows = story.counted(row_dates.count(date => date is none), "row has", "rows have")
  io.print_error("warning: {rows} no date, starting with row {data.row_numbers[first]}")
}

fn warn_of_unreadable_cells(data: Sheet, at: Size) {
  column = data.columns[at]
  row = column.unreadable.first() else return
  cells =
    story.counted(column.unreadable.size, "cell that isn't a number", "cells that aren't numbers")
  example = "\"{column.cells.at(row)}\" in row {data.row_numbers[row]}"
  io.print_error("warning: {column.name} has {cells}, taken as missing, starting with {example}")
}

fn warn_of_doubtful_notation(data: Sheet, timeline: Timeline, column: Size, series: Series) {
  change = timeline.doubtful_change(data, column, series) else return
  step = series.steps[change]
  verb = if step == :still { "stands still" } else { "{step.name}s" }
  values = "from \"{series.values.at(change)}\" to \"{series.values.at(change + 1)}\""
  example = "it {verb} {values} in {timeline.name_of(data, change + 1)}"
  guess = "{series.name} is read with a decimal {series.notation.name}"
  remedy = "if that's wrong, use --decimal {series.notation.other().name}"
  io.print_error("warning: {guess}, so {example}; {remedy}")
}

fn grid_message(problem: grid.Problem) -> Text {
  match problem {
    :too_few_rows => "nothing can move without a header row and at least two rows of data"
    :extra_cells(line) => "line {line} has more cells than the header"
  }
}

fn casting_message(problem: casting.Problem) -> Text {
  match problem {
    :too_few_columns => "it takes two columns of numbers to block a corridor"
    :unknown(name, known) => "there's no column \"{name}\"; {column_list(known)}"
    :ambiguous(name) => "several columns are called \"{name}\", so choose one by its number"
    :not_numeric(name) => "the column \"{name}\" doesn't hold numbers"
    :chosen_twice(name) => "\"{name}\" can't meet itself, so choose two different columns"
  }
}

fn dates_message(problem: dates.Problem) -> Text {
  match problem {
    :no_column => "no column is mostly dates, such as {date_forms}"
    :needs_order(cell, row) =>
      "\"{cell}\" in row {row} has its year last, so use --dates dmy or --dates mdy"
    :impossible(cell, row) => "\"{cell}\" in row {row} is an impossible date"
  }
}

fn calendar_message(problem: calendar.Problem) -> Text {
  match problem {
    :too_few_periods(unit, only) => {
      found = if only is some(label) { "there's only {label}" } else { "no row is left" }
      "nothing can move without at least two {unit.name}s, and {found}"
    }
    :too_many_periods(unit, count, first, last) => {
      found = "there are {count.with_commas()} {unit.name}s from {first} to {last}"
      "{found}, and the most is {calendar.max_periods.with_commas()}"
    }
    :too_extreme(name, cell, row) => {
      limit = "over {number.max_digits} digits before or after its decimal mark"
      "{name} has \"{cell}\" in row {row}, which is too extreme to add exactly, with {limit}"
    }
    :dates_chosen(name) => "the column \"{name}\" holds the dates, so it can't be drawn"
  }
}

fn user_files_message(problem: user_files.Problem) -> Text {
  match problem {
    :overwrites_data(output) =>
      "the {output.name} would overwrite the data, so choose another {output.option}"
    :other_kind_in_the_way(output) =>
      "the file at {output.option} isn't a {output.name}, so choose another"
    :table_may_be_data => "piped data never replaces a table, so use --table - or another name"
    :same_place => "the table and the picture would go to the same place, so choose another --table"
  }
}

fn column_list(names: [Text]) -> Text {
  listed = names.first_items(most_listed_columns).map(name => "\"{name}\"").join(", ")
  more = names.size - most_listed_columns
  "the file has {listed}{if more > 0 { " and {more.with_commas()} more" } else { "" }}"
}

fn report(exit_code: u8, message: Str) -> u8 {
  io.report(exit_code, "sorry: {system.unquoted_line(message)}")
}

fn main() -> u8 {
  options = cli.read<Options>("sorry") catch e { return cli.report(e) }
  run(options) catch e {
    return match e {
      sheet.NotUtf8(_) => report(1, "the file isn't UTF-8 text, so save it as CSV UTF-8")
      grid.Problem(problem) => report(1, grid_message(problem))
      csv.ParseError(problem) => report(1, "{problem}")
      casting.Problem(problem) => report(1, casting_message(problem))
      dates.Problem(problem) => report(1, dates_message(problem))
      calendar.Problem(problem) => report(1, calendar_message(problem))
      user_files.Problem(problem) => report(2, user_files_message(problem))
      io.Error(problem) => report(2, "{problem}")
    }
  }

  0
}
