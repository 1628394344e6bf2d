// The command: it reads the file, and saves or prints what the other modules make of it.
import cli
import csv
import file_details
import io
import system
import time { Date }
import unix
import ./calendar { Calendar }
import ./casting
import ./changes
import ./dates { Bound, Order }
import ./labels { Labels }
import ./number { Notation }
import ./periods { Range, Unit }
import ./picture
import ./sheet { Column, Sheet }
import ./story { Basis, Story }
import ./stretches { Limit }
import ./totals { Combine }

// Finds the two columns of a CSV file that move most alike, and draws them as clay strangers trying
// to pass in a corridor.
data Options {
  file: cli.FileOrDash?,  // a CSV file with a header row, or else standard input
  out: cli.FileOrDash?,  // where to save the SVG, which is otherwise printed
  table_file: cli.FileOrDash?,  // where to save a table of every change
  columns: Names,  // a column, by name or number: one to find its match, or two for a pair
  label: Text?,  // the column that names the rows
  decimal: Notation?,  // the decimal mark of every column, which is otherwise guessed
  scenes: Limit = 60,  // the most pairs of figures, beyond which changes are bunched
  by: Unit?,  // gather the rows into calendar periods, oldest first
  date: Text?,  // the column of dates, which is otherwise the first that has them
  dates: Order?,  // whether the day or the month comes first in a date such as 9/3/2026
  combine: Combine?,  // how a period's numbers are combined, which is otherwise by their sum
  from: Bound?,  // leave out the rows before this date
  to: Bound?,  // leave out the rows after this date
  skip_empty: Bool,  // leave out the periods that have no rows, which are otherwise gaps
}
  where by is not none or (date is none and dates is none and combine is none),
    "--date, --dates and --combine need --by",
    by is not none or (from is none and to is none and not skip_empty),
    "--from, --to and --skip-empty need --by",
    not (from is some(start) and to is some(end) and start.date > end.date),
    "--from is later than --to",
    by is none or label is none, "--label can't be used with --by, which labels the periods itself",
    not (table_file is some(table) and table.path() is none and out?.path() is none),
    "--table - prints the table, so save the picture with --out"

type Names = List<Text> where it.size <= 2, "can be given at most twice"

Options is cli.Cli {
  file as "FILE",
  out as "-o --out SVG",
  table_file as "--table CSV",
  columns as "-c --column NAME",
  label as "--label NAME",
  decimal as "--decimal MARK",
  by as "--by PERIOD",
  date as "--date NAME",
  dates as "--dates ORDER",
  combine as "--combine HOW",
  from as "--from DATE",
  to as "--to DATE"
}

table Overwrite        | message: Str {
  of_the_data          | "the picture would overwrite the data, so choose another --out"
  of_non_picture       | "the file at --out isn't a picture, so choose another"
  of_the_data_by_table | "the table would overwrite the data, so choose another --table"
  of_non_table         | "the file at --table isn't a table, so choose another"
  of_table_by_pipe     | "piped data never replaces a table, so use --table - or another name"
  of_the_picture       | "the table and the picture would go to the same place, so choose another --table"
}

data Input {
  bytes: List<u8>,
  source: system.Stat?,  // What it was read from, if that was named or redirected.
  is_piped: Bool,        // Whether it could be from any file, as a shell's copy could too.
}

const standard_output: Path = "/dev/stdout"

// A save to one of these adds to the stream, even if the shell has aimed that at a file.
const streams: List<Text> = ["/dev/stdout", "/dev/stderr", "/dev/fd/1", "/dev/fd/2"]
const most_listed_columns = 20
const date_forms = "2026-03-09, 9/3/2026 or 2026-03, with -, / or . between the parts of a full one"

// The picture and the table are the only files that are written, and only to paths that were
// checked against the data.
claim never uses files except [
  file_details.metadata,
  file_details.metadata_of,
  io.stat,
  io.read,
  io.is_same_file,
  io.is_within,
  io.open,
  io.open_stdin,
  io.reader_or_stdin,
  io.File.stat,
  io.File.read_all,
  io.File.read_exact,
  io.Reader.read_all,
  io.save_or_print,
]

claim before io.save_or_print(path, _) {
  any read_input(_, out) returned input {
    identical(out, path) or check_table(input, path, _) returned _
  }
}

// Saving replaces nothing but an empty file, a picture with a picture, or a table with a table.
claim before io.save_or_print(path, _) {
  if path is some(target) {
    streams.has(target.display()) or was_vacant(target) or any read_input(_, out) returned _ {
      if identical(out, path) { is_picture(target) returned true } else { was_table(target) }
    }
  }
}

// Any file may be behind a pipe, and only a picture can't be the data.
claim before io.save_or_print(path, _) {
  every read_input(_, _) returned input {
    if input.is_piped and path is some(target) {
      was_vacant(target) or is_picture(target) returned true
    }
  }
}

// Nothing was there, or else an empty file, a device or a pipe.
spec fn was_vacant(target: Path) -> Bool {
  any io.stat(path) returned found {
    identical(path, target)
      and not (found is some(existing) and existing.kind == :file and existing.size > 0)
  }
}

spec fn was_table(target: Path) -> Bool {
  any io.read(path, _) returned contents {
    identical(path, target)
      and contents.utf8() is some(text)
      and changes.is_table(text) returned true
  }
}

// `out` is judged again afterward. It's refused here so that nobody waits on a pipe for nothing.
fn read_input(file: Path?, out: Path?) -> Input {
  claim if succeeds and result.source?.kind != :file { result.is_piped }
  claim if succeeds and file is some(named) {
    any io.stat(path) returned found {
      identical(path, named)
        and result.source == found
        and if found is some(stat) { was_checked_against(stat, out) }
    }
  }

  claim if succeeds and file is none {
    (io.open_stdin returned none
        and result.source is none
        and refuse_to_replace_non_picture(out, true) returned _)
      or any io.File.stat(_) returned stat {
        result.source == stat and refuse_to_overwrite(stat, out) returned _
      }
  }

  var source: system.Stat? = none, is_piped = true
  if file is some(named) {
    source = io.stat(named)
    if source is some(stat) {
      refuse_to_overwrite(stat, out, :of_the_data)
      is_piped = hides_origin(stat, file_details.metadata(named, follow: true))
      if is_piped { refuse_to_replace_non_picture(out, is_piped) }
    }
  } else if io.open_stdin() is some(redirected) {
    // Standard input may be the output's file too, after `< data.csv`.
    stat = redirected.stat()
    refuse_to_overwrite(stat, out, :of_the_data)
    is_piped = hides_origin(stat, file_details.metadata_of(redirected))
    return Input { bytes: redirected.read_all(), source: stat, is_piped }
  } else {
    refuse_to_replace_non_picture(out, is_piped)
  }

  input = io.reader_or_stdin(file)
  Input { bytes: input.read_all(), source, is_piped }
}

// A pipe doesn't say where its data came from. Nor does the temporary file that a shell fills for a
// long `<<<` or `<<`, which is known by having no name.
fn hides_origin(source: system.Stat, details: unix.Metadata?) -> Bool {
  source.kind != :file or details?.links == 0
}

spec fn was_checked_against(input: system.Stat, out: Path?) -> Bool {
  refuse_to_overwrite(input, out) returned _
    and (input.kind == :file or refuse_to_replace_non_picture(out, true) returned _)
}

fn refuse_to_overwrite(input: system.Stat, out: Path?, danger: Overwrite) {
  claim if succeeds and (out is not none or input.kind == :file) {
    any io.stat(path) returned found {
      identical(path, out else standard_output)
        and not (found is some(existing) and existing.is_same_file(input))
    }
  }

  // It's fine to read from a terminal and print to it.
  if out is none and input.kind != :file { return }
  if io.stat(out else standard_output) is some(existing) and existing.is_same_file(input) {
    fail danger
  }
}

// Whether a save to this path could harm something that's there.
fn is_occupied(path: Path, is_piped: Bool) -> Bool {
  claim if succeeds and not result {
    was_vacant(path) or (streams.has(path.display()) and not is_piped)
  }

  // Adding to a stream is harmless, unless it leads to the file behind the pipe.
  if streams.has(path.display()) and not is_piped { return false }
  existing = io.stat(path) else return false
  existing.kind == :folder or (existing.kind == :file and existing.size > 0)
}

fn refuse_to_replace_non_picture(out: Path?, is_piped: Bool) {
  claim if succeeds and is_piped and out is some(target) {
    was_vacant(target) or is_picture(target) returned true
  }

  path = out else return
  if is_occupied(path, is_piped) and not is_picture(path) { fail Overwrite.of_non_picture }
}

fn is_picture(path: Path) -> Bool {
  claim never uses files except [files.read]
  claim every contents: List<u8> {
    if succeeds and result and io.holds(path.display(), contents) { contents.starts_with("<svg ") }
  }

  opening = "<svg "
  file = io.open(path)
  if not (file.read_exact(0, opening.size) is some(start) and start == opening.bytes) {
    return false
  }

  // A header can start that way too.
  whole = file.read_all()
  whole.trim_end().ends_with(">") and not sheet.could_be_table(whole)
}

fn check_table(input: Input, table: Path?, out: Path?) {
  claim if succeeds and input.source is some(stat) { refuse_to_overwrite(stat, table) returned _ }
  claim if succeeds and input.is_piped and table is some(target) { was_vacant(target) }

  if input.source is some(stat) { refuse_to_overwrite(stat, table, :of_the_data_by_table) }
  refuse_to_share(out, table)

  path = table else return
  if not is_occupied(path, input.is_piped) { return }
  text = io.read(path).into_text() else fail Overwrite.of_non_table
  if not changes.is_table(text) { fail Overwrite.of_non_table }
  if input.is_piped { fail Overwrite.of_table_by_pipe }
}

// The table would replace the picture, or be mixed up with it. Neither file has to exist yet.
fn refuse_to_share(out: Path?, table_file: Path?) {
  (svg, table) = (out else standard_output, table_file else standard_output)
  if svg.display() == "/dev/null" or table.display() == "/dev/null" { return }
  is_shared = if io.stat(svg) is none and io.stat(table) is none {
    io.is_within(svg, table) and io.is_within(table, svg)
  } else {
    io.is_same_file(svg, table)
  }

  if is_shared { fail Overwrite.of_the_picture }
}

fn read_sheet(options: Options) -> Sheet {
  out = options.out?.path()
  input = read_input(options.file?.path(), out)
  if options.table_file is some(table) { check_table(input, table.path(), out) }
  refuse_to_replace_non_picture(out, input.is_piped)

  evidence: sheet.Evidence = if options.by is none { :first_rows } else { :all_rows }
  sheet.parse(input.bytes, options.decimal, evidence)
}

fn run(options: Options) {
  claim before read_input(file, _) { identical(file, options.file?.path()) }
  claim before sheet.parse(_, given, _) { given == options.decimal }

  data = read_sheet(options)
  (tale, rows) = if options.by is some(unit) {
    tell_by_period(data, unit, options)
  } else {
    tell_by_row(data, options)
  }

  // Whichever is printed comes last, so that nothing is printed if the other can't be saved.
  svg = picture.draw(tale, rows)
  out = options.out?.path()
  if out is not none { io.save_or_print(out, add => add(svg)) }
  if options.table_file is some(table) {
    // A link that led nowhere at the start may lead to the picture now.
    refuse_to_share(out, table.path())
    lines = changes.lines(tale, rows)
    io.save_or_print(table.path(), add => for line in lines { add(line) })
  }

  if out is none { io.save_or_print(out, add => add(svg)) }
  io.print_error(tale.summary())
}

fn tell_by_row(data: Sheet, options: Options) -> (Story, Labels) {
  proved require data.row_numbers.size >= 2
  proved require every column in data.columns { column.steps.size == data.row_numbers.size - 1 }

  pair = casting.choose(data.columns, options.columns)
  for at in [pair.first, pair.second] {
    warn_of_unreadable_cells(data, at)
    if data.doubtful_change(data.columns[at]) is some(change) {
      warn_of_doubtful_notation(data.columns[at], change, "row {data.row_numbers[change + 1]}")
    }
  }

  (story.tell(data.columns, pair, options.scenes), labels.choose(data, options.label))
}

fn tell_by_period(data: Sheet, unit: Unit, options: Options) -> (Story, Labels) {
  date_column = match options.date {
    some(name) => casting.find(data.columns, name)
    none => dates.find_column(data.columns)
  }

  calendar.refuse_dates_as_stranger(data.columns, options.columns, date_column)
  row_dates = dates.read_column(data, date_column, options.dates)
  warn_of_undated_rows(data, row_dates)

  request = calendar.Request {
    unit,
    range: Range { from: options.from?.date, to: options.to?.date },
    skip_empty: options.skip_empty,
    combine: options.combine else :sum,
  }

  gathered = Calendar(row_dates, request)
  columns = gathered.columns(data, date_column)
  pair = casting.choose(columns, options.columns)
  names = gathered.labels()
  for at in [pair.first, pair.second] {
    warn_of_unreadable_cells(data, at)
    if gathered.doubtful_change(data, at, columns[at].steps) is some(change) {
      warn_of_doubtful_notation(columns[at], change, names[change + 1])
    }
  }

  basis = Basis { method: gathered.method(), date_column: data.columns[date_column].name }
  (Story { ..story.tell(columns, pair, options.scenes), basis }, labels.of_periods(names))
}

fn warn_of_undated_rows(data: Sheet, row_dates: [Date?]) {
  first = row_dates.find_where(date => date is none) else return
  rows = story.counted(row_dates.count(date => date is none), "row has", "rows have")
  io.print_error("warning: {rows} no date, starting with row {data.row_numbers[first]}")
}

fn warn_of_unreadable_cells(data: Sheet, at: Size) {
  column = data.columns[at]
  row = column.unreadable.first() else return
  cells =
    story.counted(column.unreadable.size, "cell that isn't a number", "cells that aren't numbers")
  example = "\"{column.cells.at(row)}\" in row {data.row_numbers[row]}"
  io.print_error("warning: {column.name} has {cells}, taken as missing, starting with {example}")
}

// `place` is the row or the period that the change leads to.
fn warn_of_doubtful_notation(column: Column, change: Size, place: Str) {
  step = column.steps[change]
  verb = if step == :still { "stands still" } else { "{step.name}s" }
  cells = "from \"{column.cells.at(change)}\" to \"{column.cells.at(change + 1)}\""
  example = "it {verb} {cells} in {place}"
  guess = "{column.name} is read with a decimal {column.notation.name}"
  remedy = "if that's wrong, use --decimal {column.notation.other().name}"
  io.print_error("warning: {guess}, so {example}; {remedy}")
}

fn sheet_message(problem: sheet.Problem) -> Text {
  match problem {
    :not_utf8 => "the file isn't UTF-8 text, so save it as CSV UTF-8"
    :too_few_rows => "nothing can move without a header row and at least two rows of data"
    :extra_cells(line) => "line {line} has more cells than the header"
  }
}

fn casting_message(problem: casting.Problem) -> Text {
  match problem {
    :too_few_columns => "it takes two columns of numbers to block a corridor"
    :unknown(name, known) => "there's no column \"{name}\"; {column_list(known)}"
    :ambiguous(name) => "several columns are called \"{name}\", so choose one by its number"
    :not_numeric(name) => "the column \"{name}\" doesn't hold numbers"
    :chosen_twice(name) => "\"{name}\" can't meet itself, so choose two different columns"
  }
}

fn dates_message(problem: dates.Problem) -> Text {
  match problem {
    :no_column => "no column is mostly dates, such as {date_forms}"
    :needs_order(cell, row) =>
      "\"{cell}\" in row {row} has its year last, so use --dates dmy or --dates mdy"
    :impossible(cell, row) => "\"{cell}\" in row {row} is an impossible date"
  }
}

fn calendar_message(problem: calendar.Problem) -> Text {
  match problem {
    :too_few_periods(unit, only) => {
      found = if only is some(label) { "there's only {label}" } else { "no row is left" }
      "nothing can move without at least two {unit.name}s, and {found}"
    }
    :too_many_periods(unit, count, first, last) => {
      found = "there are {count.with_commas()} {unit.name}s from {first} to {last}"
      "{found}, and the most is {calendar.max_periods.with_commas()}"
    }
    :too_extreme(name, cell, row) => {
      limit = "over {number.max_digits} digits before or after its decimal mark"
      "{name} has \"{cell}\" in row {row}, which is too extreme to add exactly, with {limit}"
    }
    :dates_chosen(name) => "the column \"{name}\" holds the dates, so it can't be drawn"
  }
}

fn column_list(names: [Text]) -> Text {
  listed = names.first_items(most_listed_columns).map(name => "\"{name}\"").join(", ")
  more = names.size - most_listed_columns
  "the file has {listed}{if more > 0 { " and {more.with_commas()} more" } else { "" }}"
}

fn report(exit_code: u8, message: Str) -> u8 {
  io.report(exit_code, "sorry: {system.unquoted_line(message)}")
}

fn main() -> u8 {
  options = cli.read<Options>("sorry") catch e { return cli.report(e) }
  run(options) catch e {
    return match e {
      sheet.Problem(problem) => report(1, sheet_message(problem))
      csv.ParseError(problem) => report(1, "{problem}")
      casting.Problem(problem) => report(1, casting_message(problem))
      dates.Problem(problem) => report(1, dates_message(problem))
      calendar.Problem(problem) => report(1, calendar_message(problem))
      Overwrite(danger) => report(2, danger.message)
      io.Error(problem) => report(2, "{problem}")
    }
  }

  0
}
