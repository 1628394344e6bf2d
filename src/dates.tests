fn date_in(cell: Str, order: Order? = none) -> Text {
  if read(cell, 7, order) is some(date) { "{date}" } else { "no date" }
}

test "a year-first date can have any of the marks, and needs no order" {
  cell = each("2026-03-09", "2026-3-9", "2026-03-9").replace("-", each("-", "/", "."))
  expect date_in(cell, each(none, some(Order.dmy), some(Order.mdy))) == "2026-03-09"
}

test "a year-last date is read in the order that's given, which is never guessed" {
  mark = each("-", "/", ".")
  cell = each("9/3/2026", "09/03/2026").replace("/", mark)
  expect date_in(cell, :dmy) == "2026-03-09" and date_in(cell, :mdy) == "2026-09-03"
  expect date_in(each("25/1/2026", "1/1/2026").replace("/", mark)) fails Problem.needs_order(_, 7)
}

expect date_in("2026-03") == "2026-03-01"
expect date_in("2024-02-29") == "2024-02-29"
expect date_in("2026-03/09") == "2026-03-09"
expect date_in("3/9/2026, 10:00:00 AM", :mdy) == "2026-03-09"
expect date_in("2026-01-05 Mon") == "no date"
expect date_in("2026-01-05 Total of 2") == "2026-01-05"
expect Bound.read("2026-03-09, 10:00")?.date == Date.of(2026, 3, 9)

fn without_digits(text: Str) -> Text { text.split_in(ascii_set("0123456789")).list().join("") }

test "what follows a space, a T, or a comma and a space is ignored if it has a digit" (
  before: Text,
  after: Text,
) {
  rest = "{each(" ", "T", ", ")}{before}{each("0", "9", "23:30:00-08:00")}{after}"
  expect date_in(each("2026-03-01", "2026-03", "1.3.2026") + rest, :dmy) == "2026-03-01"
  expect Bound.read("2026-03-01{rest}")?.date == Date.of(2026, 3, 1)
}

test "a date that's followed by no digit is none, in a row, a column or a range" (text: Text) {
  cell = each("2026-03-01", "2026-03", "1.3.2026", "2026-02-30")
    + each(" ", "T", ", ")
    + without_digits(text)
  expect date_in(cell) == "no date"
  expect column_beside("\"{cell.replace(",", "").replace("\"", "")}.\",2026-01") == 1
  expect Bound.read(cell) is none
}

test "a cell in none of a date's forms isn't a date" {
  cell = each(
    "",
    "Total",
    "2026",
    "2026.03",
    "2026/03",
    "03-2026",
    "20260309",
    "9/3/26",
    "26-03-09",
    "12026-03-09",
    "2026-003-09",
    "2026-03-",
    "2026--09",
    "-2026-03",
    "2026-03-09-1",
    "2026-+3-09",
    "2026-03-09Z",
    "2026-03-09t10:00",
    "9/3/2026,",
    "9/3/2026,10:00",
    "9/3/2026,10:00 AM",
    "9/3/2026,T10:00",
    "9/3/2026,, 10:00",
    ", 9/3/2026",
    "2026-W11",
    "2026-Q1",
    "T2026-03-09",
    "２０２６-03-09",
  )
  expect date_in(cell, :dmy) == "no date"
}

test "an impossible date is refused with its row" {
  cell = each(
    "2026-02-30",
    "2026-02-29",
    "1900-02-29",
    "2026-04-31",
    "2026-13",
    "2025-26",
    "0000-00-00",
    "2026-01-00",
    "13/1/2026",
  )
  expect date_in(cell, :mdy) fails Problem.impossible(found, 7) and found == cell
}

test "any date reads back" (date: Date) {
  year = Int(date.year).zero_pad(4)
  expect read("{date}", 7, none) == date
  expect read("{date.day}.{date.month}.{year}", 7, :dmy) == date
  expect read("{date.month}/{date.day}/{year}", 7, :mdy) == date
}

// The first column has these cells, and the second is all dates.
fn column_beside(cells: Str) -> Size {
  find_column(sheet.parse("a,b\n" + cells.replace(",", ",2026-01\n") + ",2026-01").columns)
}

test column_beside {
  "2026-01,2026-02"            => 0
  "2026-01,Total"              => 1
  "2026-01,2026-02,Total"      => 0
  "2026-01,2026-02,5,6"        => 1
  "2026-01,,NA,-"              => 0
  ",NA"                        => 1
  "31/1/2026,2026-02-30,Total" => 0
}

expect find_column(sheet.parse("Date,a\nJan,1\n2026,2").columns) fails Problem.no_column

test "the first bad date is named by the row that a spreadsheet shows" {
  data = sheet.parse("a,b\n2026-01,1\n\n2026-13,2\n2026-14,3")
  expect read_column(data, 0, none) fails Problem.impossible("2026-13", 4)
}
