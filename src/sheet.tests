import csv
import ./helpers { Separator }
import ./moves { Step }

pub fn steps_of(text: Str, column: Int) -> List<Step> { parse(text).columns[column].steps }

test "each column has a step for each change" {
  sheet = parse("Month,Coffee,Rent\nJan,3,\"$1,200\"\nFeb,3.50,1200.00\nMar,2,1300\n")
  expect sheet.columns.map(column => column.name) == ["Month", "Coffee", "Rent"]
  expect sheet.columns.map(column => column.is_numeric()) == [false, true, true]
  expect sheet.columns[1].steps == [:rise, :fall]
  expect sheet.columns[2].steps == [:still, :rise]
  expect sheet.columns[2].cells.at(0) == "$1,200"
}

const ways_to_say_missing: List<Text> = [
  "", " ", "NA", "n/a", "#N/A", "NaN", "NULL", "None", "missing", "?", "-", "--", "–", "—", ".",
  "..", "...", "…", "−", "‐", "‒", "―", "－",
]

test "a missing value leaves a gap on both sides of it" {
  mark = each(ways_to_say_missing)
  row = each("2,{mark}", "2")
  column = parse("a,b\n1,1\n{row}\n3,3\n4,4\n").columns[1]
  expect column.steps == [:gap, :gap, :rise]
  expect column.unreadable.is_empty()
}

test "a stray word is a gap too, and is remembered" {
  sheet = parse("a,b\n1,1\n\n2,oops\n3,3\n")
  expect sheet.columns[1].is_numeric()
  expect sheet.columns[1].steps == [:gap, :gap]
  expect sheet.columns[1].unreadable == [1]
  expect sheet.row_numbers == [2, 4, 5]
}

expect parse(",\"two\n lines\"\n1,2\n3,4").columns.map(column => column.name)
  == ["Column 1", "two lines"]

test "a file that can't be trusted is refused" {
  expect parse(each("", "a,b\n", "a,b\n1,2\n")) fails grid.Problem.too_few_rows
  expect parse("a,b\n1,2\n2,1,200\n") fails grid.Problem.extra_cells(3)
  expect parse("a,b\n1,\"2\n") fails csv.ParseError { kind: :unclosed_quote, .. }
  expect parse([0xff, 0xfe]) fails NotUtf8 {}
  expect steps_of("a,b\n1,2,\n2,3,\n", 1) == [:rise]
}

// `value` is in halves.
table Sample | written: Str   | cell: Str  | value: Int? {
  negative   | "-3"           | "-3"       | -6
  zero       | " 0.0 "        | "0.0"      | 0
  half       | "\"0.5\""      | "0.5"      | 1
  large      | "\"$1,200.5\"" | "$1,200.5" | 2401
  empty      | ""             | ""         | none
  word       | "\"é, \"\"\""  | "é, \""    | none
}

fn step_between(before: Int?, after: Int?) -> Step {
  (some(from), some(to)) = (before, after) else return :gap
  if to > from { :rise } else if to < from { :fall } else { :still }
}

test "every cell ends up in its own row and column" (first: [Sample; 3], more: List<[Sample; 3]>) {
  rows = [first, [Sample.half, :half, :half]] + more.map(row => row)
  lines = rows.map(row => row.map(sample => "{sample.written}").join(","))
  sheet = parse("a,b,c\n" + lines.join("\n"))
  expect sheet.row_numbers == List.filled_by(rows.size, row => row + 2)
  for at, column in sheet.columns {
    expect column.number_count == rows.count(row => row[at].value is not none)
    expect column.unreadable.size == rows.count(row => row[at] == :word)
    for row, samples in rows { expect column.cells.at(row) == samples[at].cell }
    expect column.steps == List.filled_by(
      rows.size - 1,
      row => step_between(rows[row][at].value, rows[row + 1][at].value),
    )
  }
}

test "a column holds numbers only if they outnumber its words" {
  columns = parse("a,b,c,d\n1,1,1,\n2,x,,\nx,,,\n").columns
  expect columns.map(column => column.is_numeric()) == [true, false, true, false]
}

test "a line of spaces is skipped like any blank line, but a row of empty cells isn't" {
  sheet = parse("  \na,b\n1,1\n   \n2,2\n ")
  expect sheet.columns[0].steps == [:rise] and sheet.row_numbers == [3, 5]
  expect steps_of("a,b\n1,1\n{each(",", " , ", `""`)}\n2,2\n", 0) == [:gap, :gap]
  expect steps_of("a\tb\n1\t1\n\t\n2\t2\n", 0) == [:gap, :gap]
}

// As a spreadsheet saves it, with quotes only around a cell that has the separator.
pub fn saved(rows: [List<Text>], separator: Str) -> Text {
  lines = rows.map(row => {
    row.map(cell => if cell.contains(separator) { "\"{cell}\"" } else { cell }).join(separator)
  })

  lines.join("\n")
}

// The values are in thousandths.
table Written    | text: Str | with_point: Int? | with_comma: Int? {
  whole          | "950"     | 950_000          | 950_000
  comma_thousand | "1,200"   | 1_200_000        | 1200
  point_thousand | "1.200"   | 1200             | 1_200_000
  comma_half     | "3,5"     | none             | 3500
  point_half     | "3.5"     | 3500             | none
}

test "a given mark reads each cell by itself, and doesn't change how the file is split" (
  cells: [[Written; 3]; 4],
  separator: Separator,
  notation: Notation,
) {
  var rows: List<List<Text>> = [["a", "b", "c"]]
  for row in cells { rows.push(row.map(cell => "{cell.text}")) }
  text = saved(rows, separator.text)
  sheet = parse(text, notation)
  expect sheet.columns.map(column => column.cells)
    == parse(text).columns.map(column => column.cells)
  for at, column in sheet.columns {
    values =
      cells.map(row => if notation == :point { row[at].with_point } else { row[at].with_comma })
    expect column.unreadable == [0, 1, 2, 3].filter(row => values[row] is none)
    expect column.steps == List.filled_by(3, row => step_between(values[row], values[row + 1]))
    expect sheet.doubtful_change(column) is none
  }
}

table Piece      | text: Str | kind: Str {
  hyphen         | "-"       | "dash"
  minus          | "−"       | "dash"
  em_dash        | "—"       | "dash"
  dollar         | "$"       | "currency"
  euro           | "€"       | "currency"
  cent           | "¢"       | "currency"
  percent        | "%"       | "other"
  letter         | "R"       | "other"
  space          | " "       | "space"
  no_break_space | "\u{a0}"  | "space"
}

test "a cell without digits is zero if it's one dash and one currency sign, and else is missing" {
  pieces = [each(Piece.all), each(Piece.all), each(Piece.all)]
  cell = pieces.map(piece => piece.text).join("")
  kinds = pieces.map(piece => piece.kind).filter(kind => kind != "space").sorted().join(" ")
  is_zero = kinds == "currency dash"
  for notation in Notation.all {
    column = parse("a,b\n1,1\n2,{cell}\n3,0\n", notation).columns[1]
    expect column.steps == if is_zero { [:fall, :still] } else { [:gap, :gap] }
    if is_zero or kinds == "dash" { expect column.unreadable.is_empty() }
  }
}

test "any dash with any currency sign is zero, however far apart they are" (spaces: u8) {
  dash = each("-", "‐", "‑", "‒", "–", "—", "―", "−", "－")
  sign = each("$", "€", "£", "¥", "₹", "₽", "₺", "￥")
  gap = " ".repeat(spaces)
  expect steps_of("a,b\n1,-1\n2,{sign}{gap}{dash}\n3,{dash}{gap}{sign}\n4,0\n", 1)
    == [:rise, :still, :still]
}
