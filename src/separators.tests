import ./cells { Cells }
import ./helpers { Separator }
import ./sheet { parse, saved, steps_of }

test "other separators and line endings are read" {
  separator = each(",", ";", "\t", "|")
  ending = each("\n", "\r\n", "\r")
  text = "\u{feff}a,b\n1, 5\n2, 4\n".replace(",", separator).replace("\n", ending)
  expect parse(text).columns[0].name == "a"
  expect steps_of(text, 1) == [:fall]
}

test "commas in the names and the numbers aren't taken for the separator" {
  text = "Rent, EUR;Coffee, EUR\n1200,50;3,80\n1300,00;3,50\n".replace(";", each(";", "\t", "|"))
  expect parse(text).columns.map(column => column.name) == ["Rent, EUR", "Coffee, EUR"]
  expect steps_of(text, 1) == [:fall]
}

test "a semicolon in a name doesn't turn two columns into one with a decimal comma" {
  expect steps_of("Rent (net; EUR),Coffee\n1200,3\n1300,2\n", 1) == [:fall]
}

test "a tab inside quotes isn't the separator, even with a line of digits after it" {
  expect parse("a,\"x\ty\n1\na\"\n1,1\n2,2").columns.map(column => column.name) == ["a", "x y 1 a"]
}

fn names_by_all_rows(text: Str) -> Text {
  parse(text, evidence: :all_rows).columns.map(column => column.name).join("/")
}

test names_by_all_rows {
  "a|b\n1|1\n2|2"                   => "a/b"
  "a\n1\n2"                         => "a"
  "a, EUR;b, EUR\n1,5;3,8\n1,3;3,5" => "a, EUR/b, EUR"
  "a (net; EUR),b\n1200,3\n1300,2"  => "a (net; EUR)/b"
  "\"a;b;c\",d\n\"1\",2\n3,4"       => "a;b;c/d"
  "a,b;c;d\nx\ny"                   => "a,b/c/d"
  "a,b;c\nx\ny"                     => "a/b;c"
}

test "by all the rows, numbers count even if they're far down the file" {
  expect names_by_all_rows("a,b,c;d\n" + "x\n".repeat(40_000) + "1;2") == "a,b,c/d"
}

test "a broken quote is named when the separator is guessed by all the rows" {
  header = each("a,b", "a,b (x;y)", "a,\"b")
  expect parse("{header}\n1,2\n3,\"4\n", evidence: :all_rows) fails csv.ParseError { .. }
}

table Name   | text: Str {
  plain      | "Rent"
  comma      | "Rent, EUR"
  two_commas | "Rent, net, EUR"
  semicolon  | "Rent (net; EUR)"
  bar        | "Rent | net"
}

table Amount | text: Str {
  whole      | "950"
  point      | "3.5"
  comma      | "3,5"
  grouped    | "1,200,000"
}

table Remark | text: Str {
  word       | "Jan"
  comma      | "Smith, J"
  others     | "wet; cold | grey"
}

test "a table with two columns of numbers reads back as it was saved, whatever marks it holds" (
  separator: Separator,
  names: [Name; 3],
  entries: [(Amount, Amount, Remark); 2],
  has_remarks: Bool,
) {
  var rows: List<List<Text>> = [names.map(name => "{name.text}")]
  for (first, second, remark) in entries { rows.push([first.text, second.text, remark.text]) }
  for edit row in rows {
    row.truncate(if has_remarks { 3 } else { 2 })
  }

  columns = parse(saved(rows, separator.text)).columns
  expect columns.map(column => column.name) == rows[0]
  for at, row in rows[1..] { expect columns.map(column => "{column.cells.at(at)}") == row }
}

// Each has a # where a quote couldn't open a cell, whichever the separator.
table Inches   | text: Str {
  unmarked     | ""
  attached     | "#"
  doubled      | "##"
  spaced       | " #"
  bracketed    | " (#)"
  before_digit | "#2"
  before_comma | "#, thin"
}

fn listed(cells: Cells) -> Text {
  List.filled_by(cells.size(), row => "{cells.at(row).size} {cells.at(row)}").join(" ")
}

// Each column's name and cells, or else the refusal.
fn split_of(text: Str, evidence: Evidence) -> Text {
  sheet = parse(text, none, evidence) catch e { return "{e}" }
  sheet.columns.map(column => "{column.name}:{listed(column.cells)}").join("\n")
}

test "quotes that can't open a cell split a file just as letters do" (
  separator: Separator,
  names: [(Name, Inches); 2],
  entries: [[(Amount, Inches?); 2]; 3],
) {
  var rows: List<List<Text>> = [names.map(((name, inches)) => name.text + inches.text)]
  for row in entries {
    rows.push(row.map(((amount, inches)) => amount.text + (inches?.text else "")))
  }

  text =
    each("", "\u{feff}") + rows.map(row => row.join(separator.text)).join(each("\n", "\r\n", "\r"))
  for evidence in Evidence.all {
    expect split_of(text.replace("#", `"`), evidence).replace(`"`, "Q")
      == split_of(text.replace("#", "Q"), evidence)
  }
}

test "a quote could open a cell after any separator or at a line's start, even after spaces" {
  start = each("", "\u{feff}", "a,", "a;", "a\t", "a|", "a\n", "a\r", `2" pipe,`) + each("", "  ")
  expect not has_only_bare_quotes(start + `"b"`) and has_only_bare_quotes(start + `a "b"`)
}
