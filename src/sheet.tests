fn steps_of(text: Str, column: Int) -> List<Step> { parse(text).columns[column].steps }

test "each column has a step for each change" {
  sheet = parse("Month,Coffee,Rent\nJan,3,\"$1,200\"\nFeb,3.50,1200.00\nMar,2,1300\n")
  expect sheet.columns.map(column => column.name) == ["Month", "Coffee", "Rent"]
  expect sheet.columns.map(column => column.is_numeric()) == [false, true, true]
  expect sheet.columns[1].steps == [:rise, :fall]
  expect sheet.columns[2].steps == [:still, :rise]
  expect sheet.columns[2].cells.at(0) == "$1,200"
}

test "a missing value leaves a gap on both sides of it" {
  row = each("2,", "2", "2, ", "2,NA", "2,n/a", "2,-", "2,NaN")
  column = parse("a,b\n1,1\n{row}\n3,3\n4,4\n").columns[1]
  expect column.steps == [:gap, :gap, :rise]
  expect column.unreadable.is_empty()
}

test "a stray word is a gap too, and is remembered" {
  sheet = parse("a,b\n1,1\n\n2,oops\n3,3\n")
  expect sheet.columns[1].is_numeric()
  expect sheet.columns[1].steps == [:gap, :gap]
  expect sheet.columns[1].unreadable == [1]
  expect sheet.row_numbers == [2, 4, 5]
}

test "other separators and line endings are read" {
  separator = each(",", ";", "\t", "|")
  ending = each("\n", "\r\n", "\r")
  text = "\u{feff}a,b\n1, 5\n2, 4\n".replace(",", separator).replace("\n", ending)
  expect parse(text).columns[0].name == "a"
  expect steps_of(text, 1) == [:fall]
}

test "a column's own cells say whether its comma is a decimal one" {
  expect steps_of("a;b\n1;1,5\n2;1,25\n", 1) == [:fall]
  expect steps_of("a;b\n1;1.5\n2;1.250\n", 1) == [:fall]
  expect steps_of("a;b\n1;950\n2;1.200\n", 1) == [:rise]
  expect steps_of("a,b\n1,950\n2,1.200\n", 1) == [:fall]
  expect steps_of("a,b\n1,\"1,5\"\n2,\"1,250\"\n", 1) == [:fall]
}

expect parse(",\"two\n lines\"\n1,2\n3,4").columns.map(column => column.name)
  == ["Column 1", "two lines"]

test "a file that can't be trusted is refused" {
  expect parse(each("", "a,b\n", "a,b\n1,2\n")) fails Problem.too_few_rows
  expect parse("a,b\n1,2\n2,1,200\n") fails Problem.extra_cells(3)
  expect parse("a,b\n1,\"2\n") fails csv.ParseError { kind: :unclosed_quote, .. }
  expect parse([0xff, 0xfe]) fails Problem.not_utf8
  expect steps_of("a,b\n1,2,\n2,3,\n", 1) == [:rise]
}
