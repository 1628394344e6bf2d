import csv
import ./helpers
import ./samples { Sample }

fn table_of(text: Str, max_scenes: Int = 60) -> Text {
  (tale, names) = helpers.tell(text, max_scenes)
  lines(tale, names).join("")
}

fn expect_table(sample: Sample) {
  var expected = "From,To,Tea before,Tea after,Rent before,Rent after,Encounter\n"
  for change in 0..sample.change_count() {
    (from, to) = (sample.rows[change], sample.rows[change + 1])
    values = [from[0], to[0], from[1], to[1]].map(value => samples.cell(value, ""))
    expected.add("d{change},d{change + 1},{values.join(",")},{sample.kind(change)}\n")
  }

  expect table_of(sample.text(), sample.max_scenes) == expected
}

test "every change has its line, however the picture is bunched" {
  for sample in samples.examples() { expect_table(sample) }
}

test "in any file, every change has its line" (sample: Sample) { expect_table(sample) }

test quoted {
  ""             => ""
  "a b;c\td|'e'" => "a b;c\td|'e'"
  "=1+2"         => "=1+2"
  "\u{feff}Jan"  => "\u{feff}Jan"
  "1,200"        => `"1,200"`
  `"2" wide`     => `"""2"" wide"`
  "a\nb"         => "\"a\nb\""
  "a\rb"         => "\"a\rb\""
}

test "any cells read back" (cells: [Text; 3], start: Text) {
  row: List<Text> = ["From", start + each("", ",", "\"", "\r\n")] + cells.map(cell => cell)
  expect csv.rows(line_of(row), ',') == [row]
}

test "a value is its cell, whole, even if it isn't a number" {
  long = "9".repeat(500)
  rows = "a;b;Day\n{long};NA;\"Mon\r\nday\"\n\u{a0}1,50 €\t;\" - \";{long}\n2\n"
  expect table_of(rows).cut('\n').1
    == "\"Mon\r\nday\",{long},{long},\"1,50 €\",NA,-,gap\n" + "{long},row 4,\"1,50 €\",2,-,,gap\n"
}

test "the names are the summary's, whole" {
  long = "x".repeat(500)
  expect table_of("\" Rent,\n{long}\",\n1,1\n2,2").cut('\n').0
    == "From,To,\"Rent, {long} before\",\"Rent, {long} after\",Column 2 before,Column 2 after,Encounter"
}

test "any table is known for one" (sample: Sample, name: Text) {
  names = line_of(["{name} x", "Rent, \"net\" before", "Day"])
  expect is_table(table_of(names + (sample.text().cut('\n').1 else "")))
}

const heading = "From,To,Tea before,Tea after,\"Rent, net before\",\"Rent, net after\",Encounter\n"
const saved = heading + "Jan,Feb,1,2,\"1,200\",20,bump\nFeb,Mar,2,,20,30,gap\n"

test "a file that only starts as a table does isn't one" {
  expect is_table(saved)
  (part, replacement) = each(
    ("From", "Start"),
    ("Tea after", "Soup after"),
    ("Tea before", "Tea"),
    ("Encounter", "Encounter,Note"),
    ("gap", "gap,mine"),
    ("gap", "7"),
    ("Feb,Mar", "Mar"),
    ("Feb,Mar", "Feb,\"Mar"),
    (saved, "\n"),
  )
  expect not is_table(saved.replace(part, replacement))
}
