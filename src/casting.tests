import ./sheet

fn chosen(text: Str, wanted: [Text] = []) -> Text {
  columns = sheet.parse(text).columns
  pair = choose(columns, wanted)
  "{columns[pair.first].name} {columns[pair.second].name}"
}

const budget =
  "Year,Note,Sleep,Coffee,Rent\n2021,a,8,1,10\n2022,b,7,2,20\n2023,c,6,3,30\n2024,d,9,4,25"

test "the pair that moves most alike is picked, and the year is left out of it" {
  expect chosen(budget) == "Coffee Rent"
  expect chosen("Year,Rent\n2021,1\n2022,2") == "Year Rent"
}

const dates_and_ids: List<Text> = [
  "Date", "DATETIME", "timestamp", "time", "period", "year", "quarter", "month", "week", "day",
  "hour", "ID", "index", "row", "#", "",
]

test "a date or an id is passed over, even if it would win" {
  expect chosen("{each(dates_and_ids)},a,b\n1,1,1\n2,2,0") == "a b"
}

test "no other column is passed over, whatever its name" {
  name = each("Column 1", "Days", "Paid", "Time spent")
  expect chosen("{name},a,b\n1,1,1\n2,2,0") == "{name} a"
  expect chosen("a,,b\n1,1,1\n2,2,0") == "a Column 2"
}

test "quiet columns that always agree beat restless ones that bump more often" {
  expect chosen("a,b,c,d\n0,0,5,5\n1,1,5,5\n2,2,4,4\n3,3,3,3\n4,2,3,3\n5,1,3,3") == "c d"
}

test "a pair that bumps beats one that never moves, which beats one that's never seen" {
  expect chosen("a,b,c,d\n1,1,0,0\n1,1,1,1\n1,1,2,0\n1,1,3,-1") == "c d"
  expect chosen("a,b,c\n1,1,2\n,2,1") == "b c"
}

expect chosen("a,b,c\n1,1,1\n2,2,2") == "a b"

test "the user can choose both columns, in either order, or just one" {
  expect chosen(budget, ["Rent", "Sleep"]) == "Rent Sleep"
  expect chosen(budget, ["year", "4"]) == "Year Coffee"
  expect chosen(budget, ["rent"]) == "Rent Coffee"
  expect chosen("a,A,1\n1,1,1\n2,2,2", ["A", "1"]) == "A 1"
}

test "a choice that can't be met is refused" {
  expect chosen(budget, ["Tea"]) fails Problem.unknown("Tea")
  expect chosen(budget, [each("0", "6")]) fails Problem.unknown(_)
  expect chosen(budget, ["Note"]) fails Problem.not_numeric("Note")
  expect chosen(budget, ["Rent", "5"]) fails Problem.chosen_twice("Rent")
  expect chosen("a,a,b\n1,1,1\n2,2,2", ["a"]) fails Problem.ambiguous("a")
  expect chosen("a,b\nx,1\ny,2") fails Problem.too_few_columns
}

type Reading = Int where 0 <= it <= 2

test "no pair that bumps has more bumps minus passes" (rows: List<[Reading; 4]>) {
  all_rows = [[1, 1, 1, 1], [2, 0, 1, 2]] + rows.map(row => row)
  text = "a,b,c,d\n" + all_rows.map(row => "{row[0]},{row[1]},{row[2]},{row[3]}").join("\n")
  pair = choose(sheet.parse(text).columns, [])
  best = agreements(all_rows, pair.first, pair.second)
  expect pair.first < pair.second and best.has(1)
  for a in 0..4 {
    for b in 0..a {
      other = agreements(all_rows, a, b)
      if other.has(1) { expect other.sum() <= best.sum() }
    }
  }
}

// For each change, 1 if the columns moved the same way, -1 if opposite ways, and otherwise 0.
fn agreements(rows: [[Reading; 4]], a: Int, b: Int) -> List<Int> {
  List.filled_by(rows.size - 1, at => {
    ((rows[at + 1][a] - rows[at][a]) * (rows[at + 1][b] - rows[at][b])).sign()
  })
}
