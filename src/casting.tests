import tasks
import ./sheet

fn candidates_in(text: Str) -> List<Candidate> { candidates_by_row(sheet.parse(text).columns) }

fn chosen(text: Str, wanted: [Text] = []) -> Text {
  columns = candidates_in(text)
  pair = choose(columns, wanted)
  "{columns[pair.first].name} {columns[pair.second].name}"
}

const budget =
  "Year,Note,Sleep,Coffee,Rent\n2021,a,8,1,10\n2022,b,7,2,20\n2023,c,6,3,30\n2024,d,9,4,25"

test "the pair that moves most alike is picked, and the year is left out of it" {
  expect chosen(budget) == "Coffee Rent"
  expect chosen("Year,Rent\n2021,1\n2022,2") == "Year Rent"
}

const dates_and_ids: List<Text> = [
  "Date", "DATETIME", "timestamp", "time", "period", "year", "quarter", "month", "week", "day",
  "hour", "ID", "index", "row", "#", "",
]

test "a date or an id is passed over, even if it would win" {
  expect chosen("{each(dates_and_ids)},a,b\n1,1,1\n2,2,0") == "a b"
}

test "a column isn't passed over for a name that's only like a date's or an id's" {
  name = each("Column 1", "Days", "Paid", "Time spent")
  expect chosen("{name},a,b\n1,1,1\n2,2,0") == "{name} a"
  expect chosen("a,,b\n1,1,1\n2,2,0") == "a Column 2"
}

test "quiet columns that always agree beat restless ones that bump more often" {
  expect chosen("a,b,c,d\n0,0,5,5\n1,1,5,5\n2,2,4,4\n3,3,3,3\n4,2,3,3\n5,1,3,3") == "c d"
}

test "a pair that bumps beats one that never moves, which beats one that's never seen" {
  expect chosen("a,b,c,d\n1,1,0,0\n1,1,1,1\n1,1,2,0\n1,1,3,-1") == "c d"
  expect chosen("a,b,c\n1,1,2\n,2,1") == "b c"
}

expect chosen("a,b,c\n1,1,1\n2,2,2") == "a b"

test "picking from 2,000 columns doesn't take much memory" {
  row = List.filled_by(2000, at => "{at}").join(",")
  columns = candidates_in("{row}\n{row}\n{row}")
  pair = tasks.isolated(limits: tasks.Limits { memory: 4 << 20 }, () => choose(columns, []))
  expect pair == Pair { first: 0, second: 1 }
}

test "the user can choose both columns, in either order, or just one" {
  expect chosen(budget, ["Rent", "Sleep"]) == "Rent Sleep"
  expect chosen(budget, ["year", "4"]) == "Year Coffee"
  expect chosen(budget, ["rent"]) == "Rent Coffee"
  expect chosen("a,A,1\n1,1,1\n2,2,2", ["A", "1"]) == "A 1"
}

test "a name that's copied from the header finds its column, whatever its spaces" {
  name = each("Net  income", "Net\u{a0}income")
  expect chosen("a,{name}\n1,1\n2,2", [name]) == "Net income a"
}

test "any name in the header finds its column" (before: Text, after: Text) {
  name = "{before}x{each("", " ", "  ", "\t", "\n", "\u{202f}")}y{after}"
  names = sheet.parse("a,\"{name.replace("\"", "\"\"")}\"\n1,1\n2,2").names()
  expect find(names, name) == 1
}

test "a choice that can't be met is refused" {
  expect chosen(budget, ["Tea"]) fails Problem.unknown("Tea", _)
  expect chosen(budget, [each("0", "6")]) fails Problem.unknown(_, _)
  expect chosen(budget, ["Note"]) fails Problem.not_numeric("Note")
  expect chosen(budget, ["Rent", "5"]) fails Problem.chosen_twice("Rent")
  expect chosen("a,a,b\n1,1,1\n2,2,2", ["a"]) fails Problem.ambiguous("a")
  expect chosen("a,b\nx,1\ny,2") fails Problem.too_few_columns
}

type Reading = Int where 0 <= it <= 2

test "no pair that bumps has more bumps minus passes" (rows: List<[Reading; 4]>) {
  all_rows = [[1, 1, 1, 1], [2, 0, 1, 2]] + rows.map(row => row)
  text = "a,b,c,d\n" + all_rows.map(row => "{row[0]},{row[1]},{row[2]},{row[3]}").join("\n")
  pair = choose(candidates_in(text), [])
  best = agreements(all_rows, pair.first, pair.second)
  expect pair.first < pair.second and best.has(1)
  for a in 0..4 {
    for b in 0..a {
      other = agreements(all_rows, a, b)
      if other.has(1) { expect other.sum() <= best.sum() }
    }
  }
}

// For each change, 1 if the columns moved the same way, -1 if opposite ways, and otherwise 0.
fn agreements(rows: [[Reading; 4]], a: Int, b: Int) -> List<Int> {
  List.filled_by(rows.size - 1, at => {
    ((rows[at + 1][a] - rows[at][a]) * (rows[at + 1][b] - rows[at][b])).sign()
  })
}

test "between pairs with the same score, fewer sidesteps win, and then the leftmost" {
  // Each pair bumps once. After that a moves on alone, and the rest stand still.
  expect chosen("a,b,c,d\n0,0,0,0\n1,1,1,1\n2,1,1,1") == "b c"
  expect chosen("a,b,c,d\n0,0,0,0\n1,1,1,1\n2,1,1,1", ["d"]) == "d b"
}

test "a lone ordinary column gets the date or id that's most alike, in the file's order" {
  expect chosen("Year,id,Rent\n2020,1,5\n2021,2,4\n2022,3,6") == "Year Rent"
  expect chosen("Year,Rent,id\n2020,5,2\n2021,4,1\n2022,6,3") == "Rent id"
  expect chosen("Year,Rent,id\n2020,5,1\n2021,4,2\n2022,6,3") == "Year Rent"
  expect chosen("Year,id,Rent,Note\n2020,1,5,a\n2021,2,5,b") == "Year Rent"
}

test "dates and ids all compete if there's no other column, or if the user chose one" {
  expect chosen("Day,Year,id\n9,2020,1\n8,2021,2") == "Year id"
  expect chosen("Year,id,Rent\n2020,1,5\n2021,2,4\n2022,3,6", ["Rent"]) == "Rent Year"
  expect chosen("Year,id,Rent\n2020,1,5\n2021,2,4\n2022,3,6", ["id"]) == "id Rent"
}

type Kind = amount | year | id | words
type Position = Int where 0 <= it < 5
data Table { kinds: [Kind; 5], rows: List<[Reading?; 5]> } where rows.size >= 2

fn Table.csv(self) -> Text {
  names = List.filled_by(5, at => @kinds[at].name)
  lines = @rows.map(row => {
    List
      .filled_by(5, at => {
        if @kinds[at] == :words { "word" } else if row[at] is some(n) { "{n}" } else { "" }
      })
      .join(",")
  })

  "{names.join(",")}\n{lines.join("\n")}"
}

// The notes' rules for which pair is more alike, worked out from the readings.
fn Table.merit(self, a: Int, b: Int) -> List<Int> {
  var bumps = 0, passes = 0, sidesteps = 0, seen = 0
  for at in 1..@rows.size {
    (some(a_from), some(a_to), some(b_from), some(b_to)) =
      (@rows[at - 1][a], @rows[at][a], @rows[at - 1][b], @rows[at][b]) else continue
    seen += 1
    if (a_to - a_from) * (b_to - b_from) > 0 { bumps += 1 }
    if (a_to - a_from) * (b_to - b_from) < 0 { passes += 1 }
    if (a_to == a_from) != (b_to == b_from) { sidesteps += 1 }
  }

  [min(bumps, 1), min(seen, 1), bumps - passes, -sidesteps, -a, -b]
}

fn Table.best_pair(self, named: Position?) -> Pair? {
  numeric = List
    .filled_by(5, at => at)
    .filter(at => @kinds[at] != :words and @rows.any(row => row[at] is not none))
  amounts = numeric.filter(at => @kinds[at] == :amount or at == named)
  pool = if amounts.size >= 2 { amounts } else { numeric }
  var pairs = List<Pair>()
  for first in pool {
    for second in pool {
      is_allowed = if named is none { first < second } else { first == named and first != second }
      leaves_out_lone_amount = amounts is [lone] and first != lone and second != lone
      if is_allowed and not leaves_out_lone_amount { pairs.push(Pair { first, second }) }
    }
  }

  pairs.max_by(pair => @merit(pair.first, pair.second))
}

test "the pick is the best pair, with gaps, dates, ids and a chosen column" (
  table: Table,
  named: Position?,
) {
  columns = candidates_in(table.csv())
  wanted: List<Text> = if named is some(at) { ["{at + 1}"] } else { [] }
  if table.best_pair(named) is some(best) {
    expect choose(columns, wanted) == best
  } else {
    expect choose(columns, wanted) fails Problem.too_few_columns | Problem.not_numeric(_)
  }
}
