// These tests run the real main on a simulated machine.
import server/scenarios { CommandResult, read_file, run_command, write_file }
import ./helpers { Separator }
import ./viewer { Element, only }

pub const budget = "Month,Sleep,Coffee,Rent\nJan,8,1,10\nFeb,7,2,20\nMar,6,3,30\nApr,9,4,25\n"
const budget_columns = `the file has "Month", "Sleep", "Coffee", "Rent"`

pub fn with_tool(scene: fn()) {
  scenarios.run(main, autostart: false, files: [("budget.csv", budget)], scene)
}

pub fn refusal(exit_code: u8, message: Str) -> CommandResult {
  CommandResult { exit_code, stderr: "sorry: {message}\n" }
}

// What a run that saved its picture had to say, and the picture.
pub data Drawing { warnings: List<Text>, summary: Text, page: Element }

// Saves the data as in.csv, and draws it into out.svg.
pub fn draw(data: Str, options: Str = "") -> Drawing {
  write_file("in.csv", data)
  result = run_command("in.csv -o out.svg {options}")
  expect result.exit_code == 0 and result.stdout == ""
  var warnings = result.stderr.lines().map(line => "{line}")
  summary = warnings.pop() else panic("expected a summary")
  page = viewer.open(read_file("out.svg") else panic("expected a picture"))
  Drawing { warnings, summary, page }
}

// Both the summary and the picture have to name this pair, and have this many bumps, changes
// without a gap, and gaps. With --by, `method` is how they say that the rows were combined.
pub fn Drawing.expect_outcome(
  self,
  pair: Str,
  bumps: Int,
  seen: Int,
  gaps: Int = 0,
  method: Str = "",
) {
  not_counted = if gaps == 0 { "" } else { ", not counting {gaps.with_noun("gap", "gaps")}" }
  percent = (100 * bumps + seen / 2) / seen
  outcome =
    "moved together in {bumps} of {seen.with_noun("change", "changes")} ({percent}%){not_counted}."
  opening = if method.is_empty() { "" } else { "{method}, " }
  expect @summary == "{opening}{pair} {outcome}"

  words = @page.all("text").map(text => text.text)
  expect only(@page.all("desc")).text == @summary
  expect words.has("{pair} meet in a corridor") and words.has("They {outcome}")
  kinds = @page.all("scene").map(scene => "{scene.attribute("class")}")
  expect kinds.size == seen + gaps
  expect kinds.count(kind => kind == "scene bump") == bumps
  expect kinds.count(kind => kind == "scene gap") == gaps
}

pub fn Drawing.captions(self) -> List<Text> { helpers.captions_in(@page) }

test "it reads a file or standard input, and picks a pair" with scenarios {
  with_tool(() => {
    result = run_command(each("budget.csv", "-", ""), input: budget)
    expect result.exit_code == 0
    expect result.stderr == "Coffee and Rent moved together in 2 of 3 changes (67%).\n"
  })
}

test "the user can choose the pair" with scenarios {
  with_tool(() => {
    expect run_command("budget.csv -c rent --column Sleep").stderr
      == "Rent and Sleep moved together in 0 of 3 changes (0%).\n"
  })
}

test "the user can choose the labels" with scenarios {
  with_tool(() => {
    expect run_command("budget.csv").stdout.contains(">Jan → Feb<")
    expect run_command("budget.csv --label Sleep").stdout.contains(">8 → 7<")
    expect run_command("budget.csv --label Day")
      == refusal(1, `there's no column "Day"; ` + budget_columns)
  })
}

test "a file of more than 60 changes is bunched, unless the user says otherwise" with scenarios {
  with_tool(() => {
    rows = "a,b\n0,0\n" + "1,1\n0,0\n".repeat(30)
    expect run_command("", input: rows).stdout.count(`class="scene `) == 60
    expect run_command("", input: rows + "1,1\n").stdout.count(`class="scene `) == 31
    expect run_command("--scenes 61", input: rows + "1,1\n").stdout.count(`class="scene `) == 61
    expect run_command("--scenes 0", input: rows).exit_code == 2
  })
}

test "a cell that isn't a number gets a warning" with scenarios {
  with_tool(() => {
    expect run_command("", input: "a,b\n1,1\n2,2\n3,3O\n").stderr.lines() == [
      `warning: b has 1 cell that isn't a number, taken as missing, starting with "3O" in row 4`,
      "a and b moved together in 1 of 1 change (100%), not counting 1 gap.",
    ]
  })
}

test "a typo that turns a column's thousands into fractions gets a warning" with scenarios {
  with_tool(() => {
    rows = "Rent,Tea\n950,1\n\"1,200\",2\n980,1\n\"12,00\",2\n"
    expect run_command("", input: rows).stderr.lines()[0]
      == `warning: Rent is read with a decimal comma, so it falls from "950" to "1,200" in row 3`
        + "; if that's wrong, use --decimal point"
  })
}

const typo_in_tea = "Month,Rent,Coffee,Tea\nJan,950,30,1\nFeb,\"1,200\",35,\"3,5\"\nMar,990,31,3\n"

test "so does a typo in another column, and the option that it names mends it" with scenarios {
  with_tool(() => {
    guessed = draw(typo_in_tea, "-c Rent -c Coffee")
    guessed.expect_outcome("Rent and Coffee", bumps: 0, seen: 2)
    expect guessed.warnings is [warning] and warning.ends_with("use --decimal point")

    mended = draw(typo_in_tea, "-c Rent -c Coffee --decimal point")
    mended.expect_outcome("Rent and Coffee", bumps: 2, seen: 2)
    expect mended.warnings.is_empty()
  })
}

test "the user can say that the decimal mark is a point" with scenarios {
  with_tool(() => {
    rows = "Month;Rent;Coffee\nJan;950;30\nFeb;1,200;35\nMar;990;31\nApr;995;3,5\n"
    drawing = draw(rows, "--decimal point")
    drawing.expect_outcome("Rent and Coffee", bumps: 2, seen: 2, gaps: 1)
    expect drawing.warnings == [
      `warning: Coffee has 1 cell that isn't a number, taken as missing, starting with "3,5" in row 5`,
    ]
  })
}

test "or that it's a comma" with scenarios {
  with_tool(() => {
    rows = "Month\tRent\tCoffee\nJan\t950\t30\nFeb\t1.200\t35\nMar\t990\t31\n"
    drawing = draw(rows, "--decimal comma")
    drawing.expect_outcome("Rent and Coffee", bumps: 2, seen: 2)
    expect drawing.warnings.is_empty()
  })
}

test "no other mark is taken" with scenarios {
  with_tool(() => {
    result = run_command("budget.csv --decimal {each("dot", ".", ",", "p", "Point", "")}")
    expect result.exit_code == 2 and result.stdout == "" and result.stderr.contains("--decimal")
  })
}

test "only the two columns that are drawn get warnings" with scenarios {
  with_tool(() => {
    lines = run_command("-c c -c a", input: "a,b,c\n1,1,1\n2,2,2\nx,y,z\n").stderr.lines()
    expect lines.map(line => line[..10]) == ["warning: c", "warning: a", "c and a mo"]
  })
}

test "each refusal says what's wrong" with scenarios {
  with_tool(() => {
    expect run_command("nope.csv") == refusal(2, `"nope.csv": no such file or folder`)
    expect run_command("budget.csv -c Tea")
      == refusal(1, `there's no column "Tea"; ` + budget_columns)
    expect run_command("budget.csv -c Month")
      == refusal(1, `the column "Month" doesn't hold numbers`)
    expect run_command("", input: "a\n1\n2\n")
      == refusal(1, "it takes two columns of numbers to block a corridor")
    expect run_command("", input: "a,b\n1,2\n1,2,3\n")
      == refusal(1, "line 3 has more cells than the header")
    expect run_command("", input: "a,b\n1,\"2\n") == refusal(1, "a quote isn't closed, on line 2")
    expect run_command("budget.csv -c Rent -c 4")
      == refusal(1, `"Rent" can't meet itself, so choose two different columns`)
    expect run_command("-c a", input: "a,a\n1,1\n2,2\n")
      == refusal(1, `several columns are called "a", so choose one by its number`)
    expect run_command("", input: "a,b\n1,1\n")
      == refusal(1, "nothing can move without a header row and at least two rows of data")
    expect run_command("", input: [0xff, 0xfe])
      == refusal(1, "the file isn't UTF-8 text, so save it as CSV UTF-8")
    expect run_command("budget.csv -o nowhere/out.svg").exit_code == 2
    expect run_command("budget.csv -c 2 -c 3 -c 4").exit_code == 2
  })
}

test "the message for an unknown column lists the first twenty" with scenarios {
  with_tool(() => {
    (count, ending) = each((20, ""), (21, " and 1 more"), (1100, " and 1,080 more"))
    header = List.filled_by(count, at => "Column of long name {at + 1}")
    listed = header[..20].map(name => "\"{name}\"").join(", ")
    expect run_command("-c Tea", input: header.join(",") + "\n1\n2\n")
      == refusal(1, "there's no column \"Tea\"; the file has {listed}{ending}")
  })
}

test "an unquoted thousand is refused, even if it only pushes out an empty cell" with scenarios {
  with_tool(() => {
    write_file("in.csv", "Month,Rent,Coffee,Note\nJan,950,30,\nFeb,1,200,35,\nMar,990,31,\n")
    expect run_command("in.csv -o out.svg") == refusal(1, "line 3 has more cells than the header")
    expect read_file("out.svg") is none
  })
}

test "a spare comma on every whole row is fine" with scenarios {
  with_tool(() => {
    rows = "Month,Rent,Coffee\nJan,950,30,\nFeb,\"1,200\",35,\nMar,990,31,\nApr,995\n"
    drawing = draw(rows)
    drawing.expect_outcome("Rent and Coffee", bumps: 2, seen: 2, gaps: 1)
    expect drawing.warnings.is_empty()
  })
}

test "an accountant's zero is a value, but a dash alone is a gap" with scenarios {
  with_tool(() => {
    rows = "Month,Coffee,Rent\nJan, $ 12.00 , $ 900.00 \nFeb, $ -   , $ 850.00 \n"
      + "Mar, $ 0.00 , $ 860.00 \nApr, $ 5.00 , $ 870.00 \nMay,-, $ 880.00 \n"
    drawing = draw(rows)
    drawing.expect_outcome("Coffee and Rent", bumps: 2, seen: 3, gaps: 1)
    expect drawing.warnings.is_empty()
  })
}

test "the only ordinary column is drawn, though a date and an id move more alike" with scenarios {
  with_tool(() => {
    rows = "Year,id,Rent\n2020,1,900\n2021,2,950\n2022,3,940\n2023,4,990\n"
    drawing = draw(rows)
    drawing.expect_outcome("Year and Rent", bumps: 2, seen: 3)
    expect drawing.warnings.is_empty()
  })
}

// Changes one byte of a valid file, or cuts the file there.
test "a damaged file gives a picture or a message" (position: u16, new_byte: u8?) with scenarios {
  var input = copy "Day,a,b\nMon,\"$1,200\",(3)\nTue,1e3,\nWed,-.5,4%\nThu,-.5,5%\n".bytes
  index = Int(position) % input.size
  if new_byte is some(byte) { input[index] = byte } else { input.truncate(index) }
  with_tool(() => {
    result = run_command("", input: input)
    if result.exit_code == 0 {
      expect result.stdout.ends_with("</svg>\n")
    } else {
      expect result.exit_code == 1 and result.stdout == "" and result.stderr.starts_with("sorry: ")
    }
  })
}

type Rent = Int where 900 <= it <= 1100

// A file whose Rent has marks between its thousands. Twin has the same amounts and a half, with no
// such marks, so the two always move together.
fn rent_file(rents: [Rent], separator: Separator, has_decimal_comma: Bool, has_typo: Bool) -> Text {
  var rows: List<List<Text>> = [["Rent", "Twin"]]
  for rent in rents { rows.push([rent.with_commas(), "{rent}.5"]) }
  if has_typo { rows.push(["12,00", ""]) }

  var text = ""
  for row in rows {
    cells = row.map(cell => {
      if has_decimal_comma {
        cell.replace(",", "_").replace(".", ",").replace("_", ".")
      } else {
        cell
      }
    })

    text.add("\"" + cells.join("\"{separator.text}\"") + "\"\n")
  }

  text
}

test "a file in one notation is read right, and a typo can't turn a step without a warning" (
  rents: [Rent; 4],
  separator: Separator,
  has_decimal_comma: Bool,
  has_typo: Bool,
) with scenarios {
  moves = [0, 1, 2].count(at => rents[at] != rents[at + 1])
  with_tool(() => {
    said = run_command("", input: rent_file(rents, separator, has_decimal_comma, has_typo)).stderr
    expect said.contains("moved together in {moves} of 3 changes")
      or (has_typo and said.starts_with("warning: Rent "))
  })
}

pub const table_header = "From,To,Coffee before,Coffee after,Rent before,Rent after,Encounter\n"

// Returns the table of `data`, which has to leave the picture and all that's said as they were.
pub fn printed_table(data: Str, options: Str, said: Str) -> Text {
  write_file("in.csv", data)
  plain = run_command("in.csv {options}")
  result = run_command("in.csv -o out.svg --table - {options}")
  expect result.exit_code == 0 and result.stderr.contains(said)
  expect result.stderr == plain.stderr and read_file("out.svg") == plain.stdout
  expect run_command("in.csv --table changes.csv {options}") == plain
  expect read_file("changes.csv") == result.stdout
  result.stdout
}

test "the table has every change of a bunched picture" with scenarios {
  with_tool(() => {
    rows = "Month,Coffee,Rent\nJan,3,900\nFeb,4,950\nMar,5,940\nApr,5.0,960\nMay,5,960\n"
      + "Jun,,970\nJul,6,980\n"
    said = "Coffee and Rent moved together in 1 of 4 changes (25%), not counting 2 gaps."
    expect printed_table(rows, "--scenes 2", said) == table_header + """
      Jan,Feb,3,4,900,950,bump
      Feb,Mar,4,5,950,940,pass
      Mar,Apr,5,5.0,940,960,sidestep
      Apr,May,5.0,5,960,960,standoff
      May,Jun,5,,960,970,gap
      Jun,Jul,,6,970,980,gap

      """
  })
}

test "it has the pair in the picture's order, and their cells as they're written" with scenarios {
  with_tool(() => {
    rows = "\"Pipe 2\"\" wide\",\"Rent, net\"\n7, $950 \n8,\"$1,200\"\n6,$990\n5,unpaid\n"
    said = "moved together in 2 of 2 changes (100%), not counting 1 gap."
    expect printed_table(rows, "-c 2 -c 1", said).split('\n').list() == [
      `From,To,"Rent, net before","Rent, net after","Pipe 2"" wide before","Pipe 2"" wide after",Encounter`,
      `row 2,row 3,$950,"$1,200",7,8,bump`,
      `row 3,row 4,"$1,200",$990,8,6,bump`,
      "row 4,row 5,$990,unpaid,6,5,gap",
      "",
    ]
  })
}

test "it has the labels that the user chose" with scenarios {
  with_tool(() => {
    expect printed_table(budget, "--label Sleep", "2 of 3").lines()[1] == "8,7,1,2,10,20,bump"
  })
}

test "with --by it has the sums, and nothing for an empty period" with scenarios {
  with_tool(() => {
    rows = "Date,Coffee,Rent\n2026-05-02,1,7\n2026-03-09,0.3,12\n2026-02-20,0.2,4\n"
      + "2026-02-03,0.1,6\n2026-01-15,2.50,11\nTotal,4.1,40\n"
    said = "Summed by month, Coffee and Rent moved together in 1 of 2 changes (50%), not counting 2"
    expect printed_table(rows, "--by month", said) == table_header + """
      2026-01,2026-02,2.5,0.3,11,10,bump
      2026-02,2026-03,0.3,0.3,10,12,sidestep
      2026-03,2026-04,0.3,,12,,gap
      2026-04,2026-05,,1,,7,gap

      """
  })
}

test "or the means, with their own decimal mark, between commas" with scenarios {
  with_tool(() => {
    rows =
      "Datum;Größe;Preis\n2025-01-01;1;2,5\n2025-02-01;1;3,5\n2025-03-01;2;3\n2026-01-01;1,5;2\n"
    expect run_command("-o out.svg --table - --by year --combine mean --decimal comma", input: rows)
      == CommandResult {
        stdout: "From,To,Größe before,Größe after,Preis before,Preis after,Encounter\n"
          + "2025,2026,\"1,33333\",\"1,5\",3,2,pass\n",
        stderr: "Averaged by year, Größe and Preis moved together in 0 of 1 change (0%).\n",
      }
  })
}

test "an inch mark in the header doesn't split the numbers" with scenarios {
  with_tool(() => {
    rows = "Rain (\");Price, net, EUR\n2976,77;3,87\n5,86;2836,48\n1312,15;8,51\n"
    expect printed_table(rows, "", "moved together in 0 of 2 changes (0%).").lines() == [
      `From,To,"Rain ("") before","Rain ("") after","Price, net, EUR before","Price, net, EUR after",Encounter`,
      `row 2,row 3,"2976,77","5,86","3,87","2836,48",pass`,
      `row 3,row 4,"5,86","1312,15","2836,48","8,51",pass`,
    ]
  })
}

test "nor does one in the first row get a sound file refused" with scenarios {
  with_tool(() => {
    rows = "Item, size;Price, EUR;Cost, EUR\nPizza 12\", thin;9,50;3,20\nSalad, large;7,25;4,10\n"
      + "Soup, small;8,75;4,90\n"
    said = "Price, EUR and Cost, EUR moved together in 1 of 2 changes (50%)."
    expect printed_table(rows, "", said).lines() == [
      `From,To,"Price, EUR before","Price, EUR after","Cost, EUR before","Cost, EUR after",Encounter`,
      `"Pizza 12"", thin","Salad, large","9,50","7,25","3,20","4,10",pass`,
      `"Salad, large","Soup, small","7,25","8,75","4,10","4,90",bump`,
    ]
  })
}

test "the table and the summary have right-to-left text just as it's written" with scenarios {
  with_tool(() => {
    (january, february, rial) = ("ינואר", "פברואר", "\u{fdfc}")
    rows = "Month,Coffee,Rent\n{january},1,{rial}100\n{february},2,{rial}200\n"
    expect printed_table(rows, "", "Coffee and Rent moved together in 1 of 1 change (100%).")
      == table_header + "{january},{february},1,2,{rial}100,{rial}200,bump\n"
  })
}
