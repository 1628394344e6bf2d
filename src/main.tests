// These tests run the real main on a simulated machine. So do those in command/, which has a file
// for each larger subject, and uses the helpers here.
import server/scenarios { CommandResult, read_file, run_command, write_file }
import ./helpers
import ./viewer { Element, only }

pub const budget = "Month,Sleep,Coffee,Rent\nJan,8,1,10\nFeb,7,2,20\nMar,6,3,30\nApr,9,4,25\n"
const budget_columns = `the file has "Month", "Sleep", "Coffee", "Rent"`
pub const table_header = "From,To,Coffee before,Coffee after,Rent before,Rent after,Encounter\n"

pub fn with_tool(scene: fn()) {
  scenarios.run(main, autostart: false, files: [("budget.csv", budget)], scene)
}

pub fn refusal(exit_code: u8, message: Str) -> CommandResult {
  CommandResult { exit_code, stderr: "sorry: {message}\n" }
}

// What a run that saved its picture had to say, and the picture.
pub data Drawing { warnings: List<Text>, summary: Text, page: Element }

// Saves the data as in.csv, and draws it into out.svg.
pub fn draw(data: Str, options: Str = "") -> Drawing {
  write_file("in.csv", data)
  result = run_command("in.csv -o out.svg {options}")
  expect result.exit_code == 0 and result.stdout == ""
  var warnings = result.stderr.lines().map(line => "{line}")
  summary = warnings.pop() else panic("expected a summary")
  page = viewer.open(read_file("out.svg") else panic("expected a picture"))
  Drawing { warnings, summary, page }
}

// Both the summary and the picture have to name this pair, and have this many bumps, changes
// without a gap, and gaps. With --by, `method` is how they say that the rows were combined.
pub fn Drawing.expect_outcome(
  self,
  pair: Str,
  bumps: Int,
  seen: Int,
  gaps: Int = 0,
  method: Str = "",
) {
  not_counted = if gaps == 0 { "" } else { ", not counting {gaps.with_noun("gap", "gaps")}" }
  percent = (100 * bumps + seen / 2) / seen
  outcome =
    "moved together in {bumps} of {seen.with_noun("change", "changes")} ({percent}%){not_counted}."
  opening = if method.is_empty() { "" } else { "{method}, " }
  expect @summary == "{opening}{pair} {outcome}"

  words = @page.all("text").map(text => text.text)
  expect only(@page.all("desc")).text == @summary
  expect words.has("{pair} meet in a corridor") and words.has("They {outcome}")
  kinds = @page.all("scene").map(scene => "{scene.attribute("class")}")
  expect kinds.size == seen + gaps
  expect kinds.count(kind => kind == "scene bump") == bumps
  expect kinds.count(kind => kind == "scene gap") == gaps
}

pub fn Drawing.captions(self) -> List<Text> { helpers.captions_in(@page) }

// Returns the table of `data`. Asking for it has to leave the picture and standard error as they
// were, and `said` has to be part of the latter.
pub fn printed_table(data: Str, options: Str, said: Str) -> Text {
  write_file("in.csv", data)
  plain = run_command("in.csv {options}")
  result = run_command("in.csv -o out.svg --table - {options}")
  expect result.exit_code == 0 and result.stderr.contains(said)
  expect result.stderr == plain.stderr and read_file("out.svg") == plain.stdout
  expect run_command("in.csv --table changes.csv {options}") == plain
  expect read_file("changes.csv") == result.stdout
  result.stdout
}

test "the command reads a file or standard input, and picks a pair" with scenarios {
  with_tool(() => {
    result = run_command(each("budget.csv", "-", ""), input: budget)
    expect result.exit_code == 0
    expect result.stderr == "Coffee and Rent moved together in 2 of 3 changes (67%).\n"
  })
}

test "the only ordinary column is drawn, though a date and an id move more alike" with scenarios {
  with_tool(() => {
    rows = "Year,id,Rent\n2020,1,900\n2021,2,950\n2022,3,940\n2023,4,990\n"
    drawing = draw(rows)
    drawing.expect_outcome("Year and Rent", bumps: 2, seen: 3)
    expect drawing.warnings.is_empty()
  })
}

test "the user can choose the pair" with scenarios {
  with_tool(() => {
    expect run_command("budget.csv -c rent --column Sleep").stderr
      == "Rent and Sleep moved together in 0 of 3 changes (0%).\n"
  })
}

test "the user can choose the labels" with scenarios {
  with_tool(() => {
    expect run_command("budget.csv").stdout.contains(">Jan → Feb<")
    expect run_command("budget.csv --label Sleep").stdout.contains(">8 → 7<")
    expect run_command("budget.csv --label Day")
      == refusal(1, `there's no column "Day"; ` + budget_columns)
  })
}

test "a file of more than 60 changes is bunched, unless the user says otherwise" with scenarios {
  with_tool(() => {
    rows = "a,b\n0,0\n" + "1,1\n0,0\n".repeat(30)
    expect run_command("", input: rows).stdout.count(`class="scene `) == 60
    expect run_command("", input: rows + "1,1\n").stdout.count(`class="scene `) == 31
    expect run_command("--scenes 61", input: rows + "1,1\n").stdout.count(`class="scene `) == 61
    expect run_command("--scenes 0", input: rows).exit_code == 2
  })
}

test "each refusal says what's wrong" with scenarios {
  with_tool(() => {
    expect run_command("nope.csv") == refusal(2, `"nope.csv": no such file or folder`)
    expect run_command("budget.csv -c Tea")
      == refusal(1, `there's no column "Tea"; ` + budget_columns)
    expect run_command("budget.csv -c Month")
      == refusal(1, `the column "Month" doesn't hold numbers`)
    expect run_command("", input: "a\n1\n2\n")
      == refusal(1, "it takes two columns of numbers to block a corridor")
    expect run_command("", input: "a,b\n1,2\n1,2,3\n")
      == refusal(1, "line 3 has more cells than the header")
    expect run_command("", input: "a,b\n1,\"2\n") == refusal(1, "a quote isn't closed, on line 2")
    expect run_command("budget.csv -c Rent -c 4")
      == refusal(1, `"Rent" can't meet itself, so choose two different columns`)
    expect run_command("-c a", input: "a,a\n1,1\n2,2\n")
      == refusal(1, `several columns are called "a", so choose one by its number`)
    expect run_command("", input: "a,b\n1,1\n")
      == refusal(1, "nothing can move without a header row and at least two rows of data")
    expect run_command("", input: [0xff, 0xfe])
      == refusal(1, "the file isn't UTF-8 text, so save it as CSV UTF-8")
    expect run_command("budget.csv -o nowhere/out.svg").exit_code == 2
    expect run_command("budget.csv -c 2 -c 3 -c 4").exit_code == 2
  })
}

test "the message for an unknown column lists the first twenty" with scenarios {
  with_tool(() => {
    (count, ending) = each((20, ""), (21, " and 1 more"), (1100, " and 1,080 more"))
    header = List.filled_by(count, at => "Column of long name {at + 1}")
    listed = header[..20].map(name => "\"{name}\"").join(", ")
    expect run_command("-c Tea", input: header.join(",") + "\n1\n2\n")
      == refusal(1, "there's no column \"Tea\"; the file has {listed}{ending}")
  })
}
