// The command with --by, which gathers the rows into the calendar's periods.
import server/scenarios { CommandResult, read_file, run_command }
import ../main { draw, printed_table, refusal, table_header, with_tool }
import ../viewer { only }

const shop = "Date,Coffee,Tea,Rent\n2026-04-01,6,7,15\n2026-03-20,5,2,9\n2026-03-02,4,1,11\n"
  + "2026-02-14,5,6,12\n2026-01-30,3,4,2\n2026-01-05,1,3,8\nTotal,24,23,57\n"

test "a newest-first export is summed by month, without its total" with scenarios {
  with_tool(() => {
    drawing = draw(shop, "--by month")
    drawing.expect_outcome("Coffee and Rent", bumps: 3, seen: 3, method: "Summed by month")
    expect drawing.warnings == ["warning: 1 row has no date, starting with row 8"]
    expect drawing.captions() == [
      "2026-01 → 2026-02|Coffee|▲|4 → 5|Rent|▲|10 → 12",
      "2026-02 → 2026-03|Coffee|▲|5 → 9|Rent|▲|12 → 20",
      "2026-03 → 2026-04|Coffee|▼|9 → 6|Rent|▼|20 → 15",
    ]
  })
}

test "weeks start on Monday in any time zone, and an empty one is a gap" with scenarios {
  with_tool(() => {
    rows = "created_at,Coffee,Rent\n2027-01-03T23:30:00-08:00,2,4\n2026-12-27 09:00,3,5\n"
      + "2026-12-28 09:00,2,3\n2027-01-04 00:10,5,6\n2027-01-18 12:00,1,1\n"
    drawing = draw(rows, "--by week")
    drawing.expect_outcome("Coffee and Rent", bumps: 1, seen: 2, gaps: 2, method: "Summed by week")
    expect drawing.warnings.is_empty()

    bunched = draw(rows, "--by week --scenes 2")
    expect bunched.warnings.is_empty()
    expect bunched.summary
      == "Summed by week, Coffee and Rent moved together in 1 of 2 changes (50%), not counting 2 gaps."
    expect bunched.captions().map(caption => caption.cut_text("|shown").0)
      == ["2026-W52 → 2027-W01|1 bump|1 pass", "2027-W01 → 2027-W03|0 bumps|0 passes|2 gaps"]
  })
}

test "means are compared exactly, and shown rounded" with scenarios {
  with_tool(() => {
    rows = "Date,Rain,Mud\n2021-01-01,0.1,1\n2021-12-31,0.2,1\n2022-05-01,0.15,2\n2022-06-01,NA,2\n"
      + "2023-01-01,0,3\n2023-02-01,0,3\n2023-03-01,1,3\n2024-02-29,0.33333333333333333333,2\n"
      + "2025-07-01,,5\n"
    options = "--by year --combine mean"
    drawing = draw(rows, options)
    drawing.expect_outcome("Rain and Mud", bumps: 2, seen: 3, gaps: 1, method: "Averaged by year")
    expect drawing.warnings.is_empty()
    expect drawing.captions() == [
      "2021 → 2022|Rain|=|0.15 → 0.15|Mud|▲|1 → 2",
      "2022 → 2023|Rain|▲|0.15 → 0.333333|Mud|▲|2 → 3",
      "2023 → 2024|Rain|▼|0.333333 → 0.333333|Mud|▼|3 → 2",
      "2024 → 2025|Rain|?|0.333333 → missing|Mud|▲|2 → 5",
    ]
  })
}

test "the picture says under its title how rows were combined, and by which column" with scenarios {
  with_tool(() => {
    (options, method) =
      each(("month", "Summed by month"), ("week --combine mean", "Averaged by week"))
    svg = run_command("--scenes 2 --by {options}", input: shop.replace("Date", "<Paid>")).stdout
    page = viewer.open(svg)
    lines = page.children.filter(line => line.tag == "text" and line.spot().x == 720.0)
    expect lines[1].text == "{method}, using the dates in “&lt;Paid&gt;”"

    // The lines below it make room, and so does the corridor.
    for at in 1..lines.size { expect lines[at].spot().y - lines[at - 1].spot().y >= 25.0 }
    corridor = only(page.children.filter(part => not part.all("scene").is_empty()))
    expect corridor.spot().y > lines[lines.size - 1].spot().y + 20.0
    expect not run_command("", input: shop).stdout.contains("using the dates")
  })
}

// With a quoted cell in the file, a guess by the first rows would stop at the inch mark.
test "the order of the rows doesn't decide the separator" with scenarios {
  with_tool(() => {
    header = "Date;Rent, net, EUR;Coffee, net, EUR;Note\n"
    january = "2026-01-05;1,5;2,5;{each("", `"paid"`)}\n"
    february = "2026-02-05;2,5;3,5;a 12\" pizza\n"
    options = "--by month -o out.svg --table -"
    forward = run_command(options, input: header + january + february)
    svg = read_file("out.svg")
    expect forward == CommandResult {
      stdout: `From,To,"Rent, net, EUR before","Rent, net, EUR after",`
        + `"Coffee, net, EUR before","Coffee, net, EUR after",Encounter`
        + "\n2026-01,2026-02,\"1,5\",\"2,5\",\"2,5\",\"3,5\",bump\n",
      stderr: "Summed by month, Rent, net, EUR and Coffee, net, EUR moved together in 1 of 1 change (100%).\n",
    }

    expect run_command(options, input: header + february + january) == forward
    expect read_file("out.svg") == svg
  })
}

test "the user can choose the column of dates" with scenarios {
  with_tool(() => {
    rows = "Ordered,Paid,Coffee,Rent\n2025-12-01,2026-03-31,1,5\n2025-12-02,,9,9\n"
      + "2025-12-03,2026/04/01,2,6\n2025-12-04,2026-07,3,4\n2025-12-05,pending,8,8\n"
    options = "--by quarter --date {each("Paid", "2")}"
    drawing = draw(rows, options)
    drawing.expect_outcome("Coffee and Rent", bumps: 1, seen: 2, method: "Summed by quarter")
    expect drawing.warnings == ["warning: 2 rows have no date, starting with row 3"]
  })
}

test "the column of dates is never drawn, even if it's mostly numbers" with scenarios {
  with_tool(() => {
    rows = "When,a,b\n2026-01,1,2\n2026-02,2,3\n7,1,1\n8,2,2\n9,3,3\n"
    options = "--by month --date When"
    drawing = draw(rows, options)
    drawing.expect_outcome("a and b", bumps: 1, seen: 1, method: "Summed by month")
    expect run_command("in.csv {options} {each("-c When", "-c a -c 1")}")
      == refusal(1, `the column "When" holds the dates, so it can't be drawn`)
    expect run_command(options, input: "When,a\n2026-01,1\n2026-02,2\n7,1\n8,2\n9,3\n").exit_code
      == 1
  })
}

test "a comma and a space end a date, but a comma alone doesn't" with scenarios {
  with_tool(() => {
    rows = "When,Coffee,Rent\n\"3/10/2026, 9:00:00 AM\",5,2\n\"3/9/2026, 10:00:00 AM\",1,2\n"
      + "\"3/9/2026, 4:30:00 PM\",2,1\n\"3/9/2026,late\",9,9\n"
    expect printed_table(rows, "--by day --dates mdy", "1 row has no date, starting with row 5")
      == table_header + "2026-03-09,2026-03-10,3,5,3,2,pass\n"
  })
}

test "a subtotal that starts with a date is left out" with scenarios {
  with_tool(() => {
    rows = "Date,Coffee,Rent\n2026-01-05,1,10\n2026-01-05 at 9:30,2,20\n2026-01-05 Total,3,30\n"
      + "2026-02-03T0800,4,40\n2026-02 Ergebnis,4,40\n2026-03-01,2,50\n"
    expect printed_table(rows, "--by month", "2 rows have no date, starting with row 4")
      == table_header + "2026-01,2026-02,3,4,30,40,bump\n2026-02,2026-03,4,2,40,50,pass\n"
  })
}

test "a row whose date is followed only by words never counts in a period" (text: Text)
    with scenarios {
  words = text.split_in(ascii_set("0123456789\"")).list().join("") + each("Total", "合計", "٣", "*")
  label = each("2026-01-05 ", "2026-02T", "2/3/2026, ") + words
  with_tool(() => {
    options = "--by month --dates dmy"
    result = run_command(options, input: "{shop}\"{label}\",100,100,100\n")
    expect result.stderr.starts_with("warning: 2 rows have no date, starting with row 8\n")
    expect result.stdout == run_command(options, input: shop).stdout
  })
}

test "a range keeps its ends, and Friday can lead to Monday" with scenarios {
  with_tool(() => {
    rows = "Tag;Gold;Silber\n11.3.2026;1;1\n10.03.2026;7,5;2\n09.03.2026;8;3\n06.03.2026;7;2,5\n"
      + "05.03.2026;6;4\n04.03.2026;9;9\n"
    options = "--by day --dates dmy --from {each("2026-03-05", "2026/3/5")} --to 2026-03-10"
    every_day = draw(rows, options)
    every_day.expect_outcome("Gold and Silber", bumps: 1, seen: 2, gaps: 3, method: "Summed by day")
    expect every_day.warnings.is_empty()

    weekdays = draw(rows, "{options} --skip-empty")
    weekdays.expect_outcome("Gold and Silber", bumps: 2, seen: 3, method: "Summed by day")
    expect weekdays.warnings.is_empty()
    expect weekdays.captions()[1] == "2026-03-06 → 2026-03-09|Gold|▲|7 → 8|Silber|▲|2,5 → 3"
  })
}

test "periods that are skipped don't count toward the limit" with scenarios {
  with_tool(() => {
    rows = "Date,a,b\n2000-01-01,1,2\n2273-10-16,2,3\n"
    drawing = draw(rows, "--by day --skip-empty")
    drawing.expect_outcome("a and b", bumps: 1, seen: 1, method: "Summed by day")
    expect drawing.warnings.is_empty()
  })
}

test "rows that are left out still decide which columns hold numbers, and their marks"
    with scenarios {
  with_tool(() => {
    rows = "Date;Note;a;b\n2026-01;1;950;1\n2026-02;2;1,200;2\n;x;1.5;\n;y;2.5;?!\n"
    drawing = draw(rows, "--by month")
    drawing.expect_outcome("a and b", bumps: 1, seen: 1, method: "Summed by month")
    expect drawing.warnings.has(
      `warning: b has 1 cell that isn't a number, taken as missing, starting with "?!" in row 5`
    )
    expect drawing.captions() == ["2026-01 → 2026-02|a|▲|950 → 1200|b|▲|1 → 2"]
  })
}

// Tea has a typo that gives every column a decimal comma.
fn doubts_about(january: [Str], february: [Str], options: Str = "") -> List<Text> {
  rows =
    february.map(rent => "2026-02,\"{rent}\",2,\n") + january.map(rent => "2026-01,\"{rent}\",1,\n")
  input = "Date,Rent,Coffee,Tea\n{rows.join("")},,,\"3,5\"\n"
  result = run_command("--by month -c Rent -c Coffee {options}", input: input)
  expect result.exit_code == 0
  result.stderr.lines().filter(line => line.contains("--decimal")).map(line => "{line}")
}

test "a doubtful mark gets a warning just if it decides a step between periods" with scenarios {
  with_tool(() => {
    // No step between these rows depends on the mark.
    expect doubts_about(["1,500"], ["1,200", "1,100", "0"]).is_empty()
    expect doubts_about(["1,500"], ["1,200", "0", "0,9"]) == [
      `warning: Rent is read with a decimal comma, so it rises from "1,5" to "2,1" in 2026-02`
        + "; if that's wrong, use --decimal point",
    ]

    // Some between these do, but the sums rise either way. The means don't.
    expect doubts_about(["950"], ["1,200", "949"]).is_empty()
    expect doubts_about(["950"], ["1,200", "949"], "--combine mean").size == 1
    expect doubts_about(["950"], ["1,200"], "--decimal comma").is_empty()
    expect doubts_about(["950"], ["1,000e399"]).is_empty()
  })
}

test "a stray word is named by its row, and a doubtful step by its period" with scenarios {
  with_tool(() => {
    rows = "Date,Rent,Coffee,Tea\n2026-02-03,\"1,200\",2,\"3,5\"\n2026-01-05,950,1,\n"
      + "2026-01-20,oops,2,\n"
    said = `starting with "oops" in row 4`
      + "\n"
      + `warning: Rent is read with a decimal comma, so it falls from "950" to "1,2" in 2026-02`
    expect printed_table(rows, "--by month -c Rent -c Coffee", said).lines() == [
      "From,To,Rent before,Rent after,Coffee before,Coffee after,Encounter",
      `2026-01,2026-02,950,"1,2",3,2,bump`,
    ]
  })
}

// What it says when it refuses these rows, which follow a header.
fn complaint(options: Str, rows: Str) -> Text {
  result = run_command(options, input: "Date,Coffee,Rent\n{rows}")
  expect result.exit_code == 1 and result.stdout == ""
  result.stderr.lines().last()?.strip_prefix("sorry: ") else panic("expected a message")
}

test "each refusal with --by says what's wrong" with scenarios {
  with_tool(() => {
    expect complaint("--by month", "Jan,1,2\nFeb,2,3\n").contains("2026-03-09, 9/3/2026 or 2026-03")
    expect complaint("--by month", "25/01/2026,1,2\n25/02/2026,2,3\n")
      == `"25/01/2026" in row 2 has its year last, so use --dates dmy or --dates mdy`
    expect complaint("--by month --dates mdy", "1/31/2026,1,2\n2/29/2026,2,3\n3/31/2026,3,4\n")
      == `"2/29/2026" in row 3 is an impossible date`
    expect complaint("--by year", "2026-01,1,2\n2026-12,2,3\n")
      == "nothing can move without at least two years, and there's only 2026"
    expect complaint("--by day --date Rent", "2026-01,1,2\n2026-12,2,3\n")
      == "nothing can move without at least two days, and no row is left"
    expect complaint("--by day --date Paid", "2026-01,1,2\n2026-12,2,3\n")
      == `there's no column "Paid"; the file has "Date", "Coffee", "Rent"`
    expect complaint("--by day", "2000-01-01,1,2\n2273-10-16,2,3\n")
      == "there are 100,001 days from 2000-01-01 to 2273-10-16, and the most is 100,000"
    expect complaint("--by month", "2026-01,1,2\n\n2026-02,2,1e400\n")
      .starts_with(`Rent has "1e400" in row 4, which is too extreme to add exactly`)
  })
}

test "a range of one day is a fair option, but has too few periods" with scenarios {
  with_tool(() => {
    expect complaint("--by day --from 2026-01-01 --to 2026-01-01", "2026-01,1,2\n2026-02,2,3\n")
      .ends_with("there's only 2026-01-01")
  })
}

test "an impossible date is refused even if it's far from the range" with scenarios {
  with_tool(() => {
    expect complaint("--by day --from 2026-01-01", "1999-02-30,1,1\n2026-01,1,2\n2026-02,2,3\n")
      .contains("row 2")
  })
}

test "an option of the calendar's needs --by" with scenarios {
  with_tool(() => {
    option = each(
      "--date Date",
      "--dates dmy",
      "--combine sum",
      "--from 2026-01-01",
      "--to 2026-01-01",
      "--skip-empty",
    )
    result = run_command(option, input: shop)
    expect result.exit_code == 2 and result.stdout == "" and result.stderr.contains("need --by")
  })
}

test "a bad value for an option of the calendar's is refused, and so is --label" with scenarios {
  with_tool(() => {
    options = each("hour", "Month", "day --dates ymd", "day --combine max", "day --label Date")
    result = run_command("--by {options}", input: shop)
    expect result.exit_code == 2 and result.stdout == ""
  })
}

test "a range is of full year-first dates, in order" with scenarios {
  with_tool(() => {
    bad = each("--from", "--to") + " " + each("2026-03", "9/3/2026", "2026-02-30", "2026", "''")
    for options in [bad, "--from 2026-03-10 --to 2026-03-09"] {
      result = run_command("--by day --dates dmy {options}", input: shop)
      expect result.exit_code == 2 and result.stdout == ""
      expect result.stderr.contains(options.cut(' ').0)
    }
  })
}
