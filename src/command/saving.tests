// Where the picture and the table go, and the files that they mustn't replace. test/overwriting.sh
// tries links and a real shell's redirections.
import server/scenarios { CommandResult, read_file, read_file_bytes, run_command, write_file }
import ../helpers { Separator }
import ../main { budget, refusal, table_header, with_tool }

const not_a_picture = "the file at --out isn't a picture, so choose another"
const not_a_table = "the file at --table isn't a table, so choose another"

const old_table = table_header + "Oct,Nov,4,3,10,20,pass\nNov,Dec,3,2,20,30,pass\n"
const two_months = "Month,Coffee,Rent\nJan,1,10\nFeb,2,20\n"
const new_table = table_header + "Jan,Feb,1,2,10,20,bump\n"

test "the picture that's saved is the one that would be printed" with scenarios {
  with_tool(() => {
    printed = run_command("budget.csv").stdout
    expect printed.starts_with("<svg ") and printed.ends_with("</svg>\n")
    expect run_command("budget.csv -o out.svg").stdout == ""
    expect read_file("out.svg") == printed
  })
}

test "a new table replaces the old one" with scenarios {
  with_tool(() => {
    write_file("in.csv", two_months)
    write_file("changes.csv", old_table)
    expect run_command("in.csv -o out.svg --table changes.csv")
      == CommandResult { stderr: "Coffee and Rent moved together in 1 of 1 change (100%).\n" }
    expect read_file("changes.csv") == new_table
  })
}

// What may be in the way of a save, and the options that may replace it.
table Occupant    | contents: Text                         | replaced_by: Str {
  nothing         | ""                                     | "--out --table"
  picture         | "<svg >\n</svg>\n"                     | "--out"
  earlier_table   | old_table                              | "--table"
  blank_line      | "\n"                                   | ""
  rows            | two_months                             | ""
  cut_picture     | "<svg >\n</sv"                         | ""
  rows_in_tags    | "<svg a,b\n1,2\n3,</svg>\n"            | ""
  table_of_mine   | table_header + "Oct,Nov,4,3,10,20,7\n" | ""
  table_with_note | old_table + "Checked by Ann\n"         | ""
}

test "a save replaces just an empty file or its own kind, and otherwise nothing is written" (
  occupant: Occupant,
  ending: List<u8>?,
) with scenarios {
  // Nothing that ends with a full stop is a picture or a table.
  contents = concat([occupant.contents, ending else [], if ending is none { "" } else { "." }])
  with_tool(() => {
    (option, other, message) =
      each(("--out", "--table", not_a_picture), ("--table", "--out", not_a_table))
    write_file("there", contents)
    result = run_command("budget.csv {option} there {other} elsewhere")
    if ending is none and occupant.replaced_by.contains(option) {
      expect result.exit_code == 0
      expect read_file("there") == run_command("budget.csv {option} - {other} elsewhere").stdout
    } else {
      expect result == refusal(2, message)
      expect run_command("{option} there {other} elsewhere", input: budget) == result
      expect read_file_bytes("there") == contents and read_file("elsewhere") is none
    }
  })
}

const january_weeks = "Week,Coffee,Rent\nW1,1,10\nW2,2,20\n"

test "forgetting the name after --out or --table doesn't cost a file of data" with scenarios {
  with_tool(() => {
    write_file("jan.csv", january_weeks)
    write_file("feb.csv", "Week,Coffee,Rent\nW6,5,30\nW7,4,40\n")
    (options, message) = each(("-o out.svg --table", not_a_table), ("-o", not_a_picture))
    expect run_command("{options} jan.csv feb.csv") == refusal(2, message)
    expect read_file("jan.csv") == january_weeks and read_file("out.svg") is none
    expect run_command("jan.csv -o out.svg --table -") == CommandResult {
      stdout: table_header + "W1,W2,1,2,10,20,bump\n",
      stderr: "Coffee and Rent moved together in 1 of 1 change (100%).\n",
    }
  })
}

test "neither the picture nor the table overwrites the data, even if that's a table"
    with scenarios {
  with_tool(() => {
    data = each(budget, table_header + "Jan,Feb,1,2,10,20,bump\nFeb,Mar,2,3,20,15,pass\n")
    (options, message) = each(
      ("-o", "the picture would overwrite the data, so choose another --out"),
      ("-o out.svg --table", "the table would overwrite the data, so choose another --table"),
    )
    write_file("in.csv", data)
    expect run_command("in.csv {options} ./in.csv") == refusal(2, message)
    expect read_file("in.csv") == data and read_file("out.svg") is none
  })
}

test "no save overwrites the file that the data was piped from" with scenarios {
  with_tool(() => {
    (options, message) = each(("-o", not_a_picture), ("-o out.svg --table", not_a_table))
    command = "{each("", "-")} {options} {each("budget.csv", "./budget.csv")}"
    expect run_command(command, input: budget) == refusal(2, message)
    expect read_file("budget.csv") == budget and read_file("out.svg") is none
  })
}

// Pipes `input` to the tool, and aims the picture at a file that has these contents.
fn expect_kept(contents: Str, input: Str) {
  write_file("ages.csv", contents)
  expect run_command("-o ages.csv", input: input) == refusal(2, not_a_picture)
  expect read_file("ages.csv") == contents
}

test "data whose header starts as a tag does isn't taken for a picture" with scenarios {
  with_tool(() => {
    data = each("<5 years", "<svg width") + ",Rent\n12,900\n14,950\n13,940\n"
    expect_kept(data, input: data)
  })
}

type FileShape = plain | closing_tag | long_row | one_column
type Prefix = Int where 0 <= it <= 80

// The file begins with any part of a real picture, and may end as one does. The pipe needn't pass
// it on as it is, so it may have only one column, or a row that would be refused.
test "data isn't taken for a picture, whatever its header starts with" (
  prefix: Prefix,
  separator: Separator,
  shape: FileShape,
) with scenarios {
  with_tool(() => {
    start = run_command("budget.csv").stdout.lines()[0].first_bytes(prefix)
    rest = match shape {
      :plain => "Age,Rent\n12,900\n14,950\n"
      :closing_tag => "Age,Rent,Note\n12,900,\n14,950,</svg>\n"
      :long_row => "Age,Rent\n12,900\n14,1,200,</svg>"
      :one_column => "Age\n12\n14\n"
    }

    rows = rest.replace(",", separator.text).replace("\n", each("\n", "\r\n", "\r"))
    expect_kept(start + rows, input: budget)
  })
}

test "other markup isn't taken for a picture" with scenarios {
  with_tool(() => {
    tag = each("html", "s", "sv", "svg", "svgs")
    expect_kept("<{tag}>\n</{tag}>\n", input: budget)
  })
}

test "piped data replaces an empty file, or a picture of ours or another's" with scenarios {
  with_tool(() => {
    ours = run_command("", input: "\"a,;\t|\",b\n1,1\n2,2\n").stdout
    write_file(
      "out.svg",
      each("", ours, `<svg viewBox="0,0,9,9"/>`, "<svg >\r\n<path d='M1,2'/></svg>\r\n"),
    )
    expect run_command("-o out.svg", input: budget).exit_code == 0
    expect read_file("out.svg") == run_command("budget.csv").stdout
  })
}

test "piped data's table goes to a new file or an empty one" with scenarios {
  with_tool(() => {
    if each(false, true) { write_file("changes.csv", "") }
    expect run_command("-o out.svg --table changes.csv", input: two_months).exit_code == 0
    expect read_file("changes.csv") == new_table
  })
}

test "piped data that's all gaps still replaces a picture and fills an empty table" with scenarios {
  with_tool(() => {
    gaps = "Coffee,Rent\n1,\n,10\n"
    write_file("out.svg", "<svg >\n</svg>\n")
    write_file("empty.csv", "")
    expect run_command("-o out.svg --table empty.csv", input: gaps) == CommandResult {
      stderr: "Coffee and Rent were never seen together: every change has a gap.\n",
    }

    expect read_file("out.svg") == run_command("", input: gaps).stdout
    expect read_file("empty.csv") == table_header + "row 2,row 3,1,,,10,gap\n"
  })
}

test "piped data never replaces a table, even under a new header" (anything: Text) with scenarios {
  with_tool(() => {
    in_part = "Coffee after,Rent after\n3,20\n2,30\n"
    input = each(old_table, old_table.upper_ascii(), in_part, two_months, anything)
    write_file("changes.csv", old_table)
    expect run_command("-o out.svg --table changes.csv", input: input)
      == refusal(2, "piped data never replaces a table, so use --table - or another name")
    expect read_file("changes.csv") == old_table and read_file("out.svg") is none
  })
}

// The named file has too few rows as well, which is only found out later.
test "if both places are taken, it names --table, or with a pipe --out" with scenarios {
  with_tool(() => {
    write_file("in.csv", "Month,Coffee\n")
    write_file("a.txt", "My notes\n")
    write_file("b.txt", "More notes\n")
    expect run_command("in.csv -o a.txt --table b.txt") == refusal(2, not_a_table)
    expect run_command("-o a.txt --table b.txt", input: two_months) == refusal(2, not_a_picture)
    expect read_file("a.txt") == "My notes\n" and read_file("b.txt") == "More notes\n"
  })
}

test "the table and the picture can't both be printed" with scenarios {
  with_tool(() => {
    result = run_command("budget.csv --table - {each("", "-o -")}")
    expect result.exit_code == 2 and result.stdout == "" and result.stderr.contains("--table")
  })
}

test "the table and the picture can't be saved to one file" with scenarios {
  with_tool(() => {
    earlier: Text? = each(none, some("<svg />"))
    if earlier is some(contents) { write_file("out", contents) }
    expect run_command("budget.csv -o out --table {each("out", "./out")}") == refusal(
      2,
      "the table and the picture would go to the same place, so choose another --table",
    )
    expect read_file("out") == earlier
  })
}

test "refused data gives no picture and no table, and leaves the old ones" with scenarios {
  with_tool(() => {
    old_picture = run_command("budget.csv").stdout
    write_file("out.svg", old_picture)
    write_file("old.csv", old_table)
    write_file("in.csv", "a,b\n1,1\n")
    refused = each("in.csv", "budget.csv -c Tea", "budget.csv --label Tea", "budget.csv --by day")
    table = each("", "--table old.csv", "--table new.csv", "--table -")
    result = run_command("{refused} -o {each("out.svg", "new.svg")} {table}")
    expect result.exit_code == 1 and result.stdout == ""
    expect read_file("out.svg") == old_picture and read_file("new.svg") is none
    expect read_file("old.csv") == old_table and read_file("new.csv") is none
  })
}

test "if the picture or the table can't be saved, it exits 2 and prints neither" with scenarios {
  with_tool(() => {
    options = each("--table nowhere/t", "-o out.svg --table nowhere/t", "-o nowhere/t --table -")
    expect run_command("budget.csv {options}") == refusal(2, `"nowhere/t": no such file or folder`)
  })
}

test "whatever fails while it's saved, the table is the old one or the new one" with scenarios {
  with_tool(() => {
    write_file("changes.csv", old_table)
    scenarios.check_all_or_nothing("budget.csv --table changes.csv")
  })
}
