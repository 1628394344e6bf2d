// How the command splits a file, reads its numbers and warns of what it may have misread.
import server/scenarios { read_file, run_command, write_file }
import ../helpers { Separator }
import ../main { draw, printed_table, refusal, with_tool }

test "an inch mark in the header doesn't split the numbers" with scenarios {
  with_tool(() => {
    rows = "Rain (\");Price, net, EUR\n2976,77;3,87\n5,86;2836,48\n1312,15;8,51\n"
    expect printed_table(rows, "", "moved together in 0 of 2 changes (0%).").lines() == [
      `From,To,"Rain ("") before","Rain ("") after","Price, net, EUR before","Price, net, EUR after",Encounter`,
      `row 2,row 3,"2976,77","5,86","3,87","2836,48",pass`,
      `row 3,row 4,"5,86","1312,15","2836,48","8,51",pass`,
    ]
  })
}

test "an inch mark in the first row doesn't get a sound file refused" with scenarios {
  with_tool(() => {
    rows = "Item, size;Price, EUR;Cost, EUR\nPizza 12\", thin;9,50;3,20\nSalad, large;7,25;4,10\n"
      + "Soup, small;8,75;4,90\n"
    said = "Price, EUR and Cost, EUR moved together in 1 of 2 changes (50%)."
    expect printed_table(rows, "", said).lines() == [
      `From,To,"Price, EUR before","Price, EUR after","Cost, EUR before","Cost, EUR after",Encounter`,
      `"Pizza 12"", thin","Salad, large","9,50","7,25","3,20","4,10",pass`,
      `"Salad, large","Soup, small","7,25","8,75","4,10","4,90",bump`,
    ]
  })
}

test "an unquoted thousand is refused, even if it only pushes out an empty cell" with scenarios {
  with_tool(() => {
    write_file("in.csv", "Month,Rent,Coffee,Note\nJan,950,30,\nFeb,1,200,35,\nMar,990,31,\n")
    expect run_command("in.csv -o out.svg") == refusal(1, "line 3 has more cells than the header")
    expect read_file("out.svg") is none
  })
}

test "a spare comma on every whole row is fine" with scenarios {
  with_tool(() => {
    rows = "Month,Rent,Coffee\nJan,950,30,\nFeb,\"1,200\",35,\nMar,990,31,\nApr,995\n"
    drawing = draw(rows)
    drawing.expect_outcome("Rent and Coffee", bumps: 2, seen: 2, gaps: 1)
    expect drawing.warnings.is_empty()
  })
}

test "an accountant's zero is a value, but a dash alone is a gap" with scenarios {
  with_tool(() => {
    rows = "Month,Coffee,Rent\nJan, $ 12.00 , $ 900.00 \nFeb, $ -   , $ 850.00 \n"
      + "Mar, $ 0.00 , $ 860.00 \nApr, $ 5.00 , $ 870.00 \nMay,-, $ 880.00 \n"
    drawing = draw(rows)
    drawing.expect_outcome("Coffee and Rent", bumps: 2, seen: 3, gaps: 1)
    expect drawing.warnings.is_empty()
  })
}

test "a cell that isn't a number gets a warning" with scenarios {
  with_tool(() => {
    expect run_command("", input: "a,b\n1,1\n2,2\n3,3O\n").stderr.lines() == [
      `warning: b has 1 cell that isn't a number, taken as missing, starting with "3O" in row 4`,
      "a and b moved together in 1 of 1 change (100%), not counting 1 gap.",
    ]
  })
}

test "only the two columns that are drawn get warnings" with scenarios {
  with_tool(() => {
    lines = run_command("-c c -c a", input: "a,b,c\n1,1,1\n2,2,2\nx,y,z\n").stderr.lines()
    expect lines.map(line => line[..10]) == ["warning: c", "warning: a", "c and a mo"]
  })
}

test "a typo that turns a column's thousands into fractions gets a warning" with scenarios {
  with_tool(() => {
    rows = "Rent,Tea\n950,1\n\"1,200\",2\n980,1\n\"12,00\",2\n"
    expect run_command("", input: rows).stderr.lines()[0]
      == `warning: Rent is read with a decimal comma, so it falls from "950" to "1,200" in row 3`
        + "; if that's wrong, use --decimal point"
  })
}

const typo_in_tea = "Month,Rent,Coffee,Tea\nJan,950,30,1\nFeb,\"1,200\",35,\"3,5\"\nMar,990,31,3\n"

test "a typo in another column gets a warning, and the option that it names mends it"
    with scenarios {
  with_tool(() => {
    guessed = draw(typo_in_tea, "-c Rent -c Coffee")
    guessed.expect_outcome("Rent and Coffee", bumps: 0, seen: 2)
    expect guessed.warnings is [warning] and warning.ends_with("use --decimal point")

    mended = draw(typo_in_tea, "-c Rent -c Coffee --decimal point")
    mended.expect_outcome("Rent and Coffee", bumps: 2, seen: 2)
    expect mended.warnings.is_empty()
  })
}

type Rent = Int where 900 <= it <= 1100

// A file whose Rent has marks between its thousands. Twin has the same amounts and a half, with no
// such marks, so the two always move together.
fn rent_file(rents: [Rent], separator: Separator, has_decimal_comma: Bool, has_typo: Bool) -> Text {
  var rows: List<List<Text>> = [["Rent", "Twin"]]
  for rent in rents { rows.push([rent.with_commas(), "{rent}.5"]) }
  if has_typo { rows.push(["12,00", ""]) }

  var text = ""
  for row in rows {
    cells = row.map(cell => {
      if has_decimal_comma {
        cell.replace(",", "_").replace(".", ",").replace("_", ".")
      } else {
        cell
      }
    })

    text.add("\"" + cells.join("\"{separator.text}\"") + "\"\n")
  }

  text
}

test "a file in one notation is read right, and a typo can't turn a step without a warning" (
  rents: [Rent; 4],
  separator: Separator,
  has_decimal_comma: Bool,
  has_typo: Bool,
) with scenarios {
  moves = [0, 1, 2].count(at => rents[at] != rents[at + 1])
  with_tool(() => {
    said = run_command("", input: rent_file(rents, separator, has_decimal_comma, has_typo)).stderr
    expect said.contains("moved together in {moves} of 3 changes")
      or (has_typo and said.starts_with("warning: Rent "))
  })
}

test "the user can say that the decimal mark is a point" with scenarios {
  with_tool(() => {
    rows = "Month;Rent;Coffee\nJan;950;30\nFeb;1,200;35\nMar;990;31\nApr;995;3,5\n"
    drawing = draw(rows, "--decimal point")
    drawing.expect_outcome("Rent and Coffee", bumps: 2, seen: 2, gaps: 1)
    expect drawing.warnings == [
      `warning: Coffee has 1 cell that isn't a number, taken as missing, starting with "3,5" in row 5`,
    ]
  })
}

test "the user can say that the decimal mark is a comma" with scenarios {
  with_tool(() => {
    rows = "Month\tRent\tCoffee\nJan\t950\t30\nFeb\t1.200\t35\nMar\t990\t31\n"
    drawing = draw(rows, "--decimal comma")
    drawing.expect_outcome("Rent and Coffee", bumps: 2, seen: 2)
    expect drawing.warnings.is_empty()
  })
}

test "--decimal takes nothing but point or comma" with scenarios {
  with_tool(() => {
    result = run_command("budget.csv --decimal {each("dot", ".", ",", "p", "Point", "")}")
    expect result.exit_code == 2 and result.stdout == "" and result.stderr.contains("--decimal")
  })
}

// Changes one byte of a valid file, or cuts the file there.
test "a damaged file gives a picture or a message" (position: u16, new_byte: u8?) with scenarios {
  var input = copy "Day,a,b\nMon,\"$1,200\",(3)\nTue,1e3,\nWed,-.5,4%\nThu,-.5,5%\n".bytes
  index = Int(position) % input.size
  if new_byte is some(byte) { input[index] = byte } else { input.truncate(index) }
  with_tool(() => {
    result = run_command("", input: input)
    if result.exit_code == 0 {
      expect result.stdout.ends_with("</svg>\n")
    } else {
      expect result.exit_code == 1 and result.stdout == "" and result.stderr.starts_with("sorry: ")
    }
  })
}
