// What --table holds. Where it may be saved is in saving.tests.
import server/scenarios { CommandResult, run_command }
import ../main { budget, printed_table, table_header, with_tool }

test "the table has every change of a bunched picture" with scenarios {
  with_tool(() => {
    rows = "Month,Coffee,Rent\nJan,3,900\nFeb,4,950\nMar,5,940\nApr,5.0,960\nMay,5,960\n"
      + "Jun,,970\nJul,6,980\n"
    said = "Coffee and Rent moved together in 1 of 4 changes (25%), not counting 2 gaps."
    expect printed_table(rows, "--scenes 2", said) == table_header + """
      Jan,Feb,3,4,900,950,bump
      Feb,Mar,4,5,950,940,pass
      Mar,Apr,5,5.0,940,960,sidestep
      Apr,May,5.0,5,960,960,standoff
      May,Jun,5,,960,970,gap
      Jun,Jul,,6,970,980,gap

      """
  })
}

test "the table has the pair in the picture's order, and their cells as written" with scenarios {
  with_tool(() => {
    rows = "\"Pipe 2\"\" wide\",\"Rent, net\"\n7, $950 \n8,\"$1,200\"\n6,$990\n5,unpaid\n"
    said = "moved together in 2 of 2 changes (100%), not counting 1 gap."
    expect printed_table(rows, "-c 2 -c 1", said).split('\n').list() == [
      `From,To,"Rent, net before","Rent, net after","Pipe 2"" wide before","Pipe 2"" wide after",Encounter`,
      `row 2,row 3,$950,"$1,200",7,8,bump`,
      `row 3,row 4,"$1,200",$990,8,6,bump`,
      "row 4,row 5,$990,unpaid,6,5,gap",
      "",
    ]
  })
}

test "the table has the labels that the user chose" with scenarios {
  with_tool(() => {
    expect printed_table(budget, "--label Sleep", "2 of 3").lines()[1] == "8,7,1,2,10,20,bump"
  })
}

test "the table has a chosen column before its match" with scenarios {
  with_tool(() => {
    rows = "Town|Year|Sun|Rain|Mud\nOslo|2021|9|1|4\nRome|2022|8|2|5\nBern|2023|7|3|3\n"
      + "Riga|2024|8|2|1\n"
    said = "Mud and Rain moved together in 2 of 3 changes (67%)."
    expect printed_table(rows, "-c mud --label town", said).lines() == [
      "From,To,Mud before,Mud after,Rain before,Rain after,Encounter",
      "Oslo,Rome,4,5,1,2,bump",
      "Rome,Bern,5,3,2,3,pass",
      "Bern,Riga,3,1,3,2,bump",
    ]
  })
}

test "the table and the summary have right-to-left text just as it's written" with scenarios {
  with_tool(() => {
    (january, february, rial) = ("ינואר", "פברואר", "\u{fdfc}")
    rows = "Month,Coffee,Rent\n{january},1,{rial}100\n{february},2,{rial}200\n"
    expect printed_table(rows, "", "Coffee and Rent moved together in 1 of 1 change (100%).")
      == table_header + "{january},{february},1,2,{rial}100,{rial}200,bump\n"
  })
}

test "with --by the table has the sums, and nothing for an empty period" with scenarios {
  with_tool(() => {
    rows = "Date,Coffee,Rent\n2026-05-02,1,7\n2026-03-09,0.3,12\n2026-02-20,0.2,4\n"
      + "2026-02-03,0.1,6\n2026-01-15,2.50,11\nTotal,4.1,40\n"
    said = "Summed by month, Coffee and Rent moved together in 1 of 2 changes (50%), not counting 2"
    expect printed_table(rows, "--by month", said) == table_header + """
      2026-01,2026-02,2.5,0.3,11,10,bump
      2026-02,2026-03,0.3,0.3,10,12,sidestep
      2026-03,2026-04,0.3,,12,,gap
      2026-04,2026-05,,1,,7,gap

      """
  })
}

test "the table writes means with their own decimal mark, between commas" with scenarios {
  with_tool(() => {
    rows =
      "Datum;Größe;Preis\n2025-01-01;1;2,5\n2025-02-01;1;3,5\n2025-03-01;2;3\n2026-01-01;1,5;2\n"
    expect run_command("-o out.svg --table - --by year --combine mean --decimal comma", input: rows)
      == CommandResult {
        stdout: "From,To,Größe before,Größe after,Preis before,Preis after,Encounter\n"
          + "2025,2026,\"1,33333\",\"1,5\",3,2,pass\n",
        stderr: "Averaged by year, Größe and Preis moved together in 0 of 1 change (0%).\n",
      }
  })
}
