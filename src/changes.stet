// The numbers behind the picture, as a CSV table with a line for each change.
import ./labels { Labels }
import ./moves
import ./story { Story }

const needs_quotes = ascii_set(",\"\r\n")

// The header, and then every change. The scenes play no part, so bunching can't lose one.
pub fn lines(tale: Story, rows: Labels) -> List<Text> {
  var lines: List<Text> = [line_of(header(tale.first.name, tale.second.name))]
  for change, encounter in moves.encounters(tale.first.steps, tale.second.steps) {
    lines.push(line_of([
      rows.of_row(change),
      rows.of_row(change + 1),
      tale.first.cells.at(change),
      tale.first.cells.at(change + 1),
      tale.second.cells.at(change),
      tale.second.cells.at(change + 1),
      encounter.name,
    ]))
  }

  lines
}

fn header(first: Str, second: Str) -> List<Text> {
  [
    "From",
    "To",
    "{first} before",
    "{first} after",
    "{second} before",
    "{second} after",
    "Encounter",
  ]
}

// The library's writer would also quote a cell that starts with a byte-order mark.
fn line_of(cells: [Text]) -> Text { cells.map(cell => quoted(cell)).join(",") + "\n" }

fn quoted(cell: Str) -> Text {
  if cell.find_in(needs_quotes) is none { cell } else { "\"{cell.replace("\"", "\"\"")}\"" }
}
