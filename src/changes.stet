// The numbers behind the picture, as a CSV table with a line for each change.
import csv
import ./labels { Labels }
import ./moves { Encounter }
import ./story { Story }

const needs_quotes = ascii_set(",\"\r\n")

spec fn ends_in(line: [u8], kind: Encounter) -> Bool {
  line.ends_with([','] + kind.name.bytes + ['\n'])
}

// The header, and then every change. The scenes play no part, so bunching can't lose one.
pub fn lines(tale: Story, labels: Labels) -> List<Text> {
  spec all = moves.all_encounters(tale.first.steps, tale.second.steps)

  // Each change has one line, in order.
  claim result.size == 1 + tale.first.steps.size
  claim every change, kind in all {
    ends_in(result[1 + change], kind)
      and if change_line(tale, labels, change, kind) returns line { result[1 + change] == line }
  }

  // Counting the lines by their last cell gives the story's counts.
  claim if tale.tally.is_of(all) {
    every kind: Encounter {
      result[1..].count(line => ends_in(line, kind)) == tale.tally.count(kind)
    }
  }

  var lines: List<Text> = [line_of(header(tale.first.name, tale.second.name))]
  for change, kind in moves.encounters(tale.first.steps, tale.second.steps) {
    lines.push(change_line(tale, labels, change, kind))
  }

  lines
}

fn change_line(tale: Story, labels: Labels, change: Size, kind: Encounter) -> Text {
  claim every other: Encounter { ends_in(result, other) == (other == kind) }

  line_of([
    labels.at(change),
    labels.at(change + 1),
    tale.first.values.at(change),
    tale.first.values.at(change + 1),
    tale.second.values.at(change),
    tale.second.values.at(change + 1),
    kind.name,
  ])
}

fn header(first: Str, second: Str) -> List<Text> {
  [
    "From",
    "To",
    "{first} before",
    "{first} after",
    "{second} before",
    "{second} after",
    "Encounter",
  ]
}

// The library's writer would also quote a cell that starts with a byte-order mark.
fn line_of(cells: [Text]) -> Text { cells.map(cell => quoted(cell)).join(",") + "\n" }

fn quoted(cell: Str) -> Text {
  if cell.find_in(needs_quotes) is none { cell } else { "\"{cell.replace("\"", "\"\"")}\"" }
}

// Whether this is a table that `lines` could have made, for any pair.
pub fn is_table(text: Str) -> Bool {
  var reader = csv.reader(text, ',')
  {
    if not reader.next() or not is_header(reader.row) { return false }
    while reader.next() {
      [_, _, _, _, _, _, encounter] = reader.row else return false
      if Encounter.from_name(encounter) is none { return false }
    }
  } catch csv.ParseError(_) {
    return false
  }

  true
}

fn is_header(cells: [Text]) -> Bool {
  [_, _, first, _, second, _, _] = cells else return false
  cells == header(first.trim_suffix(" before"), second.trim_suffix(" before"))
}
