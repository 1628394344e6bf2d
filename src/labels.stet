// What each row or period is called in the picture and the table.
import ./casting
import ./cells { Cells }
import ./sheet { Sheet }

pub type Labels =
  | rows(parts: List<Frozen<Cells>>, row_numbers: List<Size>)
  | periods(names: List<Text>)

// Uses the column that the user named. Otherwise it joins the calendar's columns, such as Year and
// Month, or failing that takes the first column of words or ids.
pub fn choose(data: Sheet, wanted: Str?) -> Labels {
  var parts = List<Frozen<Cells>>()
  if wanted is some(name) {
    parts.push(data.columns[casting.find(data.names(), name)].cells)
  } else {
    for column in data.columns {
      if casting.purpose(column) == :calendar and parts.size < 3 { parts.push(column.cells) }
    }
  }

  words = data.columns.find_where(column => not column.is_numeric() and column.unreadable.size > 0)
  ids = data.columns.find_where(column => casting.purpose(column) == :counter)
  if parts.is_empty() and (words else ids) is some(at) { parts.push(data.columns[at].cells) }

  :rows(parts, data.row_numbers)
}

pub fn Labels.at(self, entry: Int) -> Text {
  match self {
    :rows(parts, row_numbers) => {
      cells = parts.map(part => part.at(entry)).filter(cell => not cell.is_empty())
      if cells.is_empty() { "row {row_numbers[entry]}" } else { cells.join(" ") }
    }
    :periods(names) => names[entry]
  }
}

fn first_label(text: Str, wanted: Str? = none) -> Text { choose(sheet.parse(text), wanted).at(0) }

expect first_label("Place,Year,Month,a\nOslo,2026,Jan,1\nOslo,2026,Feb,2") == "2026 Jan"
expect first_label("Place,Year,a\nOslo,2026,1\nRome,2027,2", "place") == "Oslo"
expect first_label("id,Place,a\n7,Oslo,1\n8,Rome,2") == "Oslo"
expect first_label("id,a\n7,1\n8,2") == "7"
expect first_label("a,b\n1,1\n2,2") == "row 2"
expect first_label("Date,a\n,1\nMonday,2") == "row 2"
expect first_label("Hour,Day,Month,Year,a\n9,1,Jan,2026,1\n9,2,Jan,2026,2") == "9 1 Jan"
expect first_label("Empty,Place,Note,a\n,Oslo,wet,1\n,Rome,dry,2") == "Oslo"
expect first_label(",a\n7,1\n8,2") == "7"
expect first_label("a,b\n\n1,1\n2,2") == "row 3"
