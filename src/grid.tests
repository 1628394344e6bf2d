import ./helpers { Separator }
import ./sheet { parse }

type Price = Int where 990 <= it <= 1010
type SpareCommas = Int where 0 <= it <= 2

test "beside one whole row, a row with an unquoted thousand is never read" (
  rows: [(Price, Price, Bool); 3],
  spare_commas: SpareCommas,
) {
  var lines = rows.map(((rent, tea, has_note)) => {
    "{rent.with_commas()},{tea.with_commas()},{if has_note { "paid" } else { "" }}"
  })

  lines.insert(each(0..=3), "950,30,")
  text = "Rent,Tea,Note\n" + lines.map(line => line + ",".repeat(spare_commas)).join("\n")
  if rows.any(((rent, tea, _)) => max(rent, tea) >= 1000) {
    expect parse(text) fails Problem.extra_cells(_)
  } else {
    expect parse(text).row_numbers.size == 4
  }
}

// A row with `size` cells, of which the first `filled` have something in them.
data Shape { size: Int, filled: Int } where 2 <= size <= 5 and 0 <= filled <= min(size, 4)

// The line that's named when a file of these rows, under a header of three, is refused.
fn overlong_line(rows: [Shape], separator: Separator) -> Int? {
  if rows.find_where(row => row.filled > 3) is some(at) { return at + 2 }
  sizes = rows.filter(row => row.filled > 0 and row.size >= 3).map(row => row.size)
  if separator != :comma or sizes.min() == sizes.max() { return none }
  2 + try rows.find_where(row => row.filled > 0 and row.size == sizes.max())
}

test "between commas, the rows that reach the header's end have to be one length" (
  rows: [Shape; 4],
) {
  separator = each(Separator.all)
  nothing = each("", " ")
  lines = rows.map(row => {
    List.filled_by(row.size, at => if at < row.filled { "7" } else { nothing }).join(separator.text)
  })

  text = ["a", "b", "c"].join(separator.text) + "\n" + lines.join("\n")
  if overlong_line(rows, separator) is some(line) {
    expect parse(text) fails Problem.extra_cells(named) and named == line
  } else {
    expect parse(text).row_numbers.size == 4
  }
}
