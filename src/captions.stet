// The facts under each scene, on the front wall. The origin is the middle of the scene's floor.
import markup
import ./figure { Stranger }
import ./labels { Labels }
import ./lettering { Style }
import ./moves { Step }
import ./sheet { Column }

const heading_y = 116
const room = 240

table symbol(step: Step) -> Str {
  :rise  => "▲"
  :fall  => "▼"
  :still => "="
  :gap   => "?"
}

// Names the two rows that a scene goes between.
pub fn heading(rows: Labels, from: Int, to: Int) -> Html {
  span(rows.of_row(from), rows.of_row(to), 0, heading_y, room, Style { size: 15, is_bold: true })
}

// One stranger's step at a change, and the two cells that it came from. `line` is 0 or 1.
pub fn reading(stranger: Stranger, column: Column, change: Int, line: Int) -> Html {
  y = heading_y + 21 + 19 * line
  style = Style { size: 14, color: stranger.ink }
  name = lettering.shortened(stranger.name, 12, 78)
  """
    {lettering.line(name, -46, y, 78, Style { ..style, anchor: :end })}
    {lettering.line(symbol(column.steps[change]), -34, y, 20, style)}
    {span(value(column, change), value(column, change + 1), -22, y, 148, Style { ..style, anchor: :start })}
    """
}

fn value(column: Column, row: Int) -> Str {
  cell = column.cells.at(row)
  if cell.is_empty() { "missing" } else { cell }
}

// Each end is shortened separately, so that a long start can't push the finish out.
fn span(from: Str, to: Str, x: Int, y: Int, width: Int, style: Style) -> Html {
  size = style.smallest_size()
  half = (width - lettering.width(" → ", size)) / 2
  text = "{lettering.shortened(from, size, half)} → {lettering.shortened(to, size, half)}"
  lettering.line(text, x, y, width, style)
}
