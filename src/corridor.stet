// The corridor, which runs across the page and back, and where in it each scene and step belongs.
import markup
import ./lettering { Style }
import ./moves { Step }

pub const page_width = 1440
pub const scene_width = 260

const scenes_per_row = 4
const half_floor = 88
const back_wall_height = 176
const between_rows = 36
const turn_x = 108  // From the page's edge to the middle of a turn.
const turn_radius = 112

// The front wall is as tall as the captions on it need.
pub data Corridor { scene_count: Size, front_wall_height: Int }

pub data Point { x: Int, y: Int }

// How far down from the middle of the floor a stranger stands.
pub table lane(step: Step) -> Int {
  :rise          => -64
  :fall          => 68
  :still or :gap => 0
}

// A rise goes up the page and a fall goes down it, and nothing else leaves the middle.
claim every step: Step {
  (lane(step) < 0) == (step == :rise) and (lane(step) > 0) == (step == :fall)
}

pub fn Corridor.height(self) -> Int { @scene_count.ceil_div(scenes_per_row) * @row_height() }

fn Corridor.row_height(self) -> Int {
  back_wall_height + 2 * half_floor + @front_wall_height + between_rows
}

// The middle of the floor at the scene in this position.
pub fn Corridor.place(self, position: Int) -> Point {
  row = position / scenes_per_row
  along = (2 * (position % scenes_per_row) + 1 - scenes_per_row) * scene_width / 2
  Point { x: page_width / 2 + heading(row) * along, y: @floor_y(row) }
}

// 1 if the row runs to the right, and -1 if to the left.
fn heading(row: Int) -> Int {
  if row % 2 == 0 { 1 } else { -1 }
}

fn Corridor.floor_y(self, row: Int) -> Int {
  row * @row_height() + back_wall_height + half_floor + 8
}

// The x of the turn on the right, for 1, or on the left, for -1.
fn edge(side: Int) -> Int { page_width / 2 + side * (page_width / 2 - turn_x) }

pub fn Corridor.draw(self) -> Html {
  last = @place(@scene_count - 1)
  last_row = (@scene_count - 1) / scenes_per_row
  end_x = last.x + heading(last_row) * (edge(1) - @place(scenes_per_row - 1).x)

  var signs = List<Html>()
  for row in 0..=last_row {
    signs.push(@wall_signs(row, if row == last_row { end_x } else { edge(heading(row)) }))
  }

  for position in 0..@scene_count { signs.push(@arrow(position)) }
  """
    <defs><path id="route" d="{@route(last_row, end_x)}" fill="none"/>
    <pattern id="wallpaper" width="44" height="44" patternUnits="userSpaceOnUse">
    <rect width="44" height="44" fill="#f8dfa4"/><rect width="20" height="44" fill="#f5d693"/></pattern>
    <pattern id="tiles" width="88" height="44" patternUnits="userSpaceOnUse">
    <rect width="88" height="44" fill="#ecd9c0"/><path d="M0 0h44v22h44v22h-44v-22h-44z" fill="#e6d0b3"/>
    </pattern></defs>
    <g stroke-width="{2 * half_floor}">
    {wall(@front_wall_height, @front_wall_height + 7, "#8fb5a4")}{wall(0, @front_wall_height, "#cfe5d8")}
    {wall(-back_wall_height - 7, -back_wall_height, "#dba95c")}
    {wall(-back_wall_height, 0, "url(#wallpaper)")}
    {wall(-11, 0, "#c98f52")}{wall(0, 7, "#6fa08b")}<use href="#route" stroke="url(#tiles)"/></g>
    <use href="#route" stroke="#fbf3e4" stroke-width="30"/>
    {signs}
    """
}

fn Corridor.route(self, last_row: Int, end_x: Int) -> Text {
  var path = "M{edge(-1)} {@floor_y(0)}"
  for row in 0..last_row {
    x = edge(heading(row))
    inner_x = x - heading(row) * turn_radius
    arc = "A{turn_radius} {turn_radius} 0 0 {if heading(row) > 0 { 1 } else { 0 }}"
    path.add("H{inner_x}{arc} {x} {@floor_y(row) + turn_radius}")
    path.add("V{@floor_y(row + 1) - turn_radius}{arc} {inner_x} {@floor_y(row + 1)}")
  }

  "{path}H{end_x}"
}

// A wall is the floor's shape, swept from one height to another.
fn wall(top: Int, bottom: Int, paint: Str) -> Html {
  var layers = List<Html>()
  for y in top..bottom by 16 { layers.push("<use href='#route' y='{y}'/>") }
  "<g stroke='{paint}'>{layers}<use href='#route' y='{bottom}'/></g>"
}

// Each sign is at the end of the row where a turn doesn't hide its wall.
fn Corridor.wall_signs(self, row: Int, end_x: Int) -> Html {
  rises = Style { size: 19, color: "#96601f", is_bold: true }
  falls = Style { ..rises, color: "#3f725e" }
  start_x = edge(-heading(row)) + heading(row) * 30
  """
    {lettering.line("▲ rises", end_x - heading(row) * 30, @floor_y(row) - half_floor - 36, 100, rises)}
    {lettering.line("▼ falls", start_x, @floor_y(row) + half_floor + 34, 100, falls)}
    """
}

// Points along the floor, into a scene.
fn Corridor.arrow(self, position: Int) -> Html {
  at = @place(position)
  way = heading(position / scenes_per_row)
  """
    <path d="M{at.x - way * (scene_width / 2 + 4)} {at.y - 8}l{way * 8} 8l{way * -8} 8" fill="none"
      stroke="#c9a67a" stroke-width="4"/>
    """
}

test "each scene is beside or below the one before it" (position: u16, front_wall_height: u8) {
  hall = Corridor { scene_count: Int(position) + 2, front_wall_height }
  here = hall.place(position)
  next = hall.place(Int(position) + 1)
  expect (next.y == here.y and (next.x - here.x).abs() == scene_width)
    or (next.x == here.x and next.y == here.y + hall.row_height())
  expect scene_width / 2 <= here.x <= page_width - scene_width / 2
  expect next.y + half_floor + hall.front_wall_height < hall.height()
}
