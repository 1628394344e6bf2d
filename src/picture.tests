import tasks
import ./casting { Pair }
import ./sheet

fn svg_of(text: Str, max_scenes: Int = 100_000) -> Text {
  data = sheet.parse(text)
  draw(
    story.tell(data.columns, Pair { first: 0, second: 1 }, max_scenes),
    labels.choose(data, none),
  )
}

// The text between the first `from` and the next `to`.
fn between(text: Str, from: Str, to: Str) -> Str {
  rest = text.cut_text(from).1 else panic("expected {from}")
  rest.cut_text(to).0
}

fn scenes(svg: Str) -> List<Str> {
  svg.cut_text(`class="ending"`).0.split_text(`<g class="scene `).list()[1..]
}

fn clay_colors(svg: Str) -> Text {
  svg.split_text(`class="clay" fill="`).list()[1..].map(rest => rest[..7]).join(" ")
}

// Reads each scene back from where its figures stand, as in "up down". "absent" has no clay.
fn poses(svg: Str) -> List<Text> {
  scenes(svg).map(scene => {
    var first = "", second = ""
    for stranger in scene.split_text(`<g class="stranger `).list()[1..] {
      y = between(between(stranger, "translate(", "scale"), " ", ")").to_int() else panic("no y")
      pose = if not stranger.contains(`class="clay"`) {
        "absent"
      } else if y < 0 {
        "up"
      } else if y > 0 {
        "down"
      } else {
        "middle"
      }

      if between(stranger, "scale(", ")") == "1 1" { first = pose } else { second = pose }
    }

    "{first} {second}"
  })
}

type Reading = Int where -1 <= it <= 1
type Row = (Reading?, Reading?)

fn cell(reading: Reading?) -> Text {
  if reading is some(value) { "{value}" } else { "" }
}

fn csv_of(rows: [Row]) -> Text {
  "a,b\n" + rows.map(row => "{cell(row.0)},{cell(row.1)}\n").join("")
}

fn expected_pose(before: Reading?, after: Reading?) -> Str {
  (some(from), some(to)) = (before, after) else return "absent"
  if to > from { "up" } else if to < from { "down" } else { "middle" }
}

expect poses(svg_of("a,b\n1,1\n2,2\n1,3\n1,\n")) == ["up up", "down up", "middle absent"]

test "every figure stands where its numbers say" (a: Row, b: Row, more: List<Row>) {
  var rows: List<Row> = [a, b]
  rows.extend(more)
  expected = List.filled_by(rows.size - 1, at => {
    "{expected_pose(rows[at].0, rows[at + 1].0)} {expected_pose(rows[at].1, rows[at + 1].1)}"
  })

  expect poses(svg_of(csv_of(rows))) == expected
}

test "each shape or paint that's used is defined just once" {
  svg = svg_of("a,b\n0,0\n1,1\n2,2\n3,3\n4,\n", each(1, 60)).replace("'", `"`)
  for rest in svg.split_text(each(`href="#`, "url(#")).list()[1..] {
    id = rest.cut('"').0.cut(')').0
    expect svg.count(" id=\"{id}\"") == 1
  }
}

test "a name can't break the markup" {
  svg = svg_of("<script>,R&D\u{1}\n1,1\n2,2\n")
  expect svg.contains("&lt;script&gt; and R&amp;D\u{fffd}") and not svg.contains("<script")
}

// The contents of the text elements.
fn texts(svg: Str) -> List<Str> {
  svg.split_text("<text ").list()[1..].map(element => between(element, ">", "</text>"))
}

test "a caption has the rows' labels and the cells as they were written" {
  caption = texts(svg_of("Coffee,Rent,Month\n$3.50,900,Jan\n$3.25,,Feb\n")).join("|")
  expect caption.contains("Jan → Feb|Coffee|▼|$3.50 → $3.25|Rent|?|900 → missing")
}

test "a value that's cut short keeps its exponent" {
  caption = texts(svg_of("a,b\n1.2345678901234e-05,1\n9.2345678901234e-06,2\n")).join("|")
  expect caption.contains("|▼|1.234567…e-5 → 9.234567…e-6|")
}

test "it's only given one if it needs one" {
  caption = texts(svg_of("a;b\n0,30000000000000004;1\n21.433.226.000.000;2\n")).join("|")
  expect caption.contains("|▲|0,300000000… → 2,1433226e13|")
}

test "the smallest exponent that can be kept doesn't stop the picture" {
  expect svg_of("a,b\n.1e-9223372036854775808,1\n1,2\n").ends_with("</svg>\n")
}

type Zeros = Int where 0 <= it <= 20

test "any value reads as about its own size in a caption" (digits: u32, zeros: Zeros, power: i8) {
  padding = "0".repeat(zeros)
  unsigned = each(
    "{digits}{padding}",
    "{digits}{padding}.25",
    "0.{padding}{digits}",
    "{digits}.{padding}e{power}",
  )
  cell = each("", "-") + unsigned
  shown = between(texts(svg_of("a,b\n{cell},1\n{cell},2\n")).join("|"), "|=|", " → ")
  value = cell.to_float() else panic("expected a number")
  expect shown.replace("…", "").to_float() is some(read)
    and read.is_near(value, value.abs() / 100.0)
}

test "every figure's clay is the blend so far" {
  svg = svg_of("a,b\n1,1\n2,0\n3,1\n4,2\n5,3\n")
  expect scenes(svg).map(scene => clay_colors(scene))
    == ["#f04a56 #3a74f0", "#d94f69 #516fdd", "#c3557d #686aca", "#ac5a90 #7e64b6"]
}

test "the ending shows and says how often they moved together" (a: Row, b: Row, more: List<Row>) {
  var rows: List<Row> = [a, b]
  rows.extend(more)
  var seen = 0, bumps = 0
  for at in 1..rows.size {
    first = expected_pose(rows[at - 1].0, rows[at].0)
    second = expected_pose(rows[at - 1].1, rows[at].1)
    if first != "absent" and second != "absent" { seen += 1 }
    if first == second and first is "up" | "down" { bumps += 1 }
  }

  ending = between(svg_of(csv_of(rows)), `class="ending"`, "</svg>").replace("\n", " ")
  expect ending.contains(
    if seen == 0 { "never met" } else { "together in {bumps} of {seen} change" }
  )
  moved = if seen == 0 { 0.0 } else { 182.0 * F64(bumps) / F64(seen) / 2.0 }
  reds =
    clay_colors(ending).split(' ').map(color => F64(color[1..3].parse_digits(16) else panic("hex")))
  expect reds[0].is_near(240.0 - moved, 0.501) and reds[1].is_near(58.0 + moved, 0.501)
}

test "a stretch's caption has its rows, its counts and the change that's shown" {
  svg = svg_of("a,b,Day\n1,1,Mon\n2,2,Tue\n1,1,Wed\n2,0,Thu\n2,,Fri\n", max_scenes: 1)
  expect poses(svg) == ["down down"]
  expect texts(svg)
    .join("|")
    .contains("Mon → Fri|2 bumps|1 pass|1 gap|shown: Tue → Wed|a|▼|2 → 1|b|▼|2 → 1")

  // First a's steps and then b's, whose gap has no bead.
  heights = svg.split_text("class='bead'").list()[1..].map(bead => between(bead, "cy='", "'"))
  expect heights == ["130", "144", "130", "137", "130", "144", "144"]
}

test "a long stretch's bar is in proportion" {
  svg = svg_of(
    "a,b\n" + "0,0\n1,1\n".repeat(15) + "0,0\n1,-1\n".repeat(5) + "0,0\n1,1\n".repeat(20) + "0,0",
    1,
  )
  parts = svg.split_text(`class="part `).list()[1..]
  expect parts.map(part => "{part.cut('"').0} {between(part, `width="`, `"`)}")
    == ["bump 210.00", "pass 30.00"]
}

test "a file of 6,000 cells is drawn in a few megabytes, whatever its shape" {
  width = each(2, 75, 2000)
  wanted = ["1", "2"].first_items(each(0..=2)).map(name => "{name}")
  lines = List.filled_by(6000 / width, row => {
    List.filled_by(width, column => "{(row + 1) * (column + 1) % 7}").join(",")
  })

  text = List.filled(width, "Amount").join(",") + "\n" + lines.join("\n")
  svg = tasks.isolated(limits: tasks.Limits { memory: 8 << 20 }, () => {
    data = sheet.parse(text)
    draw(
      story.tell(data.columns, casting.choose(data.columns, wanted), 60),
      labels.choose(data, none),
    )
  })

  expect svg.ends_with("</svg>\n")
}
