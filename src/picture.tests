import tasks
import ./helpers { captions_in, picture_of, svg_of }
import ./viewer { Element, only }

const never_bunched = 100_000

fn clay_colors(part: Element) -> List<Text> { part.all("clay").map(clay => clay.fill) }

// Reads each scene back from where its figures stand, as in "up down". The first faces right.
fn poses(page: Element) -> List<Text> {
  page.all("scene").map(scene => {
    figures = scene.all("stranger")
    first = only(figures.filter(figure => figure.at(1.0, 0.0).x == figure.spot().x + 1.0))
    second = only(figures.filter(figure => figure.at(1.0, 0.0).x == figure.spot().x - 1.0))
    "{pose(first, scene)} {pose(second, scene)}"
  })
}

fn pose(figure: Element, scene: Element) -> Text {
  if figure.all("clay").is_empty() { return "absent" }
  rise = scene.spot().y - figure.spot().y
  if rise > 0.0 { "up" } else if rise < 0.0 { "down" } else { "middle" }
}

type Reading = Int where -1 <= it <= 1
type Row = (Reading?, Reading?)

fn cell(reading: Reading?) -> Text {
  if reading is some(value) { "{value}" } else { "" }
}

fn csv_of(rows: [Row]) -> Text {
  "a,b\n" + rows.map(row => "{cell(row.0)},{cell(row.1)}\n").join("")
}

fn expected_pose(before: Reading?, after: Reading?) -> Str {
  (some(from), some(to)) = (before, after) else return "absent"
  if to > from { "up" } else if to < from { "down" } else { "middle" }
}

expect poses(picture_of("a,b\n1,1\n2,2\n1,3\n1,\n")) == ["up up", "down up", "middle absent"]

test "every figure stands where its numbers say" (a: Row, b: Row, more: List<Row>) {
  var rows: List<Row> = [a, b]
  rows.extend(more)
  expected = List.filled_by(rows.size - 1, at => {
    "{expected_pose(rows[at].0, rows[at + 1].0)} {expected_pose(rows[at].1, rows[at + 1].1)}"
  })

  expect poses(picture_of(csv_of(rows), never_bunched)) == expected
}

test "each shape or paint that's used is defined just once" {
  svg = svg_of("a,b\n0,0\n1,1\n2,2\n3,3\n4,\n", each(1, 60)).replace("'", `"`)
  for rest in svg.split_text(each(`href="#`, "url(#")).list()[1..] {
    id = rest.cut('"').0.cut(')').0
    expect svg.count(" id=\"{id}\"") == 1
  }
}

test "a name can't break the markup" {
  svg = svg_of("<script>,R&D\u{1}\n1,1\n2,2\n")
  expect svg.contains("&lt;script&gt; and R&amp;D\u{fffd}") and not svg.contains("<script")
}

// The caption of a file with two rows.
fn caption_of(text: Str) -> Text { captions_in(picture_of(text))[0] }

test "a caption has the rows' labels and the cells as they were written" {
  expect caption_of("Coffee,Rent,Month\n$3.50,900,Jan\n$3.25,,Feb\n")
    == "Jan → Feb|Coffee|▼|$3.50 → $3.25|Rent|?|900 → missing"
}

test "a value that's cut short keeps its exponent" {
  expect caption_of("a,b\n1.2345678901234e-05,1\n9.2345678901234e-06,2\n")
    .contains("|▼|1.234567…e-5 → 9.234567…e-6|")
}

test "a value is only given an exponent if it needs one" {
  expect caption_of("a;b\n0,30000000000000004;1\n21.433.226.000.000;2\n")
    .contains("|▲|0,300000000… → 2,1433226e13|")
}

test "an exponent that's too long is cut too, and leaves room for the later value" {
  expect caption_of("a,b\n1.5e-999999999999999999,1\n123456789012,2\n")
    .contains("|▲|…e-9999999… → 123456789012|")
}

test "the smallest exponent that can be kept doesn't stop the picture" {
  expect svg_of("a,b\n.1e-9223372036854775808,1\n1,2\n").ends_with("</svg>\n")
}

type Zeros = Int where 0 <= it <= 20

test "any value reads as about its own size in a caption" (digits: u32, zeros: Zeros, power: i8) {
  padding = "0".repeat(zeros)
  unsigned = each(
    "{digits}{padding}",
    "{digits}{padding}.25",
    "0.{padding}{digits}",
    "{digits}.{padding}e{power}",
  )
  cell = each("", "-") + unsigned
  [_, _, "=", values, ..] =
    caption_of("a,b\n{cell},1\n{cell},2\n").split('|').list() else panic("expected no step")
  shown = values.cut_text(" → ").0
  value = cell.to_float() else panic("expected a number")
  expect shown.replace("…", "").to_float() is some(read)
    and read.is_near(value, value.abs() / 100.0)
}

test "every figure's clay is the blend so far" {
  page = picture_of("a,b\n1,1\n2,0\n3,1\n4,2\n5,3\n")
  expect page.all("scene").map(scene => clay_colors(scene).join(" "))
    == ["#f04a56 #3a74f0", "#d94f69 #516fdd", "#c3557d #686aca", "#ac5a90 #7e64b6"]
}

test "the ending shows and says how often they moved together" (a: Row, b: Row, more: List<Row>) {
  var rows: List<Row> = [a, b]
  rows.extend(more)
  var seen = 0, bumps = 0
  for at in 1..rows.size {
    first = expected_pose(rows[at - 1].0, rows[at].0)
    second = expected_pose(rows[at - 1].1, rows[at].1)
    if first != "absent" and second != "absent" { seen += 1 }
    if first == second and first is "up" | "down" { bumps += 1 }
  }

  ending = only(picture_of(csv_of(rows), never_bunched).all("ending"))
  outcome = if seen == 0 { "never met" } else { "together in {bumps} of {seen} change" }
  expect ending.all("text").any(text => text.text.contains(outcome))
  moved = if seen == 0 { 0.0 } else { 182.0 * F64(bumps) / F64(seen) / 2.0 }
  reds = clay_colors(ending).map(color => F64(color[1..3].parse_digits(16) else panic("hex")))
  expect reds[0].is_near(240.0 - moved, 0.501) and reds[1].is_near(58.0 + moved, 0.501)
}

test "a stretch's caption has its rows, its counts and the change that's shown" {
  page = picture_of("a,b,Day\n1,1,Mon\n2,2,Tue\n1,1,Wed\n2,0,Thu\n2,,Fri\n", max_scenes: 1)
  expect poses(page) == ["down down"]
  expect captions_in(page)
    == ["Mon → Fri|2 bumps|1 pass|1 gap|shown: Tue → Wed|a|▼|2 → 1|b|▼|2 → 1"]

  // First a's steps and then b's, whose gap has no bead.
  heights = page.all("bead").map(bead => "{bead.attribute("cy")}")
  expect heights == ["130", "144", "130", "137", "130", "144", "144"]
}

test "a long stretch's bar is in proportion" {
  rows = "0,0\n1,1\n".repeat(15) + "0,0\n1,-1\n".repeat(5) + "0,0\n1,1\n".repeat(20) + "0,0"
  parts = picture_of("a,b\n{rows}", max_scenes: 1).all("part")
  expect parts.map(part => "{part.attribute("class")} {part.attribute("width")}")
    == ["part bump 210.00", "part pass 30.00"]
}

test "a file of 6,000 cells is drawn in a few megabytes, whatever its shape" {
  width = each(2, 75, 2000)
  wanted = ["1", "2"].first_items(each(0..=2)).map(name => "{name}")
  lines = List.filled_by(6000 / width, row => {
    List.filled_by(width, column => "{(row + 1) * (column + 1) % 7}").join(",")
  })

  text = List.filled(width, "Amount").join(",") + "\n" + lines.join("\n")
  svg = tasks.isolated(limits: tasks.Limits { memory: 8 << 20 }, () => svg_of(text, 60, wanted))
  expect svg.ends_with("</svg>\n")
}
