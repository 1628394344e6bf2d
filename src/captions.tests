import ./helpers { caption, distance_to_wall }
import ./samples { Part, Sample, kinds }
import ./viewer { Element, only }

const inks: List<Text> = ["#b31f33", "#1c4bb5"]

fn expect_readings(sample: Sample, scene: Element, change: Int) {
  for column, ink in inks {
    from = samples.cell(sample.rows[change][column], "missing")
    to = samples.cell(sample.rows[change + 1][column], "missing")
    mark = match sample.way(column, change) {
      none => "?"
      some(way) => ["▼", "=", "▲"][way + 1]
    }

    line = caption(scene).filter(text => text.fill == ink).sorted_by(text => text.spot().x)
    expect line.map(text => text.text).join(" ") == "{samples.names[column]} {mark} {from} → {to}"
    expect line.all(text => text.spot().y == line[0].spot().y)
  }
}

// Checks the counts, and returns the color of the dot beside each, by kind.
fn read_key(sample: Sample, scene: Element, part: Part) -> Map<Text, Text> {
  var paints = Map<Text, Text>()
  dots = scene.children.filter(dot => dot.tag == "circle" and dot.attribute("class") == "")
  for kind in kinds {
    count = sample.count(kind, part.start, part.end)
    if count == 0 and kind is not "bump" | "pass" { continue }
    entry = only(caption(scene).filter(text => text.text == samples.counted(count, kind)))
    dot = dots.min_by(dot => (dot.spot().x - entry.spot().x).hypot(dot.spot().y - entry.spot().y))
    paints[kind] = dot?.fill else panic("a count has a dot")
  }

  expect dots.size == paints.size and Set.of(paints.values()).size == paints.size
  paints
}

// How far along the strip this is, from 0 to 1.
fn along(scene: Element, x: F64) -> F64 { (x - scene.spot().x) / F64(room) + 0.5 }

// `runs` has the kind of each part from the left, and how many changes it stands for.
fn expect_strip(scene: Element, runs: [(Text, Int)], paints: Map<Text, Text>) {
  parts = scene.all("part")
  expect parts.map(part => part.fill) == runs.map(((kind, _)) => paints[kind])
  total = F64(runs.sum(((_, count)) => count))
  var done = 0
  for at, part in parts {
    expect along(scene, part.spot().x).is_near(F64(done) / total, 0.0001)
    done += runs[at].1
    expect along(scene, part.spot().x + part.number("width")).is_near(F64(done) / total, 0.0001)
  }
}

fn expect_beads(sample: Sample, scene: Element, part: Part) {
  middle = scene.all("part")[0].spot().y + scene.all("part")[0].number("height") / 2.0
  for column, ink in inks {
    var ways = List.filled<Int?>(part.end - part.start, none)
    for bead in scene.all("bead").filter(bead => bead.fill == ink) {
      at = (along(scene, bead.spot().x) * F64(ways.size)).floor().to_int() else panic("finite")
      expect ways[at] is none
      ways[at] = ((middle - bead.spot().y).to_int() else panic("finite")).sign()
    }

    expect ways == List.filled_by(ways.size, at => sample.way(column, part.start + at))
  }
}

fn expect_captions(sample: Sample) {
  scenes = sample.picture().all("scene")
  parts = sample.parts()
  size = parts[0].end
  expect scenes.size == parts.size
  for at, scene in scenes {
    part = parts[at]
    expect caption(scene)[0].text == "d{part.start} → d{part.end}"
    expect_readings(sample, scene, part.shown)
    if size == 1 {
      expect caption(scene).size == 7 and scene.all("part").is_empty()
      continue
    }

    expect caption(scene).any(text => text.text == "shown: d{part.shown} → d{part.shown + 1}")
    paints = read_key(sample, scene, part)
    if size <= 40 {
      in_order =
        List.filled_by(part.end - part.start, done => ("{sample.kind(part.start + done)}", 1))
      expect_strip(scene, in_order, paints)
      expect_beads(sample, scene, part)
    } else {
      totals = kinds.map(kind => ("{kind}", sample.count(kind, part.start, part.end)))
      expect_strip(scene, totals.filter(((_, count)) => count > 0), paints)
      expect scene.all("bead").is_empty()
    }
  }
}

test "each caption has its own rows, steps, counts and strip" {
  expect_captions(each(samples.examples()))
}

test "in any file, each caption has its own rows, steps, counts and strip" (sample: Sample) {
  expect_captions(sample)
}

test "beads give way to a bar above 40 changes" {
  rows = samples.examples()[3].rows.first_items(each(40, 41) + 1)
  expect_captions(Sample { rows, max_scenes: 1 })
}

// The one scene of a file with these two names, and a row for each label. With more than two rows
// it's bunched, and shows its last change.
fn scene_for(names: [Str], rows: [Str]) -> Element {
  var text = "\"{names[0]}\",\"{names[1]}\",Date\n"
  for at, label in rows { text.add("{at},{at},\"{label}\"\n") }
  only(helpers.picture_of(text, max_scenes: 1).all("scene"))
}

fn caption_for(names: [Str], rows: [Str]) -> List<Text> {
  caption(scene_for(names, rows)).map(words => words.text)
}

// Each has a # where one row's differs from the next.
const timestamps: List<Text> = [
  "2026-03-09 14:3#",
  "2026-03-09T14:30:0#Z",
  "2026-03-0#T23:30:00-08:00",
  "3/9/2026 #:30:00 PM",
  "2026-03-09 14:30:00.12345#",
  "Mon, 09 Mar 2026 14:3#:00",
  "20260309T14300#Z",
]

test "full timestamps each get a line, whole and large enough to read" {
  form = each(timestamps)
  rows = [1, 2, 3].map(digit => form.replace("#", "{digit}"))
  single = caption(scene_for(["a", "b"], [rows[0], rows[1]]))
  bunched = caption(scene_for(["a", "b"], [rows[0], rows[1], rows[2]]))
  labels = single[..2] + bunched[..2] + bunched[4..6]
  expect labels.map(label => label.text)
    == [rows[0], "→ {rows[1]}", rows[0], "→ {rows[2]}", "shown: {rows[1]}", "→ {rows[2]}"]
  expect labels.all(label => label.number("font-size") >= 12.0)
}

test "a timestamp that's too long for a line of its own is cut, and not made tiny" {
  day = "Wednesday the 11th of March 2026, in Central European Time, at"
  labels = caption(scene_for(["a", "b"], ["{day} 9:30", "{day} 9:45"]))[..2]
  expect labels.map(label => label.text) == ["…9:30", "→ …9:45"]
  expect labels.all(label => label.number("font-size") >= 12.0)

  // The line that starts with "shown: " has the least room.
  rows = [1, 2, 3].map(digit => "Mon, 09 Mar 2026 14:3{digit}:00 GMT")
  expect caption_for(["a", "b"], [rows[0], rows[1], rows[2]])[4..6]
    == ["shown: Mon, 09 Mar 2026 14:32:00…", "→ {rows[2]}"]
}

test "a label's second line pushes the rest down, and the wall grows to hold it" {
  count = each(2, 3)
  stamps: List<Str> = ["2026-03-09 14:30", "2026-03-09 14:31", "2026-03-09 14:32"]
  scene = scene_for(["a", "b"], stamps[..count])
  lines = caption(scene).map(text => text.spot().y - scene.spot().y).chunks_by(y => y)
  expect lines.size == if count == 2 { 4 } else { 7 }
  for at in 1..lines.size { expect lines[at][0] - lines[at - 1][0] >= 17.0 }
  expect scene.all("part").all(part => part.spot().y - scene.spot().y > lines[1][0])

  tale = helpers.story_of("a,b\n" + "1,1\n".repeat(count), max_scenes: 1)
  expect lines[lines.size - 1][0] <= distance_to_wall + F64(height(tale, :stacked) - 12)
}

test "times that fit, and labels without one, still share a line" {
  (from, to) = each(("Mon 14:30", "Mon 14:45"), ("9 September 2026", "10 September 2026"))
  expect caption_for(["a", "b"], [from, to])[0] == "{from} → {to}"
}

test "names and labels that begin alike are cut to show where they differ" {
  week = "The week that began on Monday"
  expect caption_for(
    ["Temperature sensor north", "Temperature sensor south"],
    ["{week} 4 May", "{week} 11 May", "{week} 18 May"],
  )
    == [
      "…4 May → …18 May",
      "2 bumps",
      "0 passes",
      "shown: …11 May → …18 May",
      "…north",
      "▲",
      "1 → 2",
      "…south",
      "▲",
      "1 → 2",
    ]
}

table Piece | text: Str {
  word      | "Temperature"
  spaced    | " sensor"
  narrow    | "il"
  wide      | "WM"
  chinese   | "咖啡"
  accent    | "e\u{301}"
  ellipsis  | "…"
}

fn joined(pieces: [Piece]) -> Text { pieces.map(piece => piece.text).join("") }

// What's shown is one unbroken part of the whole text, with "…" at each end that was cut.
fn is_part_of(shown: Str, whole: Str) -> Bool {
  inside = shown.trim_prefix("…").trim_suffix("…")
  whole.contains(inside)
    and (shown.starts_with("…") or whole.starts_with(inside))
    and (shown.ends_with("…") or whole.ends_with(inside))
}

fn either_side(arrow: Str) -> (Str, Str) {
  (from, some(to)) = arrow.cut_text(" → ") else panic("expected an arrow")
  (from, to)
}

test "a caption shows where two names or labels differ, wherever that is" (
  start: List<Piece>,
  end: List<Piece>,
) {
  (one, other) = each(("7", "8"), ("北", "南"), ("👨‍👩‍👧‍👦", "👨‍👩‍👦‍👦"))
  first = "A{joined(start)}{one}{joined(end)}"
  second = "A{joined(start)}{other}{joined(end)}"
  words = caption_for([first, second], [first, first, second])
  for (from, to) in [either_side(words[0]), (words[4][..], words[7][..])] {
    expect from.contains(one) and is_part_of(from, first)
    expect to.contains(other) and is_part_of(to, second)
  }

  // The first of these has less room, so it may be cut where the second isn't.
  (from, to) = either_side(words[3].strip_prefix("shown: ") else panic("expected a change"))
  expect is_part_of(from, first) and is_part_of(to, second) and to.contains(other)
}

test "two different names never read the same, and others are only cut at the end" (
  start: List<Piece>,
  ends: [List<Piece>; 2],
) {
  names = ends.map(end => "A{joined(start)}{joined(end)}")
  words = caption_for(names.map(name => name[..]), ["Mon", "Tue"])
  plain = names.map(name => lettering.shortened(name, 12, 78))
  if plain[0] == plain[1] and names[0] != names[1] {
    expect words[1] != words[4]
      and is_part_of(words[1], names[0])
      and is_part_of(words[4], names[1])
  } else {
    expect [words[1], words[4]] == plain
  }
}

table Directed  | text: Str {
  latin         | "x"
  hebrew        | "\u{5d0}"
  arabic_digit  | "\u{663}"
  rial          | "\u{fdfc}"
  adlam         | "\u{1e900}"
  mark          | "\u{200f}"
  embedding     | "\u{202b}"
  override      | "\u{202e}"
  isolate       | "\u{2067}"
  isolate_end   | "\u{2069}"
  paragraph_end | "x\u{2029}x"
}

// The part of a line that's in no isolate, which alone decides the order of the line's parts.
fn outside_isolates(line: Str) -> Text {
  var outside = "", depth = 0
  for character in line.chars {
    match character {
      '\u{2066}'..='\u{2068}' => depth += 1
      '\u{2069}' => depth = max(depth - 1, 0)
      '\u{2029}' => depth = 0
      else => if depth == 0 { outside.push_char(character) }
    }
  }

  outside
}

// test/directions.py measures this in a browser, if there is one.
test "nothing in a label can turn its arrow round, or take the arrow in" (
  pieces: [List<Directed>; 3],
) {
  start = each("", "2026-03-09 14:30 ")
  rows = pieces.map(label => "{start}{label.map(piece => piece.text).join("")}x")
  lines = caption_for(["a", "b"], [rows[0], rows[1], rows[2]]).map(line => outside_isolates(line))
  expect lines.count(line => line.contains("→")) == 4
  expect lines.count(line => line.starts_with("shown:")) == 1
  expect lines.all(
    line => line.char_list().all(character => character is ' '..='~' | '→' | '…' | '▲')
  )
}
