// Files to draw in tests, and what the spec and the notes say that their pictures have to show.
// It's all worked out from the rows, with none of the program's own rules.
import ./helpers
import ./viewer { Element, Spot, only }

pub const names: List<Text> = ["Tea", "Rent"]
pub const first_colors: List<Text> = ["#f04a56", "#3a74f0"]
pub const kinds: List<Text> = ["bump", "pass", "sidestep", "standoff", "gap"]

pub type Reading = Int where 0 <= it <= 2
pub type SceneLimit = Int where 1 <= it <= 60
pub data Sample { rows: List<[Reading?; 2]>, max_scenes: SceneLimit } where rows.size >= 2

// Each row is two digits, with _ for a missing value.
fn sample(rows: Str, max_scenes: SceneLimit = 60) -> Sample {
  Sample { rows: rows.words().map(row => [reading(row[0]), reading(row[1])]), max_scenes }
}

fn reading(digit: u8) -> Reading? { Reading.of(try digit.to_digit(10)) }

// Every way that two steps can meet, with streaks of one and two, and then a streak of ten.
const tour = "11 22 21 10 01 00 10 01 01 12 01 10 20 11 _2 20 _0 1_ 11 0_ 1_ _1 _0 "
  + "11 00 11 00 11 00 11 00 11 00 11 02 12 02 01 02 "

pub fn examples() -> List<Sample> {
  [
    sample(tour),
    sample(tour, 17),
    sample(tour, 5),
    sample(tour.repeat(3), 3),  // The longest stretches here have beads,
    sample(tour.repeat(3), 2),  // and these have bars.
    sample("00 11 22 11 00 11"),
    sample("02 11 20"),
    sample("0_ _1"),
  ]
}

pub fn Sample.text(self) -> Text {
  var text = "{names[0]},{names[1]},Day\n"
  for at, row in @rows { text.add("{cell(row[0], "")},{cell(row[1], "")},d{at}\n") }
  text
}

pub fn Sample.picture(self) -> Element { helpers.picture_of(@text(), @max_scenes) }

pub fn cell(value: Reading?, if_missing: Str) -> Text {
  if value is some(number) { "{number}" } else { if_missing }
}

pub fn Sample.change_count(self) -> Int { @rows.size - 1 }

// 1 for a rise, -1 for a fall, 0 for standing still and none for a gap.
pub fn Sample.way(self, column: Int, change: Int) -> Int? {
  ((try @rows[change + 1][column]) - (try @rows[change][column])).sign()
}

pub fn Sample.kind(self, change: Int) -> Str {
  (some(a), some(b)) = (@way(0, change), @way(1, change)) else return "gap"
  if a * b > 0 {
    "bump"
  } else if a * b < 0 {
    "pass"
  } else if a != b {
    "sidestep"
  } else {
    "standoff"
  }
}

pub fn Sample.count(self, kind: Str, start: Int, end: Int) -> Int {
  List.filled_by(end - start, at => start + at).count(change => @kind(change) == kind)
}

// The changes that a scene stands for, and the one that it acts out.
pub data Part { start: Int, end: Int, shown: Int }

pub fn Sample.parts(self) -> List<Part> {
  var size = 1, parts = List<Part>()
  while size * @max_scenes < @change_count() { size += 1 }
  for start in 0..@change_count() by size {
    end = min(start + size, @change_count())
    is_mostly_gaps = 2 * @count("gap", start, end) > end - start
    shown = List
        .filled_by(end - start, at => start + at)
        .filter(change => (@kind(change) == "gap") == is_mostly_gaps)
        .max_by(change => (@count(@kind(change), start, end), change))
      else panic("a part has a change")
    parts.push(Part { start, end, shown })
  }

  parts
}

test "the tour has every pair of steps" {
  walk = sample(tour)
  ways = List.filled_by(walk.change_count(), at => (walk.way(0, at), walk.way(1, at)))
  expect Set.of(ways).size == 16
}

// The most bumps in a row among the first `end` changes.
pub fn Sample.longest_streak(self, end: Int) -> Int {
  pattern = List.filled_by(end, change => if @kind(change) == "bump" { "b" } else { " " }).join("")
  pattern.words().map(streak => streak.size).max() else 0
}

// The bumps among the first `end` changes, out of all the file's changes that have no gap.
pub fn Sample.share(self, end: Int) -> F64 {
  seen = @change_count() - @count("gap", 0, @change_count())
  if seen == 0 { 0.0 } else { F64(@count("bump", 0, end)) / F64(seen) }
}

// Whether `color` is this column's own, taken `share` of the way to the purple in the middle.
pub fn is_blend(color: Str, column: Int, share: F64) -> Bool {
  [1, 3, 5].all(at => {
    own = channel(first_colors[column], at)
    other = channel(first_colors[1 - column], at)
    channel(color, at).is_near(own + share * (other - own) / 2.0, 0.501)
  })
}

fn channel(color: Str, at: Int) -> F64 {
  F64(color[at..at + 2].parse_digits(16) else panic("expected a color"))
}

// Whose figure this is. A hat is the last shape to keep one of the first colors.
pub fn owner(figure: Element) -> Int {
  hat = figure.all("path").last_where(path => first_colors.has(path.fill)) else panic("no hat")
  first_colors.find(hat.fill) else panic("a hat has a first color")
}

// The place where a figure's nose ends, which is the middle of the second curve in its path.
pub fn nose_tip(figure: Element) -> Spot {
  nose = figure.all("path").first_where(path => path.attribute("d").starts_with("M21-93"))
    else panic("no nose")
  [_, _, from, top, bottom, to, ..] = nose.points() else panic("a nose has more points")
  Spot { x: (from.x + 3.0 * (top.x + bottom.x) + to.x) / 8.0, y: (from.y + to.y) / 2.0 }
}

// Checks all that a figure wears against the first `end` changes.
pub fn Sample.expect_wear(self, figure: Element, end: Int) {
  column = owner(figure)
  clay = only(figure.all("clay"))
  expect is_blend(clay.fill, column, @share(end))
  flesh = clay.children.filter(part => part.attribute("href") is "#body" | "#head")
  expect flesh.map(part => part.fill) == [clay.fill, clay.fill, "url(#shade)", "url(#shade)"]
  limbs = figure.all("path").filter(path => path.attribute("stroke-width") is "15" | "11" | "7")
  expect limbs.count(limb => limb.attribute("stroke") == clay.fill) == 6

  bumps = @count("bump", 0, end)
  other_color = first_colors[1 - column]
  expect figure.all("smear").map(smear => smear.fill) == List.filled(min(bumps, 5), other_color)
  expect figure.all("smear").all(smear => viewer.numbers(smear.attribute("opacity"))[0] >= 25.0)
  expect clay.all("ellipse").map(tip => tip.fill) == List.filled(min(bumps, 1), other_color)

  veins = figure.all("vein")
  expect veins.is_empty() == (@longest_streak(end) < 3)
  for at, vein in veins {
    expect vein.fill == first_colors[if at % 2 == 0 { 1 - column } else { column }]
  }

  is_flattened = not clay.children.any(path => path.attribute("d").contains("38.0 -95.0C50.0"))
  expect is_flattened == (@longest_streak(end) >= 2)
}

// As in "2 passes".
pub fn counted(count: Int, kind: Str) -> Text {
  count.with_noun(kind, if kind == "pass" { "passes" } else { "{kind}s" })
}
