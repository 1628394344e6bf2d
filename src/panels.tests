import ./helpers
import ./samples { Sample, first_colors, is_blend, names, owner }
import ./viewer { Element, only }

fn words(panel: Element) -> List<Text> {
  panel.children.filter(child => child.tag == "text").map(text => text.text)
}

// The figures that are directly in this panel, which must each stand over its own name.
fn portraits(panel: Element) -> List<Element> {
  found =
    panel.children.filter(child => child.children.any(part => part.attribute("class") == "clay"))
  expect found.map(figure => owner(figure)) == [0, 1]
  for column, figure in found {
    tag = only(panel.children.filter(child => child.text == names[column]))
    expect tag.spot().x == figure.spot().x
  }

  found
}

test "the title introduces the two, still untouched" {
  page = each(samples.examples()).picture()
  for column, figure in portraits(page) {
    expect only(figure.all("clay")).fill == first_colors[column]
    expect figure.all("smear").is_empty() and figure.all("vein").is_empty()
  }

  expect words(page).has("Tea and Rent meet in a corridor")
}

// The line under the title, and then the four name tags.
fn introductions(first: Str, second: Str) -> List<Text> {
  page = helpers.picture_of("{first},{second}\n1,1\n2,2\n")
  texts = page.children + only(page.all("ending")).children
  tags = texts.filter(text => text.tag == "text" and text.fill is "#b31f33" | "#1c4bb5")
  words(page).filter(text => text.ends_with("corridor")) + tags.map(tag => tag.text)
}

type Padding = Int where 0 <= it <= 60

test "the title and the name tags show where two names differ" (before: Padding, after: Padding) {
  (start, end) = ("Temperature " + "x".repeat(before), "y".repeat(after))
  [subtitle, a, b, c, d] =
    introductions("{start}7{end}", "{start}8{end}") else panic("expected a subtitle and four tags")
  (first, some(second)) = subtitle.cut_text(" and ") else panic("expected two names")
  expect [first, a[..], c[..]].all(name => name.contains("7"))
  expect [second, b[..], d[..]].all(name => name.contains("8"))
}

test "long names lose their start only if they begin alike" {
  place = "Temperature at the far end of the corridor"
  expect introductions("{place} north", "{place} south")
    == ["…north and …south meet in a corridor", "…north", "…south", "…north", "…south"]
  expect introductions(place, "Rent").map(text => text.cut(' ').0)
    == ["Temperature", "Temperature", "Rent", "Temperature", "Rent"]
}

test "the title says how a file is bunched, if it is" {
  sample = each(samples.examples())
  size = sample.parts()[0].end
  notes = words(sample.picture()).filter(text => text.contains("bunched"))
  expected = "The {sample.change_count()} changes are bunched in stretches of {size}."
  expect notes.map(text => text.starts_with(expected)) == List.filled(Int(size > 1), true)
}

fn expect_scale(ending: Element, share: F64) {
  always = only(ending.all("text").filter(text => text.text == "always together")).spot().x
  nevers = ending.all("text")
    .filter(text => text.text == "never together")
    .map(text => text.spot().x)
    .sorted_by(x => x)
  bar = only(ending.all("rect").filter(rect => rect.fill == "url(#scale)"))
  expect nevers == [bar.spot().x, bar.spot().x + bar.number("width")]
  expect always == (nevers[0] + nevers[1]) / 2.0
  expect ending.all("stop").map(stop => "{stop.attribute("offset")} {stop.attribute("stop-color")}")
    == ["0 {first_colors[0]}", "1 {first_colors[1]}"]

  balls = ending.children.filter(child => child.children.any(part => part.tag == "circle"))
  expect balls.size == 2
  for column, ball in balls {
    expect is_blend(ball.all("circle")[0].fill, column, share)
    tip = only(ball.all("path")).points()[0]
    expect ((tip.x - nevers[column]) / (always - nevers[column])).is_near(share, 0.01)
  }
}

fn expect_ending(sample: Sample) {
  ending = only(sample.picture().all("ending"))
  end = sample.change_count()
  for figure in portraits(ending) { sample.expect_wear(figure, end) }
  expect_scale(ending, sample.share(end))

  counts = samples.kinds.map(kind => samples.counted(sample.count(kind, 0, end), kind))
  expect words(ending).has(counts.join("  ·  "))
  streak = sample.longest_streak(end)
  expect words(ending).has(
    if streak < 2 {
      "No noses were harmed."
    } else {
      "Their worst run was {streak} bumps in a row."
    }
  )

  has_met = sample.count("gap", 0, end) < end
  expect words(ending).has("They never met.") != has_met
  expect words(ending).has("Not a mark on either of them.")
    == (has_met and sample.share(end) == 0.0)
  expect words(ending).has("The very same shade of purple.") == (sample.share(end) == 1.0)
}

test "the ending's figures, balls and words all show how often they moved together" {
  expect_ending(each(samples.examples()))
}

test "in any file, the ending shows how often they moved together" (sample: Sample) {
  expect_ending(sample)
}

test "the verdict grows graver with the share" {
  verdicts = List.filled_by(101, bumps => "{verdict(Share { bumps, seen: 100 })}")
  expect verdicts.chunks_by(text => text).map(run => run[0].cut(' ').0)
    == ["Not", "A", "They", "That", "Only", "The"]
  expect verdicts[0] != verdicts[1] and verdicts[99] != verdicts[100]
}
