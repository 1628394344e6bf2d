import ./helpers { distance_to_wall }
import ./samples { Part, Sample, first_colors, nose_tip, owner }
import ./viewer { Element, only }

// The first column's figure, and then the second's.
fn figures(scene: Element) -> List<Element> {
  found = scene.all("stranger").sorted_by(figure => owner(figure))
  expect found.map(figure => owner(figure)) == [0, 1]
  found
}

// 1 if this is toward the top wall, -1 if toward the bottom one, and 0 in the middle of the floor.
fn way(scene: Element, y: F64) -> Int {
  rise = scene.spot().y - y
  expect rise == 0.0 or distance_to_wall / 2.0 < rise.abs() < distance_to_wall
  if rise > 0.0 { 1 } else if rise < 0.0 { -1 } else { 0 }
}

fn expect_steps(sample: Sample, scene: Element, change: Int) {
  for column, figure in figures(scene) {
    expected = sample.way(column, change)
    expect figure.all("clay").is_empty() == (expected is none)
    expect way(scene, figure.spot().y) == (expected else 0)

    is_waiting = figure.all("path").any(path => path.attribute("d") == Pose.waiting.legs)
    expect is_waiting == (expected == 0)

    trails = scene.children.filter(path => path.attribute("stroke") == first_colors[column])
    trail_ways = trails.map(trail => trail.points().map(point => way(scene, point.y)))
    if expected is some(sign) and sign != 0 {
      expect trail_ways == [[0, sign, sign]]
    } else {
      expect trail_ways.is_empty()
    }
  }
}

fn expect_encounter(scene: Element, kind: Str) {
  [first, second] = figures(scene) else panic("two figures")
  expect scene.attribute("class") == "scene {kind}"

  // The first always heads right and the second left, so they're back to back only after a pass.
  expect first.at(1.0, 0.0).x > first.spot().x and second.at(1.0, 0.0).x < second.spot().x
  ahead = first.spot().x - second.spot().x
  expect if kind == "pass" { ahead > 54.0 } else { ahead < -54.0 }  // A body is this wide.

  if kind != "gap" {
    (a, b) = (nose_tip(first), nose_tip(second))
    expect ((a.x - b.x).abs() <= 2.0 and a.y == b.y) == (kind == "bump")
  }

  stars = scene.children.filter(path => path.fill == "#ffd23f")
  expect stars.size == Int(kind == "bump")
  for star in stars { expect star.spot().y.is_near(nose_tip(first).y, 20.0) }

  for figure in [first, second] {
    outlines = figure.all("path").map(path => "{path.attribute("d")}")
    expect outlines.has("{Pose.striding.legs}") == (kind == "pass")
    expect outlines.has("{Pose.bumping.legs}") == (kind == "bump")
  }
}

fn expect_scenes(sample: Sample) {
  scenes = sample.picture().all("scene")
  expect scenes.size == sample.parts().size
  for at, part in sample.parts() {
    expect_steps(sample, scenes[at], part.shown)
    expect_encounter(scenes[at], sample.kind(part.shown))
    for figure in figures(scenes[at]) {
      if not figure.all("clay").is_empty() { sample.expect_wear(figure, part.end) }
    }
  }
}

test "each scene acts out its change, with the marks of the bumps so far" {
  expect_scenes(each(samples.examples()))
}

test "in any file, each scene acts out its change" (sample: Sample) { expect_scenes(sample) }

test "one who is missing leaves a hole in the floor, and only the other speaks" {
  sample = samples.examples()[0]
  for change, scene in sample.picture().all("scene") {
    if sample.kind(change) != "gap" { continue }
    bubbles = scene.all("rect")
    for column, figure in figures(scene) {
      is_missing = sample.way(column, change) is none
      is_left = figure.spot().x < scene.spot().x
      expect figure.all("ellipse").any(hole => hole.fill == "#2c1e22") == is_missing
      expect bubbles.any(bubble => (bubble.spot().x < scene.spot().x) == is_left) != is_missing
    }
  }
}

test "their faces grow more desperate as a streak goes on, until they pass" {
  scenes = samples.examples()[0].picture().all("scene")[23..34]
  moods = scenes.flat_map(scene => {
    outlines = scene.all("path").map(path => "{path.attribute("d")}")
    Mood.all.filter(mood => outlines.has("{mood.mouth}"))
  })

  expect moods.size == scenes.size
  expect moods.chunks_by(mood => mood).map(run => run[0])
    == [:polite, :worried, :desperate, :delighted]
}
