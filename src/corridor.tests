import ./samples
import ./viewer { Element, only }

fn signs(page: Element, words: Str) -> List<Element> {
  page.all("text").filter(text => text.text == words)
}

test "each row has \"rises\" on the wall above its floor, and \"falls\" on the wall below" {
  page = each(samples.examples()).picture()
  var floors = page.all("scene").map(scene => scene.spot().y)
  floors.dedup()
  rises = signs(page, "▲ rises")
  falls = signs(page, "▼ falls")
  expect rises.size == floors.size and falls.size == floors.size
  for row, floor in floors {
    expect F64(half_floor) < floor - rises[row].spot().y < F64(half_floor + back_wall_height)
    expect F64(half_floor) < falls[row].spot().y - floor < F64(half_floor + 80)
  }
}

test "there's a wall behind each sign" {
  page = samples.examples()[0].picture()
  floor = page.all("scene")[0].spot().y
  (words, paint) = each(("▲ rises", "url(#wallpaper)"), ("▼ falls", "#cfe5d8"))
  height = signs(page, words)[0].spot().y - floor
  layers = only(page.all("g").filter(group => group.attribute("stroke") == paint)).children
  expect layers.any(layer => (layer.number("y") - height).abs() < F64(half_floor))
}

test "the legend names the same walls" {
  page = samples.examples()[0].picture()
  expect page.all("text").any(text => {
    text.text.contains("top wall when its number rises, and to the bottom wall when it falls")
  })
}

test "the scenes follow the floor in order, the way that its arrows point" {
  page = each(samples.examples()).picture()
  scenes = page.all("scene").map(scene => scene.spot())
  route = only(page.all("path").filter(path => path.attribute("id") == "route"))
  hall = only(page.children.filter(child => not child.all("scene").is_empty()))
  arrows = hall.children.filter(child => child.tag == "path")
  expect arrows.size == scenes.size

  // Each straight run of the route is an H, after a command that ends with its start.
  commands = route.attribute("d").split('H').list()
  runs = List.filled_by(commands.size - 1, at => {
    [.., from, y] = viewer.numbers(commands[at]) else panic("a run has a start")
    (hall.at(from, y), hall.at(viewer.numbers(commands[at + 1])[0], y))
  })

  var previous = (0, 0.0)
  for at, scene in scenes {
    row = runs.find_where(((start, _)) => start.y == scene.y) else panic("a scene is off the floor")
    (start, end) = runs[row]
    along = (scene.x - start.x) / (end.x - start.x)
    expect 0.0 < along < 1.0 and previous < (row, along)
    previous = (row, along)

    // An arrow's second point is its tip, relative to its first.
    expect viewer.numbers(arrows[at].attribute("d"))[2] * (end.x - start.x) > 0.0
  }
}

test "all the words are on the page, and the ending is below the corridor" {
  page = each(samples.examples()).picture()
  [_, _, width, height] = viewer.numbers(page.attribute("viewBox")) else panic("no view box")
  expect page.all("text").all(text => 0.0 < text.spot().x < width and 0.0 < text.spot().y < height)
  top = only(page.all("ending")).spot().y
  expect page.all("scene").all(scene => scene.all("text").all(text => text.spot().y < top))
}
