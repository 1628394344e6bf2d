// What the tests of several modules share: the way from a file's text to its story and its picture,
// and to the captions in that.
import ./casting { Pair }
import ./labels { Labels }
import ./picture
import ./sheet
import ./story { Story }
import ./viewer { Element }

// A scene's origin is in the middle of the floor, and each wall starts this far from it.
pub const distance_to_wall = 88.0

pub table Separator | text: Str {
  comma             | ","
  semicolon         | ";"
  tab               | "\t"
  bar               | "|"
}

// The story of the first two columns, whatever they hold. With `wanted`, the pair is chosen
// instead, as the command chooses it.
pub fn tell(text: Str, max_scenes: Int = 60, wanted: [Text]? = none) -> (Story, Labels) {
  data = sheet.parse(text)
  pair = match wanted {
    some(names) => casting.choose(casting.candidates_by_row(data.columns), names)
    none => Pair { first: 0, second: 1 }
  }

  first = data.columns[pair.first].series_by_row()
  second = data.columns[pair.second].series_by_row()
  (story.tell(first, second, max_scenes, none), labels.choose(data, none))
}

pub fn story_of(text: Str, max_scenes: Int = 60) -> Story { tell(text, max_scenes).0 }

pub fn svg_of(text: Str, max_scenes: Int = 60, wanted: [Text]? = none) -> Text {
  (tale, names) = tell(text, max_scenes, wanted)
  picture.draw(tale, names)
}

pub fn picture_of(text: Str, max_scenes: Int = 60) -> Element {
  viewer.open(svg_of(text, max_scenes))
}

// The words on the front wall.
pub fn caption(scene: Element) -> List<Element> {
  scene.all("text").filter(text => text.spot().y > scene.spot().y + distance_to_wall)
}

// Each scene's caption, with a bar between its parts.
pub fn captions_in(page: Element) -> List<Text> {
  page.all("scene").map(scene => caption(scene).map(text => text.text).join("|"))
}
