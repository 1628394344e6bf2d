// Puts the whole page together.
import markup
import ./captions
import ./corridor { Corridor, page_width }
import ./figure
import ./labels { Labels }
import ./panels
import ./staging { Actor }
import ./story { Story }

pub fn draw(tale: Story, labels: Labels) -> Text {
  (first, second) = figure.pair(tale.first.name, tale.second.name)
  layout = captions.choose_layout(tale, labels)
  hall = Corridor {
    scene_count: tale.scenes.size,
    front_wall_height: captions.height(tale, layout),
  }

  var scenes = List<Html>()
  for position, scene in tale.scenes {
    at = hall.place(position)
    left = Actor { stranger: first, step: tale.first.steps[scene.change], facing: 1 }
    right = Actor { stranger: second, step: tale.second.steps[scene.change], facing: -1 }
    scenes.push("""
      <g class="scene {scene.encounter.name}" transform="translate({at.x} {at.y})">
      {staging.draw(scene, position, left, right)}
      {captions.draw(tale, scene, labels, layout, first, second)}</g>

      """)
  }

  ending_y = panels.title_height(tale) + hall.height()
  height = ending_y + panels.ending_height
  page: Html = """
    <svg xmlns="http://www.w3.org/2000/svg" viewBox="0 0 {page_width} {height}" role="img"
      font-family="'Trebuchet MS', 'Liberation Sans', Arial, sans-serif"
      stroke-linecap="round" stroke-linejoin="round">
    <title>Sorry, After You</title><desc>{tale.summary()}</desc>
    <defs>{figure.definitions}</defs>
    <rect width="{page_width}" height="{height}" fill="#fdf8ee"/>
    {panels.title(tale, first, second)}
    <g transform="translate(0 {panels.title_height(tale)})">{hall.draw()}
    {scenes}</g>
    <g class="ending" transform="translate(0 {ending_y})">{panels.ending(tale, first, second)}</g>
    </svg>

    """
  page.xml()
}
