// Reads a picture back as a viewer would, so that tests can ask where on the page a shape ends up
// and what color it is there.

pub data Spot { x: F64, y: F64 }

// Where an element's origin is on the page, and where one unit along each of its axes leads.
data Frame { origin: Spot, right: Spot, down: Spot }

pub type Element {
  pub tag: Text,
  pub text: Text,
  pub fill: Text,  // Its own, or else the one that it inherits.
  pub children: List<Element>,
  attributes: Text,
  frame: Frame,
}

pub fn open(svg: Str) -> Element {
  frame = Frame {
    origin: Spot { x: 0.0, y: 0.0 },
    right: Spot { x: 1.0, y: 0.0 },
    down: Spot { x: 0.0, y: 1.0 },
  }

  var parents: List<Element> = [
    Element { tag: "", text: "", fill: "", children: [], attributes: "", frame },
  ]
  for piece in svg.split('<').list()[1..] {
    (inside, text) = piece.cut('>')
    if not inside.starts_with("/") {
      parents.push(parents[parents.size - 1].child(inside, text else ""))
    }

    if inside.starts_with("/") or inside.ends_with("/") {
      finished = parents.pop() else panic("a tag is closed twice")
      parents[parents.size - 1].children.push(finished)
    }
  }

  if parents.size != 1 { panic("a tag is left open") }
  parents[0].children.remove(0)
}

fn Element.child(self, inside: Str, text: Str) -> Element {
  (tag, attributes) = inside.cut(' ')
  var child = Element {
    tag,
    text,
    fill: @fill,
    children: [],
    attributes: " {attributes else ""}".replace("'", `"`),
    frame: @frame,
  }

  if child.attribute("fill") != "" { child.fill = "{child.attribute("fill")}" }
  child.frame = @frame.transformed(child.attribute("transform"))
  child
}

fn Frame.transformed(self, transforms: Str) -> Frame {
  var frame = self
  for transform in transforms.split(')') {
    (name, some(arguments)) = transform.trim().cut('(') else continue
    frame = match (name, numbers(arguments)[..]) {
      ("translate", [x, y]) => Frame { ..frame, origin: frame.at(x, y) }
      ("scale", [both]) => frame.with_axes(both, 0.0, 0.0, both)
      ("scale", [x, y]) => frame.with_axes(x, 0.0, 0.0, y)
      ("rotate", [degrees]) => frame.rotated(degrees)
      ("rotate", [degrees, x, y]) => {
        turned = Frame { ..frame, origin: frame.at(x, y) }.rotated(degrees)
        Frame { ..turned, origin: turned.at(-x, -y) }
      }
      else => panic("an unknown transform")
    }
  }

  frame
}

fn Frame.at(self, x: F64, y: F64) -> Spot {
  Spot { x: @origin.x + x * @right.x + y * @down.x, y: @origin.y + x * @right.y + y * @down.y }
}

fn Frame.rotated(self, degrees: F64) -> Frame {
  angle = degrees.to_radians()
  @with_axes(angle.cos(), angle.sin(), -angle.sin(), angle.cos())
}

fn Frame.with_axes(self, right_x: F64, right_y: F64, down_x: F64, down_y: F64) -> Frame {
  axes = Frame { ..self, origin: Spot { x: 0.0, y: 0.0 } }
  Frame { ..self, right: axes.at(right_x, right_y), down: axes.at(down_x, down_y) }
}

// The numbers in a path or a transform.
pub fn numbers(text: Str) -> List<F64> {
  var spaced = ""
  for character in text.chars {
    if character is not '0'..='9' | '.' { spaced.push(' ') }
    if character is '0'..='9' | '.' | '-' { spaced.push_char(character) }
  }

  spaced.words().map(word => word.to_float() else panic("expected a number"))
}

// This is empty if the element has no such attribute.
pub fn Element.attribute(self, name: Str) -> Str {
  (@attributes.cut_text(" {name}=\"").1 else "").cut('"').0
}

pub fn Element.number(self, name: Str) -> F64 {
  @attribute(name).to_float() else panic("expected a number for {name}")
}

// Where a point in this element's own coordinates is on the page.
pub fn Element.at(self, x: F64, y: F64) -> Spot { @frame.at(x, y) }

// A circle's center, the anchor of a text, the corner of a rectangle, or else the origin.
pub fn Element.spot(self) -> Spot {
  match @tag[..] {
    "circle" => @at(@number("cx"), @number("cy"))
    "text" | "rect" => @at(@number("x"), @number("y"))
    else => @frame.origin
  }
}

// The points of a path that has only absolute pairs of coordinates.
pub fn Element.points(self) -> List<Spot> {
  all = numbers(@attribute("d"))
  List.filled_by(all.size / 2, at => @at(all[2 * at], all[2 * at + 1]))
}

// The elements inside this one that have this tag or class, in the order that they're painted.
pub fn Element.all(self, name: Str) -> List<Element> {
  var found = List<Element>()
  for child in @children {
    if child.tag == name or child.attribute("class").words().has(name) { found.push(child) }
    found.append(child.all(name))
  }

  found
}

pub fn only(elements: [Element]) -> Element {
  [element] = elements else panic("expected one element, but found {elements.size}")
  element
}

test "transforms and fills are inherited" {
  page = open(
    `<svg fill="red"><g transform="translate(10 20) scale(-2 2)"><circle class="a b" cx='1' cy='2' transform="rotate(90 1 0)"/></g></svg>`
  )
  circle = only(page.all("b"))
  expect circle.fill == "red"
    and circle.spot().x.is_near(12.0, 0.001)
    and circle.spot().y.is_near(20.0, 0.001)
}
