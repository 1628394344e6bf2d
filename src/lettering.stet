// Text that has to fit. The viewer chooses the font, so widths are generous estimates.
import markup
import unicode

pub const ink = "#3b2a33"

pub data Style { size: Int, color: Text = ink, is_bold: Bool = false, anchor: Anchor = :middle }
pub type Anchor = start | middle | end

pub fn width(text: Str, size: Int) -> Int {
  var hundredths = 0
  for character in text.chars {
    hundredths += match character {
      ' ' | '.' | ',' | '\'' | '!' | ':' | 'i' | 'j' | 'l' | 't' | 'f' | 'r' | 'I' => 34
      'm' | 'w' | 'M' | 'W' | '%' | '@' | '→' | '…' => 96
      'A'..='Z' => 72
      else => 58 * unicode.char_width(character)
    }
  }

  (hundredths * size).ceil_div(100)
}

pub fn Style.smallest_size(self) -> Int { 2 * @size / 3 }

// Text that's too wide is set smaller, and only then cut short.
pub fn line(text: Str, x: Int, y: Int, room: Int, style: Style) -> Html {
  var size = style.size
  while width(text, size) > room and size > style.smallest_size() { size -= 1 }
  weight = if style.is_bold { 700 } else { 400 }
  """
    <text x="{x}" y="{y}" font-size="{size}" font-weight="{weight}" fill="{style.color}"
      text-anchor="{style.anchor.name}">{shortened(text, size, room)}</text>
    """
}

pub fn shortened(text: Str, size: Int, room: Int) -> Text {
  if width(text, size) <= room { return text }
  var kept = ""
  for grapheme in unicode.graphemes(text) {
    if width("{kept}{grapheme}…", size) > room { break }
    kept.add(grapheme)
  }

  "{kept.trim_end()}…"
}

expect shortened("Coffee", 10, 100) == "Coffee"
expect shortened("Coffee and cake", 10, 45) == "Coffee…"

test "shortened text fits" (text: Text) { expect width(shortened(text, 12, 40), 12) <= 40 }
