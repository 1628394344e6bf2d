// Text that has to fit. The viewer chooses the font, so widths are generous estimates.
import markup
import unicode
import unicode/wrapping

pub const ink = "#3b2a33"

pub data Style { size: Int, color: Text = ink, is_bold: Bool = false, anchor: Anchor = :middle }
pub type Anchor = start | middle | end

pub fn width(text: Str, size: Int) -> Int { (width_at_100(text) * size).ceil_div(100) }

fn width_at_100(text: Str) -> Int {
  var hundredths = 0
  for character in text.chars {
    hundredths += match character {
      ' ' | '.' | ',' | '\'' | '!' | ':' | 'i' | 'j' | 'l' | 't' | 'f' | 'r' | 'I' => 34
      'm' | 'w' | 'M' | 'W' | '%' | '@' | '→' | '…' => 96
      'A'..='Z' => 72
      else => 58 * unicode.char_width(character)
    }
  }

  hundredths
}

pub fn Style.smallest_size(self) -> Int { 2 * @size / 3 }

// Text that's too wide is set smaller, and only then cut short.
pub fn line(text: Str, x: Int, y: Int, room: Int, style: Style) -> Html {
  var size = style.size
  while width(text, size) > room and size > style.smallest_size() { size -= 1 }
  weight = if style.is_bold { 700 } else { 400 }
  """
    <text x="{x}" y="{y}" font-size="{size}" font-weight="{weight}" fill="{style.color}"
      text-anchor="{style.anchor.name}">{shortened(text, size, room)}</text>
    """
}

pub fn shortened(text: Str, size: Int, room: Int) -> Text {
  if width(text, size) <= room { return text }
  var kept = "", used = width_at_100("…")
  for grapheme in unicode.graphemes(text) {
    used += width_at_100(grapheme)
    if used * size > room * 100 { break }
    kept.add(grapheme)
  }

  "{kept.trim_end()}…"
}

// A speech bubble whose lower edge is centered on (x, y), with a tail that leans toward
// `speaker_x`.
pub fn bubble(words: Str, x: Int, y: Int, speaker_x: Int) -> Html {
  if words.is_empty() { return "" }
  style = Style { size: 14 }
  rows = wrapping.at_spaces(words, 116.0, text => F64(width(text, style.size)))
  half = (rows.map(row => width(row, style.size)).max() else 0) / 2 + 6
  height = 16 * rows.size + 11
  var lines = List<Html>()
  for at, row in rows {
    lines.push(line(row, x, y - height + 18 + 16 * at, 2 * half, style))
  }

  tail = "M{x - 5} {y - 1}L{x + (speaker_x - x) / 3} {y + 10}L{x + 5} {y - 1}"
  """
    <g fill="#fffefa" stroke="#b79c7e" stroke-width="1.2">
    <rect x="{x - half}" y="{y - height}" width="{2 * half}" height="{height}" rx="12"/>
    <path d="{tail}"/></g>{lines}
    """
}

expect shortened("Coffee", 10, 100) == "Coffee"
expect shortened("Coffee and cake", 10, 45) == "Coffee…"

test "shortened text fits" (text: Text) { expect width(shortened(text, 12, 40), 12) <= 40 }

test "a long run of invisible characters doesn't take long" {
  expect shortened("\u{200b}".repeat(200_000) + "Coffee and cake", 10, 45).ends_with("Coffee…")
}

test "text that doesn't fit is set smaller before it's cut short" {
  style = Style { size: 15 }
  expect line("Coffee", 0, 0, 50, style).xml().contains(`font-size="15"`)
  smaller = line("Coffee", 0, 0, 40, style).xml()
  expect smaller.contains(`font-size="12"`) and smaller.contains(">Coffee<")
  shorter = line("Coffee", 0, 0, 30, style).xml()
  expect shorter.contains(`font-size="10"`) and shorter.contains(">Coff…<")
}
