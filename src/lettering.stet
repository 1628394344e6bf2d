// Text that has to fit. The viewer chooses the font, so widths are generous estimates.
import markup
import unicode
import unicode/wrapping

pub const ink = "#3b2a33"
const isolate_start = "\u{2068}"
const isolate_end = "\u{2069}"

pub data Style { size: Int, color: Text = ink, is_bold: Bool = false, anchor: Anchor = :middle }
pub type Anchor = start | middle | end

// A text, and the words that come before it in the same room, such as "shown: ".
pub data Phrase { lead: Text = "", text: Text }

pub fn width(text: Str, size: Int) -> Int { (width_at_100(text) * size).ceil_div(100) }

fn width_at_100(text: Str) -> Int {
  var hundredths = 0
  for character in text.chars {
    hundredths += match character {
      ' ' | '.' | ',' | '\'' | '!' | ':' | 'i' | 'j' | 'l' | 't' | 'f' | 'r' | 'I' => 34
      'm' | 'w' | 'M' | 'W' | '%' | '@' | '→' | '…' => 96
      'A'..='Z' => 72
      else => 58 * unicode.char_width(character)
    }
  }

  hundredths
}

pub fn Style.smallest_size(self) -> Int { 2 * @size / 3 }

// Text that's too wide is set smaller, and only then cut short.
pub fn line(text: Str, x: Int, y: Int, room: Int, style: Style) -> Html {
  var size = style.size
  while width(text, size) > room and size > style.smallest_size() { size -= 1 }
  weight = if style.is_bold { 700 } else { 400 }
  """
    <text x="{x}" y="{y}" font-size="{size}" font-weight="{weight}" fill="{style.color}"
      text-anchor="{style.anchor.name}">{shortened(text, size, room)}</text>
    """
}

pub fn shortened(text: Str, size: Int, room: Int) -> Text {
  shortened_after("", text, size, room).text
}

// The lead takes up some of the room, but only the text is cut.
fn shortened_after(lead: Str, text: Str, size: Int, room: Int) -> Phrase {
  var used = width_at_100(lead)
  if (used + width_at_100(text)) * size <= room * 100 { return Phrase { lead, text } }

  var kept = ""
  used += width_at_100("…")
  for grapheme in unicode.graphemes(text) {
    used += width_at_100(grapheme)
    if used * size > room * 100 { break }
    kept.add(grapheme)
  }

  // No space is left before the mark, not even the lead's.
  trimmed = kept.trim_end()
  Phrase { lead: if trimmed.is_empty() { lead.trim_end() } else { lead }, text: "{trimmed}…" }
}

// Shortens two texts that are read together. If they'd then read the same, they lose their start
// instead, so that the first place where they differ shows.
pub fn told_apart(first: Str, second: Str, size: Int, room: Int) -> (Text, Text) {
  (one, other) = told_apart_after("", first, second, size, room)
  (one.text, other.text)
}

// The same, with a lead before the first text.
pub fn told_apart_after(
  lead: Str,
  first: Str,
  second: Str,
  size: Int,
  room: Int,
) -> (Phrase, Phrase) {
  plain = (shortened_after(lead, first, size, room), shortened_after("", second, size, room))
  if first == second { return plain }
  common = common_start(first, second)
  (first_rest, second_rest) = (first[common.size..], second[common.size..])
  is_clear = cut_if_rest_shows(lead, common, first_rest, size, room) is not none
    or cut_if_rest_shows("", common, second_rest, size, room) is not none
  if is_clear and plain.0.lead + plain.0.text != plain.1.text { return plain }

  // They keep the word that they differ in if there's room, or else a few letters of it.
  word = common[(common.find_last(' ') else -1) + 1..]
  for kept in [word, unicode.graphemes(word).list().last_items(3).join("")] {
    if cut_if_rest_shows(lead, "…{kept}", first_rest, size, room) is some(one)
        and cut_if_rest_shows("", "…{kept}", second_rest, size, room) is some(other) {
      return (one, other)
    }
  }

  mark = if common.is_empty() { "" } else { "…" }
  (
    cut_so_rest_shows(lead, mark, first_rest, size, room),
    cut_so_rest_shows("", mark, second_rest, size, room),
  )
}

// It never ends between a letter and its accent, or inside a joined emoji.
fn common_start(first: Str, second: Str) -> Text {
  var common = "", others = unicode.graphemes(second)
  for grapheme in unicode.graphemes(first) {
    if others.next() != grapheme { break }
    common.add(grapheme)
  }

  common
}

// `start` and `rest`, joined and shortened, unless the cut comes before any of `rest`.
fn cut_if_rest_shows(lead: Str, start: Str, rest: Str, size: Int, room: Int) -> Phrase? {
  cut = shortened_after(lead, start + rest, size, room)
  if cut.text == start + rest or cut.text.trim_suffix("…").size > start.size { cut } else { none }
}

// This keeps the first character of `rest` even if it's too wide, and `line` then sets it smaller.
fn cut_so_rest_shows(lead: Str, start: Str, rest: Str, size: Int, room: Int) -> Phrase {
  character = unicode.graphemes(rest).first() else ""
  shortened_after(lead, start + rest, size, max(room, width("{lead}{start}{character}…", size)))
}

// The lead stays outside, so that it doesn't set the text's direction.
pub fn Phrase.isolated(self) -> Text { @lead + isolated(@text) }

// Makes text read in its own direction, and stay in its place in a longer line. A viewer would
// otherwise put two right-to-left texts in the opposite order. Shorten it first.
fn isolated(text: Str) -> Text {
  if not text.char_list().any(character => can_reorder(character)) { return text }

  // The text's own isolates are paired up, so that none closes this one or is closed in its place.
  var inside = "", unclosed = 0
  for character in text.chars {
    match character {
      '\u{2066}'..='\u{2068}' => unclosed += 1
      '\u{2069}' if unclosed > 0 => unclosed -= 1
      '\u{2069}' => inside.add(isolate_start)
      else => {}
    }

    // The end of a paragraph would close it too. SVG already takes CR and LF for spaces.
    inside.push_char(if character is '\u{85}' | '\u{2029}' { ' ' } else { character })
  }

  "{isolate_start}{inside}{isolate_end.repeat(unclosed + 1)}"
}

table can_reorder(character: Char) -> Bool {
  // Unicode keeps these blocks for scripts that run from right to left.
  '\u{590}'..='\u{8ff}' or '\u{fb1d}'..='\u{fdff}' or '\u{fe70}'..='\u{fefe}' => true
  '\u{10800}'..='\u{10fff}' or '\u{1e800}'..='\u{1efff}' => true
  // The right-to-left mark, embeddings, overrides and isolates.
  '\u{200f}' or '\u{202a}'..='\u{202e}' or '\u{2066}'..='\u{2069}' => true
  else => false
}

// A speech bubble whose lower edge is centered on (x, y), with a tail that leans toward
// `speaker_x`.
pub fn bubble(words: Str, x: Int, y: Int, speaker_x: Int) -> Html {
  if words.is_empty() { return "" }
  style = Style { size: 14 }
  rows = wrapping.at_spaces(words, 116.0, text => F64(width(text, style.size)))
  half = (rows.map(row => width(row, style.size)).max() else 0) / 2 + 6
  height = 16 * rows.size + 11
  var lines = List<Html>()
  for at, row in rows {
    lines.push(line(row, x, y - height + 18 + 16 * at, 2 * half, style))
  }

  tail = "M{x - 5} {y - 1}L{x + (speaker_x - x) / 3} {y + 10}L{x + 5} {y - 1}"
  """
    <g fill="#fffefa" stroke="#b79c7e" stroke-width="1.2">
    <rect x="{x - half}" y="{y - height}" width="{2 * half}" height="{height}" rx="12"/>
    <path d="{tail}"/></g>{lines}
    """
}

expect shortened("Coffee", 10, 100) == "Coffee"
expect shortened("Coffee and cake", 10, 45) == "Coffee…"

test told_apart {
  "Temperature north", "Temperature northeast", 12, 78               => ("…north", "…northeast")
  "Temperature", "Temperature 2", 12, 70                             => ("…ure", "…ure 2")
  "Temperature_sensor_north", "Temperature_sensor_south", 12, 78     => ("…or_north", "…or_south")
  "Temperature east wall, upstairs", "Temperature west wall", 12, 78 => ("…east wal…", "…west wall")
  "Temperature sensor", "Temperature sensor", 12, 78                 => ("Temperatu…", "Temperatu…")
  "Temperatu…", "Temperature sensor", 12, 78                         => ("…atu…", "…ature sen…")
}

test "a lead leaves the first text less room, and stays apart from it" {
  expect told_apart_after("at ", "Week number 9", "Week number 10", 10, 75)
    == (Phrase { lead: "at ", text: "…9" }, Phrase { text: "…10" })
}

test "a lead loses its space if none of the text fits after it" {
  expect shortened_after("at ", "Week", 10, 30) == Phrase { lead: "at", text: "…" }
  expect shortened_after("at ", "\u{200b}Week", 10, 30) == Phrase { lead: "at ", text: "\u{200b}…" }
}

test "shortened text fits" (text: Text) { expect width(shortened(text, 12, 40), 12) <= 40 }

test "a long run of invisible characters doesn't take long" {
  expect shortened("\u{200b}".repeat(200_000) + "Coffee and cake", 10, 45).ends_with("Coffee…")
}

test "text that doesn't fit is set smaller before it's cut short" {
  style = Style { size: 15 }
  expect line("Coffee", 0, 0, 50, style).xml().contains(`font-size="15"`)
  smaller = line("Coffee", 0, 0, 40, style).xml()
  expect smaller.contains(`font-size="12"`) and smaller.contains(">Coffee<")
  shorter = line("Coffee", 0, 0, 30, style).xml()
  expect shorter.contains(`font-size="10"`) and shorter.contains(">Coff…<")
}
