// The facts under each scene, on the front wall. The origin is the middle of the scene's floor.
import markup
import ./corridor
import ./figure { Stranger }
import ./labels { Labels }
import ./lettering { Phrase, Style }
import ./moves { Encounter, Step, Tally }
import ./number
import ./series { Series }
import ./story { Scene, Story }
import ./stretches { Stretch }

const heading_y = 116
const room = 240
const name_room = 78
const strip_y = heading_y + 9
const strip_height = 24
const heading_style = Style { size: 15, is_bold: true }
const shown_style = Style { size: 13 }
const shown_lead = "shown: "

// Stacked labels are cut short before they're set smaller than this.
const legible_size = 12

// A strip has room to show each step of a stretch that's this long.
const most_beads = 40

table paint(kind: Encounter) -> Str {
  :bump     => "#b995cc"
  :pass     => "#ffd970"
  :sidestep => "#8fc7b0"
  :standoff => "#aeb4b8"
  :gap      => "#ffffff"
}

table symbol(step: Step) -> Str {
  :rise  => "▲"
  :fall  => "▼"
  :still => "="
  :gap   => "?"
}

// Whether the labels on either side of an arrow share a line, or each have their own.
pub table Layout | extra_height: Int {
  side_by_side   | 0
  stacked        | 17
}

// Two timestamps would be tiny side by side. All the captions are on one wall, so they all follow.
pub fn choose_layout(tale: Story, labels: Labels) -> Layout {
  is_cramped = tale.scenes.any(scene => {
    is_cramped_time(labels, scene.stretch.start, scene.stretch.end, heading_style)
      or (tale.is_bunched()
        and is_cramped_time(labels, scene.change, scene.change + 1, shown_style, shown_lead))
  })

  if is_cramped { :stacked } else { :side_by_side }
}

fn is_cramped_time(labels: Labels, from: Int, to: Int, style: Style, lead: Str = "") -> Bool {
  text = "{lead}{labels.at(from)} → {labels.at(to)}"
  has_time_of_day(text) and lettering.width(text, style.size) > room
}

// As in 9:30, or 20260309T0930.
fn has_time_of_day(text: [u8]) -> Bool {
  for at in 0..text.size {
    if text[at..] is ['0'..='9', ':' | 'T', '0'..='9', '0'..='9', ..] { return true }
  }

  false
}

pub fn height(tale: Story, layout: Layout) -> Int {
  if tale.is_bunched() { 168 + 2 * layout.extra_height } else { 80 + layout.extra_height }
}

pub fn draw(
  tale: Story,
  scene: Scene,
  labels: Labels,
  layout: Layout,
  first: Stranger,
  second: Stranger,
) -> Html {
  heading =
    label_span(labels, layout, scene.stretch.start, scene.stretch.end, heading_y, heading_style)
  names = lettering.told_apart(first.name, second.name, 12, name_room)
  y = heading_y + if tale.is_bunched() { 109 } else { 21 }
  readings = layout.below_labels("""
    {reading(first, names.0, tale.first, scene.change, y)}{reading(second, names.1, tale.second, scene.change, y + 19)}
    """)
  if not tale.is_bunched() { return "{heading}{readings}" }

  strip: Html = if tale.scenes[0].stretch.size() > most_beads {
    bar(scene.tally)
  } else {
    """
      {encounter_strip(tale, scene.stretch)}{beads(first, tale.first, scene.stretch, 1)}
      {beads(second, tale.second, scene.stretch, 2)}
      """
  }

  shown =
    label_span(labels, layout, scene.change, scene.change + 1, y - 18, shown_style, shown_lead)
  "{heading}{layout.below_labels("{strip}{key(scene.tally)}{shown}{readings}")}"
}

// Moves what follows a pair of labels down, if they take a second line.
fn Layout.below_labels(self, rest: Html) -> Html {
  match self {
    :side_by_side => rest
    :stacked => "<g transform='translate(0 {@extra_height})'>{rest}</g>"
  }
}

// Where the strip has got to after `done` of its `total` parts.
fn strip_x(done: Int, total: Int) -> F64 { F64(room) * (F64(done) / F64(total) - 0.5) }

fn strip_part(kind: Encounter, from: Int, to: Int, total: Int) -> Html {
  x = strip_x(from, total)
  """
    <rect class="part {kind.name}" x="{x.to_fixed(2)}" y="{strip_y}" width="{(strip_x(to, total) - x).to_fixed(2)}"
      height="{strip_height}" fill="{paint(kind)}" stroke="#cfe5d8" stroke-width=".6"/>
    """
}

// Each kind of encounter, in proportion.
fn bar(tally: Tally) -> Html {
  var parts = List<Html>(), done = 0
  for kind in Encounter.all {
    count = tally.count(kind)
    if count > 0 {
      parts.push(strip_part(kind, done, done + count, tally.seen() + tally.gaps))
    }

    done += count
  }

  "{parts}"
}

// Each encounter, in order.
fn encounter_strip(tale: Story, stretch: Stretch) -> List<Html> {
  List.filled_by(stretch.size(), at => {
    change = stretch.start + at
    kind = moves.encounter(tale.first.steps[change], tale.second.steps[change])
    strip_part(kind, at, at + 1, stretch.size())
  })
}

// The strip is a corridor in miniature, with a bead for each step, `thirds` of the way across its
// change's part.
fn beads(stranger: Stranger, series: Series, stretch: Stretch, thirds: Int) -> List<Html> {
  var drawn = List<Html>()
  radius = if stretch.size() <= 12 { 3.2 } else if stretch.size() <= 24 { 2.2 } else { 1.5 }
  for at, step in series.steps[stretch.start..stretch.end] {
    if step == :gap { continue }
    x = strip_x(3 * at + thirds, 3 * stretch.size()).to_fixed(1)
    y = strip_y + strip_height / 2 + 7 * corridor.lane(step).sign()
    drawn.push("<circle class='bead' cx='{x}' cy='{y}' r='{radius}' fill='{stranger.ink}'/>")
  }

  drawn
}

// The counts, with the strip's colors. Bumps and passes have the first line, and the rest share
// one.
fn key(tally: Tally) -> Html {
  y = strip_y + strip_height + 17
  rest = [Encounter.sidestep, :standoff, :gap].filter(kind => tally.count(kind) > 0)
  "{key_line(tally, [:bump, :pass], y, 14)}{key_line(tally, rest, y + 17, 12)}"
}

fn key_line(tally: Tally, kinds: [Encounter], y: Int, size: Int) -> List<Html> {
  words = kinds.map(kind => story.tallied(tally, kind))
  widths = words.map(text => lettering.width(text, size) + 18)
  total = max(widths.sum(), room)
  var entries = List<Html>(), x = -min(widths.sum(), room) / 2
  for at, kind in kinds {
    width = widths[at] * room / total
    entries.push("""
      <circle cx="{x + 6}" cy="{y - 4}" r="4.5" fill="{paint(kind)}" stroke="#5d7f71" stroke-width=".7"/>
      {lettering.line(words[at], x + 14, y, width - 14, Style { size, anchor: :start })}
      """)
    x += width
  }

  entries
}

// One stranger's step at a change, and the two cells that it came from.
fn reading(stranger: Stranger, name: Str, series: Series, change: Int, y: Int) -> Html {
  style = Style { size: 14, color: stranger.ink }
  width = 148
  half = room_for_each_end(width, style)
  from = value(series, change, style.smallest_size(), half)
  to = value(series, change + 1, style.smallest_size(), half)
  ends = (Phrase { text: from }, Phrase { text: to })
  """
    {lettering.line(name, -46, y, name_room, Style { ..style, anchor: :end })}
    {lettering.line(symbol(series.steps[change]), -34, y, 20, style)}
    {arrow(ends, :side_by_side, -22, y, width, Style { ..style, anchor: :start })}
    """
}

// A number is given an exponent if just cutting it short would make it read as another.
fn value(series: Series, entry: Int, size: Int, width: Int) -> Text {
  cell = series.values.at(entry)
  if cell.is_empty() { return "missing" }
  cut = lettering.shortened(cell, size, width)
  amount = number.parse(cell, series.notation) else return cut
  if number.parse(cut.trim_suffix("…"), series.notation) is some(read)
      and read.is_close_to(amount) {
    return cut
  }

  (digits, power) = amount.scientific(series.notation)
  with_power = lettering.shortened(digits, size, width - lettering.width(power, size)) + power

  // The exponent may be too long by itself.
  lettering.shortened(with_power, size, width)
}

fn label_span(
  labels: Labels,
  layout: Layout,
  from: Int,
  to: Int,
  y: Int,
  style: Style,
  lead: Str = "",
) -> Html {
  (size, width) = match layout {
    :side_by_side => (style.smallest_size(), room_for_each_end(room, style))
    :stacked => (legible_size, room - lettering.width("→ ", legible_size))
  }

  ends = lettering.told_apart_after(lead, labels.at(from), labels.at(to), size, width)
  arrow(ends, layout, 0, y, room, style)
}

// Writes "earlier → later". Shorten each end first, so that a long start can't push the finish out.
fn arrow(ends: (Phrase, Phrase), layout: Layout, x: Int, y: Int, width: Int, style: Style) -> Html {
  (earlier, later) = (ends.0.isolated(), ends.1.isolated())
  if layout == :side_by_side {
    return lettering.line("{earlier} → {later}", x, y, width, style)
  }

  second_line = lettering.line("→ {later}", x, y + layout.extra_height, width, style)
  "{lettering.line(earlier, x, y, width, style)}{second_line}"
}

fn room_for_each_end(width: Int, style: Style) -> Int {
  (width - lettering.width(" → ", style.smallest_size())) / 2
}
