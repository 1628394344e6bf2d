// The title above the corridor, and the portrait of the pair below it.
import markup
import ./blend { Share }
import ./corridor { page_width }
import ./figure { Mood, Pose, Stranger }
import ./lettering { Style }
import ./moves { Encounter }
import ./story { Story, Wear }

pub const ending_height = 560

const middle = page_width / 2
const note = Style { size: 18, color: "#6d5a5f" }
const tag_style = Style { size: 24, is_bold: true }
const tag_room = 250

const rules: List<Text> = [
  "Each steps to the top wall when its number rises, and to the bottom wall when it falls.",
  "If they go the same way, they bump and swap a smear. If they go opposite ways, they pass.",
  "An unchanged number stands still, and a missing one leaves a gap in the floor.",
]

const glossary = "In a sidestep only one of them moves, and in a standoff neither does."

pub fn title_height(tale: Story) -> Int {
  basis_height(tale) + if tale.is_bunched() { 320 } else { 290 }
}

fn basis_height(tale: Story) -> Int {
  if tale.basis is none { 0 } else { 32 }
}

// The two are still untouched here.
pub fn title(tale: Story, first: Stranger, second: Stranger) -> Html {
  fresh = Wear { share: Share { bumps: 0, seen: 0 }, longest_streak: 0 }
  names = lettering.told_apart(first.name, second.name, 20, 280)
  subtitle = "{names.0} and {names.1} meet in a corridor"
  (first_tag, second_tag) = tags(first, second)
  legend = List.filled_by(
    rules.size,
    at => lettering.line(rules[at], middle, 204 + basis_height(tale) + 25 * at, 860, note),
  )
  """
    {clay_title()}{lettering.line(subtitle, middle, 162, 860, Style { size: 28 })}{basis_note(tale)}{legend}
    {bunching_note(tale)}
    {portrait(first, :ushering, :polite, fresh, 140, 232, 1.4, 1)}{name_tag(first, first_tag, 140, 266)}
    {portrait(second, :ushering, :polite, fresh, page_width - 140, 232, 1.4, -1)}
    {name_tag(second, second_tag, page_width - 140, 266)}
    """
}

fn basis_note(tale: Story) -> Html {
  basis = tale.basis else return ""
  text = "{basis.method}, using the dates in “{basis.date_column}”"
  lettering.line(text, middle, 198, 860, Style { size: 20, is_bold: true })
}

fn bunching_note(tale: Story) -> Html {
  if not tale.is_bunched() { return "" }
  changes = tale.first.steps.size.with_commas()
  size = tale.scenes[0].stretch.size().with_commas()
  text = "The {changes} changes are bunched in stretches of {size}. "
    + "Each pair acts out a typical one, and the strip below has them all."
  lettering.line(text, middle, 298 + basis_height(tale), 1200, Style { ..note, is_bold: true })
}

// The letters are fattened by a round stroke, as if they had been rolled.
fn clay_title() -> Html {
  """
    <defs><linearGradient id="both-clays"><stop offset=".1" stop-color="{blend.red_clay.hex()}"/>
    <stop offset=".9" stop-color="{blend.blue_clay.hex()}"/></linearGradient>
    <text id="title" x="{middle}" y="104" font-size="84" font-weight="700" letter-spacing="3"
      text-anchor="middle" stroke-width="6">Sorry, After You</text></defs>
    <use href="#title" x="1" y="4" fill="#4c2a58" stroke="#4c2a58"/>
    <use href="#title" fill="url(#both-clays)" stroke="url(#both-clays)"/>
    <use href="#title" x="-1" y="-1" fill="#fff" opacity=".16"/>
    """
}

pub fn ending(tale: Story, first: Stranger, second: Stranger) -> Html {
  wear = tale.ending
  percent = wear.share.percent()
  mood: Mood = if percent >= 75 { :worried } else if percent >= 25 { :polite } else { :delighted }
  (first_tag, second_tag) = tags(first, second)
  """
    <rect x="20" y="10" width="{page_width - 40}" height="{ending_height - 30}" rx="60" fill="#f3e8d6"/>
    {portrait(first, :waiting, mood, wear, 190, 440, 2.5, 1)}{name_tag(first, first_tag, 190, 494)}
    {portrait(second, :waiting, mood, wear, page_width - 190, 440, 2.5, -1)}
    {name_tag(second, second_tag, page_width - 190, 494)}
    {lettering.line(verdict(wear.share), middle, 92, 720, Style { size: 38, is_bold: true })}
    {lettering.line("They {tale.outcome()}.", middle, 134, 720, Style { size: 22 })}
    {scale(wear, first, second)}
    {lettering.line(record(wear.longest_streak), middle, 416, 700, Style { size: 22 })}
    {lettering.line(counts(tale), middle, 466, 700, note)}
    {lettering.line(glossary, middle, 492, 700, Style { ..note, size: 15 })}
    """
}

fn verdict(share: Share) -> Str {
  if share.seen == 0 { return "They never met." }
  match share.percent() {
    0 => "Not a mark on either of them."
    1..=24 => "A smudge or two. Nothing, really."
    25..=59 => "They have rubbed off on each other."
    60..=84 => "That won't come out in the wash."
    85..=99 => "Only the hats tell them apart."
    else => "The very same shade of purple."
  }
}

fn counts(tale: Story) -> Text {
  Encounter.all.map(kind => story.tallied(tale.tally, kind)).join("  ·  ")
}

fn record(longest_streak: Size) -> Text {
  if longest_streak < 2 { return "No noses were harmed." }
  "Their worst run was {longest_streak.with_commas()} bumps in a row."
}

// A ball of each final color, on a scale that runs from its first color to the shared purple.
fn scale(wear: Wear, first: Stranger, second: Stranger) -> Html {
  small = Style { ..note, size: 16 }
  """
    <rect x="{middle - 300}" y="292" width="600" height="26" rx="13" fill="url(#scale)"/>
    <defs><linearGradient id="scale"><stop offset="0" stop-color="{first.clay.hex()}"/>
    <stop offset="1" stop-color="{second.clay.hex()}"/></linearGradient></defs>
    <path d="M{middle} 322v8M{middle - 300} 322v8M{middle + 300} 322v8" stroke="{note.color}" stroke-width="2"/>
    {ball(first, wear, -1)}{ball(second, wear, 1)}
    {lettering.line("never together", middle - 300, 350, 200, small)}
    {lettering.line("always together", middle, 350, 200, small)}
    {lettering.line("never together", middle + 300, 350, 200, small)}
    """
}

// The ball's pointer marks the share, and the ball sits just outside it, so the two never overlap.
fn ball(stranger: Stranger, wear: Wear, side: Int) -> Html {
  x = middle + side * 3 * (100 - wear.share.percent())
  """
    <g transform="translate({x} 288)" fill="{stranger.color(wear)}">
    <path d="M0 0L{side * 6} -44L{side * 40} -24Z"/>
    <circle cx="{side * 40}" cy="-60" r="40"/>
    <circle cx="{side * 40}" cy="-60" r="40" fill="url(#shade)" opacity=".6"/>
    <use href="#thumbprint" transform="translate({side * 40 + 6} -52) rotate(20) scale(2)"/></g>
    """
}

fn portrait(
  stranger: Stranger,
  pose: Pose,
  mood: Mood,
  wear: Wear,
  x: Int,
  y: Int,
  size: F64,
  facing: Int,
) -> Html {
  """
    <g transform="translate({x} {y}) scale({F64(facing) * size} {size})">
    {stranger.draw(pose, mood, wear)}</g>
    """
}

// `tag` is the name, shortened if need be. One that was shortened is set as small as tags get.
fn name_tag(stranger: Stranger, tag: Str, x: Int, y: Int) -> Html {
  size = if tag == stranger.name { tag_style.size } else { tag_style.smallest_size() }
  lettering.line(tag, x, y, tag_room, Style { ..tag_style, size, color: stranger.ink })
}

fn tags(first: Stranger, second: Stranger) -> (Text, Text) {
  lettering.told_apart(first.name, second.name, tag_style.smallest_size(), tag_room)
}
