// What happens to the pair, scene by scene, before anything is drawn.
import ./blend { Share }
import ./casting { Pair }
import ./moves { Encounter, Tally }
import ./sheet { Column, Sheet }

pub data Story { first: Column, second: Column, scenes: List<Scene>, tally: Tally, ending: Wear }

// One pair of figures.
pub data Scene {
  change: Size,  // The change that they act out.
  encounter: Encounter,
  streak: Size,   // The bumps in a row, up to and including that change.
  escaped: Size,  // The length of the streak that ended just before it.
  wear: Wear,
}

// The marks that the bumps so far have left. Clay doesn't spring back, so these never shrink.
pub data Wear { share: Share, longest_streak: Size }

pub fn tell(sheet: Sheet, pair: Pair) -> Story {
  first = sheet.columns[pair.first]
  second = sheet.columns[pair.second]
  encounters = moves.encounters(first.steps, second.steps)
  tally = Tally.of(encounters)
  streaks = streaks_of(encounters)

  var scenes = List<Scene>()
  var wear = Wear { share: Share { bumps: 0, seen: tally.seen() }, longest_streak: 0 }
  for change, encounter in encounters {
    if encounter == :bump { wear.share.bumps += 1 }
    streak = streaks[change]
    wear.longest_streak = max(wear.longest_streak, streak)
    escaped = if change > 0 and streak == 0 { streaks[change - 1] } else { 0 }
    scenes.push(Scene { change, encounter, streak, escaped, wear })
  }

  Story { first, second, scenes, tally, ending: wear }
}

// For each change, how many bumps in a row end there.
fn streaks_of(encounters: [Encounter]) -> List<Size> {
  var streaks = List<Size>(), streak: Size = 0
  for encounter in encounters {
    streak = if encounter == :bump { streak + 1 } else { 0 }
    streaks.push(streak)
  }

  streaks
}

pub fn Story.summary(self) -> Text { "{@first.name} and {@second.name} {@outcome()}." }

// The end of a sentence that begins with the two names.
pub fn Story.outcome(self) -> Text {
  share = @ending.share
  if share.seen == 0 { return "were never seen together: every change has a gap" }
  gaps = if @tally.gaps == 0 { "" } else { ", not counting {tallied(@tally, :gap)}" }
  changes = counted(share.seen, "change", "changes")
  "moved together in {share.bumps.with_commas()} of {changes} ({share.percent()}%){gaps}"
}

// As in "3 bumps".
pub fn tallied(tally: Tally, kind: Encounter) -> Text {
  counted(tally.count(kind), kind.name, if kind == :pass { "passes" } else { "{kind.name}s" })
}

pub fn counted(count: Int, one: Str, many: Str) -> Text {
  "{count.with_commas()} {if count == 1 { one } else { many }}"
}
