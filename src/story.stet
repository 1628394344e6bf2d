// What happens to the pair, scene by scene, before anything is drawn.
import ./blend { Share }
import ./casting { Pair }
import ./moves { Encounter, Tally }
import ./sheet { Column, Sheet }
import ./stretches { Limit, Stretch }

pub data Story { first: Column, second: Column, scenes: List<Scene>, tally: Tally, ending: Wear }

// One pair of figures. In a short file, its stretch is a single change.
pub data Scene {
  stretch: Stretch,
  tally: Tally,
  change: Size,  // The change that they act out.
  encounter: Encounter,
  streak: Size,   // The bumps in a row, up to and including that change.
  escaped: Size,  // The length of the streak that ended just before it.
  wear: Wear,     // As it is at the end of the stretch.
}

// The marks that the bumps so far have left. Clay doesn't spring back, so these never shrink.
pub data Wear { share: Share, longest_streak: Size }

pub fn tell(sheet: Sheet, pair: Pair, max_scenes: Limit) -> Story {
  // However the file is bunched, the final blend comes from all of its changes.
  spec all = moves.encounters(sheet.columns[pair.first].steps, sheet.columns[pair.second].steps)
  claim result.ending.share.bumps == all.count(kind => kind == :bump)
  claim result.ending.share.seen == all.count(kind => kind != :gap)

  first = sheet.columns[pair.first]
  second = sheet.columns[pair.second]
  encounters = moves.encounters(first.steps, second.steps)
  tally = Tally.of(encounters)
  streaks = streaks_of(encounters)

  var scenes = List<Scene>()
  var wear = Wear { share: Share { bumps: 0, seen: tally.seen() }, longest_streak: 0 }
  parts = stretches.bunch(encounters.size, max_scenes)
  for at, stretch in parts {
    invariant wear.share.bumps
      == encounters[..if at == 0 { 0 } else { parts[at - 1].end }].count(kind => kind == :bump)

    part = encounters[stretch.start..stretch.end]
    part_tally = Tally.of(part)
    wear.share.bumps += part_tally.bumps
    for streak in streaks[stretch.start..stretch.end] {
      wear.longest_streak = max(wear.longest_streak, streak)
    }

    change = stretch.start + stretches.typical(part)
    streak = streaks[change]
    escaped = if change > 0 and streak == 0 { streaks[change - 1] } else { 0 }
    encounter = encounters[change]
    scenes.push(Scene { stretch, tally: part_tally, change, encounter, streak, escaped, wear })
  }

  Story { first, second, scenes, tally, ending: wear }
}

// For each change, how many bumps in a row end there.
fn streaks_of(encounters: [Encounter]) -> List<Size> {
  var streaks = List<Size>(), streak: Size = 0
  for encounter in encounters {
    streak = if encounter == :bump { streak + 1 } else { 0 }
    streaks.push(streak)
  }

  streaks
}

pub fn Story.is_bunched(self) -> Bool { @scenes.size < @first.steps.size }

pub fn Story.summary(self) -> Text { "{@first.name} and {@second.name} {@outcome()}." }

// The end of a sentence that begins with the two names.
pub fn Story.outcome(self) -> Text {
  share = @ending.share
  if share.seen == 0 { return "were never seen together: every change has a gap" }
  gaps = if @tally.gaps == 0 { "" } else { ", not counting {tallied(@tally, :gap)}" }
  changes = counted(share.seen, "change", "changes")
  "moved together in {share.bumps.with_commas()} of {changes} ({share.percent()}%){gaps}"
}

// As in "3 bumps".
pub fn tallied(tally: Tally, kind: Encounter) -> Text {
  counted(tally.count(kind), kind.name, if kind == :pass { "passes" } else { "{kind.name}s" })
}

pub fn counted(count: Int, one: Str, many: Str) -> Text {
  "{count.with_commas()} {if count == 1 { one } else { many }}"
}
