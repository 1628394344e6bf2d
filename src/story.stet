// What happens to the pair, scene by scene, before anything is drawn.
import ./blend { Share }
import ./moves { Encounter, Tally, times }
import ./series { Series }
import ./stretches { Limit, Stretch }

pub data Story {
  first: Series,
  second: Series,
  scenes: List<Scene>,
  tally: Tally,
  ending: Wear,
  basis: Basis?,
}

// How rows were gathered into periods, as in "Summed by month", and by which column.
pub data Basis { method: Text, date_column: Text }

// One pair of figures. In a short file, its stretch is a single change.
pub data Scene {
  stretch: Stretch,
  tally: Tally,
  change: Size,  // The change that they act out.
  encounter: Encounter,
  streak: Size,   // The bumps in a row, up to and including that change.
  escaped: Size,  // The length of the streak that ended just before it.
  wear: Wear,     // As it is at the end of the stretch.
}

// The marks that the bumps so far have left. Clay doesn't spring back, so these never shrink.
pub data Wear { share: Share, longest_streak: Size }

// The bumps in a row at the end of the first `count` changes.
spec fn streak_after(all: [Encounter], count: Int) -> Int {
  if 0 < count <= all.size and all[count - 1] == :bump {
    streak_after(all, count - 1) + 1
  } else {
    0
  }
}

// The most bumps in a row among the first `count` changes.
spec fn longest_after(all: [Encounter], count: Int) -> Int {
  if count <= 0 { 0 } else { max(longest_after(all, count - 1), streak_after(all, count)) }
}

// These are the marks of the first `count` changes.
spec fn Wear.is_after(self, all: [Encounter], count: Int) -> Bool {
  0 <= count <= all.size
    and @share.bumps == times(all[..count], :bump)
    and @share.seen == all.size - times(all, :gap)
    and @longest_streak == longest_after(all, count)
}

// All that the scene shows comes from its own stretch of these encounters.
spec fn Scene.is_true_to(self, all: [Encounter]) -> Bool {
  @stretch.start <= @change < @stretch.end <= all.size
    and @encounter == all[@change]
    and @tally.is_of(all[@stretch.start..@stretch.end])
    and @streak == streak_after(all, @change + 1)
    and @escaped == if @encounter == :bump { 0 } else { streak_after(all, @change) }
    and @wear.is_after(all, @stretch.end)
}

pub fn tell(first: Series, second: Series, max_scenes: Limit, basis: Basis?) -> Story {
  proved require 0 < first.steps.size == second.steps.size

  spec all = moves.all_encounters(first.steps, second.steps)
  claim result.first == first and result.second == second

  // The scenes cover the file, and each acts out the typical change of its stretch.
  claim result.scenes.map(scene => scene.stretch) == stretches.bunch(all.size, max_scenes)
  claim every scene in result.scenes { scene.is_true_to(all) }
  claim every scene in result.scenes {
    scene.change
      == scene.stretch.start + stretches.typical(all[scene.stretch.start..scene.stretch.end])
  }

  // No change is lost or counted twice.
  claim result.tally.is_of(all)
  claim every kind: Encounter {
    result.scenes.sum(scene => scene.tally.count(kind)) == times(all, kind)
  }

  // However the file is bunched, the final blend comes from all of its changes.
  claim result.ending.share.bumps == all.count(kind => kind == :bump)
  claim result.ending.share.seen == all.count(kind => kind != :gap)
  claim result.ending.longest_streak == longest_after(all, all.size)

  encounters = moves.encounters(first.steps, second.steps)
  tally = Tally.of(encounters)
  streaks = streaks_of(encounters)

  var scenes = List<Scene>()
  var wear = Wear { share: Share { bumps: 0, seen: tally.seen() }, longest_streak: 0 }
  parts = stretches.bunch(encounters.size, max_scenes)
  for at, stretch in parts {
    spec done = if at == 0 { 0 } else { parts[at - 1].end }

    invariant wear.is_after(encounters, done)
    invariant scenes.map(scene => scene.stretch) == parts[..at]
    invariant every scene in scenes { scene.is_true_to(encounters) }
    invariant every scene in scenes {
      scene.change
        == scene.stretch.start
          + stretches.typical(encounters[scene.stretch.start..scene.stretch.end])
    }

    invariant every kind: Encounter {
      scenes.sum(scene => scene.tally.count(kind)) == times(encounters[..done], kind)
    }

    scene = scene_of(encounters, streaks, stretch, wear)
    wear = scene.wear
    scenes.push(scene)
  }

  Story { first, second, scenes, tally, ending: wear, basis }
}

// `before` is the wear at the start of the stretch.
fn scene_of(encounters: [Encounter], streaks: [Size], stretch: Stretch, before: Wear) -> Scene {
  proved require are_streaks_of(streaks, encounters) and before.is_after(encounters, stretch.start)
  claim result.stretch == stretch and result.is_true_to(encounters)
  claim result.change == stretch.start + stretches.typical(encounters[stretch.start..stretch.end])

  part = encounters[stretch.start..stretch.end]
  tally = Tally.of(part)
  var wear = before
  wear.share.bumps += tally.bumps
  for change in stretch.start..stretch.end {
    invariant wear.longest_streak == longest_after(encounters, change)

    wear.longest_streak = max(wear.longest_streak, streaks[change])
  }

  change = stretch.start + stretches.typical(part)
  streak = streaks[change]
  escaped = if change > 0 and streak == 0 { streaks[change - 1] } else { 0 }
  Scene { stretch, tally, change, encounter: encounters[change], streak, escaped, wear }
}

spec fn are_streaks_of(streaks: [Size], all: [Encounter]) -> Bool {
  streaks.size == all.size and every at, streak in streaks { streak == streak_after(all, at + 1) }
}

// For each change, how many bumps in a row end there.
fn streaks_of(encounters: [Encounter]) -> List<Size> {
  claim are_streaks_of(result, encounters)

  var streaks = List<Size>(), streak: Size = 0
  for at, encounter in encounters {
    invariant streak == streak_after(encounters, at) and streaks.size == at

    streak = if encounter == :bump { streak + 1 } else { 0 }
    streaks.push(streak)
  }

  streaks
}

pub fn Story.is_bunched(self) -> Bool { @scenes.size < @first.steps.size }

pub fn Story.summary(self) -> Text {
  opening = if @basis is some(basis) { "{basis.method}, " } else { "" }
  "{opening}{@first.name} and {@second.name} {@outcome()}."
}

// The end of a sentence that begins with the two names.
pub fn Story.outcome(self) -> Text {
  share = @ending.share
  if share.seen == 0 { return "were never seen together: every change has a gap" }
  gaps = if @tally.gaps == 0 { "" } else { ", not counting {tallied(@tally, :gap)}" }
  changes = counted(share.seen, "change", "changes")
  "moved together in {share.bumps.with_commas()} of {changes} ({share.percent()}%){gaps}"
}

// As in "3 bumps".
pub fn tallied(tally: Tally, kind: Encounter) -> Text {
  counted(tally.count(kind), kind.name, if kind == :pass { "passes" } else { "{kind.name}s" })
}

pub fn counted(count: Int, one: Str, many: Str) -> Text {
  "{count.with_commas()} {if count == 1 { one } else { many }}"
}
