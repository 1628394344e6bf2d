import ./blend { Share }
import ./moves { Tally }
import ./story { Wear }
import ./stretches { Stretch }

fn said(first: Step, second: Step, streak: Size, position: Int, escaped: Size = 0) -> Exchange {
  wear = Wear { share: Share { bumps: streak, seen: 100 }, longest_streak: streak }
  encounter = moves.encounter(first, second)
  stretch = Stretch { start: 0, end: 1 }
  scene = Scene {
    stretch,
    tally: Tally.of([encounter]),
    change: 0,
    encounter,
    streak,
    escaped,
    wear,
  }

  exchange(scene, position, first, second)
}

test "a long streak doesn't repeat itself" {
  expect Set.of(List.filled_by(12, at => said(:rise, :rise, at + 1, at))).size == 12
}

test "a stranger who is missing says nothing" {
  step = each(Step.all)
  position = each(0..5)
  expect said(:gap, step, 0, position).0 == "" and said(step, :gap, 0, position).1 == ""
}

expect said(:rise, :rise, 1, 0) == ("Sorry!", "After you.")
expect said(:still, :fall, 0, 0) == ("I'll wait.", "After you.")

test "what they say suits what happened" {
  position = each(0..5)
  expect bumps[0].has(said(:fall, :fall, 1, position))
  expect bumps[bumps.size - 1].has(said(:fall, :fall, 100, position))
  expect passes.has(said(:rise, :fall, 0, position, escaped: 2))
  expect escapes.has(said(:rise, :fall, 0, position, escaped: 3))
  expect sidesteps.has(said(:rise, :still, 0, position))
  expect standoffs.has(said(:still, :still, 0, position))
  expect gaps.has(said(:still, :gap, 0, position))
}
