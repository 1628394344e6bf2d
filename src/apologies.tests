import ./blend { Share }
import ./story { Wear }

fn said(first: Step, second: Step, streak: Size, position: Int) -> Exchange {
  wear = Wear { share: Share { bumps: streak, seen: 100 }, longest_streak: streak }
  scene = Scene { change: 0, encounter: moves.encounter(first, second), streak, escaped: 0, wear }
  exchange(scene, position, first, second)
}

test "a long streak doesn't repeat itself" {
  expect Set.of(List.filled_by(12, at => said(:rise, :rise, at + 1, at))).size == 12
}

test "a stranger who is missing says nothing" {
  step = each(Step.all)
  position = each(0..5)
  expect said(:gap, step, 0, position).0 == "" and said(step, :gap, 0, position).1 == ""
}

expect said(:rise, :rise, 1, 0) == ("Sorry!", "After you.")
expect said(:still, :fall, 0, 0) == ("I'll wait.", "After you.")
