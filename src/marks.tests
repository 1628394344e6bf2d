import ./blend { Share }

fn worn(bumps: Size, longest_streak: Size) -> Wear {
  Wear { share: Share { bumps, seen: 1000 }, longest_streak }
}

test "each bump leaves a smear" {
  expect [0, 1, 2, 900].map(bumps => smears(worn(bumps, 1), 7, "blue").size) == [0, 1, 2, 5]
}

test "only a long streak marbles the clay" {
  expect [0, 2, 3, 5, 900].map(streak => veins(worn(900, streak), 7, "red", "blue").size)
    == [0, 0, 2, 6, 14]
}

test "a longer streak leaves a flatter nose" {
  streak = each(1..8)
  expect Nose.after(worn(9, streak + 1)).tip() < Nose.after(worn(9, streak)).tip()
}
