import ./blend { Share }
import ./viewer

fn worn(bumps: Size, longest_streak: Size) -> Wear {
  Wear { share: Share { bumps, seen: 1000 }, longest_streak }
}

test "each bump leaves a smear" {
  expect [0, 1, 2, 900].map(bumps => smears(worn(bumps, 1), 7, "blue").size) == [0, 1, 2, 5]
}

test "only a long streak marbles the clay" {
  expect [0, 2, 3, 5, 900].map(streak => veins(worn(900, streak), 7, "red", "blue").size)
    == [0, 0, 2, 6, 14]
}

test "a longer streak leaves a flatter nose" {
  streak = each(1..8)
  expect Nose.after(worn(9, streak + 1)).tip() < Nose.after(worn(9, streak)).tip()
}

// How much of the marbling is the other's color, going by each vein's thickness.
fn others_part(percent: Int, seed: u32) -> F64 {
  wear = Wear { share: Share { bumps: 10 * percent, seen: 1000 }, longest_streak: 9 }
  drawn: Html = "<g>{veins(wear, seed, "red", "blue")}</g>"
  var total = 0.0, others = 0.0
  for vein in viewer.open(drawn.xml()).all("vein") {
    // The way back is pulled further down than the way out, by the vein's thickness.
    [_, _, _, _, _, out, _, _, _, back, ..] =
      viewer.numbers(vein.attribute("d")) else panic("a vein")
    expect back > out
    total += back - out
    if vein.fill == "blue" { others += back - out }
  }

  others / total
}

test "the marbling follows the blend, from a trace of the other's color to half" {
  percent = each(0..100)
  seed = each(u32(0), 7, 99)
  expect others_part(percent, seed) <= others_part(percent + 1, seed)
  expect others_part(percent, seed).is_near(F64(percent) / 200.0, 0.1)
}
