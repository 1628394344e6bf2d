fn story_of(text: Str) -> Story { tell(sheet.parse(text), Pair { first: 0, second: 1 }) }

// Two bumps, a pass, a bump, a standoff and a gap.
const prices = "Coffee,Rent\n1,1\n2,2\n1,1\n2,0\n3,1\n3,1\n4,"

test "each change is a scene, and the wear adds up" {
  scenes = story_of(prices).scenes
  expect scenes.map(scene => scene.encounter) == [:bump, :bump, :pass, :bump, :standoff, :gap]
  expect scenes.map(scene => scene.streak) == [1, 2, 0, 1, 0, 0]
  expect scenes.map(scene => scene.escaped) == [0, 0, 2, 0, 1, 0]
  expect scenes.map(scene => scene.wear.share.bumps) == [1, 2, 2, 3, 3, 3]
  expect scenes.map(scene => scene.wear.longest_streak) == [1, 2, 2, 2, 2, 2]
}

expect story_of(prices).summary()
  == "Coffee and Rent moved together in 3 of 5 changes (60%), not counting 1 gap."

expect story_of("a,b\n1,1\n2,0").summary() == "a and b moved together in 0 of 1 change (0%)."

expect story_of("a,b\n1,\n,1").summary()
  == "a and b were never seen together: every change has a gap."
