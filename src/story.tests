import ./helpers { story_of }

// Two bumps, a pass, a bump, a standoff and a gap.
const prices = "Coffee,Rent\n1,1\n2,2\n1,1\n2,0\n3,1\n3,1\n4,"

test "each change is a scene, and the wear adds up" {
  scenes = story_of(prices).scenes
  expect scenes.map(scene => scene.encounter) == [:bump, :bump, :pass, :bump, :standoff, :gap]
  expect scenes.map(scene => scene.streak) == [1, 2, 0, 1, 0, 0]
  expect scenes.map(scene => scene.escaped) == [0, 0, 2, 0, 1, 0]
  expect scenes.map(scene => scene.wear.share.bumps) == [1, 2, 2, 3, 3, 3]
  expect scenes.map(scene => scene.wear.longest_streak) == [1, 2, 2, 2, 2, 2]
}

expect story_of(prices).summary()
  == "Coffee and Rent moved together in 3 of 5 changes (60%), not counting 1 gap."

expect story_of("a,b\n1,1\n2,0").summary() == "a and b moved together in 0 of 1 change (0%)."

expect story_of("a,b\n1,\n,1").summary()
  == "a and b were never seen together: every change has a gap."

test "a stretch counts all its changes, and acts out a typical one" {
  scenes = story_of(prices, 2).scenes
  expect scenes.map(scene => scene.change) == [1, 4]
  expect scenes.map(scene => scene.tally) == [
    Tally { bumps: 2, passes: 1, sidesteps: 0, standoffs: 0, gaps: 0 },
    Tally { bumps: 1, passes: 0, sidesteps: 0, standoffs: 1, gaps: 1 },
  ]
}

test "bunching loses nothing, and doesn't change the ending" {
  whole = story_of(prices)
  bunched = story_of(prices, each(1..8))
  expect bunched.ending == whole.ending and bunched.scenes.last()?.wear == whole.ending
  kind = each(Encounter.all)
  expect bunched.scenes.sum(scene => scene.tally.count(kind)) == whole.tally.count(kind)
}

test "anything but a bump ends a streak, and a stretch's edge doesn't" {
  interruption = each("3,1", "3,2", "2,2")
  scenes = story_of("a,b\n0,0\n1,1\n2,2\n{interruption}\n4,4\n5,5\n6,6").scenes
  expect scenes.map(scene => scene.streak) == [1, 2, 0, 1, 2, 3]
  expect story_of("a,b\n0,0\n1,1\n,2\n3,3\n4,4").ending.longest_streak == 1
  expect story_of("a,b\n0,0\n1,1\n2,2\n3,3\n4,4", 2).scenes.map(scene => scene.streak) == [2, 4]
}
