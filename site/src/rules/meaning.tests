import ./helpers { blue_bowl }

test "a blue bowl is a blue bowl, whatever is in it" {
  expect blue_bowl.examples().map(scene => scene.thing) == [:kibble, :fish, :buttons, :cactus]
  expect blue_bowl.examples().all(scene => scene.deed == :point)
}

test "a meaning about playing needs the playing" {
  fetch = Meaning.both(:shape(:ball), :playing)
  expect fetch.fits(Scene { deed: :play, thing: :red_ball })
  expect not fetch.fits(Scene { deed: :point, thing: :red_ball })
  expect not fetch.fits(Scene { deed: :play, thing: :red_duck })
}

test "every meaning fits something, and no two fit the same scenes" {
  expect meanings.all(meaning => not scenes_of(meaning).is_empty())
  expect Set.of(meanings.map(scenes_of)).size == meanings.size
}

test "each thing can have a word to itself" (thing: Thing) {
  expect meanings.any(meaning => meaning.examples() == [Scene { deed: :point, thing }])
}

test "of two ways to say the same, the simpler is kept" {
  expect meanings.has(:one(:shape(:apple)))
  expect not meanings.has(:both(:shape(:apple), :food))
}
