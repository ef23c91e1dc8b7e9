// The proofs are about the diary. These check that it gets just what the person saw and answered.
import test_tabs { css, open_tab }
import ./page_steps {
  answer, example_shown, fetch, guesses, open_with, question, saved_family, teach,
}
import ./rules/family { Family }
import ./rules/helpers { said }
import ./rules/house { Deed, Scene }

with test_tabs

test "honest answers about what's on the screen teach the meaning that was intended" {
  (verb, deed, intended) = each(
    ("Point", Deed.point, "any ball"),
    ("Feed", Deed.feed, "eating any ball"),
    ("Play", Deed.play, "playing with any ball"),
  )
  tab = open_tab("/")
  teach(tab, "wug", verb, "red ball")
  expect saved_family(tab).pet().diary == [said("wug", deed, :red_ball)]

  for _ in 0..7 {
    if question(tab) == "" { break }
    scene = example_shown(tab, "wug")
    answer(tab, scene.thing.shape == :ball and (deed == :point or scene.deed == deed), scene, [
      "wug",
    ])
  }

  expect guesses(tab) == [intended] and tab.texts(css(".entry .badge")) == ["Sure"]
}

test "a verdict on a fetch is about what was brought, and a no goes through every word" {
  (deed, is_right) = (each(Deed.all), each(true, false))
  var family = Family()
  family.hear(said("wug zib", :point, :red_ball))
  family.hear(said("dax", deed, :red_ball))
  family.hear(said("dax", deed, :milk))
  tab = open_with(family)
  fetch(tab, "wug zib dax")
  brought = Scene { deed, thing: :red_ball }
  expect example_shown(tab, "wug zib dax") == brought
  if is_right { return answer(tab, true, brought, ["wug", "zib", "dax"]) }

  tab.click("No")
  expect saved_family(tab) == family
  for word in ["wug", "zib", "dax"] {
    expect example_shown(tab, word) == brought
    answer(tab, word != "zib", brought, [word])
  }
}
