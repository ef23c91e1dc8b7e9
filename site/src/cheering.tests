// When the pet is pleased with an answer. celebration.tests has its cheers for "Understood".
import test_tabs { css, open_tab, wait }
import ./page_steps {
  caption, fetch, guesses, is_cheering, open_with, pet_says, question, saved_family, teach,
}
import ./rules/diary { look_up }
import ./rules/family { Family }
import ./rules/helpers { said }
import ./rules/house { Scene }

with test_tabs

test "a pet that's sure cheers a yes to its fetch, but not a no that it outvotes" {
  is_yes = each(true, false)
  tab = open_tab("/")
  for thing in ["yellow bear", "red duck", "blue ball", "green apple", "red boot"] {
    teach(tab, "wug", "Point", thing)
  }

  tab.click("Fetch it")
  expect question(tab).ends_with("Is this “wug”?")
  tab.click(if is_yes { "Yes" } else { "No" })
  expect guesses(tab) == ["anything at all"] and tab.texts(css(".entry .badge")) == ["Sure"]
  expect tab.texts(css(".grounds")) == ["From 6 occasions ›"]
  expect caption(tab).starts_with("Hmm. That goes against") == not is_yes
  for _ in 0..3 {
    expect is_cheering(tab) == is_yes and pet_says(tab) == if is_yes { "wug!" } else { "" }
    wait(700ms)
  }
}

test "a pet doesn't cheer a no to a word's only example" {
  tab = open_with(sure_of([Scene { deed: :feed, thing: :green_ball }], [], false))
  fetch(tab, "nom")
  wait(3s)
  tab.click("No")
  expect caption(tab).starts_with("Hmm. Moss has nothing else to go on") and not is_cheering(tab)
}

type Scenes = List<Scene> where 1 <= it.size <= 2
type Answers = List<Bool> where 1 <= it.size <= 4

// A baby is sure of every word, and one that has heard it all twice can outvote an answer.
fn sure_of(nom: [Scene], wug: [Scene], is_stubborn: Bool) -> Family {
  var family = Family()
  for scene in nom { family.hear(said("nom", scene.deed, scene.thing)) }
  for scene in wug { family.hear(said("wug", scene.deed, scene.thing)) }
  family.hatch()
  if is_stubborn {
    for occasion in copy family.pet().diary { family.hear(occasion) }
  }

  family
}

test "an answer that leaves a pet sure is cheered, unless it goes against a guess that's kept" (
  nom: Scenes,
  wug: Scenes,
  is_stubborn: Bool,
  is_phrase: Bool,
  answers: Answers,
) {
  set_time_limit(120s)
  tab = open_with(sure_of(nom, wug, is_stubborn))
  for is_yes in answers {
    if question(tab) == "" {
      fetch(tab, if is_phrase { "nom wug" } else { "nom" })
      wait(3s)
    }

    before = copy saved_family(tab).pet().diary
    tab.click(if is_yes { "Yes" } else { "No" })
    has_cheered = is_cheering(tab)
    wait(3s)

    // It saves its cheer until it has tried every word of a phrase.
    var is_pleased = not tab.is_visible("It's trying your words one at a time.")
    after = copy saved_family(tab).pet().diary
    for answer in after[before.size..] {
      for word in answer.words {
        old_guess = look_up(before, word)?.guess() else panic("it has heard this word")
        entry = look_up(after, word) else panic("it has heard this word")
        is_outvoted = old_guess.fits(answer.scene) != is_yes and entry.guess() == old_guess
        if is_outvoted or not entry.is_sure() { is_pleased = false }
      }
    }

    expect has_cheered == is_pleased
  }
}
