import test_tabs { css, open_tab, role }
import ./page_steps {
  banner, guesses, hatch, page_score, question, save_heard, teach_dinner, write_note,
}
import ./rules/diary { Occasion }
import ./rules/helpers { foods }
import ./rules/house { scenes }

with test_tabs

test "the README's first game goes exactly as it's shown" {
  tab = open_tab("/")
  teach_dinner(tab)
  expect guesses(tab) == ["anything in a blue bowl"]
  expect tab.texts(css(".entry .badge")) == ["1 of 14 ideas"]
  write_note(tab, "nom", foods, "only eating")
  expect page_score(tab) == "Agrees on 14 of 24"
  tab.click("Put Pip right")
  expect question(tab) == "Pip nibbles the red apple. Is this “nom”?"
  tab.click("Yes")
  expect banner(tab) == "Understood! Pip takes “nom” to mean eating any food, just as you do."
}

test "one thing in the house is picked at a time" {
  tab = open_tab("/")
  expect tab.count(css(".pickable")) == 24
  tab.click(role(:button, "red ball"))
  expect tab.attribute(css(".pickable[aria-pressed=true]"), "aria-label") == "red ball"
}

test "a pet with a hundred words and a long diary still learns, and still has babies" {
  set_time_limit(120s)
  var family = Family()
  for at in 0..1500 {
    words: List<Text> = ["w{at % 100}", "w{at * 7 % 100}"]
    family.hear(Occasion { teacher: :you, telling: :said, scene: scenes[at * at % 72], words })
  }

  tab = open_tab("/")
  save_heard(tab, family)
  teach_dinner(tab)
  expect guesses(tab).size == 101 and guesses(tab)[0] == "anything in a blue bowl"
  hatch(tab)
  expect tab.texts(css(".pet-button")) == ["Pip The first 101 words", "Moss Pip's baby 101 words"]
}

test "no run of clicks and typing upsets the page" {
  set_time_limit(120s)
  tab = open_tab("/")
  teach_dinner(tab)
  tab.run_random_steps(80)
}
