import test_tabs { css, open_tab, wait }
import ./page_steps {
  caption, fetch, guesses, held, pet_says, question, teach, teach_ball, teach_dinner,
  teach_red_and_ball, words,
}

with test_tabs

test "the pet flies over and eats, and the caption follows its thinking" {
  tab = open_tab("/")
  expect caption(tab).starts_with("This is Pip, who knows no words at all.")
  teach(tab, "nom", "Feed", "blue bowl of kibble")
  expect caption(tab) == "A new word! Pip supposes that “nom” means anything in a blue bowl."
  wait(1s)
  expect held(tab) == "kibble" and tab.texts(css(".heard")) == ["nom"]
  teach(tab, "nom", "Feed", "blue bowl of fish")
  expect caption(tab) == "Pip still thinks that “nom” means anything in a blue bowl."
  teach(tab, "nom", "Feed", "red apple")
  expect caption(tab) == "Oh! Now Pip thinks that “nom” means eating any food."
}

test "torn between two meanings, the pet holds up a thing that only one of them fits" {
  tab = open_tab("/")
  teach_ball(tab)
  expect question(tab) == "Pip holds up the blue bowl of kibble. Is this “wug”?"
  expect tab.texts(css(".hint em")) == ["anything at all", "any ball"]
  expect held(tab) == "kibble" and pet_says(tab) == "wug?"
  expect tab.attribute(css(".conversation .picture"), "aria-label") == "the blue bowl of kibble"

  tab.click("No")
  expect caption(tab) == "Aha! Pip is now sure that “wug” means any ball."
  expect question(tab) == "" and held(tab) is none
  expect tab.texts(css(".entry .badge")) == ["Sure"]
}

test "a yes to the pet's example leaves just the meaning that fits it" {
  tab = open_tab("/")
  teach_ball(tab)
  wait(5s)
  tab.click("Yes")
  expect guesses(tab) == ["anything at all"]
}

test "answering the pet's questions shows it that dinner isn't about blue bowls" {
  tab = open_tab("/")
  teach_dinner(tab)
  while question(tab) != "" {
    is_eating = question(tab).contains("nibbles")
    expect is_eating == (tab.count(css(".pet .antic-eat")) == 1)
    tab.click(if is_eating { "Yes" } else { "No" })
  }

  expect guesses(tab) == ["eating anything"]
}

test "the newest word is asked about first, and then the ones that were left" {
  tab = open_tab("/")
  teach(tab, "nom", "Feed", "blue bowl of kibble")
  teach_ball(tab)
  expect question(tab).ends_with("“wug”?")
  tab.click("No")
  expect question(tab).ends_with("“nom”?")
}

test "a question that's put off teaches nothing, and comes back after a reload" {
  tab = open_tab("/")
  teach_ball(tab)
  asked = question(tab)
  tab.click("Later")
  expect question(tab) == "" and tab.texts(css(".entry .badge")) == ["1 of 2 ideas"]
  tab.reload()
  expect question(tab) == asked
}

test "a question goes when a lesson or another tab settles it" {
  (first, second) = (open_tab("/"), open_tab("/"))
  teach_ball(first)
  expect question(first) != "" and question(second) == question(first)
  teach(second, "wug", "Point", "red boot")
  expect not first.is_visible("Yes") and not second.is_visible("Yes")
  expect question(first) == "" and question(second) == ""
}

test "sent for dinner, the pet brings another blue bowl, and learns from being told no" {
  tab = open_tab("/")
  teach_dinner(tab)
  fetch(tab, "nom")
  expect question(tab).starts_with("Pip proudly holds up the blue bowl of ")
  expect held(tab) == "buttons" or held(tab) == "cactus"
  expect tab.texts(css(".hint")) == ["It went looking for anything in a blue bowl."]
  tab.click("No")
  expect guesses(tab) == ["eating anything in a bowl"]
}

test "a pet says back only the words that it knows, and fetching teaches no new ones" {
  tab = open_tab("/")
  fetch(tab, "wug")
  expect caption(tab) == "Pip hasn't been taught “wug”. Point, feed or play while you say it."
  expect pet_says(tab) == "" and question(tab) == ""

  teach_red_and_ball(tab)
  fetch(tab, "zib please wug wug")
  expect caption(tab) == "Pip has never heard “please”, but has a go with the rest."
  expect question(tab) == "Pip proudly holds up the red ball. Is this “zib wug”?"
  expect pet_says(tab) == "zib wug!"
  tab.click("Yes")
  expect words(tab) == ["wug", "zib"]
}

test "a no to a whole phrase is pinned on the right word" {
  tab = open_tab("/")
  teach_red_and_ball(tab)
  fetch(tab, "wug zib")
  wait(5s)
  tab.click("No")
  expect question(tab) == "Pip holds up the red ball. Is this “wug”?"
  tab.click("Yes")
  expect question(tab) == "Pip holds up the red ball. Is this “zib”?"
  tab.click("No")
  expect words(tab) == ["zib", "wug"]
  expect guesses(tab)[0] != "anything red" and guesses(tab)[1] == "any ball"
}

test "a pet owns up when nothing that it could fetch fits all of the words" {
  tab = open_tab("/")
  teach_ball(tab)
  teach(tab, "nom", "Feed", "blue bowl of fish")
  fetch(tab, "nom wug")
  wait(5s)
  expect tab.texts(css(".hint"))
    == ["It's the nearest it could get to anything in a blue bowl + any ball."]
}
