import test_tabs { BrowserTab, css, open_tab, wait }
import ./page_steps {
  caption, fetch, give, guesses, held, pet_says, question, teach, teach_dinner, words,
}

with test_tabs

// Leaves "wug" tied between any ball and anything at all.
fn teach_ball(tab: BrowserTab) {
  teach(tab, "wug", "Point", "red ball")
  teach(tab, "wug", "Point", "green ball")
}

test "torn between two meanings, the pet holds up a thing that only one of them fits" {
  tab = open_tab("/")
  teach_ball(tab)
  expect question(tab) == "Pip holds up the blue bowl of kibble. Is this “wug”?"
  expect tab.texts(css(".hint em")) == ["anything at all", "any ball"]
  expect held(tab) == "kibble" and pet_says(tab) == "wug?"
  expect tab.attribute(css(".conversation .picture"), "aria-label") == "the blue bowl of kibble"

  tab.click("No")
  expect caption(tab) == "Aha! Pip is now sure that “wug” means any ball."
  expect question(tab) == "" and held(tab) is none
  expect tab.texts(css(".entry .badge")) == ["Sure"]
}

test "a yes leaves the other meaning standing" {
  tab = open_tab("/")
  teach_ball(tab)
  wait(5s)
  tab.click("Yes")
  expect guesses(tab) == ["anything at all"]
}

test "answering its questions clears up the business of the blue bowls" {
  tab = open_tab("/")
  teach_dinner(tab)
  while question(tab) != "" {
    is_eating = question(tab).contains("nibbles")
    expect is_eating == (tab.count(css(".pet .antic-eat")) == 1)
    tab.click(if is_eating { "Yes" } else { "No" })
  }

  expect guesses(tab) == ["eating anything"]
}

test "the newest word is asked about first, and then the ones that were left" {
  tab = open_tab("/")
  teach(tab, "nom", "Feed", "blue bowl of kibble")
  teach_ball(tab)
  expect question(tab).ends_with("“wug”?")
  tab.click("No")
  expect question(tab).ends_with("“nom”?")
}

test "a question that's put off teaches nothing, and comes back after a reload" {
  tab = open_tab("/")
  teach_ball(tab)
  asked = question(tab)
  tab.click("Later")
  expect question(tab) == "" and tab.texts(css(".entry .badge")) == ["1 of 2 ideas"]
  tab.reload()
  expect question(tab) == asked
}

test "a question goes when a lesson or another tab settles it" {
  (first, second) = (open_tab("/"), open_tab("/"))
  teach_ball(first)
  expect question(first) != "" and question(second) == question(first)
  teach(second, "wug", "Point", "red boot")
  expect not first.is_visible("Yes") and not second.is_visible("Yes")
  expect question(first) == "" and question(second) == ""
}

fn teach_red_and_ball(tab: BrowserTab) {
  teach_ball(tab)
  teach(tab, "zib", "Point", "red bear")
  teach(tab, "zib", "Point", "red apple")
  teach(tab, "zib", "Point", "red boot")
}

test "sent for dinner, the pet brings another blue bowl, and learns from being told no" {
  tab = open_tab("/")
  teach_dinner(tab)
  fetch(tab, "nom")
  expect question(tab).starts_with("Pip proudly holds up the blue bowl of ")
  expect held(tab) == "buttons" or held(tab) == "cactus"
  expect tab.texts(css(".hint")) == ["It went looking for anything in a blue bowl."]
  tab.click("No")
  expect guesses(tab) == ["eating anything in a bowl"]
}

test "it says back only the words that it knows, and fetching teaches no new ones" {
  tab = open_tab("/")
  fetch(tab, "wug")
  expect caption(tab) == "Pip hasn't been taught “wug”. Point, feed or play while you say it."
  expect pet_says(tab) == "" and question(tab) == ""

  teach_red_and_ball(tab)
  fetch(tab, "zib please wug wug")
  expect caption(tab) == "Pip has never heard “please”, but has a go with the rest."
  expect question(tab) == "Pip proudly holds up the red ball. Is this “zib wug”?"
  expect pet_says(tab) == "zib wug!"
  tab.click("Yes")
  expect words(tab) == ["wug", "zib"]
}

test "a no to a whole phrase is pinned on the right word" {
  tab = open_tab("/")
  teach_red_and_ball(tab)
  fetch(tab, "wug zib")
  wait(5s)
  tab.click("No")
  expect question(tab) == "Pip holds up the red ball. Is this “wug”?"
  tab.click("Yes")
  expect question(tab) == "Pip holds up the red ball. Is this “zib”?"
  tab.click("No")
  expect words(tab) == ["zib", "wug"]
  expect guesses(tab)[0] != "anything red" and guesses(tab)[1] == "any ball"
}

test "it owns up when no one thing fits all of the words" {
  tab = open_tab("/")
  teach_ball(tab)
  teach(tab, "nom", "Feed", "blue bowl of fish")
  fetch(tab, "nom wug")
  wait(5s)
  expect tab.texts(css(".hint"))
    == ["It's the nearest it could get to anything in a blue bowl + any ball."]
}

test "a pet with no words can't ask for anything, however long it's left" {
  tab = open_tab("/")
  tab.click("What do you want?")
  expect caption(tab) == "Pip wants all sorts of things, but hasn't the words yet."
  wait(2m)
  expect question(tab) == "" and pet_says(tab) == ""
}

test "it asks in your words, and keeps asking until it gets what they mean" {
  tab = open_tab("/")
  teach(tab, "quack", "Point", "yellow duck")
  tab.click("What do you want?")
  expect question(tab) == "Pip wants to play, and asks for “quack”." and pet_says(tab) == "quack!"

  give(tab, "blue duck")
  expect caption(tab) == "Pip doesn't think that the blue duck is “quack”."
  expect question(tab) == "Pip wants to play, and asks for “quack”."
  give(tab, "yellow duck")
  expect caption(tab) == "The yellow duck! That's just what Pip wanted."
  wait(2s)
  expect held(tab) == "yellow_duck"
}

test "the caption and the bubble both blame the word that the gift doesn't fit" {
  tab = open_tab("/")
  teach_red_and_ball(tab)

  // What it wishes for is luck, and only the red ball takes both words.
  for _ in 0..40 {
    tab.click("What do you want?")
    if question(tab).ends_with("“wug zib”.") { break }
  }

  for (thing, word) in [("red boot", "wug"), ("blue ball", "zib")] {
    expect question(tab) == "Pip wants to play, and asks for “wug zib”."
    give(tab, thing)
    expect caption(tab) == "Pip doesn't think that the {thing} is “{word}”."
    expect pet_says(tab) == "{word}!"
  }
}

test "it takes whatever it literally asked for" {
  tab = open_tab("/")
  teach(tab, "yum", "Feed", "red apple")
  teach(tab, "yum", "Feed", "green cup of milk")
  teach(tab, "yum", "Feed", "blue bowl of kibble")
  teach(tab, "yum", "Feed", "red boot")
  tab.click("What do you want?")
  expect question(tab) == "Pip is hungry, and asks for “yum”."
  give(tab, "green bear")
  expect caption(tab).ends_with(", but did ask for “yum”. The green bear it is.")
  wait(2s)
  expect held(tab) == "green_bear"
}

test "left alone for half a minute, it speaks up by itself" {
  tab = open_tab("/")
  teach(tab, "quack", "Point", "yellow duck")
  wait(1m)
  tab.click("Later")
  wait(20s)
  expect question(tab) == ""
  wait(5s)
  expect pet_says(tab) == ""
  expect question(tab) == "Pip wants to play, and asks for “quack”."
}
