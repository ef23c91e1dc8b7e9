// What the pet asks for, and what it makes of a gift.
import test_tabs { css, open_tab, wait }
import ./page_steps {
  caption, give, held, open_with, pet_says, question, saved_family, teach, teach_red_and_ball,
}
import ./rules/family { Family }
import ./rules/helpers { said }

with test_tabs

test "a pet with no words can't ask for anything, however long it's left" {
  tab = open_tab("/")
  tab.click("What do you want?")
  expect caption(tab) == "Pip wants all sorts of things, but hasn't the words yet."
  wait(2m)
  expect question(tab) == "" and pet_says(tab) == ""
}

test "a pet wishes in your words, and keeps asking until it gets what they mean" {
  tab = open_tab("/")
  teach(tab, "quack", "Point", "yellow duck")
  tab.click("What do you want?")
  expect question(tab) == "Pip wants to play, and asks for “quack”." and pet_says(tab) == "quack!"

  give(tab, "blue duck")
  expect caption(tab) == "Pip doesn't think that the blue duck is “quack”."
  expect question(tab) == "Pip wants to play, and asks for “quack”."
  give(tab, "yellow duck")
  expect caption(tab) == "The yellow duck! That's just what Pip wanted."
  wait(2s)
  expect held(tab) == "yellow_duck"
}

test "the caption and the bubble both blame the word that the gift doesn't fit" {
  tab = open_tab("/")
  teach_red_and_ball(tab)

  // What it wishes for is luck, and only the red ball takes both words.
  for _ in 0..40 {
    tab.click("What do you want?")
    if question(tab).ends_with("“wug zib”.") { break }
  }

  for (thing, word) in [("red boot", "wug"), ("blue ball", "zib")] {
    expect question(tab) == "Pip wants to play, and asks for “wug zib”."
    give(tab, thing)
    expect caption(tab) == "Pip doesn't think that the {thing} is “{word}”."
    expect pet_says(tab) == "{word}!"
  }
}

test "a pet takes whatever it literally asked for" {
  tab = open_tab("/")
  teach(tab, "yum", "Feed", "red apple")
  teach(tab, "yum", "Feed", "green cup of milk")
  teach(tab, "yum", "Feed", "blue bowl of kibble")
  teach(tab, "yum", "Feed", "red boot")
  tab.click("What do you want?")
  expect question(tab) == "Pip is hungry, and asks for “yum”."
  give(tab, "green bear")
  expect caption(tab).ends_with(", but did ask for “yum”. The green bear it is.")
  wait(2s)
  expect held(tab) == "green_bear"
}

test "a hungry pet eats its gift, and learns nothing from it" {
  var family = Family()
  family.hear(said("yum", :feed, :red_apple))
  tab = open_with(family)
  tab.click("What do you want?")
  expect question(tab) == "Pip is hungry, and asks for “yum”."
  give(tab, "red apple")
  wait(2s)
  expect held(tab) == "red_apple" and tab.count(css(".pet .antic-eat")) == 1
  expect pet_says(tab) == "yum ♥" and saved_family(tab) == family
}

test "a pet that's left alone for half a minute makes a wish by itself" {
  tab = open_tab("/")
  teach(tab, "quack", "Point", "yellow duck")
  wait(1m)
  tab.click("Later")
  wait(20s)
  expect question(tab) == ""
  wait(5s)
  expect pet_says(tab) == ""
  expect question(tab) == "Pip wants to play, and asks for “quack”."
}
