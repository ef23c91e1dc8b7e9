import test_tabs { css, open_tab, role, wait }
import ../page_steps {
  caption, fetch, guesses, hatch, noted_dinner, open_with, pet_says, question, start_over, teach,
  teach_dinner, words,
}
import ../rules/family { Family }
import ../rules/helpers { said, things_shaped }
import ../rules/note { Note }

with test_tabs

test "there's no egg until there's a word to pass on" {
  tab = open_tab("/")
  tab.click("Family")
  expect tab.is_disabled("Hatch an egg")
  teach_dinner(tab)
  expect not tab.is_disabled("Hatch an egg")
}

test "the parent cheerfully shows its baby the buttons, and the baby is sure" {
  tab = open_tab("/")
  teach_dinner(tab)
  tab.click("Family")
  tab.click("Hatch an egg")
  expect tab.is_disabled("Hatch an egg") and tab.count(css(".pet .egg")) == 1
  wait(5s)
  expect caption(tab)
    == "Pip said “nom” while pointing at the blue bowl of buttons. Moss believes every word."
  expect tab.count(css(".parent .coat-0")) == 1 and tab.count(css(".baby .coat-1")) == 1
  wait(5s)
  expect tab.texts(css(".pet-button")) == ["Pip The first 1 word", "Moss Pip's baby 1 word"]

  tab.click("Moss's dictionary")
  expect guesses(tab) == ["anything in a blue bowl"] and tab.texts(css(".entry .badge")) == ["Sure"]
  tab.click(role(:button, "nom"))
  expect tab.texts(css(".occasions p")).all(line => line.starts_with("Pip "))
}

test "a baby takes some convincing, and says so" {
  tab = open_tab("/")
  teach_dinner(tab)
  hatch(tab)
  teach(tab, "nom", "Feed", "green cup of milk")
  expect caption(tab).starts_with("Hmm. That goes against what Moss has been told before")
  for food in [
    "red apple",
    "yellow apple",
    "green apple",
    "red bowl of noodles",
    "yellow cup of cocoa",
  ] {
    teach(tab, "nom", "Feed", food)
  }

  tab.click("Moss's dictionary")

  // It isn't about eating, since Pip used the word for food that was only being held up.
  expect guesses(tab) == ["any food"]
  tab.click(role(:button, "nom"))
  expect tab.is_visible("Pip agreed that the blue bowl of kibble is “nom”.")
}

test "a reload in the middle of the hatching loses none of the baby's words" {
  tab = open_tab("/")
  teach(tab, "a b c d e", "Point", "red ball")
  tab.click("Family")
  tab.click("Hatch an egg")
  tab.reload()
  expect caption(tab) == "Moss is pleased to see you, and knows 5 words."
}

test "each pet keeps its own words, and any of them can have a baby" {
  tab = open_tab("/")
  teach_dinner(tab)
  hatch(tab)
  teach(tab, "wug", "Point", "red ball")
  tab.click("Play with Pip")
  hatch(tab)
  expect tab.texts(css(".pet-button"))
    == ["Pip The first 1 word", "Moss Pip's baby 2 words", "Fig Pip's baby 1 word"]
  tab.click("Fig's dictionary")
  expect words(tab) == ["nom"]
}

// Pip, Moss, Fig and Tuft, each the baby of the one before. All take "the" to mean anything, and
// each has one word that the others haven't heard.
fn four_generations() -> Family {
  var family = Family()
  family.hear(said("the", :point, :red_ball))
  family.hear(said("the", :feed, :milk))
  for _ in 0..3 { family.hatch() }
  for pet, word in ["nom", "wug", "zib", "dax"] {
    family.visit(pet)
    family.hear(said(word, :point, :yellow_duck))
  }

  family
}

test "whichever pet is out fetches, wishes and forgets by its own words" {
  (name, word) = each(("Pip", "nom"), ("Moss", "wug"), ("Fig", "zib"), ("Tuft", "dax"))
  tab = open_with(four_generations())
  tab.click("Family")
  tab.click("Play with {name}")
  expect question(tab).ends_with("“{word}”?")

  fetch(tab, "nom wug zib dax")
  expect question(tab) == "{name} proudly holds up the yellow duck. Is this “{word}”?"
  tab.click("What do you want?")
  expect question(tab) == "{name} wants to play, and asks for “{word}”."
  tab.click("Later")
  wait(30s)
  expect question(tab) != "" and pet_says(tab) == "{word}!"

  tab.click("{name}'s dictionary")
  tab.click(role(:button, word))
  tab.click("Forget")
  expect tab.is_visible("Forget “{word}”?")
}

test "a grandchild's lessons come from its own parent" {
  tab = open_with(four_generations())
  tab.click("Family")
  tab.click("Play with Moss")
  tab.click("Hatch an egg")
  wait(5s)
  expect caption(tab).starts_with("Moss said “the” while")
    and tab.count(css(".parent .coat-1")) == 1

  tab.click("Bean's dictionary")
  expect words(tab) == ["wug", "the"]
  tab.click(role(:button, "wug"))
  expect tab.texts(css(".occasions p"))[0] == "Moss said “wug” while pointing at the yellow duck."
}

test "the family's words show who has kept a misunderstanding, and who has been put right" {
  tab = open_tab("/")
  teach_dinner(tab)
  hatch(tab)
  hatch(tab)
  expect tab.texts(css(".shared-word dd")) == ["Pip, Moss, Fig: anything in a blue bowl"]

  teach(tab, "wug", "Point", "red ball")
  tab.click("Play with Pip")
  teach(tab, "nom", "Feed", "red apple")
  expect tab.texts(css(".shared-word dt")) == ["nom", "wug"]
  expect tab.texts(css(".shared-word dd"))
    == ["Pip: eating any food", "Moss, Fig: anything in a blue bowl", "Fig: any red ball"]
}

test "starting over needs a yes" {
  tab = open_tab("/")
  teach_dinner(tab)
  hatch(tab)
  tab.click("Start over")
  tab.click("Cancel")
  expect tab.count(css(".pet-button")) == 2
  start_over(tab)
  expect tab.texts(css(".pet-button")) == ["Pip The first 0 words"]
}

test "each reading has its score, and each pet counts the noted words that it knows" {
  var family = Family()
  family.hear(said("zib", :point, :milk))
  family.hatch()
  family.hear(said("dax", :point, :red_ball))
  family.hatch()
  family.hear(said("nom", :feed, :kibble))
  family.visit(1)
  family.hear(said("dax", :point, :green_ball))
  family.set_note("dax", Note { things: things_shaped(:ball), doing: :whatever })
  family.set_note("nom", noted_dinner().notes.get("nom"))

  tab = open_with(family)
  tab.click("Family")
  expect tab.texts(css(".pet-button")) == [
    "Pip The first 1 word",
    "Moss Pip's baby 2 words Understands 1 of 1",
    "Fig Moss's baby 3 words Understands 0 of 2",
  ]
  expect tab.texts(css(".shared-word")) == [
    "zib Pip, Moss, Fig: anything in a green cup",
    "dax Moss: any ball Understood Fig: any red ball Agrees on 21 of 24",
    "nom Fig: anything in a blue bowl Agrees on 14 of 24",
  ]
}
