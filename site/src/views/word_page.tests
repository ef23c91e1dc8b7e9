import test_tabs { BrowserTab, css, open_tab, role, wait }
import ../page_steps {
  caption, card_scores, first_forget, guesses, hatch, last_forget, noted_kibble, open_with,
  pet_says, question, save_heard, save_unheard, saved_family, submit_spelling, teach, teach_dinner,
  words, write_note,
}
import ../rules/family { Family }
import ../rules/helpers { foods, said, told }
import ../rules/note { Note }

with test_tabs

test "a word's page lists its own occasions, and the meanings that fit as well" {
  tab = open_tab("/")
  teach(tab, "zib wug", "Point", "red ball")
  teach(tab, "nom", "Feed", "blue bowl of fish")
  teach(tab, "wug", "Play", "green ball")
  expect tab.texts(css(".grounds"))
    == ["From 2 occasions ›", "From 1 occasion ›", "From 1 occasion ›"]
  tab.click(role(:button, "wug"))
  expect tab.texts(css(".belief")) == ["Pip thinks it means any ball."]
  expect tab.texts(css(".occasions p")) == [
    "You said “zib wug” while pointing at the red ball.",
    "You said “wug” while playing with the green ball.",
  ]
  expect tab.texts(css(".rivals li")) == ["anything at all"]
  tab.press("escape")
  expect not tab.is_visible(css(".belief"))
}

// Six occasions of "wug", of every kind, in among those of another word.
fn long_story() -> Family {
  var family = Family()
  for occasion in [
    said("nom", :feed, :kibble),
    said("wug", :point, :red_ball),
    told(:no, "wug", :feed, :milk),
    told(:no, "nom", :point, :cactus),
    said("nom wug", :feed, :green_ball),
    told(:yes, "wug", :play, :blue_ball),
    said("nom", :feed, :fish),
    told(:no, "wug", :point, :red_boot),
    said("wug", :play, :yellow_ball),
  ] {
    family.hear(occasion)
  }

  family
}

test "a word's page has every one of its occasions, each with its own picture" {
  tab = open_with(long_story())
  tab.click(role(:button, "wug"))
  expect tab.texts(css(".belief")) == ["Pip is sure it means any ball."]
  expect tab.texts(css(".occasions p")) == [
    "You said “wug” while pointing at the red ball.",
    "You said that eating the green cup of milk isn't “wug”.",
    "You said “nom wug” while serving the green ball.",
    "You agreed that playing with the blue ball is “wug”.",
    "You said that the red boot isn't “wug”.",
    "You said “wug” while playing with the yellow ball.",
  ]

  pictures = List.filled_by(
    6,
    at => tab.attribute(css(".occasions li:nth-child({at + 1}) .picture"), "aria-label") else "",
  )
  expect pictures == [
    "the red ball", "eating the green cup of milk", "eating the green ball",
    "playing with the blue ball", "the red boot", "playing with the yellow ball",
  ]
}

test "a word's page has every rival meaning" {
  tab = open_tab("/")
  teach(tab, "wug", "Point", "red ball")
  teach(tab, "wug", "Point", "red boot")
  expect tab.texts(css(".entry .badge")) == ["1 of 4 ideas"]
  tab.click(role(:button, "wug"))
  expect tab.texts(css(".belief b")) == ["anything big and red"]
  expect tab.texts(css(".rivals li")) == ["anything red", "anything big", "anything at all"]
}

test "each Forget button takes out the occasion beside it" {
  (row, occasion) = each((1, 1), (2, 2), (3, 4), (4, 5), (5, 7), (6, 8))
  tab = open_with(long_story())
  tab.click(role(:button, "wug"))
  tab.click(css(".occasions li:nth-child({row}) button"))

  var expected = copy long_story().pet().diary
  expected.remove(occasion)
  expect saved_family(tab).pet().diary == expected
}

test "an occasion that the guess goes against is marked" {
  tab = open_tab("/")
  teach(tab, "quack", "Point", "yellow duck")
  teach(tab, "quack", "Point", "yellow duck")
  tab.click("Fetch it")
  wait(5s)
  tab.click("No")
  tab.click(role(:button, "quack"))
  expect tab.texts(css(".denied p"))
    == ["You said that the yellow duck isn't “quack”. This one goes against the guess."]
  expect tab.count(css(".occasions .warning")) == 1
}

test "three noes aren't called outvoted by one lesson, and a fourth isn't asked for" {
  tab = open_tab("/")
  teach(tab, "wug", "Point", "red ball")
  for _ in 0..3 {
    tab.click("Fetch it")
    wait(5s)
    tab.click("No")
  }

  advice = caption(tab)
  tab.click(role(:button, "wug"))
  expect tab.count(css(".occasions .warning")) == 3
  expect not tab.has_text(css(".occasions"), "outvoted")
  expect advice
    == "Hmm. Pip has nothing else to go on, so “wug” still seems to mean any red ball. Show it something that is “wug”."
}

test "the pet can be invited to ask about an older word" {
  tab = open_tab("/")
  teach_dinner(tab)
  teach(tab, "wug", "Point", "red ball")
  tab.click(role(:button, "nom"))
  tab.click("Let Pip ask about “nom”")
  expect not tab.is_visible(css(".belief")) and question(tab).ends_with("“nom”?")
}

test "forgetting a slip puts the guess back" {
  tab = open_tab("/")
  teach(tab, "nom", "Point", "green bear")
  teach_dinner(tab)
  expect guesses(tab) == ["anything at all"]
  tab.click(role(:button, "nom"))
  tab.double_click(first_forget)
  expect guesses(tab) == ["anything in a blue bowl"] and tab.count(css(".occasions li")) == 2
}

test "what a baby forgets, its parent still knows" {
  tab = open_tab("/")
  teach_dinner(tab)
  hatch(tab)
  teach(tab, "wug", "Point", "red ball")
  teach(tab, "wug", "Point", "green ball")
  tab.click("Moss's dictionary")
  tab.click(role(:button, "wug"))
  tab.click(last_forget)
  tab.click("Close")
  expect guesses(tab) == ["any red ball", "anything in a blue bowl"]

  tab.click("Family")
  tab.click("Play with Pip")
  tab.click("Pip's dictionary")
  expect words(tab) == ["nom"] and tab.texts(css(".grounds")) == ["From 2 occasions ›"]
}

test "Forget asks before losing a word altogether, and the word's page doesn't come back" {
  tab = open_tab("/")
  teach(tab, "wug", "Point", "red ball")
  tab.click(role(:button, "wug"))
  tab.click(last_forget)
  tab.click("Cancel")
  expect words(tab) == ["wug"]
  tab.click(last_forget)
  tab.click("Forget it")
  expect words(tab).is_empty() and question(tab) == "" and pet_says(tab) == ""
  teach(tab, "wug", "Point", "red ball")
  expect not tab.is_visible(css(".belief"))
}

fn confirmation(tab: BrowserTab) -> Text { tab.texts(css("[role=alertdialog] p")).join("") }

const loses_word = "That's the only time it was said, so Pip will lose it altogether."

test "Forget says if a word's note would go with it, and Cancel keeps both" {
  tab = noted_kibble()
  before = saved_family(tab)
  tab.click(role(:button, "nom"))
  tab.click("Forget")
  expect confirmation(tab) == "{loses_word} Your note for “nom” will go too."
  tab.click("Cancel")
  expect saved_family(tab) == before
  tab.click("Forget")
  tab.click("Forget it")
  expect saved_family(tab) == Family()
}

test "Forget says nothing of a note that another pet's word keeps" {
  tab = noted_kibble()
  hatch(tab)
  for button in ["Play with Pip", "Pip's dictionary", role(:button, "nom"), "Forget"] {
    tab.click(button)
  }

  expect confirmation(tab) == loses_word
  tab.click("Forget it")
  expect words(tab).is_empty()
  for button in ["Family", "Play with Moss", "Moss's dictionary"] { tab.click(button) }
  expect words(tab) == ["nom"] and card_scores(tab) == ["Agrees on 14 of 24"]
}

test "a Forget names the words and the notes that it takes, in the order that they were heard" {
  tab = open_tab("/")
  teach(tab, "nom wug zib dax", "Feed", "blue bowl of kibble")
  teach(tab, "dax", "Point", "red ball")
  for word in ["zib", "dax", "nom"] {
    write_note(tab, word, [:kibble], "only eating")
    tab.click("Close")
  }

  tab.click(role(:button, "wug"))
  tab.click("Forget")
  expect tab.is_visible("Forget “nom wug zib”?")
  expect confirmation(tab) == "{loses_word} Your notes for “nom” and “zib” will go too."
  tab.click("Forget it")
  expect words(tab) == ["dax"] and guesses(tab) == ["any red ball"]
  expect tab.texts(css(".grounds")) == ["From 1 occasion ›"]
  expect card_scores(tab) == ["Agrees on 22 of 24"]
}

type AlsoSaid = nowhere | to_this_pet | to_another_pet

test "the notes that a Forget removes are just those that it has named first" {
  var family = Family()
  family.hatch()
  family.hear(said("nom wug", :feed, :kibble))
  phrase: List<Text> = ["nom", "wug"]
  for word in phrase {
    also = each(AlsoSaid.all)
    if also == :to_another_pet { family.visit(0) }
    if also != :nowhere { family.hear(said(word, :point, :milk)) }
    family.visit(1)
    if each(false, true) {
      family.set_note(word, Note { things: foods, doing: :eating })
    }
  }

  tab = open_with(family)
  tab.click(role(:button, "wug"))
  tab.click(first_forget)
  warning = confirmation(tab)
  if tab.is_visible("Forget it") { tab.click("Forget it") }
  gone = phrase.filter(word => family.notes.has(word) and not saved_family(tab).notes.has(word))
  expect phrase.filter(word => warning.contains("“{word}”")) == gone
  expect warning.contains("note") == not gone.is_empty()
}

test "a note that's saved while the confirmation is open isn't lost unannounced" {
  var family = Family()
  family.hear(said("nom", :feed, :kibble))
  tab = open_with(family)
  tab.click(role(:button, "nom"))
  tab.click("Forget")
  family.set_note("nom", Note { things: foods, doing: :eating })
  if each(true, false) { save_heard(tab, family) } else { save_unheard(tab, family) }
  tab.click("Forget it")
  expect saved_family(tab) == family
  tab.click("Forget")
  expect confirmation(tab).contains("note for “nom”")
}

test "a renamed word means what it did, and the pet asks the same question with it" {
  tab = open_tab("/")
  teach_dinner(tab)
  asked = question(tab)
  tab.click(role(:button, "nom"))
  submit_spelling(tab, "Grub")
  expect tab.texts(css("dialog h2")) == ["grub"]
  tab.click("Close")
  expect words(tab) == ["grub"] and guesses(tab) == ["anything in a blue bowl"]
  expect question(tab) == asked.replace("nom", "grub")
}

test "a word can't be renamed to nothing, to two words, or to one that's taken" {
  tab = open_tab("/")
  teach(tab, "zib wug", "Point", "red ball")
  tab.click(role(:button, "zib"))
  for (spelling, advice) in [
    ("", "Type a word first. Any made-up word will do."),
    ("a b", "One word, please."),
    ("WUG", "The family already has a word “wug”."),
  ] {
    submit_spelling(tab, spelling)
    expect tab.texts(role(:alert)) == [advice]
  }

  expect words(tab) == ["zib", "wug"]
}

test "Rename reaches the pets that aren't out, and keeps clear of their words" {
  tab = open_tab("/")
  teach_dinner(tab)
  hatch(tab)
  teach(tab, "wug", "Point", "red ball")
  tab.click("Play with Pip")
  tab.click("Pip's dictionary")
  tab.click(role(:button, "nom"))
  submit_spelling(tab, "wug")
  expect tab.texts(role(:alert)) == ["The family already has a word “wug”."]

  submit_spelling(tab, "Grub!")
  tab.click("Close")
  tab.click("Family")
  expect tab.texts(css(".shared-word"))
    == ["grub Pip, Moss: anything in a blue bowl", "wug Moss: any red ball"]
}
