import test_tabs { css, open_tab, role }
import ../page_steps {
  caption, guesses, page_score, rename, save_unheard, saved_family, submit_spelling, teach, words,
  write_note,
}
import ../rules/helpers { foods, said }

with test_tabs

test "by keyboard, the list picks a thing and Enter repeats the last verb" {
  tab = open_tab("/")
  teach(tab, "whee", "Play", "red ball")
  tab.type("Thing", "milk")
  tab.press_in("Your words", "enter")
  expect guesses(tab) == ["playing with anything"]
}

test "a phrase that can't be used gets advice, and teaches nothing" {
  tab = open_tab("/")
  tab.click("Point")
  expect tab.texts(role(:alert)) == ["Type a word first. Any made-up word will do."]
  teach(tab, "a b c d e f g", "Point", "red ball")
  expect tab.texts(role(:alert)) == ["That's a lot for small ears. Try 6 words or fewer."]
  expect words(tab).is_empty()
  tab.type("Your words", "a")
  expect not tab.is_visible(role(:alert))
}

test "punctuation separates words, and a symbol counts as a letter" {
  tab = open_tab("/")
  teach(tab, "n.o.m. nom~ nom!", "Point", "red ball")
  expect words(tab) == ["n", "o", "m", "nom~", "nom"]
  expect guesses(tab) == List.filled(5, Text("any red ball"))
  expect tab.texts(css(".grounds")) == List.filled(5, Text("From 1 occasion ›"))
}

test "a renamed word is respelled in the box, so the next lesson doesn't bring it back" {
  tab = open_tab("/")
  teach(tab, "Nom, dax nomnom", "Feed", "blue bowl of kibble")
  rename(tab, "nom", "dax")
  expect tab.value("Your words") == "Nom, dax nomnom"
  rename(tab, "nom", "grub")
  tab.click("Feed")
  expect words(tab) == ["grub", "dax", "nomnom"]
  expect tab.texts(css(".grounds")) == List.filled(3, Text("From 2 occasions ›"))
  expect tab.value("Your words") == "grub, dax nomnom"
}

test "a word can be renamed to its own spelling, which keeps its note and respells the box" {
  tab = open_tab("/")
  teach(tab, "NOM, dax", "Feed", "blue bowl of kibble")
  write_note(tab, "nom", foods, "only eating")
  submit_spelling(tab, "Nom!")
  expect not tab.is_visible(role(:alert)) and page_score(tab) == "Agrees on 14 of 24"
  tab.click("Close")
  expect caption(tab) == "It's “nom” from now on. That's all the same to Pip."
  expect tab.value("Your words") == "nom, dax"
}

test "an overtaken renaming leaves the box alone, and so does another tab's" {
  (tab, other) = (open_tab("/"), open_tab("/"))
  teach(tab, "nom", "Feed", "blue bowl of kibble")
  var family = saved_family(tab)
  family.hear(said("wug", :point, :red_ball))
  save_unheard(tab, family)
  rename(tab, "nom", "grub")
  expect words(tab) == ["wug", "nom"] and tab.value("Your words") == "nom"
  other.reload()
  rename(other, "nom", "grub")
  expect words(tab) == ["wug", "grub"] and tab.value("Your words") == "nom"
}

table Piece | typed: Str {
  plain     | "nom"
  shouted   | "NOM"
  quoted    | "'nom’"
  softened  | "no\u{ad}m"
  doubled   | "nomnom"
  joined    | "nom-nom"
  owning    | "nom’s"
  other     | "Dax"
}

table Gap | typed: Str {
  space   | " "
  comma   | ", "
  bang    | "‼\u{fe0f}"
  dash    | " -"
}

type Pieces = List<(Piece, Gap)> where 1 <= it.size <= 3

test "whatever is in the box, it says the same after a renaming, in the new spelling" (
  pieces: Pieces,
) {
  tab = open_tab("/")
  teach(tab, "nom", "Feed", "blue bowl of kibble")
  tab.click("Clear")
  tab.paste("Your words", pieces.map(((piece, gap)) => "{piece.typed}{gap.typed}").join(""))
  tab.click("Feed")
  rename(tab, "nom", "grub")
  tab.click("Feed")

  // The renaming has respelled the earlier lesson, so the two should now be alike.
  diary = copy saved_family(tab).pet().diary
  expect diary.size == 3 and diary[2] == diary[1]
}
