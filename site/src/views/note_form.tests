import test_tabs { BrowserTab, css, open_tab, role }
import ../page_steps {
  card_scores, guesses, hatch, noted_dinner, open_with, page_score, question, save_unheard,
  saved_family, start_over, submit_spelling, teach, teach_dinner, write_note,
}
import ../rules/helpers { foods, things_shaped }

with test_tabs

fn ticked(tab: BrowserTab) -> List<Thing> {
  Thing.all.filter(thing => tab.is_checked(role(:checkbox, thing.label)))
}

test "a note is scored, can be changed, and isn't saved with nothing ticked" {
  tab = open_tab("/")
  teach_dinner(tab)
  expect card_scores(tab).is_empty()
  write_note(tab, "nom", foods, "only eating")
  expect saved_family(tab) == noted_dinner()
  expect page_score(tab) == "Agrees on 14 of 24"
  expect tab.texts(css(".entry .badge")) == ["Agrees on 14 of 24", "1 of 14 ideas"]
  expect guesses(tab) == ["anything in a blue bowl"] and tab.count(css(".occasions li")) == 2

  tab.click("whatever we do")
  expect tab.is_visible("Not saved yet.") and page_score(tab) == "Agrees on 14 of 24"
  tab.click("Save note")
  expect not tab.is_visible("Not saved yet.") and page_score(tab) == "Agrees on 16 of 24"

  tab.click("None")
  tab.click("Save note")
  expect tab.texts(role(:alert)) == ["Tick at least one thing first."]
  tab.reload()
  expect card_scores(tab) == ["Agrees on 16 of 24"]
  tab.click(role(:button, "nom"))
  expect ticked(tab) == foods and tab.is_checked("whatever we do")
}

test "All ticks everything, a tick can be taken back, and a note can be removed" {
  tab = open_with(noted_dinner())
  tab.click(role(:button, "nom"))
  tab.click("All")
  tab.click(role(:checkbox, "red duck"))
  tab.click("Save note")
  expect saved_family(tab).notes.get("nom")
    == Note { things: Thing.all.filter(thing => thing != :red_duck), doing: :eating }

  tab.click("Remove note")
  expect saved_family(tab).notes.is_empty() and ticked(tab).is_empty()
  expect tab.count(css(".score")) == 0 and not tab.is_visible("Remove note")
}

test "closing a word's page drops unsaved ticks, and Remove note doesn't ask" {
  tab = open_tab("/")
  teach(tab, "nom", "Feed", "blue bowl of kibble")
  write_note(tab, "nom", foods, "only eating")
  tab.click("All")
  expect tab.is_visible("Not saved yet.")
  tab.click("Close")
  tab.click(role(:button, "nom"))
  expect ticked(tab) == foods and page_score(tab) == "Agrees on 14 of 24"
  expect not tab.is_visible("Not saved yet.")

  tab.click("Remove note")
  expect tab.count(css("[role=alertdialog]")) == 0 and tab.count(css(".score")) == 0
}

test "a word can be understood without the pet being sure" {
  tab = open_tab("/")
  teach(tab, "dax", "Point", "red ball")
  write_note(tab, "dax", [:red_ball], "whatever we do")
  expect page_score(tab) == "Understood"
  tab.click("Close")
  expect tab.texts(css(".entry .badge")) == ["Understood", "1 of 10 ideas"]
  expect question(tab).ends_with("“dax”?") and tab.has_text(css(".hint"), "It's torn between")
}

test "a note follows a renaming, and lasts while any pet knows the word" {
  tab = open_tab("/")
  teach(tab, "dax", "Point", "red ball")
  write_note(tab, "dax", things_shaped(:ball), "whatever we do")
  expect page_score(tab) == "Agrees on 21 of 24"
  submit_spelling(tab, "zib")
  expect page_score(tab) == "Agrees on 21 of 24" and ticked(tab) == things_shaped(:ball)
  tab.click("Close")
  teach(tab, "dax", "Point", "red ball")
  expect tab.texts(css(".entry header"))
    == ["dax 1 of 10 ideas", "zib Agrees on 21 of 24 1 of 10 ideas"]

  hatch(tab)
  tab.click("Play with Pip")
  tab.click("Pip's dictionary")
  forget_only_lesson(tab, "zib")
  expect card_scores(tab).is_empty()
  tab.click("Family")
  tab.click("Play with Moss")
  tab.click("Moss's dictionary")
  expect tab.texts(css(".entry header")) == ["dax Sure", "zib Agrees on 21 of 24 Sure"]
}

fn forget_only_lesson(tab: BrowserTab, word: Str) {
  tab.click(role(:button, word))
  tab.click("Forget")
  tab.click("Forget it")
}

test "a word that the family has lost comes back with no note" {
  tab = open_tab("/")
  teach(tab, "dax", "Point", "red ball")
  write_note(tab, "dax", [:red_ball], "whatever we do")
  tab.click("Close")
  expect card_scores(tab) == ["Understood"]
  if each(true, false) {
    forget_only_lesson(tab, "dax")
  } else {
    start_over(tab)
    tab.click("Pip's dictionary")
  }

  teach(tab, "dax", "Point", "red ball")
  expect tab.texts(css(".entry header")) == ["dax 1 of 10 ideas"]
}

test "an open form follows another tab's note" {
  (first, second) = (open_with(noted_dinner()), open_tab("/"))
  first.click(role(:button, "nom"))
  write_note(second, "nom", [:cactus], "only playing")
  expect ticked(first) == [:cactus] and first.is_checked("only playing")
  expect page_score(first) == "Agrees on 20 of 24"
}

test "an overtaken save keeps the ticks, so that it can be tried again" {
  var family = noted_dinner()
  tab = open_with(family)
  tab.click(role(:button, "nom"))
  tab.click("All")
  family.set_note("nom", none)
  save_unheard(tab, family)
  tab.click("Save note")
  expect saved_family(tab) == family and tab.is_visible("Not saved yet.")
  tab.click("Save note")
  expect saved_family(tab).notes.get("nom") == Note { things: Thing.all, doing: :eating }
}

test "a note can be written by keyboard, on a phone's screen" {
  tab = open_tab("/")
  tab.resize(360, 740)
  teach_dinner(tab)
  tab.press_in(role(:button, "nom"), "enter")
  expect not tab.overflows_horizontally(css("dialog"))
  expect tab.bounding_box(css(".things label:last-child")).width >= 44.0

  // The focus starts on Close. All and None come next, and then the things.
  for _ in 0..2 { tab.press("tab") }
  for thing in Thing.all {
    tab.press("tab")
    if thing.is_food { tab.press("space") }
  }

  for key in ["tab", "down", "tab", "enter"] { tab.press(key) }
  expect saved_family(tab) == noted_dinner() and tab.is_focused("Save note")
}
