// Steps and readings that the page tests share.
import json
import test_tabs { BrowserTab, css, open_tab, role, wait }
import ./rules/family { Family }
import ./rules/helpers { foods, said }
import ./rules/house { Thing }
import ./rules/note { Note }

pub fn open_with(family: Family) -> BrowserTab {
  tab = open_tab("/")
  tab.store(:unsent, "family", json.encode(family))
  tab.reload()
  tab
}

pub fn saved_family(tab: BrowserTab) -> Family {
  json.try_decode<Family>(tab.stored(:unsent, "family") else "") else panic("no family is saved")
}

pub fn teach(tab: BrowserTab, phrase: Str, verb: Str, thing: Str) {
  tab.click(role(:button, thing))
  tab.type("Your words", phrase)
  tab.click(verb)
}

pub fn teach_dinner(tab: BrowserTab) {
  teach(tab, "nom", "Feed", "blue bowl of kibble")
  teach(tab, "nom", "Feed", "blue bowl of fish")
}

// Dinner, with a note that it meant eating food.
pub fn noted_dinner() -> Family {
  var family = Family()
  family.hear(said("nom", :feed, :kibble))
  family.hear(said("nom", :feed, :fish))
  family.set_note("nom", Note { things: foods, doing: :eating })
  family
}

// Opens the word's page, and leaves it open.
pub fn write_note(tab: BrowserTab, word: Str, things: [Thing], doing: Str) {
  tab.click(role(:button, word))
  tab.click("None")
  for thing in things { tab.click(role(:checkbox, thing.label)) }
  tab.click(doing)
  tab.click("Save note")
}

pub fn card_scores(tab: BrowserTab) -> List<Text> { tab.texts(css(".entry .score")) }
pub fn page_score(tab: BrowserTab) -> Text { tab.texts(css("dialog .score")).join("") }

pub fn fetch(tab: BrowserTab, phrase: Str) {
  tab.type("Your words", phrase)
  tab.click("Fetch it")
}

pub fn give(tab: BrowserTab, thing: Str) {
  tab.click(role(:button, thing))
  tab.click("Give the {thing}")
}

pub fn words(tab: BrowserTab) -> List<Text> { tab.texts(css(".entry h3")) }
pub fn guesses(tab: BrowserTab) -> List<Text> { tab.texts(css(".entry .guess")) }
pub fn caption(tab: BrowserTab) -> Text { tab.texts(css(".caption")).join("") }

pub fn banner(tab: BrowserTab) -> Text { tab.texts(css(".banner")).join(" + ") }

// The thing that the pet is holding, by its name in the code.
pub fn held(tab: BrowserTab) -> Text? {
  if tab.count(css(".held")) == 0 { return none }
  tab.attribute(css(".held"), "data-thing")
}

// Waits for the pet to finish moving, and reads what it's asking.
pub fn question(tab: BrowserTab) -> Text {
  wait(5s)
  tab.texts(css(".question")).join("")
}

pub fn pet_says(tab: BrowserTab) -> Text { tab.texts(css(".said")).join("") }

pub fn hatch(tab: BrowserTab) {
  tab.click("Family")
  tab.click("Hatch an egg")
  wait(15s)
}

// The words in the pet's speech bubble, without their punctuation.
pub fn words_spoken(tab: BrowserTab) -> List<Text> {
  plain = pet_says(tab).replace("?", "").replace("!", "").replace("♥", "")
  plain.words().list().map(word => Text(word))
}

// Whether all of it can be seen in a window of this height, and inside a word's page if one is
// open.
pub fn is_in_view(tab: BrowserTab, target: Str, height: Int) -> Bool {
  var top = 0.0, bottom = F64(height)
  if tab.count(css("dialog")) > 0 {
    frame = tab.bounding_box(css("dialog"))
    top = max(top, frame.y)
    bottom = min(bottom, frame.y + frame.height)
  }

  box = tab.bounding_box(target)
  box.y > top - 1.0 and box.y + box.height < bottom + 1.0
}
