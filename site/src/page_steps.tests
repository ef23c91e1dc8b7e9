// The steps and readings that the page tests share. This file has no tests of its own.
import json
import test_tabs { BrowserTab, css, open_tab, role, wait }
import ./rules/diary { Occasion }
import ./rules/family { Family }
import ./rules/helpers { foods, said }
import ./rules/house { Scene, Thing, scenes }
import ./rules/note { Note }
import ./wording { doing_text, scene_text }

pub fn open_with(family: Family) -> BrowserTab {
  tab = open_tab("/")
  save_heard(tab, family)
  tab.reload()
  tab
}

// Saves a family as another tab would.
pub fn save_heard(tab: BrowserTab, family: Family) {
  tab.store(:unsent, "family", json.encode(family))
}

// The same, but this tab hasn't yet heard of it, so its next press is overtaken.
pub fn save_unheard(tab: BrowserTab, family: Family) {
  tab.store(:unsent, "family", json.encode(family), is_heard: false)
}

pub fn saved_family(tab: BrowserTab) -> Family {
  json.try_decode<Family>(tab.stored(:unsent, "family") else "") else panic("no family is saved")
}

pub fn teach(tab: BrowserTab, phrase: Str, verb: Str, thing: Str) {
  tab.click(role(:button, thing))
  tab.type("Your words", phrase)
  tab.click(verb)
}

pub fn teach_dinner(tab: BrowserTab) {
  teach(tab, "nom", "Feed", "blue bowl of kibble")
  teach(tab, "nom", "Feed", "blue bowl of fish")
}

// Leaves "wug" tied between any ball and anything at all.
pub fn teach_ball(tab: BrowserTab) {
  teach(tab, "wug", "Point", "red ball")
  teach(tab, "wug", "Point", "green ball")
}

pub fn teach_red_and_ball(tab: BrowserTab) {
  teach_ball(tab)
  teach(tab, "zib", "Point", "red bear")
  teach(tab, "zib", "Point", "red apple")
  teach(tab, "zib", "Point", "red boot")
}

// Dinner, with a note that it meant eating food.
pub fn noted_dinner() -> Family {
  var family = Family()
  family.hear(said("nom", :feed, :kibble))
  family.hear(said("nom", :feed, :fish))
  family.set_note("nom", Note { things: foods, doing: :eating })
  family
}

// One more food would get "nom" understood.
pub fn noted_kibble() -> BrowserTab {
  tab = open_tab("/")
  teach(tab, "nom", "Feed", "blue bowl of kibble")
  write_note(tab, "nom", foods, "only eating")
  expect page_score(tab) == "Agrees on 14 of 24" and is_quiet(tab)
  tab.click("Close")
  tab
}

// Opens the word's page, and leaves it open.
pub fn write_note(tab: BrowserTab, word: Str, things: [Thing], doing: Str) {
  tab.click(role(:button, word))
  tab.click("None")
  for thing in things { tab.click(role(:checkbox, thing.label)) }
  tab.click(doing)
  tab.click("Save note")
}

pub fn fetch(tab: BrowserTab, phrase: Str) {
  tab.type("Your words", phrase)
  tab.click("Fetch it")
}

pub fn give(tab: BrowserTab, thing: Str) {
  tab.click(role(:button, thing))
  tab.click("Give the {thing}")
}

// Renames the word whose page is open, and leaves that open.
pub fn submit_spelling(tab: BrowserTab, spelling: Str) {
  tab.type("New spelling", spelling)
  tab.click("Rename")
}

pub fn rename(tab: BrowserTab, from: Str, to: Str) {
  tab.click(role(:button, from))
  submit_spelling(tab, to)
  tab.click("Close")
}

pub fn hatch(tab: BrowserTab) {
  tab.click("Family")
  tab.click("Hatch an egg")
  wait(15s)
}

pub fn start_over(tab: BrowserTab) {
  for button in ["Family", "Start over", "Say goodbye"] { tab.click(button) }
}

pub const first_forget = css(".occasions li:first-child button")
pub const last_forget = css(".occasions li:last-child button")

pub fn card_scores(tab: BrowserTab) -> List<Text> { tab.texts(css(".entry .score")) }
pub fn page_score(tab: BrowserTab) -> Text { tab.texts(css("dialog .score")).join("") }

pub fn words(tab: BrowserTab) -> List<Text> { tab.texts(css(".entry h3")) }
pub fn guesses(tab: BrowserTab) -> List<Text> { tab.texts(css(".entry .guess")) }
pub fn caption(tab: BrowserTab) -> Text { tab.texts(css(".caption")).join("") }

pub fn banner(tab: BrowserTab) -> Text { tab.texts(css(".banner")).join(" + ") }

// Whether there's no sign of a celebration.
pub fn is_quiet(tab: BrowserTab) -> Bool { tab.count(css(".banner, .sparkle")) == 0 }

// The thing that the pet is holding, by its name in the code.
pub fn held(tab: BrowserTab) -> Text? {
  if tab.count(css(".held")) == 0 { return none }
  tab.attribute(css(".held"), "data-thing")
}

// Waits for the pet to finish moving, and reads what it's asking.
pub fn question(tab: BrowserTab) -> Text {
  wait(5s)
  tab.texts(css(".question")).join("")
}

pub fn pet_says(tab: BrowserTab) -> Text { tab.texts(css(".said")).join("") }

// The words in the pet's speech bubble, without their punctuation.
pub fn words_spoken(tab: BrowserTab) -> List<Text> {
  plain = pet_says(tab).replace("?", "").replace("!", "").replace("♥", "")
  plain.words().list().map(word => Text(word))
}

pub fn is_cheering(tab: BrowserTab) -> Bool { tab.count(css(".pet .antic-cheer")) > 0 }

pub fn is_cheering_for(tab: BrowserTab, word: Str) -> Bool {
  pet_says(tab) == "{word}!" and tab.count(css(".pet .antic-cheer")) == 1
}

// Reads the example from the question, and expects the picture and the pet to show the same one.
pub fn example_shown(tab: BrowserTab, phrase: Str) -> Scene {
  asked = question(tab)
  scene = scenes.first_where(scene => asked.ends_with("{doing_text(scene)}. Is this “{phrase}”?"))
    else panic("that isn't a question about {phrase}: {asked}")
  expect pet_says(tab).starts_with(phrase)
  expect tab.attribute(css(".conversation .picture"), "aria-label") == scene_text(scene)
  expect held(tab) == scene.thing.name
  expect tab.count(css(".held .paint-{scene.thing.color.name}")) == 1
  expect tab.count(css(".pet .antic-eat")) == if scene.deed == :feed { 1 } else { 0 }
  expect tab.count(css(".pet .antic-play")) == if scene.deed == :play { 1 } else { 0 }
  scene
}

// Expects the answer to add one occasion to the diary, and to change nothing else.
pub fn answer(tab: BrowserTab, is_yes: Bool, scene: Scene, words: List<Text>) {
  var expected = saved_family(tab)
  expected.hear(Occasion { teacher: :you, telling: if is_yes { :yes } else { :no }, scene, words })

  tab.click(if is_yes { "Yes" } else { "No" })
  expect saved_family(tab) == expected
}

// Whether all of it can be seen in a window of this height, and inside a word's page if one is
// open.
pub fn is_in_view(tab: BrowserTab, target: Str, height: Int) -> Bool {
  var top = 0.0, bottom = F64(height)
  if tab.count(css("dialog")) > 0 {
    frame = tab.bounding_box(css("dialog"))
    top = max(top, frame.y)
    bottom = min(bottom, frame.y + frame.height)
  }

  box = tab.bounding_box(target)
  box.y > top - 1.0 and box.y + box.height < bottom + 1.0
}

pub fn is_warned(tab: BrowserTab) -> Bool { tab.has_text(css("body"), "couldn't be saved") }

// A word's page has a warning of its own, since it covers the rest.
pub fn expect_warning_in_view(tab: BrowserTab, height: Int) {
  front = if tab.count(css("dialog")) > 0 { "dialog" } else { "main >" }
  warning = css("{front} .unsaved[role=alert]")
  expect is_warned(tab) and not tab.is_visible("Dismiss") and tab.count(css(".unsaved button")) == 0
  expect tab.has_text(warning, "make room") and is_in_view(tab, warning, height)

  space = tab.bounding_box(warning)
  buttons = tab.bounding_boxes(css("{front} * :is(button, [role=button], input, select)"))
  expect buttons.all(button => not button.overlaps(space))
}

// The presses that save. Start over is left out, since no other tab can overtake it.
pub type Press =
  | lesson
  | answer
  | forget
  | forget_word
  | rename
  | hatch
  | visit
  | save_note
  | remove_note
  | settle

// Pip is out, and is asking about "nom". Its baby Moss has the same words.
pub fn ready_for_any_press() -> Family {
  var family = Family()
  family.hear(said("dax", :point, :milk))
  family.hear(said("wug", :point, :red_ball))
  family.hear(said("nom", :feed, :kibble))
  family.hear(said("wug", :point, :green_ball))
  family.hatch()
  family.visit(0)
  family.set_note("dax", Note { things: [:milk, :red_boot], doing: :eating })
  family
}

// Gets as far as the button that saves, and returns it.
pub fn get_ready(press: Press, tab: BrowserTab) -> Text {
  match press {
    :lesson => {
      tab.type("Your words", "gorp")
      "Feed"
    }
    :answer => {
      _ = question(tab)
      "No"
    }
    :forget => {
      tab.click(role(:button, "wug"))
      first_forget
    }
    :forget_word => {
      tab.click(role(:button, "nom"))
      tab.click("Forget")
      "Forget it"
    }
    :rename => {
      tab.click(role(:button, "nom"))
      tab.type("New spelling", "yum")
      "Rename"
    }
    :save_note | :remove_note => {
      tab.click(role(:button, "dax"))
      tab.click("only playing")
      if press == :save_note { "Save note" } else { "Remove note" }
    }
    :settle => {
      tab.click(role(:button, "dax"))
      "Settle for that"
    }
    :hatch | :visit => {
      tab.click("Family")
      if press == :hatch { "Hatch an egg" } else { "Play with Moss" }
    }
  }
}
