import json
import test_tabs { BrowserTab, css, open_tab, role, wait }
import ./playing {
  banner, caption, card_scores, fetch, noted_dinner, open_with, page_score, pet_says, question,
  saved_family, teach, write_note,
}
import ./rules/helpers { foods, said, things_shaped }
import ./rules/house { Thing }
import ./rules/note { Note }

with test_tabs

const dinner_praise = "Understood! Pip takes “nom” to mean eating any food, just as you do."

fn is_cheering(tab: BrowserTab, word: Str) -> Bool {
  pet_says(tab) == "{word}!" and tab.count(css(".pet .antic-cheer")) == 1
}

fn is_quiet(tab: BrowserTab) -> Bool { tab.count(css(".banner, .star")) == 0 }

// One more food would get "nom" understood.
fn one_lesson_short() -> BrowserTab {
  tab = open_tab("/")
  teach(tab, "nom", "Feed", "blue bowl of kibble")
  write_note(tab, "nom", foods, "only eating")
  expect page_score(tab) == "Agrees on 14 of 24" and is_quiet(tab)
  tab.click("Close")
  tab
}

fn feed_apple(tab: BrowserTab) {
  teach(tab, "nom", "Feed", "red apple")
  expect banner(tab) == dinner_praise
}

test "a lesson that gets a word understood is celebrated, and the next one isn't" {
  tab = one_lesson_short()
  var expected = saved_family(tab)
  expected.hear(said("nom", :feed, :red_apple))
  feed_apple(tab)
  expect tab.count(css(".stage .star")) > 10 and tab.is_focused("Feed")
  wait(2.5s)
  expect is_cheering(tab, "nom") and banner(tab) == dinner_praise
  wait(2.4s)
  expect is_quiet(tab) and saved_family(tab) == expected
  expect tab.texts(css(".grounds")) == ["From 2 occasions ›"]

  teach(tab, "nom", "Feed", "green cup of milk")
  expect card_scores(tab) == ["Understood"] and is_quiet(tab)
  wait(2.5s)
  expect not is_cheering(tab, "nom")
}

test "an answer is celebrated, and then the pet goes on asking" {
  tab = open_with(noted_dinner())
  expect question(tab) == "Pip nibbles the yellow cup of cocoa. Is this “nom”?"
  tab.click("Yes")
  expect banner(tab) == dinner_praise and is_cheering(tab, "nom")
  expect question(tab) == "Pip holds up the blue bowl of kibble. Is this “nom”?" and is_quiet(tab)
  expect tab.texts(css(".entry .badge")) == ["Understood", "1 of 7 ideas"]
}

fn two_words_for_balls() -> BrowserTab {
  tab = open_tab("/")
  teach(tab, "zib dax", "Point", "red ball")
  for word in ["zib", "dax"] {
    write_note(tab, word, things_shaped(:ball), "whatever we do")
    tab.click("Close")
  }

  expect card_scores(tab) == ["Agrees on 21 of 24", "Agrees on 21 of 24"]
  tab
}

test "two words that are understood at once get one celebration, for the first in the phrase" {
  tab = two_words_for_balls()
  teach(tab, "dax zib", "Point", "blue ball")
  expect card_scores(tab) == ["Understood", "Understood"]
  expect banner(tab) == "Understood! Pip takes “dax” to mean any ball, just as you do."
  wait(2.5s)
  expect is_cheering(tab, "dax")
  wait(2.4s)
  expect is_quiet(tab)
}

test "a verdict on a fetch is celebrated, and any words that are left are still tried" {
  is_word_by_word = each(false, true)
  tab = two_words_for_balls()
  teach(tab, "wug gorp", "Point", "blue ball")
  fetch(tab, "zib wug gorp")
  expect question(tab) == "Pip proudly holds up the blue ball. Is this “zib wug gorp”?"
  if is_word_by_word {
    tab.click("No")
    expect is_quiet(tab) and question(tab) == "Pip holds up the blue ball. Is this “zib”?"
  }

  tab.click("Yes")
  expect banner(tab) == "Understood! Pip takes “zib” to mean any ball, just as you do."
  expect is_cheering(tab, "zib")
  if is_word_by_word {
    expect question(tab) == "Pip holds up the blue ball. Is this “wug”?"
  }
}

test "another tab's press isn't celebrated, and nor is reloading, renaming, hatching or visiting" {
  tab = one_lesson_short()
  other = open_tab("/")
  feed_apple(tab)
  expect card_scores(other) == ["Understood"] and is_quiet(other)
  wait(2.5s)
  expect not is_cheering(other, "nom")
  wait(2.5s)

  tab.reload()
  expect is_quiet(tab)
  tab.click(role(:button, "nom"))
  tab.type("New spelling", "grub")
  for button in ["Rename", "Close", "Family", "Hatch an egg", "Play with Pip", "Pip's dictionary"] {
    tab.click(button)
    expect is_quiet(tab) and is_quiet(other)
  }

  expect tab.texts(css(".entry header")) == ["grub Understood 1 of 4 ideas"]
}

test "an overtaken lesson earns nothing, even if the other tab got the word understood" {
  tab = one_lesson_short()
  var family = saved_family(tab)
  family.hear(said("nom", :feed, :red_apple))
  tab.store(:unsent, "family", json.encode(family), is_heard: false)
  teach(tab, "nom", "Feed", "red apple")
  expect tab.has_text(role(:alert), "didn't count") and card_scores(tab) == ["Understood"]
  expect is_quiet(tab)
}

type Change = slip | remove_note | rename | hatch | start_over

test "a banner goes as soon as it isn't true, whichever tab made it so, and doesn't come back" {
  tab = one_lesson_short()
  other = if each(false, true) { open_tab("/") } else { tab }
  feed_apple(tab)
  change = each(Change.all)
  if change is :remove_note | :rename { other.click(role(:button, "nom")) }
  if change is :hatch | :start_over { other.click("Family") }
  match change {
    :slip => teach(other, "nom", "Point", "red apple")
    :remove_note => other.click("Remove note")
    :rename => {
      other.type("New spelling", "grub")
      other.click("Rename")
    }
    :hatch => {
      other.click("Hatch an egg")
      expect is_quiet(tab)
      other.click("Play with Pip")
    }
    :start_over => {
      other.click("Start over")
      other.click("Say goodbye")
    }
  }

  expect is_quiet(tab)
}

fn is_in_view(tab: BrowserTab, target: Str, height: Int) -> Bool {
  box = tab.bounding_box(target)
  box.y > -1.0 and box.y + box.height < F64(height) + 1.0
}

// The stars are cut off at the edge of the fanfare, so it's enough that it's clear of the buttons.
fn covers_none(tab: BrowserTab, buttons: Str) -> Bool {
  space = tab.bounding_box(css(".fanfare"))
  tab.bounding_boxes(css(buttons)).all(button => not button.overlaps(space))
}

test "over the house, it comes into view, and even the longest banner covers no button" {
  set_time_limit(120s)
  (width, height) = each((320, 480), (390, 700), (700, 320), (1280, 720))
  word = "w".repeat(16)
  var family = Family()
  family.hear(said(word, :play, :red_ball))
  lounge = Thing.all.filter(thing => thing.room == :lounge)
  family.set_note(word, Note { things: lounge, doing: :playing })
  tab = open_with(family)
  tab.resize(width, height)
  teach(tab, word, "Play", "blue duck")
  expect banner(tab).contains("playing with anything from the living room")
  expect is_in_view(tab, css(".banner"), height) and tab.is_focused("Play")
  expect covers_none(tab, "button, [role=button], input, select")
  expect not tab.overflows_horizontally(css("html"))
}

// A test sees only how an animation ends. The burst leaves each star tilted, which widens its box.
test "the stars burst, unless motion is reduced" {
  tab = one_lesson_short()
  feed_apple(tab)
  tilted = tab.bounding_boxes(css(".star"))
  tab.set_reduced_motion(true)
  upright = tab.bounding_boxes(css(".star"))
  expect upright.size == tilted.size and banner(tab) == dinner_praise
  for at, star in upright { expect star.width < tilted[at].width }
}
