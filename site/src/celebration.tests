import test_tabs { BrowserTab, css, open_tab, role, wait }
import ./games { Move, Tally, make }
import ./page_steps {
  banner, card_scores, fetch, guesses, is_cheering_for, is_in_view, is_quiet, last_forget,
  noted_dinner, noted_kibble, open_with, page_score, pet_says, question, save_unheard, saved_family,
  start_over, submit_spelling, teach, write_note,
}
import ./rules/family { pet_name }
import ./rules/helpers { foods, said, things_shaped }
import ./rules/house { Thing }
import ./rules/note { Note }

with test_tabs

const dinner_praise = "Understood! Pip takes “nom” to mean eating any food, just as you do."

fn feed_apple(tab: BrowserTab) {
  teach(tab, "nom", "Feed", "red apple")
  expect banner(tab) == dinner_praise
}

test "a lesson that gets a word understood is celebrated, and the next one isn't" {
  tab = noted_kibble()
  var expected = saved_family(tab)
  expected.hear(said("nom", :feed, :red_apple))
  feed_apple(tab)
  expect tab.count(css(".stage .sparkle")) > 10 and tab.is_focused("Feed")
  wait(2.5s)
  expect is_cheering_for(tab, "nom") and banner(tab) == dinner_praise
  wait(2.4s)
  expect is_quiet(tab) and saved_family(tab) == expected
  expect tab.texts(css(".grounds")) == ["From 2 occasions ›"]

  teach(tab, "nom", "Feed", "green cup of milk")
  expect card_scores(tab) == ["Understood"] and is_quiet(tab)
  wait(2.5s)
  expect not is_cheering_for(tab, "nom")
}

test "an answer is celebrated, and then the pet goes on asking" {
  tab = open_with(noted_dinner())
  expect question(tab) == "Pip nibbles the yellow cup of cocoa. Is this “nom”?"
  tab.click("Yes")
  expect banner(tab) == dinner_praise and is_cheering_for(tab, "nom")
  expect question(tab) == "Pip holds up the blue bowl of kibble. Is this “nom”?" and is_quiet(tab)
  expect tab.texts(css(".entry .badge")) == ["Understood", "1 of 7 ideas"]
}

fn two_words_for_balls() -> BrowserTab {
  tab = open_tab("/")
  teach(tab, "zib dax", "Point", "red ball")
  for word in ["zib", "dax"] {
    write_note(tab, word, things_shaped(:ball), "whatever we do")
    tab.click("Close")
  }

  expect card_scores(tab) == ["Agrees on 21 of 24", "Agrees on 21 of 24"]
  tab
}

test "two words that are understood at once get one celebration, for the first in the phrase" {
  tab = two_words_for_balls()
  teach(tab, "dax zib", "Point", "blue ball")
  expect card_scores(tab) == ["Understood", "Understood"]
  expect banner(tab) == "Understood! Pip takes “dax” to mean any ball, just as you do."
  wait(2.5s)
  expect is_cheering_for(tab, "dax")
  wait(2.4s)
  expect is_quiet(tab)
}

test "a verdict on a fetch is celebrated, and any words that are left are still tried" {
  is_word_by_word = each(false, true)
  tab = two_words_for_balls()
  teach(tab, "wug gorp", "Point", "blue ball")
  fetch(tab, "zib wug gorp")
  expect question(tab) == "Pip proudly holds up the blue ball. Is this “zib wug gorp”?"
  if is_word_by_word {
    tab.click("No")
    expect is_quiet(tab) and question(tab) == "Pip holds up the blue ball. Is this “zib”?"
  }

  tab.click("Yes")
  expect banner(tab) == "Understood! Pip takes “zib” to mean any ball, just as you do."
  expect is_cheering_for(tab, "zib")
  if is_word_by_word {
    expect question(tab) == "Pip holds up the blue ball. Is this “wug”?"
  }
}

test "another tab's press isn't celebrated, and nor is reloading, renaming, hatching or visiting" {
  tab = noted_kibble()
  other = open_tab("/")
  feed_apple(tab)
  expect card_scores(other) == ["Understood"] and is_quiet(other)
  wait(2.5s)
  expect not is_cheering_for(other, "nom")
  wait(2.5s)

  tab.reload()
  expect is_quiet(tab)
  tab.click(role(:button, "nom"))
  submit_spelling(tab, "grub")
  expect is_quiet(tab) and is_quiet(other)
  for button in ["Close", "Family", "Hatch an egg", "Play with Pip", "Pip's dictionary"] {
    tab.click(button)
    expect is_quiet(tab) and is_quiet(other)
  }

  expect tab.texts(css(".entry header")) == ["grub Understood 1 of 4 ideas"]
}

test "an overtaken lesson earns nothing, even if the other tab got the word understood" {
  tab = noted_kibble()
  var family = saved_family(tab)
  family.hear(said("nom", :feed, :red_apple))
  save_unheard(tab, family)
  teach(tab, "nom", "Feed", "red apple")
  expect tab.has_text(role(:alert), "didn't count") and card_scores(tab) == ["Understood"]
  expect is_quiet(tab)
}

type Change = slip | remove_note | rename | hatch | start_over

test "a banner goes as soon as it isn't true, whichever tab made it so, and doesn't come back" {
  tab = noted_kibble()
  other = if each(false, true) { open_tab("/") } else { tab }
  feed_apple(tab)
  change = each(Change.all)
  if change is :remove_note | :rename { other.click(role(:button, "nom")) }
  match change {
    :slip => teach(other, "nom", "Point", "red apple")
    :remove_note => other.click("Remove note")
    :rename => submit_spelling(other, "grub")
    :hatch => {
      other.click("Family")
      other.click("Hatch an egg")
      expect is_quiet(tab)
      other.click("Play with Pip")
    }
    :start_over => start_over(other)
  }

  expect is_quiet(tab)
}

// The stars are cut off at the edge of the fanfare, so it's enough that it's clear of the buttons.
fn covers_none(tab: BrowserTab, buttons: Str) -> Bool {
  space = tab.bounding_box(css(".fanfare"))
  tab.bounding_boxes(css(buttons)).all(button => not button.overlaps(space))
}

test "a celebration over the house comes into view, and its longest banner covers no button" {
  set_time_limit(120s)
  (width, height) = each((320, 480), (390, 700), (700, 320), (1280, 720))
  word = "w".repeat(16)
  var family = Family()
  family.hear(said(word, :play, :red_ball))
  lounge = Thing.all.filter(thing => thing.room == :lounge)
  family.set_note(word, Note { things: lounge, doing: :playing })
  tab = open_with(family)
  tab.resize(width, height)
  teach(tab, word, "Play", "blue duck")
  expect banner(tab).contains("playing with anything from the living room")
  expect is_in_view(tab, css(".banner"), height) and tab.is_focused("Play")
  expect covers_none(tab, "button, [role=button], input, select")
  expect not tab.overflows_horizontally(css("html"))
}

// A test sees only how an animation ends. The burst leaves each star tilted, which widens its box.
test "the stars burst, unless motion is reduced" {
  tab = noted_kibble()
  feed_apple(tab)
  tilted = tab.bounding_boxes(css(".sparkle"))
  tab.set_reduced_motion(true)
  upright = tab.bounding_boxes(css(".sparkle"))
  expect upright.size == tilted.size and banner(tab) == dinner_praise
  for at, star in upright { expect star.width < tilted[at].width }
}

fn is_on_page(tab: BrowserTab) -> Bool {
  tab.count(css("dialog .banner")) == 1
    and tab.count(css("dialog .sparkle")) > 10
    and tab.count(css(".stage .banner, .stage .sparkle")) == 0
}

// What a screen reader is given to announce about understanding.
fn announced(tab: BrowserTab) -> List<Text> {
  tab.texts(css("[role=status] > :not([aria-hidden=true])"))
    .filter(it => it.contains("Understood!"))
}

test "a word that has slipped is celebrated again, on its page, when the slip is forgotten" {
  tab = noted_kibble()
  feed_apple(tab)
  teach(tab, "nom", "Feed", "green cup of milk")
  teach(tab, "nom", "Point", "red apple")
  expect guesses(tab) == ["any food"] and card_scores(tab) == ["Agrees on 16 of 24"]
  tab.click(role(:button, "nom"))
  tab.click(last_forget)
  expect is_on_page(tab) and announced(tab) == [dinner_praise] and is_cheering_for(tab, "nom")
  expect tab.count(css(".occasions li")) == 3
  expect question(tab).ends_with("“nom”?") and is_quiet(tab)

  tab.click(last_forget)
  expect page_score(tab) == "Understood" and is_quiet(tab)
}

test "a Forget celebrates another word of its phrase, over the house if the page's word is lost" {
  is_lost = each(false, true)
  tab = noted_kibble()
  feed_apple(tab)
  if not is_lost { teach(tab, "wug", "Point", "red ball") }
  teach(tab, "wug nom", "Point", "red apple")
  tab.click(role(:button, "wug"))
  tab.click(last_forget)
  if is_lost { tab.click("Forget it") }
  expect announced(tab) == [dinner_praise] and is_cheering_for(tab, "nom")
  expect is_on_page(tab) == not is_lost
}

test "settling and saving are celebrated, but not for a word that was already understood" {
  praise = "Understood! Pip takes “wug” to mean anything at all, just as you do."
  tab = open_tab("/")
  teach(tab, "wug", "Point", "yellow bear")
  teach(tab, "wug", "Point", "red duck")
  wait(5s)
  pets = copy saved_family(tab).pets
  write_note(tab, "wug", Thing.all.filter(thing => thing != :red_ball), "whatever we do")
  expect page_score(tab) == "Agrees on 23 of 24" and is_quiet(tab)
  tab.click("Settle for that")
  expect is_on_page(tab) and announced(tab) == [praise] and is_cheering_for(tab, "wug")
  wait(4.9s)
  expect is_quiet(tab) and pet_says(tab) == ""

  tab.click("Save note")
  expect is_quiet(tab) and pet_says(tab) == ""
  for button in ["Remove note", "All", "Save note"] { tab.click(button) }
  expect is_on_page(tab) and announced(tab) == [praise] and is_cheering_for(tab, "wug")
  expect tab.is_focused("Save note") and saved_family(tab).pets == pets
}

test "a note that's changed to the guess is celebrated, even while it's being gone through" {
  tab = open_with(noted_dinner())
  tab.click(role(:button, "nom"))
  tab.click("Put Pip right")
  write_note(tab, "nom", [:kibble, :fish, :buttons, :cactus], "whatever we do")
  expect is_on_page(tab) and is_cheering_for(tab, "nom")
  wait(5s)
  expect tab.has_text(css(".hint"), "It's torn between")
}

test "a celebration follows a word's page as it opens and closes, and isn't announced again" {
  tab = noted_kibble()
  feed_apple(tab)
  expect announced(tab) == [dinner_praise]
  tab.click(role(:button, "nom"))
  expect is_on_page(tab) and announced(tab).is_empty()
  tab.click("Close")
  expect tab.texts(css(".stage .banner")) == [dinner_praise] and announced(tab).is_empty()

  tab.click(role(:button, "nom"))
  tab.click("Remove note")
  tab.click("Close")
  write_note(tab, "nom", foods, "only eating")
  expect announced(tab) == [dinner_praise]
  tab.click("Close")
  expect tab.texts(css(".stage .banner")) == [dinner_praise] and announced(tab).is_empty()
}

test "an overtaken Forget, Save note or Settle earns nothing until it's pressed again" {
  button = each(last_forget, Text("Save note"), Text("Settle for that"))
  var family = noted_dinner()
  family.hear(said("nom", :feed, :red_apple))
  if button == last_forget {
    family.hear(said("nom", :point, :red_apple))
  } else {
    family.set_note("nom", Note { things: foods.filter(it => it != :milk), doing: :eating })
  }

  tab = open_with(family)
  tab.click(role(:button, "nom"))
  if button == "Save note" { tab.click(role(:checkbox, "green cup of milk")) }
  family.hear(said("wug", :point, :red_ball))
  save_unheard(tab, family)
  tab.click(button)
  expect tab.has_text(role(:alert), "didn't count") and is_quiet(tab)
  tab.click(button)
  expect banner(tab) == dinner_praise
}

test "a celebration on a long page comes into view, covers no button, and moves none as it goes" {
  set_time_limit(120s)
  (width, height) = each((320, 480), (390, 700), (1280, 720))
  word = "w".repeat(16)
  var family = Family()
  for _ in 0..15 { family.hear(said(word, :play, :red_ball)) }
  family.hear(said(word, :play, :blue_duck))
  family.hear(said(word, :point, :blue_duck))
  lounge = Thing.all.filter(thing => thing.room == :lounge)
  family.set_note(word, Note { things: lounge, doing: :playing })
  tab = open_with(family)
  tab.resize(width, height)
  tab.click(role(:button, word))
  tab.click(last_forget)
  expect is_in_view(tab, css(".banner"), height) and covers_none(tab, "dialog :is(button, input)")
  expect not tab.overflows_horizontally(css("dialog"))
  buttons = tab.bounding_boxes(css("dialog button"))
  wait(5s)
  expect is_quiet(tab) and tab.bounding_boxes(css("dialog button")) == buttons
}

data Turn { move: Move, is_in_second_tab: Bool }
type Game = List<Turn> where it.size <= 4

// With all 24 things, a short game would seldom get a word understood.
fn about_balls(move: Move) -> Move {
  things: List<Thing> = [:blue_ball, :green_ball, :red_ball, :milk]
  match move {
    :say(first, second, verb, thing) => :say(first, second, verb, things[Int(thing) % things.size])
    :note(slot, _, puts_right) => :note(slot, :ball, puts_right)
    else => move
  }
}

fn understood(tab: BrowserTab) -> List<Text> { tab.texts(css(".entry:has(.score.success) h3")) }

test "whatever happens, just the presses that turn a card to Understood are celebrated" (
  game: Game,
) {
  set_time_limit(120s)

  // A lesson would get "zib" or "dax" understood, a note "nom", and a Forget "wug".
  var family = Family()
  family.hear(said("zib dax wug nom", :point, :red_ball))
  family.hear(said("wug nom", :point, :blue_ball))
  family.hear(said("wug", :point, :milk))
  var tally = Tally { pets: [["zib", "dax", "wug", "nom", "wug", "nom", "wug"]] }
  for word in ["zib", "dax", "wug"] {
    family.set_note(word, Note { things: things_shaped(:ball), doing: :whatever })
    tally.noted.push(word)
  }

  tabs = [open_with(family), open_tab("/")]
  for turn in game {
    wait(5s)
    (tab, other) = if turn.is_in_second_tab { (tabs[1], tabs[0]) } else { (tabs[0], tabs[1]) }
    before = understood(tab)
    make(about_balls(turn.move), tab, ["zib", "dax", "wug", "nom"], edit tally)
    won = understood(tab).filter(word => not before.has(word))
    expect is_quiet(other)
    if won.is_empty() or turn.move is :rename(..) | :visit(_) | :hatch {
      expect is_quiet(tab)
    } else {
      opening = "Understood! {pet_name(tally.out)} takes"
      expect won.any(word => banner(tab).starts_with("{opening} “{word}” to mean any ball,"))
    }
  }
}

test "on a phone, a celebration comes into view after a Forget that had to be confirmed" {
  tab = noted_kibble()
  tab.resize(390, 500)
  feed_apple(tab)
  teach(tab, "wug nom", "Point", "red apple")
  tab.click(role(:button, each("nom", "wug")))
  tab.click(last_forget)
  tab.click("Forget it")
  wait(1s)
  expect announced(tab) == [dinner_praise] and is_in_view(tab, css(".banner"), 500)
}
