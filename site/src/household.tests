// Saving can go wrong in two ways. A tab hears of another's save a moment late, and the person may
// click in between. Or the device is full.
import json
import test_tabs { BrowserTab, css, open_tab, role, wait }
import ./games { Move, Tally, make }
import ./page_steps {
  caption, card_scores, first_forget, is_in_view, noted_dinner, open_with, question, save_unheard,
  saved_family, submit_spelling, teach, teach_dinner, words, write_note,
}
import ./rules/helpers { foods, said }
import ./rules/house { Thing }
import ./rules/note { Note }

with test_tabs

// Pip is out, and is asking about "nom". Its baby Moss has the same words.
fn on_screen() -> Family {
  var family = Family()
  family.hear(said("dax", :point, :milk))
  family.hear(said("wug", :point, :red_ball))
  family.hear(said("nom", :feed, :kibble))
  family.hear(said("wug", :point, :green_ball))
  family.hatch()
  family.visit(0)
  family.set_note("dax", Note { things: [:milk, :red_boot], doing: :eating })
  family
}

const apology = "Another tab has just changed the family, so that didn't count. Try it again."

test "Forget, in a tab that's behind, doesn't take another word's only lesson" {
  var family = on_screen()
  tab = open_with(family)
  tab.click(role(:button, "wug"))
  family.forget(0)
  save_unheard(tab, family)
  tab.click(first_forget)
  expect diary.has_heard(saved_family(tab).pet().diary, "nom")
}

test "an answer, in a tab that's behind, doesn't leave a hidden word that blocks its spelling" {
  var family = on_screen()
  tab = open_with(family)
  expect question(tab).ends_with("“nom”?")
  expect family.rename("nom", "grub")
  save_unheard(tab, family)
  tab.click("No")
  family = saved_family(tab)
  expect family.rename("grub", "nom")
}

test "a yes to Forget that another tab has overtaken is owned up to" {
  (first, second) = (open_with(on_screen()), open_tab("/"))
  first.click(role(:button, "dax"))
  first.click("Forget")
  teach(second, "zib", "Point", "red duck")
  first.click("Forget it")
  expect words(second).has("dax") and first.texts(css("dialog [role=alert]")) == [apology]
}

test "a wish outlasts a renaming that a note has overtaken, but not a lesson that one has" {
  tab = open_tab("/")
  teach_dinner(tab)
  tab.click("What do you want?")
  expect question(tab) == "Pip is hungry, and asks for “nom”."
  dinner = saved_family(tab)

  tab.click(role(:button, "nom"))
  save_unheard(tab, noted_dinner())
  submit_spelling(tab, "grub")
  tab.click("Close")
  expect tab.texts(role(:alert)) == [apology]
  expect question(tab) == "Pip is hungry, and asks for “nom”."

  save_unheard(tab, dinner)
  tab.click("Feed")
  expect tab.texts(role(:alert)) == [apology]
  expect caption(tab) == "Pip is pleased to see you, and knows 1 word."
  expect question(tab).ends_with("Is this “nom”?")
  expect words(tab) == ["nom"] and tab.texts(css(".grounds")) == ["From 2 occasions ›"]
}

type OtherTab = teaches | forgets | renames | hatches | visits | starts_over | notes

fn after(other: OtherTab) -> Family {
  var family = on_screen()
  match other {
    :teaches => family.hear(said("zib", :play, :red_duck))
    :forgets => family.forget(0)
    :renames => _ = family.rename("nom", "grub")
    :hatches => family.hatch()
    :visits => family.visit(1)
    :starts_over => family = Family()
    :notes => family.set_note("dax", Note { things: [:fish], doing: :whatever })
  }

  family
}

// Start over is left out, since it wipes whatever is there.
type Press =
  | lesson
  | answer
  | forget
  | forget_word
  | rename
  | hatch
  | visit
  | save_note
  | remove_note
  | settle

// Gets as far as the button that saves, and returns it.
fn get_ready(press: Press, tab: BrowserTab) -> Text {
  match press {
    :lesson => {
      tab.type("Your words", "gorp")
      "Feed"
    }
    :answer => {
      _ = question(tab)
      "No"
    }
    :forget => {
      tab.click(role(:button, "wug"))
      first_forget
    }
    :forget_word => {
      tab.click(role(:button, "nom"))
      tab.click("Forget")
      "Forget it"
    }
    :rename => {
      tab.click(role(:button, "nom"))
      tab.type("New spelling", "yum")
      "Rename"
    }
    :save_note | :remove_note => {
      tab.click(role(:button, "dax"))
      tab.click("only playing")
      if press == :save_note { "Save note" } else { "Remove note" }
    }
    :settle => {
      tab.click(role(:button, "dax"))
      "Settle for that"
    }
    :hatch | :visit => {
      tab.click("Family")
      if press == :hatch { "Hatch an egg" } else { "Play with Moss" }
    }
  }
}

test "no press changes a family that isn't the one on the screen, and the tab catches up" {
  (press, newest) = (each(Press.all), after(each(OtherTab.all)))
  tab = open_with(on_screen())
  button = get_ready(press, tab)
  save_unheard(tab, newest)
  tab.click(button)
  expect saved_family(tab) == newest
  expect tab.texts(role(:alert)).has(apology) and not tab.has_text(css("body"), "already has")

  if tab.count(css("dialog")) > 0 { tab.click("Close") }
  tab.click("{pet_name(newest.visiting)}'s dictionary")
  expect Set.of(words(tab)) == Set.of(diary.vocabulary(newest.pet().diary))

  var expected = newest
  expected.hear(said("blick", :point, :red_boot))
  teach(tab, "blick", "Point", "red boot")
  expect saved_family(tab) == expected and not tab.is_visible(role(:alert))
}

test "on a phone, the message comes into view for each press that doesn't count" {
  set_time_limit(120s)
  press = each(Press.all)
  var family = on_screen()
  tab = open_with(family)
  tab.resize(390, 500)
  button = get_ready(press, tab)
  for thing in [Thing.fish, :cactus] {
    family.set_note("wug", Note { things: [thing], doing: :whatever })
    save_unheard(tab, family)
    tab.click(button)
    message = if tab.count(css("dialog")) > 0 { "dialog [role=alert]" } else { "[role=alert]" }
    expect tab.texts(css(message)) == [apology] and is_in_view(tab, css(message), 500)
    if press == :forget_word { tab.click("Forget") }
  }
}

fn is_warned(tab: BrowserTab) -> Bool { tab.has_text(css("body"), "couldn't be saved") }

// A word's page has a warning of its own, since it covers the rest.
fn expect_warning_in_view(tab: BrowserTab, height: Int) {
  front = if tab.count(css("dialog")) > 0 { "dialog" } else { "main >" }
  warning = css("{front} .unsaved[role=alert]")
  expect is_warned(tab) and not tab.is_visible("Dismiss") and tab.count(css(".unsaved button")) == 0
  expect tab.has_text(warning, "make room") and is_in_view(tab, warning, height)

  space = tab.bounding_box(warning)
  buttons = tab.bounding_boxes(css("{front} * :is(button, [role=button], input, select)"))
  expect buttons.all(button => not button.overlaps(space))
}

test "on a full device, a warning stays until the lessons and the note are saved" {
  tab = open_tab("/")
  tab.resize(390, 700)
  teach(tab, "dax", "Feed", "blue bowl of kibble")
  expect not is_warned(tab)
  tab.set_storage_full(true)
  teach(tab, "nom", "Feed", "red apple")
  expect_warning_in_view(tab, 700)
  tab.press("escape")
  wait(1m)
  expect_warning_in_view(tab, 700)

  write_note(tab, "dax", [:kibble], "only eating")
  expect_warning_in_view(tab, 700)
  tab.click("Close")
  tab.set_storage_full(false)
  expect is_warned(tab)
  teach(tab, "zib", "Point", "red ball")
  expect not is_warned(tab)
  tab.reload()
  expect words(tab) == ["zib", "nom", "dax"] and card_scores(tab) == ["Agrees on 20 of 24"]
}

test "only the tab that couldn't save warns, and an answer saves its lesson once there's room" {
  (first, second) = (open_tab("/"), open_tab("/"))
  teach(first, "dax", "Point", "red ball")
  first.set_storage_full(true)
  teach(first, "nom", "Feed", "red apple")
  first.click("Fetch it")
  expect question(first).ends_with("Is this “nom”?")
  expect is_warned(first) and not is_warned(second) and words(second) == ["dax"]

  first.set_storage_full(false)
  first.click("Yes")
  expect not is_warned(first) and words(second) == ["nom", "dax"]
  expect second.texts(css(".grounds")) == ["From 2 occasions ›", "From 1 occasion ›"]
}

test "the warning comes into view for each press that isn't saved, and not only the first" {
  set_time_limit(120s)
  (width, height) = each((320, 480), (700, 320), (1280, 720))
  press = each(Press.all.map(it => some(it)) + [none])
  tab = open_with(on_screen())
  tab.resize(width, height)
  tab.set_storage_full(true)
  if each(false, true) { teach(tab, "gorp", "Point", "red boot") }
  if press is some(it) { tab.click(get_ready(it, tab)) } else { page_steps.start_over(tab) }

  wait(1s)
  expect_warning_in_view(tab, height)
}

data Turn { move: Move, is_full: Bool }
type Game = List<Turn> where it.size <= 4

fn after_reload(tab: BrowserTab) -> Family {
  if tab.stored(:unsent, "family") is none { Family() } else { saved_family(tab) }
}

// The same game is played on a device that always has room, which shows what should be saved.
test "whatever happens, a tab warns exactly while a reload would lose something" (
  game: Game,
  is_new: Bool,
) {
  set_time_limit(120s)
  (tab, roomy) = (open_tab("/"), open_tab("/", browser: "roomy"))
  var tally = Tally {}, roomy_tally = Tally {}
  opening: List<Turn> = if is_new {
    []
  } else {
    [Turn { move: :say(0, 1, :point, :red_ball), is_full: false }]
  }

  for turn in opening + game {
    // A reload is meant to lose what isn't saved. The others could put the two games out of step,
    // by luck or by taking time.
    if turn.move is :reload | :fetch(..) | :give(_) | :leave_alone { continue }
    tab.set_storage_full(turn.is_full)
    make(turn.move, tab, ["nom", "wug", "zib", "dax"], edit tally)
    make(turn.move, roomy, ["nom", "wug", "zib", "dax"], edit roomy_tally)
    wait(4s)
    expect is_warned(tab) == (after_reload(tab) != after_reload(roomy))
    expect not tab.is_visible("Dismiss") and not is_warned(roomy)
  }
}

test "a failed save that loses nothing isn't warned of" {
  tab = open_tab("/")
  tab.set_storage_full(true)
  for button in ["Family", "Play with Pip", "Start over", "Say goodbye", "Pip's dictionary"] {
    tab.click(button)
    expect not is_warned(tab)
  }

  teach(tab, "nom", "Feed", "red apple")
  expect is_warned(tab)
  for button in [role(:button, "nom"), "Forget", "Forget it"] { tab.click(button) }
  expect not is_warned(tab)
}

test "on a phone, the warning leaves a score, a banner and a refused spelling in view" {
  set_time_limit(120s)
  tab = open_tab("/")
  tab.resize(320, 480)
  tab.set_storage_full(true)
  teach(tab, "nom dax", "Feed", "blue bowl of kibble")
  write_note(tab, "nom", foods, "only eating")
  for _ in 0..2 {
    expect_warning_in_view(tab, 480)
    expect is_in_view(tab, css("dialog .score"), 480) and is_in_view(tab, "Put Pip right", 480)
    tab.click("Save note")
  }

  submit_spelling(tab, "dax")
  expect is_in_view(tab, css("dialog form [role=alert]"), 480)
  tab.click("Close")
  teach(tab, "nom", "Feed", "red apple")
  expect_warning_in_view(tab, 480)
  expect is_in_view(tab, css(".banner"), 480)
}

test "Start over is warned of if a reload would bring back an earlier version's family" {
  tab = open_tab("/")
  tab.store(:local, "family", json.encode(on_screen()))
  tab.reload()
  tab.set_storage_full(true)
  for button in ["Family", "Play with Pip"] { tab.click(button) }
  expect not is_warned(tab)
  page_steps.start_over(tab)
  expect is_warned(tab)
  tab.set_storage_full(false)
  teach(tab, "zib", "Point", "red ball")
  expect not is_warned(tab)
}
